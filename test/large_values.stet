// Times the removal of a long range from a map whose values are large, and checks its report.

import runmap { Change, Entry, RunMap }
import /tests/numbers { is_next }

type Floats = [F64; 128]

fn main() {
  var map = RunMap<Int, Floats>.new(is_next)
  for key in 1..=500_000 {
    if key % 50 != 0 { _ = map.put(key, [0.5; 128]) }
  }

  ended = map.all_runs()[4000..6000].map(run => Change<Int>.ended(run.id))
  at_once = best_time(map, (edit trial) => {
    report = trial.remove_between(200_001, 300_000)
    if report.count != 98_000 or report.changes != ended { panic("the report is wrong") }
  })

  upward = best_time(map, (edit trial) => for key in 200_001..=300_000 { _ = trial.remove(key) })
  downward =
    best_time(map, (edit trial) => for key in reverse 200_001..=300_000 { _ = trial.remove(key) })

  Console.print("{at_once} as a range, {upward} from first to last, {downward} from last to first")
  if at_once > min(upward, downward) {
    panic("removing a range should be no slower than removing its keys")
  }
}

// The best of three tries counts, since the machine may be busy.
fn best_time(map: RunMap<Int, Floats>, remove: fn(edit RunMap<Int, Floats>)) -> Duration {
  var best = 1h
  for _ in 0..3 {
    var trial = copy map
    start = Clock.monotonic()
    remove(edit trial)
    best = min(best, Clock.monotonic() - start)
    if trial.run_count() != 8000 { panic("8,000 runs should be left") }
  }

  best
}
