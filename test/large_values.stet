// Times the removal of a long range from a map whose values are large, and checks its report.

import runmap { Change, RunMap }
import /tests/numbers { is_next }
import ./helpers/race { Race }

type Floats = [F64; 128]

fn main() {
  var map = RunMap<Int, Floats>.new(is_next)
  for key in 1..=500_000 {
    if key % 50 != 0 { _ = map.put(key, [0.5; 128]) }
  }

  check_report(map)
  Race { starts: [200_001], width: 100_000 }.run("128 floats", map, left => {
    if left.run_count() != 8000 { panic("8,000 runs should be left") }
  })
}

fn check_report(take map: RunMap<Int, Floats>) {
  ended = map.all_runs()[4000..6000].map(run => Change<Int>.ended(run.id))
  report = map.remove_between(200_001, 300_000)
  if report.count != 98_000 or report.changes != ended { panic("the report is wrong") }
}
