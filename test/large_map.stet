// Times the edits on a large map, and checks the runs that they leave. Its argument is the number
// of entries, which is a million if it's left out.

import random
import runmap { RunMap }
import /tests/numbers { is_next }
import ./helpers/timing { size_argument, timed }

type Days = RunMap<Int, ()>

fn check_runs(days: Days, run_count: Int, longest_size: Int) {
  if days.run_count() != run_count or days.longest_run()?.size != longest_size {
    panic("expected {run_count} runs, of which the longest has {longest_size} entries")
  }
}

fn main() -> u8 {
  time_all(size_argument(usual: 1_000_000, least: 2) else return 2)
  0
}

fn time_all(size: Int) {
  var days = Days.new(is_next), shuffled = List.filled_by(size, day => day), rng = random.new(1)
  rng.shuffle(edit shuffled)

  _ = timed("put in order", size, () => for day in 0..size { _ = days.put(day, ()) })
  check_runs(days, 1, size)

  _ = timed(
    "split and merge in the middle",
    200_000,
    () => for _ in 0..100_000 {
      _ = days.remove(size / 2)
      check_runs(days, if size == 2 { 1 } else { 2 }, size / 2)
      _ = days.put(size / 2, ())
    },
  )

  _ = timed("remove at random", size, () => for day in shuffled { _ = days.remove(day) })
  if days.run_count() != 0 { panic("an empty map has a run") }

  _ = timed("put at random", size, () => for day in shuffled { _ = days.put(day, ()) })
  check_runs(days, 1, size)
}
