// Checks that splitting a part from a run takes about as long, however long the rest of it is. It
// tries each edit that can split a run, at both ends, with parts of many sizes.

import runmap { Change, Entry }
import /tests/numbers { Numbers, value_of }

type Edit = insertion | replacement | removal | range

// The runs have even keys, so there's room to insert one.
fn joins(a: Entry<Int, Int>, b: Entry<Int, Int>) -> Bool {
  b.key - a.key <= 2 and a.value == b.value
}

fn main() {
  compare(Numbers.new(joins))
  compare(Numbers.new(joins, value_of))
}

fn one_run(take map: Numbers, size: Int) -> Numbers {
  for at in 0..size { _ = map.put(2 * at, 1) }
  map
}

fn compare(empty: Numbers) {
  var short = one_run(empty, 100_000), long = one_run(empty, 8_000_000)
  for kind in Edit.all {
    for part_size in [2, 30, 700, 5000, 40_000] {
      for is_at_start in [true, false] {
        // The best of several tries counts, since the machine may be busy.
        var in_short = 1h, in_long = 1h
        for _ in 0..15 {
          in_short = min(in_short, time_splits(edit short, kind, part_size, is_at_start))
          in_long = min(in_long, time_splits(edit long, kind, part_size, is_at_start))
        }

        end = if is_at_start { "start" } else { "end" }
        Console.print("{kind} {part_size} from the {end}: {in_short}, and {in_long} in a long run")
        if in_long > in_short * 5 {
          panic("a run that's 80 times as long should be about as quick to split")
        }
      }
    }
  }
}

// Splits the run and mends it, many times.
fn time_splits(edit map: Numbers, kind: Edit, part_size: Int, is_at_start: Bool) -> Duration {
  key = 2 * if is_at_start { part_size } else { map.size() - 1 - part_size }
  runs = map.all_runs()
  start = Clock.monotonic()
  for _ in 0..200 {
    if split(edit map, kind, key) is not [:split(_, _), ..] { panic("the run should split") }
    if kind == :insertion { _ = map.remove(key + 1) } else { _ = map.put(key, 1) }
    if kind == :range { _ = map.put(key + 2, 1) }
  }

  time = Clock.monotonic() - start
  if map.all_runs() != runs { panic("the run should be as it began") }
  time
}

fn split(edit map: Numbers, kind: Edit, key: Int) -> List<Change<Int>> {
  match kind {
    :insertion => map.put(key + 1, 0).changes
    :replacement => map.put(key, 0).changes
    :removal => map.remove(key).changes
    :range => map.remove_between(key, key + 2).changes
  }
}
