// Times the removal of ranges from large maps, and checks the reports. Its argument is the number
// of entries in the long run, which is two million if it's left out.

import runmap { Change, Entry, Run, RunMap }
import /tests/numbers { Numbers, is_next, value_of }
import ./helpers/timing { size_argument }

fn is_near(a: Entry<Int, Int>, b: Entry<Int, Int>) -> Bool { b.key - a.key <= 10 }

fn main() -> u8 {
  size = size_argument(usual: 2_000_000, least: 1_000_000) else return 2
  drop_the_oldest_million()
  nibble_a_long_run(Numbers.new(is_near), size)
  nibble_a_long_run(Numbers.new(is_near, value_of), size)
  0
}

fn drop_the_oldest_million() {
  var map = Numbers.new(is_next, value_of)
  for key in 1..=2_000_000 {
    if key % 50 != 0 { _ = map.put(key, 1) }
  }

  runs = map.all_runs()
  rest = Run { id: runs[20_000].id, first: 1_000_026, last: 1_000_049, size: 24, total: 24 }
  expected = runs[..20_000].map(run => Change<Int>.ended(run.id)) + [Change<Int>.shrunk(rest)]

  var trimmed = copy map
  report = trimmed.remove_between(1, 1_000_025)
  if report.count != 980_025 or report.changes != expected { panic("the report is wrong") }
  if trimmed.run_count() != 20_000 or trimmed.all_runs() != [rest] + runs[20_001..] {
    panic("the runs are wrong")
  }

  if trimmed.total_between(0, 2_000_000) != 979_975 { panic("the total is wrong") }
  race(map, [1], 1_000_025)
}

// Removes short ranges from both ends of one run and from its middle, and none of them splits it.
// If that measured what's left of the run, it would be several times slower than one by one.
fn nibble_a_long_run(take map: Numbers, size: Int) {
  for key in 0..size { _ = map.put(key, 1) }
  var starts = List<Int>()
  for at in 0..10_000 { starts += [8 * at, size / 3 + 10 * at, size - 8 * (at + 1)] }
  race(map, starts, 8)
}

// Removes `width` keys from each start, as a range and one by one. The best of three tries counts,
// since the machine may be busy.
fn race(map: Numbers, starts: [Int], width: Int) {
  var at_once = 1h, one_by_one = 1h
  for _ in 0..3 {
    var by_range = copy map, by_key = copy map
    began = Clock.monotonic()
    for first in starts { _ = by_range.remove_between(first, first + width - 1) }
    between = Clock.monotonic()
    for first in starts {
      for key in first..first + width { _ = by_key.remove(key) }
    }

    at_once = min(at_once, between - began)
    one_by_one = min(one_by_one, Clock.monotonic() - between)
    if by_range.all_runs() != by_key.all_runs() { panic("the runs are wrong") }
  }

  Console.print("{starts.size} x {width} keys: {at_once} as ranges, and {one_by_one} one by one")
  if at_once > one_by_one {
    panic("removing a range should be no slower than removing its keys")
  }
}
