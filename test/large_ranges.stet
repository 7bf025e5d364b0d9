// Times the removal of ranges from large maps, and checks the reports. Its argument is the number
// of entries in the long run, which is two million if it's left out.

import runmap { Change, Entry, Run }
import /tests/numbers { Numbers, is_next, value_of }
import ./helpers/race { Race }
import ./helpers/timing { size_argument }

fn is_near(a: Entry<Int, Int>, b: Entry<Int, Int>) -> Bool { b.key - a.key <= 10 }

fn main() -> u8 {
  size = size_argument(usual: 2_000_000, least: 1_000_000) else return 2
  drop_the_oldest_million()
  nibble_a_long_run(Numbers.new(is_near), size)
  nibble_a_long_run(Numbers.new(is_near, value_of), size)
  0
}

fn drop_the_oldest_million() {
  var map = Numbers.new(is_next, value_of)
  for key in 1..=2_000_000 {
    if key % 50 != 0 { _ = map.put(key, 1) }
  }

  runs = map.all_runs()
  rest = Run { id: runs[20_000].id, first: 1_000_026, last: 1_000_049, size: 24, total: 24 }
  expected = runs[..20_000].map(run => Change<Int>.ended(run.id)) + [Change<Int>.shrunk(rest)]

  var trimmed = copy map
  report = trimmed.remove_between(1, 1_000_025)
  if report.count != 980_025 or report.changes != expected { panic("the report is wrong") }
  if trimmed.run_count() != 20_000 or trimmed.all_runs() != [rest] + runs[20_001..] {
    panic("the runs are wrong")
  }

  if trimmed.total_between(0, 2_000_000) != 979_975 { panic("the total is wrong") }
  race_for_the_same_runs("the oldest million", map, [1], width: 1_000_025)
}

// Removes short ranges from both ends of one run and from its middle, and none of them splits it.
// If that measured what's left of the run, it would be several times slower than one by one.
fn nibble_a_long_run(take map: Numbers, size: Int) {
  for key in 0..size { _ = map.put(key, 1) }
  var starts = List<Int>()
  for at in 0..10_000 { starts += [8 * at, size / 3 + 10 * at, size - 8 * (at + 1)] }
  race_for_the_same_runs("one long run", map, starts, width: 8)
}

fn race_for_the_same_runs(title: Str, map: Numbers, starts: [Int], width: Int) {
  race = Race { starts, width, rivals: [:upward] }
  var expected = copy map
  race.remove(edit expected, :at_once)
  race.run(title, map, left => {
    if left.all_runs() != expected.all_runs() { panic("the runs are wrong") }
  })
}
