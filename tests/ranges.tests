// Examples of removing a range. Unless a test says otherwise, two entries join when their keys are
// consecutive, and an entry's weight is its value.

import runmap { RangeReport, Run, RunMap }
import ./letters { described }
import ./numbers { Numbers, has_same_value, is_next, value_of }
import ./weighted { map_of, three_runs }

test "runs that lose every entry end, and one that loses some shrinks" {
  var map = three_runs()
  runs = map.all_runs()
  rest = Run { id: runs[2].id, first: 7, last: 8, size: 2, total: 2 }
  report = map.remove_between(0, 6)
  expect report.count == 4
  expect report.changes == [:ended(runs[0].id), :ended(runs[1].id), :shrunk(rest)]
  expect map.heaviest_run() == rest
}

test "a range can shrink a run at each of its ends" {
  var map = three_runs()
  runs = map.all_runs()
  earlier = Run { id: runs[0].id, first: 1, last: 1, size: 1, total: 5 }
  later = Run { id: runs[2].id, first: 8, last: 8, size: 1, total: 1 }
  report = map.remove_between(2, 7)
  expect report.count == 4
  expect report.changes == [:shrunk(earlier), :ended(runs[1].id), :shrunk(later)]
  expect map.total_between(0, 100) == 6
}

test "an empty range changes nothing" {
  nothing = RangeReport<Int> { count: 0, changes: [] }
  var map = three_runs()
  for (first, last) in [(5, 5), (9, 100), (7, 2)] {
    expect map.remove_between(first, last) == nothing
  }

  expect map.size() == 6 and map.all_runs() == three_runs().all_runs()

  var empty = Numbers.new(is_next, value_of)
  expect empty.remove_between(0, 100) == nothing
}

test "the widest range empties the map" {
  var map = three_runs()
  runs = map.all_runs()
  report = map.remove_between(Int.min_value(), Int.max_value())
  expect report.count == 6
  expect report.changes == [:ended(runs[0].id), :ended(runs[1].id), :ended(runs[2].id)]
  expect map.size() == 0 and map.longest_run() is none and map.heaviest_run() is none
}

test "in a map without weights, a shrunk run's total is its size" {
  var map = Numbers.new(is_next)
  for key in [1, 2, 3, 4, 5, 10, 11, 12] { _ = map.put(key, 7 * key) }
  runs = map.all_runs()
  rest = Run { id: runs[0].id, first: 1, last: 2, size: 2, total: 2 }
  expect map.remove_between(3, 9) == RangeReport { count: 3, changes: [:shrunk(rest)] }
  expect map.longest_run().map(run => (run.first, run.last)) == (10, 12)
}

test "the part with more entries keeps the identity when a range splits a run" {
  var map = map_of([(1, 100), (2, 100), (3, 1), (4, 1), (5, 1), (6, 1), (7, 1)])
  whole = try map.first_run()
  report = map.remove_between(3, 4)
  kept = Run { id: whole.id, first: 5, last: 7, size: 3, total: 3 }
  other = try map.heaviest_run()
  expect report == RangeReport { count: 2, changes: [:split(kept, other)] }
  expect other.id != whole.id and (other.first, other.last, other.total) == (1, 2, 200)
}

test "a run that's trimmed again and again keeps its identity until it ends" {
  var map = map_of(List.filled_by(2000, at => (at + 1, at + 1)))
  whole = try map.first_run()
  trims = [(1, 5, 1995, 2_000_985), (6, 10, 1990, 2_000_945), (11, 1000, 1000, 1_500_500)]
  for (first, last, size, total) in trims {
    rest = Run { ..whole, first: last + 1, size, total }
    expect map.remove_between(first, last).changes == [:shrunk(rest)]
  }

  expect map.remove_between(1001, 2000).changes == [:ended(whole.id)]
  expect map.put(1, 1).changes is [:born(run)] and run.id != whole.id
}

// The maps from here on are of letters, as letters.tests describes.
fn removing_between(text: Str, first: Int, last: Int) -> Text {
  var map = letters.map_of(text)
  described(map.remove_between(first, last).changes)
}

// The entries on either side of the range become neighbors, so runs can split and merge.
test removing_between {
  "a.a", 1, 1      => ""
  "aaaa", 1, 1     => "shrunk #1 0-3 x3"
  "aaaaa", 1, 2    => "split #1 3-4 x2 and #2 0-0 x1"
  "aaaaaa", 2, 3   => "split #1 0-1 x2 and #2 4-5 x2"
  "abca", 1, 2     => "ended #2, ended #3"
  "aba", 1, 1      => "ended #2, merged #1 0-2 x2 with #3"
  "abaa", 1, 1     => "ended #2, merged #3 0-3 x3 with #1"
  "aabbcc", 1, 4   => "shrunk #1 0-0 x1, ended #2, shrunk #3 5-5 x1"
  "aabbcc", 2, 100 => "ended #2, ended #3"
}

test "runs that a range merges are compared by the entries that they have left" {
  var map = RunMap<Int, Char>.new(has_same_value)
  for key, letter in "aaaabcaaa".char_list() { _ = map.put(key, letter) }
  (first, merge) = each((1, "#4 0-8 x3 with #1"), (2, "#1 0-8 x4 with #4"))
  expect described(map.remove_between(first, 6).changes) == "ended #2, ended #3, merged {merge}"
}
