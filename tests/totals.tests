// Examples of weights, totals and rankings. Unless a test says otherwise, two entries join when
// their keys are consecutive, and an entry's weight is its value.

import runmap { Entry, Run }
import ./numbers { Numbers, has_same_value, is_next, value_of }
import ./weighted { map_of, three_runs }

fn summary(run: Run<Int>) -> Text { "{run.first}-{run.last}: {run.total}" }

fn ranking(map: Numbers, count: Int) -> List<Text> { map.heaviest_runs(count).map(summary) }

test "runs have totals, and are ranked by them" {
  map = three_runs()
  expect map.all_runs().map(summary) == ["1-2: 12", "4-4: 20", "6-8: 3"]
  expect map.heaviest_run()?.first == 4 and map.longest_run()?.first == 6
  expect ranking(map, 2) == ["4-4: 20", "1-2: 12"]
  expect ranking(map, each(5, Int.max_value())) == ["4-4: 20", "1-2: 12", "6-8: 3"]
  expect ranking(map, each(0, -1, Int.min_value())).is_empty()
}

test "a total can be asked for between any two keys" {
  map = three_runs()
  expect map.total_between(2, 6) == 28 and map.total_between(0, 100) == 35
  expect map.total_between(5, 5) == 0 and map.total_between(6, 2) == 0
  expect map.total_between(Int.min_value(), Int.max_value()) == 35
}

test "the run with more entries keeps its identity in a merge, though the other is heavier" {
  var map = three_runs()
  runs = map.all_runs()
  whole = Run { id: runs[0].id, first: 1, last: 4, size: 4, total: 30 }
  expect map.put(3, -2).changes == [:merged(whole, runs[1].id)]
}

test "a new weight is reported, and moves its run in the ranking" {
  var map = three_runs()
  _ = map.put(3, -2)
  run = try map.run_around(7)
  expect map.put(7, 28).changes == [:reweighed(Run { ..run, total: 30 })]
  expect map.heaviest_run().map(summary) == "1-4: 30"
  expect map.put(7, 28).changes.is_empty()
  _ = map.put(7, 29)
  expect map.heaviest_run().map(summary) == "6-8: 31"
}

test "the part with more entries keeps the identity in a split, though the other is heavier" {
  var map = map_of([(1, 100), (2, 1), (3, 1), (4, 1)])
  whole = try map.first_run()
  [:split(kept, other)] = map.remove(2).changes else panic("the run should have split")
  expect kept.id == whole.id and summary(kept) == "3-4: 2"
  expect other.id != whole.id and summary(other) == "1-1: 100" and map.heaviest_run() == other
}

test "an entry that changes sides takes its new weight to the other run" {
  var map = Numbers.new(has_same_value, value_of)
  for at, value in [3, 3, 8, 8] { _ = map.put(at + 1, value) }
  runs = map.all_runs()
  earlier = Run { id: runs[0].id, first: 1, last: 1, size: 1, total: 3 }
  later = Run { id: runs[1].id, first: 2, last: 4, size: 3, total: 24 }
  expect map.put(2, 8).changes == [:shrunk(earlier), :extended(later)]
}

test "a map and its copy each keep their own runs and totals" {
  var original = map_of([(1, 4), (2, 5), (3, 6)])
  id = (try original.first_run()).id
  var duplicate = copy original
  _ = original.remove(2)
  _ = duplicate.put(4, 10)
  expect original.all_runs().map(summary) == ["1-1: 4", "3-3: 6"] and original.first_run()?.id == id
  expect original.total_between(1, 4) == 10
  expect duplicate.all_runs() == [Run { id, first: 1, last: 4, size: 4, total: 25 }]
}

fn are_alike(a: Entry<Int, Int>, b: Entry<Int, Int>, limit: Int) -> Bool {
  (a.value >= limit) == (b.value >= limit)
}

fn fault_count(reading: Entry<Int, Int>, limit: Int) -> Int { Int(reading.value >= limit) }

test "counting only faulty readings finds the longest faulty run" {
  var log = Numbers.new(are_alike(_, _, 100), fault_count(_, 100))
  for at, reading in [20, 20, 20, 20, 150, 160, 20, 170, 20] { _ = log.put(at + 1, reading) }
  expect log.longest_run().map(summary) == "1-4: 0"
  expect ranking(log, 3) == ["5-6: 2", "8-8: 1", "1-4: 0"]
  expect log.put(5, 155).changes.is_empty()

  runs = log.all_runs()
  whole = Run { id: runs[1].id, first: 5, last: 8, size: 4, total: 4 }
  expect log.put(7, 120).changes == [:ended(runs[2].id), :merged(whole, runs[3].id)]
}

test "totals may be negative, or too large for 64 bits" {
  var map = map_of([])
  expect map.heaviest_run() is none and ranking(map, 1).is_empty()
  _ = map.put(1, -5)
  _ = map.put(3, -2)
  expect map.heaviest_run().map(summary) == "3-3: -2"

  for key in [5, 6] { _ = map.put(key, 9223372036854775807) }
  expect map.heaviest_run().map(summary) == "5-6: 18446744073709551614"
  expect map.total_between(1, 6) == 18446744073709551607

  for key in [5, 6] { _ = map.put(key, Int.min_value()) }
  expect ranking(map, 3) == ["3-3: -2", "1-1: -5", "5-6: -18446744073709551616"]
  _ = map.remove(6)
  expect map.last_run().map(summary) == "5-5: -9223372036854775808"
}

test "in a map without weights, every entry weighs 1" {
  var map = Numbers.new(is_next)
  for (key, value) in [(1, 5), (2, 7), (4, 20)] { _ = map.put(key, value) }
  expect map.all_runs().map(summary) == ["1-2: 2", "4-4: 1"] and map.total_between(2, 9) == 2
  expect map.heaviest_run() == map.first_run() and map.longest_run() == map.first_run()
  expect map.put(2, 9).changes.is_empty()
}
