// Examples of the calls. Those of removing a range are in tests/ranges.tests, and those of weights
// are in tests/totals.tests.

import ./tests/letters { described, is_alike, map_of, summary }
import ./tests/numbers { Numbers, has_same_value, value_of }

fn putting(letters: Str, key: Int, letter: Char) -> Text {
  var map = map_of(letters)
  described(map.put(key, letter).changes)
}

fn removing(letters: Str, key: Int) -> Text {
  var map = map_of(letters)
  described(map.remove(key).changes)
}

test putting {
  // New keys
  "", 0, 'a'       => "born #1 0-0 x1"
  "a.b", 1, 'c'    => "born #3 1-1 x1"
  "a.b", 1, 'a'    => "extended #1 0-1 x2"
  "a.b", 1, 'b'    => "extended #2 1-2 x2"
  "a.a", 1, 'a'    => "extended #1 0-2 x3"
  "aa.a", 2, 'b'   => "split #1 0-1 x2 and #2 3-3 x1, born #3 2-2 x1"
  "a.aa", 1, 'b'   => "split #1 2-3 x2 and #2 0-0 x1, born #3 1-1 x1"
  "a.a", 1, 'b'    => "split #1 0-0 x1 and #2 2-2 x1, born #3 1-1 x1"
  "aa..aa", 3, 'a' => "merged #1 0-5 x5 with #2"
  "a..aa", 1, 'a'  => "merged #2 0-4 x4 with #1"

  // Keys that are already there
  "aaa", 1, 'a'    => ""
  "abc", 1, 'd'    => ""
  "aabb", 1, 'b'   => "shrunk #1 0-0 x1, extended #2 1-3 x3"
  "abb", 1, 'a'    => "shrunk #2 2-2 x1, extended #1 0-1 x2"
  "aa", 0, 'b'     => "split #1 0-0 x1 and #2 1-1 x1"
  "aaa", 0, 'b'    => "split #1 1-2 x2 and #2 0-0 x1"
  "ab", 0, 'b'     => "merged #1 0-1 x2 with #2"
  "abb", 0, 'b'    => "merged #2 0-2 x3 with #1"
  "aaaa", 1, 'b'   => "split #1 2-3 x2 and #2 0-0 x1, born #3 1-1 x1"
  "abaa", 1, 'a'   => "ended #2, merged #3 0-3 x4 with #1"
}

test removing {
  "a", 0     => "ended #1"
  "a.a", 1   => ""
  "aa", 0    => "shrunk #1 1-1 x1"
  "aa", 1    => "shrunk #1 0-0 x1"
  "aaa", 1   => "shrunk #1 0-2 x2"
  "aa.a", 1  => "split #1 0-0 x1 and #2 3-3 x1"
  "aa.aa", 1 => "split #1 3-4 x2 and #2 0-0 x1"
  "aba", 1   => "ended #2, merged #1 0-2 x2 with #3"
  "abaa", 1  => "ended #2, merged #3 0-3 x3 with #1"
}

test "an edit returns the value that it replaced or removed" {
  var map = map_of("ab")
  expect map.put(2, 'c').previous is none and map.put(0, 'z').previous == 'a'
  expect map.remove(1).previous == 'b' and map.remove(1).previous is none
  expect map.size() == 2 and map.get(0) == 'z' and map.get(1) is none and map.has(2)
}

test "a run is found around a key that's missing, but not beyond its ends" {
  map = map_of(".a.a.bbb")
  run = try map.run_around(1)
  expect summary(run) == "#1 1-3 x2" and map.run(run.id) == run
  expect map.run_around(each(2, 3)) == run and map.run_around(each(0, 4, 8)) is none
  expect map.run_count() == 2 and map.longest_run() == map.run_around(5)
}

test "stepping visits every run, in either direction" {
  map = map_of("aab.bc..c")
  expect map.all_runs().map(summary) == ["#1 0-1 x2", "#2 2-4 x2", "#3 5-5 x1", "#4 8-8 x1"]

  var forward = List<Run<Int>>(), next = map.first_run()
  while next is some(run) {
    forward.push(run)
    next = map.run_after(run.last)
  }

  var backward = List<Run<Int>>(), previous = map.last_run()
  while previous is some(run) {
    backward.push(run)
    previous = map.run_before(run.first)
  }

  expect forward == map.all_runs() and backward == forward.reversed()
}

test "the runs before and after a key leave out the one around it" {
  map = map_of("aab.bc..c")
  expect map.run_before(each(2, 3, 4))?.last == 1 and map.run_after(each(2, 3, 4))?.first == 5
  expect map.run_before(6)?.last == 5 and map.run_after(6)?.first == 8
}

test "a run's entries can be read in order" {
  map = map_of("aab.bc")
  expect map.entries_in(try map.run_around(3)).map((key, _) => key) == [2, 4]
  expect map.iter().map((_, letter) => "{letter}").join("") == "aabbc"
}

test "entries can be narrowed and read in reverse" {
  var map = Numbers.new(has_same_value, value_of)
  for at, value in [7, 7, 7, 9, 9] { _ = map.put(at + 1, value) }
  expect map.entries_in(try map.first_run()).descending().map((key, _) => key) == [3, 2, 1]
  expect map.iter().at_least(3).at_most(4).descending().map((key, _) => key) == [4, 3]
}

test "a run can reach from the least key to the greatest" {
  (least, greatest) = (Int.min_value(), Int.max_value())
  var map = Numbers.new(has_same_value, value_of)
  for key in [least, 0, greatest] { _ = map.put(key, 4) }
  whole = try map.run_around(17)
  expect whole.size == 3

  [:split(kept, other), :born(own)] = map.put(0, 1).changes else panic("the run should split")
  expect [kept, own, other].map(run => (run.first, run.last))
    == [(least, least), (0, 0), (greatest, greatest)]
  expect kept.id == whole.id and other.id != whole.id
}

test "an out-of-date run gives the entries that now lie between its keys" {
  var map = map_of("aa.aa")
  run = try map.first_run()
  _ = map.remove(0)
  _ = map.put(2, 'b')
  _ = map.put(5, 'a')
  expect map.entries_in(run).map((key, _) => key) == [1, 2, 3, 4]
}

test "an empty map has no runs" {
  map = map_of("")
  expect map.first_run() is none and map.last_run() is none and map.longest_run() is none
  expect map.run_before(0) is none and map.run_around(0) is none and map.run_after(0) is none
  expect map.all_runs().is_empty() and map.run_count() == 0
}

fn is_alike_if_allowed(a: Entry<Int, Char>, b: Entry<Int, Char>, allowed: [(Int, Int)]) -> Bool {
  if not allowed.has((a.key, b.key)) { panic("{a.key} and {b.key} shouldn't have been tested") }
  is_alike(a, b)
}

fn allow_only(edit map: RunMap<Int, Char>, pairs: [(Int, Int)]) {
  map.contents.join_test = JoinTest.new(is_alike_if_allowed(_, _, pairs))
}

test "an edit only tests the pairs of neighbors that it makes" {
  var map = map_of(each("aaa.aaa", "aab.bcc", "abc.def"))
  allow_only(edit map, [(2, 3), (3, 4)])
  for _ in 0..2 { _ = map.put(3, each('a', 'b')) }

  allow_only(edit map, [(2, 4)])
  _ = map.remove(3)

  allow_only(edit map, [])
  for key in [3, 0, 6] { _ = map.remove(key) }
  expect map.size() == 4 and map.longest_run() is not none
}

test "removing a range only tests the entries on either side, and only if some entry went" {
  var map = map_of(each("aaaaaaa", "aabcdaa", "abcdefg"))
  allow_only(edit map, [(1, 5)])
  _ = map.remove_between(2, 4)

  allow_only(edit map, [])
  for (first, last) in [(2, 4), (5, 1), (0, 0), (6, 9)] { _ = map.remove_between(first, last) }
  expect map.size() == 2
}

fn has_same_initial(a: Entry<Text, ()>, b: Entry<Text, ()>) -> Bool {
  a.key.first_bytes(1) == b.key.first_bytes(1)
}

test "keys can be text" {
  var words = RunMap<Text, ()>.new(has_same_initial)
  for word in ["bee", "", "ant", "bat", "asp", "boa"] { _ = words.put(word, ()) }
  _ = words.remove("bat")
  runs = words.all_runs().map(run => "{run.first}-{run.last}")
  expect runs == ["-", "ant-asp", "bee-boa"] and words.run_around("bison")?.size == 2
  expect words.longest_run()?.first == "ant"
}
