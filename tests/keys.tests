// Tries the keys that real programs use: dates for streaks, and a time and a number for messages.

import random
import runmap { Change, Entry, Run, RunMap }
import time { Date }
import ./numbers { value_of }

fn date(text: Str) -> Date { Date.parse(text) else panic("{text} isn't a date") }

fn is_next_day(a: Entry<Date, ()>, b: Entry<Date, ()>) -> Bool { a.key.plus_days(1) == b.key }

test "a streak carries on into a new year, and is broken by a missed leap day" {
  var days = RunMap<Date, ()>.new(is_next_day)
  for day in date("2028-03-01").through(date("2028-03-10")) { _ = days.put(day, ()) }
  for day in date("2027-12-30").through(date("2028-02-28")) { _ = days.put(day, ()) }
  winter = try days.first_run()
  spring = try days.last_run()
  expect days.all_runs().map(run => run.size) == [61, 10] and days.longest_run() == winter

  leap_day = date("2028-02-29")
  expect days.run_around(leap_day) is none
  expect days.run_before(leap_day) == winter and days.run_after(leap_day) == spring

  whole = Run { ..winter, last: spring.last, size: 72, total: 72 }
  expect days.put(leap_day, ()).changes == [:merged(whole, spring.id)]

  report = days.remove(date("2028-01-01"))
  december = try days.first_run()
  rest = Run { ..whole, first: date("2028-01-02"), size: 69, total: 69 }
  expect report.changes == [:split(rest, december)]
  expect days.entries_in(december).map((day, _) => "{day}") == ["2027-12-30", "2027-12-31"]
  expect december.id != winter.id and december.id != spring.id
}

type MessageKey = (Moment, Int)

fn message_key(second: Int, number: Int) -> MessageKey { (Moment.from_seconds(second), number) }

// A message's value is its sender.
fn shares_bubble(a: Entry<MessageKey, Text>, b: Entry<MessageKey, Text>) -> Bool {
  a.value == b.value and b.key.0 - a.key.0 <= 5m
}

test "messages are in order of time, and then of number" {
  var chat = RunMap<MessageKey, Text>.new(shares_bubble)
  for (second, number) in [(60, 7), (60, 9), (360, 2), (661, 1)] {
    _ = chat.put(message_key(second, number), "Ann")
  }

  bubble = try chat.run_around(message_key(60, 8))
  expect chat.entries_in(bubble).map((key, _) => key.1) == [7, 9, 2] and chat.run_count() == 2

  report = chat.put(message_key(60, 8), "Bo")
  runs = chat.all_runs()
  expect runs.map(run => run.first.1) == [7, 8, 9, 1] and runs[2].id == bubble.id
  expect report.changes == [:split(runs[2], runs[0]), :born(runs[1])]
  expect chat.remove(message_key(60, 8)).changes
    == [:ended(runs[1].id), :merged(bubble, runs[0].id)]
}

fn is_close<K>(a: Entry<K, Int>, b: Entry<K, Int>) -> Bool { -1 <= b.value - a.value <= 2 }

fn run_with_keys<K: Copy + Owned>(run: Run<Int>, keys: [K]) -> Run<K> {
  Run { id: run.id, first: keys[run.first], last: keys[run.last], size: run.size, total: run.total }
}

fn change_with_keys<K: Copy + Owned>(change: Change<Int>, keys: [K]) -> Change<K> {
  match change {
    :born(run) => :born(run_with_keys(run, keys))
    :extended(run) => :extended(run_with_keys(run, keys))
    :shrunk(run) => :shrunk(run_with_keys(run, keys))
    :split(kept, other) => :split(run_with_keys(kept, keys), run_with_keys(other, keys))
    :merged(run, gone) => :merged(run_with_keys(run, keys), gone)
    :ended(id) => :ended(id)
    :reweighed(run) => :reweighed(run_with_keys(run, keys))
  }
}

fn look_up<K: Key + Ordered + Copy + Owned>(map: RunMap<K, Int>, key: K) -> List<Run<K>?> {
  [
    map.run_before(key),
    map.run_around(key),
    map.run_after(key),
    map.longest_run(),
    map.heaviest_run(),
  ]
}

// Only the order of keys should matter. So a map with these keys, which are in ascending order, has
// to act like one whose keys are their positions, and model.tests checks that kind.
fn check_against_positions<K: Key + Ordered + Copy + Owned>(keys: [K], seed: u32) {
  var map = RunMap<K, Int>.new(is_close), by_position = RunMap<Int, Int>.new(is_close)
  if each(false, true) {
    map = RunMap<K, Int>.new(is_close, value_of)
    by_position = RunMap<Int, Int>.new(is_close, value_of)
  }

  var rng = random.new(seed)
  for _ in 0..100 {
    at = rng.below(keys.size)
    value = rng.below(4)
    (report, expected) = if rng.below(3) == 0 {
      (map.remove(keys[at]), by_position.remove(at))
    } else {
      (map.put(keys[at], value), by_position.put(at, value))
    }

    expect report.previous == expected.previous
    expect report.changes == expected.changes.map(change => change_with_keys(change, keys))
    expect map.all_runs() == by_position.all_runs().map(run => run_with_keys(run, keys))
    expect look_up(map, keys[at])
      == look_up(by_position, at).map(found => found.map(run => run_with_keys(run, keys)))
    other = rng.below(keys.size)
    expect map.total_between(keys[at], keys[other]) == by_position.total_between(at, other)
    if rng.below(10) == 0 {
      range = map.remove_between(keys[at], keys[other])
      by_number = by_position.remove_between(at, other)
      expect range.count == by_number.count
      expect range.changes == by_number.changes.map(change => change_with_keys(change, keys))
    }
  }
}

test "any edits of dates agree with the same edits of numbers" (seed: u32) {
  days = [date("0001-01-01"), date("1969-12-31")]
    + date("2027-12-29").through(date("2028-01-02"))
    + date("2028-02-27").through(date("2028-03-02"))
    + [date("9999-12-31")]
  check_against_positions(days, seed)
}

test "any edits of message keys agree with the same edits of numbers" (seed: u32) {
  numbers = [Int.min_value(), 0, 1, Int.max_value()]
  keys = [-1, 0, 1, 200_000_000_000].flat_map(
    second => numbers.map(number => message_key(second, number))
  )
  check_against_positions(keys, seed)
}
