// Times the edits, totals and rankings of a large map with weights, and checks their answers. Its
// argument is the number of entries, which is a million if it's left out.

import random
import /tests/numbers { Numbers, is_next, value_of }
import ./helpers/timing { size_argument, timed }

fn main() -> u8 {
  size = size_argument(usual: 1_000_000, least: 2) else return 2
  split_and_mend_a_million()
  fill_and_thin_out(size)
  rank_lone_entries(size)
  0
}

fn split_and_mend_a_million() {
  var map = Numbers.new(is_next, value_of)
  _ = timed("put in order", 1_000_000, () => for key in 1..=1_000_000 { _ = map.put(key, 2) })
  time = timed(
    "split, rank, merge and total",
    10_000,
    () => for _ in 0..10_000 { split_and_mend(edit map) },
  )
  if time >= 2s {
    panic("10,000 rounds should take less than 2 seconds, and took {time}")
  }
}

fn split_and_mend(edit map: Numbers) {
  _ = map.remove(500_000)
  if map.heaviest_run().map(run => (run.first, run.last, run.total))
      != (500_001, 1_000_000, 1_000_000) {
    panic("the heaviest run is wrong")
  }

  _ = map.put(500_000, 2)
  if map.total_between(2, 999_999) != 1_999_996 { panic("the total is wrong") }
}

// Makes one run, and then removes every other entry.
fn fill_and_thin_out(size: Int) {
  var map = Numbers.new(is_next, value_of), rng = random.new(1)
  var keys = List.filled_by(size, key => key)
  var weights = List.filled_by(size, _ => rng.below(1 << 62) * 2 - (1 << 61))
  rng.shuffle(edit keys)

  _ = timed("put at random", size, () => for key in keys { _ = map.put(key, weights[key]) })
  check_totals(map, weights, edit rng)

  keys.retain(key => key % 2 == 1)
  _ = timed("remove at random", keys.size, () => for key in keys { _ = map.remove(key) })
  for key in keys { weights[key] = 0 }
  check_totals(map, weights, edit rng)
}

fn rank_lone_entries(size: Int) {
  var map = Numbers.new(is_next, value_of), rng = random.new(1)
  for number in 0..size { _ = map.put(2 * number, rng.below(2001) - 1000) }

  ranking = map.all_runs().sorted_by(run => -run.total)
  if map.heaviest_runs(size) != ranking { panic("the ranking is wrong") }
  _ = timed(
    "the 10 heaviest of {ranking.size} runs",
    100_000,
    () => for _ in 0..100_000 {
      if map.heaviest_runs(10) != ranking.first_items(10) { panic("the 10 heaviest are wrong") }
    },
  )
}

fn check_totals(map: Numbers, weights: [Int], edit rng: random.Rng) {
  var sums_before: List<i128> = [0]
  for key, weight in weights { sums_before.push(sums_before[key] + weight) }
  for run in map.all_runs() {
    if run.total != sums_before[run.last + 1] - sums_before[run.first] {
      panic("the total of {run} is wrong")
    }
  }

  _ = timed(
    "total between two keys",
    10_000,
    () => for _ in 0..10_000 {
      first = rng.below(weights.size)
      last = first + rng.below(weights.size - first)
      if map.total_between(first, last) != sums_before[last + 1] - sums_before[first] {
        panic("the total from {first} to {last} is wrong")
      }
    },
  )
}
