// Keeps each entry's weight, and adds up those of any range of keys without visiting them all.
//
// The keys are divided into blocks, whose totals are kept. A block is listed under the greatest key
// that it may hold, which needn't have a weight. The keys after the last block have no kept total.

import sorted { Entry, Iter, SortedMap }
import ./run_index { has_bug, plus }

// An edit that leaves a block outside these sizes joins it to the next, or cuts it in half. They
// only affect speed.
const min_block_size = 256
const max_block_size = 1024

internal type Weights<K: Key + Ordered + Copy + Owned> {
  by_key: SortedMap<K, Int> = SortedMap.new(),
  blocks: SortedMap<K, i128> = SortedMap.new(),
}

internal fn Weights.new() -> Weights<K> { Weights {} }

// Returns 0 for a key that has no weight.
internal fn Weights.at(self, key: K) -> Int { @by_key.get(key) else 0 }

// Returns the sum of the weights from one key to another, including both.
internal fn Weights.total_between(self, first: K, last: K) -> i128 {
  weights = @by_key.iter().at_least(first).at_most(last)
  var blocks = @blocks.iter().at_least(first).at_most(last)

  // The first of these blocks may begin before the range, so its total is of no use.
  start = blocks.next() else return sum_of(weights)
  var total = sum_of(weights.at_most(start.key)), end = start
  for block in copy blocks {
    total = plus(total, block.value)
    end = block
  }

  plus(total, sum_of(weights.greater_than(end.key)))
}

internal fn Weights.put(edit self, key: K, weight: Int) {
  previous = @by_key.put(key, weight) else 0
  add_to_block(edit @blocks, key, i128(weight) - previous)
  @halve_if_large(key)
}

internal fn Weights.remove(edit self, key: K) {
  previous = @by_key.remove(key) else return
  add_to_block(edit @blocks, key, -i128(previous))
  if @block_around(key).count() < min_block_size {
    @join_to_next(key)
    @halve_if_large(key)
  }
}

// Returns the weights of the block that this key falls in, or else those after the last block.
fn Weights.block_around(self, key: K) -> Iter<K, Int> {
  from self

  var weights = @by_key.iter()
  if @blocks.iter().less_than(key).descending().next() is some(earlier) {
    weights = weights.greater_than(earlier.key)
  }

  if block_end(@blocks, key) is some(end) { weights.at_most(end) } else { weights }
}

fn Weights.halve_if_large(edit self, key: K) {
  var block = @block_around(key)
  size = block.count()
  if size <= max_block_size { return }
  for _ in 0..size / 2 { _ = block.next() }
  if block.next() is some(middle) { @end_block_at(copy middle.key) }
}

fn Weights.end_block_at(edit self, key: K) {
  total = sum_of(@block_around(key).at_most(key))
  add_to_block(edit @blocks, key, -total)
  _ = @blocks.put(key, total)
}

fn Weights.join_to_next(edit self, key: K) {
  end = block_end(@blocks, key) else return
  total = @blocks.remove(end) else has_bug("a block that was just found is there")
  add_to_block(edit @blocks, key, total)
}

// Returns the key under which the block around `key` is listed.
fn block_end<K: Key + Ordered + Copy + Owned>(blocks: SortedMap<K, i128>, key: K) -> K? {
  blocks.iter().at_least(key).next()?.key
}

fn add_to_block<K: Key + Ordered + Copy + Owned>(
  edit blocks: SortedMap<K, i128>,
  key: K,
  amount: i128,
) {
  block = blocks.iter().at_least(key).next() else return
  _ = blocks.put(block.key, plus(block.value, amount))
}

fn sum_of<K: Key + Ordered + Copy + Owned>(weights: Iter<K, Int>) -> i128 {
  var total: i128 = 0
  for entry in weights { total = plus(total, entry.value) }
  total
}
