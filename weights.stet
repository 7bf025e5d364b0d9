// Keeps each entry's weight, and adds up those of any range of keys without visiting them all.
//
// The keys are divided into blocks, whose totals are kept. A block is listed under the greatest key
// that it may hold, which needn't have a weight. The keys after the last block have no kept total.

part proofs/weights

import sorted { Entry, Iter, SortedMap, count_below, count_up_to }
import ./ledger { Ledger, weight_of_all }
import ./run_index { has_bug, is_total, minus, plus }
import ./sorted_entries { are_keys_from, start_of }

// An edit that leaves a block outside these sizes joins it to the next, or halves it. They
// only affect speed.
const min_block_size = 256
const max_block_size = 1024

internal type Weights<K: Key + Ordered + Copy + Owned> {
  by_key: SortedMap<K, Int> = SortedMap.new(),
  blocks: SortedMap<K, i128> = SortedMap.new(),
}

internal spec fn Weights.ledger(self) -> Ledger<K> { Ledger { entries: @by_key.entries() } }

// Whether each block has the right total.
internal spec fn Weights.is_valid(self) -> Bool {
  opaque
  @by_key.is_valid() and @blocks.is_valid() and has_right_totals(@blocks.entries(), @ledger())
}

// Whether the weights that a map keeps agree with the ledger. If it keeps none, each has to be 1.
internal spec fn are_weights_kept<K: Key + Ordered + Copy + Owned>(
  ledger: Ledger<K>,
  weights: Weights<K>?,
) -> Bool {
  if weights is some(kept) {
    kept.is_valid() and identical(kept.ledger(), ledger)
  } else {
    ledger.has_only_ones()
  }
}

internal fn Weights.new() -> Weights<K> {
  claim result.is_valid() and result.ledger().entries.is_empty()

  Weights {}
}

// Returns 0 for a key that has no weight.
internal fn Weights.at(self, key: K) -> Int {
  claim if @is_valid() { result == @ledger().between(key, key) }

  @by_key.get(key) else 0
}

// Returns the sum of the weights from one key to another, including both.
internal fn Weights.total_between(self, first: K, last: K) -> i128 {
  spec listed = @blocks.entries()
  claim if @is_valid() { has_bug never called }
  claim if @is_valid() {
    result == if first <= last { @ledger().between(first, last) } else { 0 }
  }

  spec begin = count_below(listed, first)
  spec stop = count_up_to(listed, last)
  proof if @is_valid() {
    @parts_are_valid()
    @ledger().sums_are_small()
    sorted_entries.range_is_a_slice(listed, begin, last)
  }

  var blocks = @blocks.iter().at_least(first).at_most(last)
  proof if @is_valid() {
    prove blocks.is_valid() and not blocks.is_reversed()
    prove identical(blocks.entries(), listed[begin..max(begin, stop)])
  }

  // The first of these blocks may begin before the range, so its total is of no use.
  start = blocks.next() else return @sum_from(first, last)
  proof if @is_valid() {
    prove begin < stop and identical(start, listed[begin])
    prove identical(blocks.entries(), listed[begin + 1..stop])
    prove first <= start.key by { sorted_entries.key_divides(listed, first) }
    prove listed[stop - 1].key <= last by { sorted_entries.key_divides(listed, last) }
    prove first <= last by { sorted_entries.positions_follow_keys(listed, first, last) }
  }

  var total = @sum_from(first, start.key), end = start
  for block in copy blocks {
    invariant if @is_valid() {
      _rest.entries().size < stop
        and identical(_rest.entries(), listed[stop - _rest.entries().size..stop])
        and identical(end, listed[stop - _rest.entries().size - 1])
        and total == @ledger().between(first, end.key)
    }

    total = plus(total, block.value)
    end = block
  }

  plus(total, @sum_after(end.key, last))
}

internal fn Weights.put(edit self, key: K, weight: Int) {
  claim if (old self).is_valid() { has_bug never called }
  claim if (old self).is_valid() {
    @is_valid()
      and identical(@ledger().entries, sorted.with_entry((old self).ledger().entries, Entry {
        key,
        value: weight,
      }))
  }

  proof if @is_valid() {
    @parts_are_valid()
    @ledger().holds_the_weight(key)
  }

  previous = @by_key.put(key, weight) else 0
  add_to_block(edit @blocks, key, i128(weight) - previous)
  proof if (old self).is_valid() {
    @ledger().put_is_an_edit((old self).ledger(), key, weight)
    @edit_keeps_totals(old self, key, weight)
  }

  @halve_if_large(key)
}

internal fn Weights.remove(edit self, key: K) {
  claim if (old self).is_valid() { has_bug never called }
  claim if (old self).is_valid() {
    @is_valid()
      and identical(@ledger().entries, sorted.without_key((old self).ledger().entries, key))
  }

  proof if @is_valid() {
    @parts_are_valid()
    @ledger().holds_the_weight(key)
  }

  previous = @by_key.remove(key) else 0
  add_to_block(edit @blocks, key, -i128(previous))
  proof if (old self).is_valid() {
    @ledger().key_removal_is_an_edit((old self).ledger(), key)
    @edit_keeps_totals(old self, key, 0)
  }

  if @block_around(key).count() < min_block_size {
    @join_to_next(key)
    @halve_if_large(key)
  }
}

// Removes the weights of adjacent keys.
internal fn Weights.remove_all(edit self, keys: [K]) {
  spec all = (old self).ledger().entries
  spec start = start_of(all, keys)
  spec is_ready = (old self).is_valid() and are_keys_from(all, start, keys)
  claim if is_ready { has_bug never called }
  claim if is_ready {
    @is_valid() and identical(@ledger().entries, all[..start] + all[start + keys.size..])
  }

  for at, key in keys {
    invariant if is_ready {
      @is_valid() and identical(@ledger().entries, all[..start] + all[start + at..])
    }

    proof if is_ready {
      @parts_are_valid()
      sorted_entries.gap_grows_upward(all, @ledger().entries, start, start + at, key)
    }

    @remove(key)
  }
}

// Returns the weights of the block that this key falls in, or else those after the last block.
fn Weights.block_around(self, key: K) -> Iter<K, Int> {
  from self
  claim if @by_key.is_valid() { result.is_valid() }

  weights = @weights_after(block_before(@blocks, key)?.key)
  if block_at(@blocks, key) is some(block) { weights.at_most(block.key) } else { weights }
}

fn Weights.halve_if_large(edit self, key: K) {
  claim if (old self).is_valid() { has_bug never called }
  claim if (old self).is_valid() { @is_valid() }
  claim identical(@by_key, old @by_key)

  var block = @block_around(key)
  size = block.count()
  if size <= max_block_size { return }
  for _ in 0..size / 2 { _ = block.next() }
  if block.next() is some(middle) { @end_block_at(copy middle.key) }
}

fn Weights.end_block_at(edit self, key: K) {
  claim if (old self).is_valid() { has_bug never called }
  claim if (old self).is_valid() { @is_valid() }
  claim identical(@by_key, old @by_key)

  proof if @is_valid() {
    @ledger().sums_are_small()
    sorted_entries.key_divides(@blocks.entries(), key)
  }

  total = @sum_after(block_before(@blocks, key)?.key, key)
  add_to_block(edit @blocks, key, minus(0, total))
  proof if (old self).is_valid() {
    halving_keeps_totals(@ledger(), (old @blocks).entries(), @blocks.entries(), Entry {
      key,
      value: total,
    })
  }

  _ = @blocks.put(key, total)
}

fn Weights.join_to_next(edit self, key: K) {
  claim if (old self).is_valid() { has_bug never called }
  claim if (old self).is_valid() { @is_valid() }
  claim identical(@by_key, old @by_key)

  proof if @is_valid() { @parts_are_valid() }
  block = copy (block_at(@blocks, key) else return)
  _ = @blocks.remove(block.key)
  spec at = count_below((old @blocks).entries(), key)
  proof if (old self).is_valid() { removal_leaves_others((old @blocks).entries(), at) }
  add_to_block(edit @blocks, block.key, block.value)
  proof if (old self).is_valid() {
    joining_keeps_totals(
      @ledger(),
      (old @blocks).entries(),
      sorted.without_key((old @blocks).entries(), block.key),
      @blocks.entries(),
      at,
    )
  }
}

// Returns the block that this key falls in, unless it's after the last one.
fn block_at<K: Key + Ordered + Copy + Owned>(
  blocks: SortedMap<K, i128>,
  key: K,
) -> read Entry<K, i128>? {
  from blocks
  claim if blocks.is_valid() {
    identical(result, blocks.entries().get(count_below(blocks.entries(), key)))
  }

  blocks.iter().at_least(key).next()
}

fn block_before<K: Key + Ordered + Copy + Owned>(
  blocks: SortedMap<K, i128>,
  key: K,
) -> read Entry<K, i128>? {
  from blocks
  claim if blocks.is_valid() {
    identical(result, blocks.entries().get(count_below(blocks.entries(), key) - 1))
  }

  blocks.iter().less_than(key).descending().next()
}

fn add_to_block<K: Key + Ordered + Copy + Owned>(
  edit blocks: SortedMap<K, i128>,
  key: K,
  amount: i128,
) {
  spec listed = (old blocks).entries()
  claim if (old blocks).is_valid() and are_small(listed) and is_total(amount) {
    has_bug never called
  }

  claim if (old blocks).is_valid() {
    blocks.is_valid() and is_added(listed, blocks.entries(), count_below(listed, key), amount)
  }

  block = block_at(blocks, key) else return
  total = plus(block.value, amount)
  proof if blocks.is_valid() {
    blocks.is_ascending_when_valid()
    put_adds_to_block(
      listed,
      count_below(listed, key),
      Entry { key: block.key, value: total },
      amount,
    )
  }

  _ = blocks.put(block.key, total)
}

fn Weights.weights_after(self, key: K?) -> Iter<K, Int> {
  from self
  spec all = @by_key.entries()
  claim if @by_key.is_valid() {
    result.is_valid()
      and not result.is_reversed()
      and identical(
        result.entries(),
        all[if key is some(after) { count_up_to(all, after) } else { 0 }..],
      )
  }

  if key is some(after) { @by_key.iter().greater_than(after) } else { @by_key.iter() }
}

// These two visit each weight, so they're only used within a block.
fn Weights.sum_from(self, first: K, last: K) -> i128 {
  claim if @is_valid() { has_bug never called }
  claim if @is_valid() {
    result == if first <= last { @ledger().between(first, last) } else { 0 }
  }

  proof if @is_valid() { @ledger().adds_up_from(first, last) }

  sum_of(@by_key.iter().at_least(first).at_most(last))
}

fn Weights.sum_after(self, key: K?, last: K) -> i128 {
  claim if @is_valid() { has_bug never called }
  claim if @is_valid() and key is none { result == @ledger().up_to(last) }
  claim if @is_valid() and key is some(after) and after <= last {
    result == @ledger().up_to(last) - @ledger().up_to(after)
  }

  proof if @is_valid() { @ledger().adds_up_after(key, last) }

  sum_of(@weights_after(key).at_most(last))
}

fn sum_of<K: Key + Ordered + Copy + Owned>(weights: Iter<K, Int>) -> i128 {
  spec is_ready =
    weights.is_valid() and not weights.is_reversed() and weights.entries().size <= Size.max_items()
  claim if is_ready { has_bug never called }
  claim if is_ready { result == weight_of_all(weights.entries()) }

  var total: i128 = 0
  for entry in weights {
    invariant if is_ready {
      total + weight_of_all(_rest.entries()) == weight_of_all(weights.entries())
        and -(weights.entries().size - _rest.entries().size) * (1 << 63)
          <= total
          <= (weights.entries().size - _rest.entries().size) * (1 << 63)
    }

    total = plus(total, entry.value)
  }

  total
}
