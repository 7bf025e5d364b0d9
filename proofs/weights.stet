// The lemmas that show that each block keeps the right total.

part of weights

spec fn has_right_totals<K: Key + Ordered + Copy + Owned>(
  blocks: [Entry<K, i128>],
  weights: Ledger<K>,
) -> Bool {
  every at, block in blocks {
    block.value
      == weights.up_to(block.key) - if at > 0 { weights.up_to(blocks[at - 1].key) } else { 0 }
  }
}

spec fn are_small<K>(blocks: [Entry<K, i128>]) -> Bool {
  every block in blocks { is_total(block.value) }
}

// Whether `now` is `was` with an amount added to the block at this position, if there is one.
spec fn is_added<K: Key + Ordered + Copy + Owned>(
  was: [Entry<K, i128>],
  now: [Entry<K, i128>],
  position: Int,
  amount: Int,
) -> Bool {
  now.size == was.size and every at, block in now {
    identical(block.key, was[at].key)
      and block.value == was[at].value + if at == position { amount } else { 0 }
  }
}

proof fn Weights.parts_are_valid(self) {
  require @is_valid()
  claim @by_key.is_valid() and @blocks.is_valid() and @ledger().is_valid()
  claim sorted.is_ascending(@blocks.entries()) and has_right_totals(@blocks.entries(), @ledger())
  claim are_small(@blocks.entries())

  @ledger().sums_are_small()
}

proof fn Weights.edit_keeps_totals(self, was: Weights<K>, key: K, weight: Int) {
  spec listed = was.blocks.entries()

  require was.is_valid(),
    @by_key.is_valid(),
    @blocks.is_valid(),
    @ledger().is_edit_of(was.ledger(), key, weight)
  require is_added(
    listed,
    @blocks.entries(),
    count_below(listed, key),
    weight - was.ledger().between(key, key),
  )

  claim @is_valid()

  sorted_entries.key_divides(listed, key)
}

proof fn put_adds_to_block<K: Key + Ordered + Copy + Owned>(
  blocks: [Entry<K, i128>],
  at: Int,
  block: Entry<K, i128>,
  amount: Int,
) {
  require sorted.is_ascending(blocks), 0 <= at < blocks.size
  require identical(block.key, blocks[at].key), block.value == blocks[at].value + amount
  claim is_added(blocks, sorted.with_entry(blocks, block), at, amount)

  sorted_entries.position_of_entry(blocks, at, block.key)
  prove identical(sorted.with_entry(blocks, block), blocks[..at] + [block] + blocks[at + 1..])
}

proof fn halving_keeps_totals<K: Key + Ordered + Copy + Owned>(
  weights: Ledger<K>,
  was: [Entry<K, i128>],
  lightened: [Entry<K, i128>],
  block: Entry<K, i128>,
) {
  spec at = count_below(was, block.key)

  require sorted.is_ascending(was),
    has_right_totals(was, weights),
    is_added(was, lightened, at, -block.value)
  require block.value
    == weights.up_to(block.key) - if at > 0 { weights.up_to(was[at - 1].key) } else { 0 }

  claim has_right_totals(sorted.with_entry(lightened, block), weights)

  prove count_below(lightened, block.key) == at
  prove identical(
    sorted.with_entry(lightened, block),
    lightened[..at] + [block] + lightened[count_up_to(lightened, block.key)..],
  )
}

proof fn removal_leaves_others<K: Key + Ordered + Copy + Owned>(blocks: [Entry<K, i128>], at: Int) {
  require sorted.is_ascending(blocks), 0 <= at < blocks.size

  spec others = sorted.without_key(blocks, blocks[at].key)
  claim identical(others, blocks.without(at)) and count_below(others, blocks[at].key) == at

  sorted_entries.key_divides(blocks, blocks[at].key)
  prove identical(others, blocks.without(at))
}

proof fn joining_keeps_totals<K: Key + Ordered + Copy + Owned>(
  weights: Ledger<K>,
  was: [Entry<K, i128>],
  others: [Entry<K, i128>],
  now: [Entry<K, i128>],
  at: Int,
) {
  require has_right_totals(was, weights), 0 <= at < was.size, identical(others, was.without(at))
  require is_added(others, now, at, was[at].value)
  claim has_right_totals(now, weights)
}
