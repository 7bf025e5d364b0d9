// Lemmas about sums of weights.

part of ledger

internal proof fn Ledger.goes_by_position(self, key: K) {
  require is_ascending(@entries)
  claim @below(key) == weight_of_all(@entries[..count_below(@entries, key)])
  claim @up_to(key) == weight_of_all(@entries[..count_up_to(@entries, key)])

  sorted_entries.key_divides(@entries, key)
}

internal proof fn Ledger.holds_the_weight(self, key: K) {
  require is_ascending(@entries)
  claim @between(key, key) == (sorted.lookup(@entries, key) else 0)

  @goes_by_position(key)
}

internal proof fn weights_are_small<K: Key + Ordered + Copy + Owned>(entries: [Entry<K, Int>]) {
  require entries.size <= Size.max_items()
  claim -(1 << 111) <= weight_of_all(entries) <= 1 << 111

  sum_bounds(entries, entry => entry.value, -(1 << 63), 1 << 63)
}

internal proof fn Ledger.sums_are_small(self) {
  require @is_valid()
  claim every key: K { -(1 << 111) <= @below(key) <= 1 << 111 } by {
    @goes_by_position(key)
    weights_are_small(@entries[..count_below(@entries, key)])
  }

  claim every key: K { -(1 << 111) <= @up_to(key) <= 1 << 111 } by {
    // Our own types pass without this, but an importer's may not.
    @goes_by_position(key)
    weights_are_small(@entries[..count_up_to(@entries, key)])
  }
}

internal proof fn Ledger.put_is_an_edit(self, was: Ledger<K>, key: K, weight: Int) {
  require is_ascending(was.entries), Int.min_value() <= weight <= Int.max_value()
  require identical(@entries, sorted.with_entry(was.entries, Entry { key, value: weight }))
  claim @is_edit_of(was, key, weight)

  @replacing_is_an_edit(was, key, Ledger { entries: [Entry { key, value: weight }] })
}

internal proof fn Ledger.key_removal_is_an_edit(self, was: Ledger<K>, key: K) {
  require is_ascending(was.entries), identical(@entries, sorted.without_key(was.entries, key))
  claim @is_edit_of(was, key, 0)

  @replacing_is_an_edit(was, key, Ledger { entries: [] })
}

// `own` has the key's new weight, if it has one.
proof fn Ledger.replacing_is_an_edit(self, was: Ledger<K>, key: K, own: Ledger<K>) {
  spec start = count_below(was.entries, key)
  spec stop = count_up_to(was.entries, key)
  spec earlier = Ledger { entries: was.entries[..start] }
  spec later = Ledger { entries: was.entries[stop..] }

  require is_ascending(was.entries), every entry in own.entries { entry.key == key }
  require identical(@entries, earlier.entries + own.entries + later.entries)

  claim @is_edit_of(was, key, weight_of_all(own.entries))

  spec lost = Ledger { entries: was.entries[start..stop] }
  prove was.between(key, key) == weight_of_all(lost.entries) by { was.goes_by_position(key) }
  was.parts_add_up(earlier, lost, later)
  @parts_add_up(earlier, own, later)
  lost.weighs_at_one_key(key)
  own.weighs_at_one_key(key)
}

proof fn Ledger.parts_add_up(self, a: Ledger<K>, b: Ledger<K>, c: Ledger<K>) {
  require identical(@entries, a.entries + b.entries + c.entries)
  claim every key: K { @below(key) == a.below(key) + b.below(key) + c.below(key) }
  claim every key: K { @up_to(key) == a.up_to(key) + b.up_to(key) + c.up_to(key) }
}

proof fn Ledger.weighs_at_one_key(self, key: K) {
  require every entry in @entries { entry.key == key }
  claim every other: K {
    @below(other) == if key < other { weight_of_all(@entries) } else { 0 }
  }

  claim every other: K {
    @up_to(other) == if key <= other { weight_of_all(@entries) } else { 0 }
  }
}

internal proof fn Ledger.adds_up_from(self, first: K, last: K) {
  require is_ascending(@entries)

  spec range = sorted.entries_up_to(sorted.entries_from(@entries, first), last)
  claim range.size <= @entries.size
  claim weight_of_all(range) == if first <= last { @between(first, last) } else { 0 }

  sorted_entries.range_is_a_slice(@entries, count_below(@entries, first), last)
  @goes_by_position(first)
  @goes_by_position(last)
  sorted_entries.positions_follow_keys(@entries, first, last)
}

internal proof fn Ledger.adds_up_after(self, key: K?, last: K) {
  require is_ascending(@entries)

  spec start = if key is some(after) { count_up_to(@entries, after) } else { 0 }
  spec range = sorted.entries_up_to(@entries[start..], last)
  claim range.size <= @entries.size
  claim if key is none { weight_of_all(range) == @up_to(last) }
  claim if key is some(after) and after <= last {
    weight_of_all(range) == @up_to(last) - @up_to(after)
  }

  sorted_entries.range_is_a_slice(@entries, start, last)
  @goes_by_position(last)
  if key is some(after) and after <= last {
    @goes_by_position(after)
    sorted_entries.key_divides(@entries, after)
    sorted_entries.key_divides(@entries, last)
  }
}

internal proof fn Ledger.has_same_positions<K: Key + Ordered + Copy + Owned, V: Owned>(
  self,
  entries: [Entry<K, V>],
  key: K,
) {
  require is_ascending(entries), @has_keys_of(entries)
  claim is_ascending(@entries) and @entries.size == entries.size
  claim count_below(@entries, key) == count_below(entries, key)
  claim count_up_to(@entries, key) == count_up_to(entries, key)

  sorted_entries.key_divides(entries, key)
  sorted_entries.key_divides(@entries, key)
}

// In a map without weights, a total is a count.
internal proof fn Ledger.counts_entries<K: Key + Ordered + Copy + Owned, V: Owned>(
  self,
  entries: [Entry<K, V>],
  key: K,
) {
  require is_ascending(entries), @has_keys_of(entries), @has_only_ones()
  claim @below(key) == count_below(entries, key) and @up_to(key) == count_up_to(entries, key)

  @has_same_positions(entries, key)
  @goes_by_position(key)
}

internal proof fn Ledger.weight_before<K: Key + Ordered + Copy + Owned, V: Owned>(
  self,
  entries: [Entry<K, V>],
  key: K,
) {
  require is_ascending(entries), @has_keys_of(entries)
  claim @below(key) == @weight_of_first(count_below(entries, key))
  claim @up_to(key) == @weight_of_first(count_up_to(entries, key))

  @has_same_positions(entries, key)
  @goes_by_position(key)
}

internal spec fn Ledger.weight_of_first(self, count: Int) -> Int {
  opaque
  if 0 <= count <= @entries.size { weight_of_all(@entries[..count]) } else { 0 }
}

internal proof fn Ledger.range_removal_is_a_cut(self, was: Ledger<K>, first: K, last: K) {
  require is_ascending(was.entries), first <= last
  require identical(@entries, without_between(was.entries, first, last))
  claim @is_cut_of(was, first, last)

  spec start = count_below(was.entries, first)
  spec stop = count_up_to(was.entries, last)
  sorted_entries.positions_follow_keys(was.entries, first, last)
  sorted_entries.key_divides(was.entries, first)
  sorted_entries.key_divides(was.entries, last)
  was.goes_by_position(first)
  was.goes_by_position(last)
  spec lost = Ledger { entries: was.entries[start..stop] }
  prove was.between(first, last) == weight_of_all(lost.entries)
  prove every key: K {
    was.below(key) == @below(key) + lost.below(key)
      and was.up_to(key) == @up_to(key) + lost.up_to(key)
  }

  prove every key: K {
    (if key < first { lost.below(key) == 0 and lost.up_to(key) == 0 })
      and if last < key {
        lost.below(key) == weight_of_all(lost.entries)
          and lost.up_to(key) == weight_of_all(lost.entries)
      }
  } by {
    lost.lies_to_one_side(key)
  }
}

// What a cut does to the total from `low` to `high`, if neither of those is inside it.
internal proof fn Ledger.cut_changes_total(
  self,
  was: Ledger<K>,
  first: K,
  last: K,
  low: K,
  high: K,
) {
  require @is_cut_of(was, first, last), first <= last
  claim if low <= high and (high < first or last < low) {
    @between(low, high) == was.between(low, high)
  }

  claim if low < first and last < high {
    @between(low, high) == was.between(low, high) - was.between(first, last)
  }

  unfold @is_cut_of(was, first, last)
  prove if low < first { @below(low) == was.below(low) }
  prove if high < first { @up_to(high) == was.up_to(high) }
}

proof fn Ledger.lies_to_one_side(self, key: K) {
  claim if every entry in @entries { key < entry.key } { @below(key) == 0 and @up_to(key) == 0 }
  claim if every entry in @entries { entry.key < key } {
    @below(key) == weight_of_all(@entries) and @up_to(key) == weight_of_all(@entries)
  }
}
