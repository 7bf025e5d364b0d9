// Lemmas about what removing a range leaves, and about its report.

part of range_removal

internal proof fn joined_reports_are_in_order<K: Key + Ordered + Copy + Owned>(
  before: RunIndex<K>,
  earlier: [Change<K>],
  later: [Change<K>],
) {
  require are_in_order(before, earlier), are_in_order(before, later)
  require every a in earlier {
    every b in later { comes_before(before, a, b) }
  }

  claim are_in_order(before, earlier + later)
}

internal proof fn joined_reports_name_all<K: Key + Ordered + Copy + Owned>(
  earlier: [Change<K>],
  later: [Change<K>],
) {
  claim every id: RunId {
    if is_named(earlier, id) or is_named(later, id) { is_named(earlier + later, id) }
  }
}

internal proof fn RangeRemoval.shrinking_is_told(self, run: Run<K>, rest: Run<K>) {
  require @before.has(run),
    rest.id == run.id,
    rest.is_within(run.first, run.last),
    rest.size < run.size
  require @after.next_number == @before.next_number
  require every id: RunId {
    @after.get(id) == if id == run.id { rest } else { @before.get(id) }
  }

  claim @is_told_by([:shrunk(rest)])
}

internal proof fn count_goes_by_position<K: Key + Ordered + Copy + Owned, V: Owned>(
  entries: [Entry<K, V>],
  first: K,
  last: K,
) {
  require sorted.is_ascending(entries)
  claim count_between(entries, first, last)
    == max(count_up_to(entries, last) - count_below(entries, first), 0)

  ledger.key_divides(entries, first)
  ledger.key_divides(entries, last)
  spec start = count_below(entries, first)
  spec stop = max(count_up_to(entries, last), start)

  // Every entry between the two positions counts, and none on either side of them.
  prove count_between(entries[start..stop], first, last) == stop - start
    and count_between(entries[..start], first, last) == 0
    and count_between(entries[stop..], first, last) == 0
}

internal proof fn other_keys_stay<K: Key + Ordered + Copy + Owned, V: Owned>(
  entries: [Entry<K, V>],
  first: K,
  last: K,
) {
  require sorted.is_ascending(entries)

  spec left = without_between(entries, first, last)
  claim every key: K {
    identical(
      sorted.lookup(left, key),
      if first <= key <= last { none } else { sorted.lookup(entries, key) },
    )
  } by {
    ledger.key_divides(entries, key)
    ledger.key_divides(left, key)
  }

  ledger.key_divides(entries, first)
  ledger.key_divides(entries, last)
}

// In these three, a stretch of `all` is being removed, from position `start` up to `stop`.

internal proof fn gap_grows_upward<K: Key + Ordered + Copy + Owned, V: Owned>(
  all: [Entry<K, V>],
  left: [Entry<K, V>],
  start: Int,
  stop: Int,
  key: K,
) {
  require 0 <= start <= stop < all.size, all[stop].key == key
  require sorted.is_ascending(left), identical(left, all[..start] + all[stop..])
  claim identical(sorted.without_key(left, key), all[..start] + all[stop + 1..])

  removal_goes_by_position(left, start, key)
}

internal proof fn gap_grows_downward<K: Key + Ordered + Copy + Owned, V: Owned>(
  all: [Entry<K, V>],
  left: [Entry<K, V>],
  start: Int,
  stop: Int,
  key: K,
) {
  require 0 < start <= stop <= all.size, all[start - 1].key == key
  require sorted.is_ascending(left), identical(left, all[..start] + all[stop..])
  claim identical(sorted.without_key(left, key), all[..start - 1] + all[stop..])

  removal_goes_by_position(left, start - 1, key)
}

internal proof fn sweep_leaves_a_gap<K: Key + Ordered + Copy + Owned, V: Owned>(
  all: [Entry<K, V>],
  start: Int,
  stop: Int,
  low: K,
  high: K,
) {
  require 0 <= start <= stop < all.size, all[start].key == low, all[stop].key == high
  require sorted.is_ascending(all)
  claim identical(sorted.without_range(all, low, high), all[..start] + all[stop..])

  ledger.position_of_entry(all, start, low)
  ledger.position_of_entry(all, stop, high)
}

proof fn removal_goes_by_position<K: Key + Ordered + Copy + Owned, V: Owned>(
  entries: [Entry<K, V>],
  at: Int,
  key: K,
) {
  require sorted.is_ascending(entries), 0 <= at < entries.size, entries[at].key == key
  claim identical(sorted.without_key(entries, key), entries[..at] + entries[at + 1..])

  ledger.position_of_entry(entries, at, key)
}
