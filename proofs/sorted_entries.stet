// Lemmas about where keys stand among sorted entries, and what an edit leaves of them.

part of sorted_entries

internal proof fn count_below_is_a_prefix<K: Key + Ordered + Copy + Owned, V: Owned>(
  entries: [Entry<K, V>],
  key: K,
) {
  claim every at in 0..count_below(entries, key) { entries[at].key < key }
  claim count_below(entries, key) == entries.size or key <= entries[count_below(entries, key)].key

  if entries.size > 0 { count_below_is_a_prefix(entries[1..], key) }
}

internal proof fn key_divides<K: Key + Ordered + Copy + Owned, V: Owned>(
  entries: [Entry<K, V>],
  key: K,
) {
  require is_ascending(entries)
  claim count_below(entries, key) <= count_up_to(entries, key) <= count_below(entries, key) + 1
  claim every at, entry in entries {
    (at < count_below(entries, key)) == (entry.key < key)
      and (at < count_up_to(entries, key)) == (entry.key <= key)
  }
}

internal proof fn positions_follow_keys<K: Key + Ordered + Copy + Owned, V: Owned>(
  entries: [Entry<K, V>],
  first: K,
  last: K,
) {
  require is_ascending(entries)
  claim if first <= last {
    count_below(entries, first) <= count_up_to(entries, last)
  } else {
    count_up_to(entries, last) <= count_below(entries, first)
  }
}

internal proof fn position_of_entry<K: Key + Ordered + Copy + Owned, V: Owned>(
  entries: [Entry<K, V>],
  at: Int,
  key: K,
) {
  require is_ascending(entries), entries.get(at)?.key == key
  claim count_below(entries, key) == at and count_up_to(entries, key) == at + 1
}

// Narrowing an iterator at both ends leaves a slice of its entries.
internal proof fn range_is_a_slice<K: Key + Ordered + Copy + Owned, V: Owned>(
  entries: [Entry<K, V>],
  start: Int,
  last: K,
) {
  require is_ascending(entries), 0 <= start <= entries.size
  claim identical(
    sorted.entries_up_to(entries[start..], last),
    entries[start..max(start, count_up_to(entries, last))],
  )

  key_divides(entries, last)
}

internal proof fn put_entry_is_found<K: Key + Ordered + Copy + Owned, V: Owned>(
  was: [Entry<K, V>],
  now: [Entry<K, V>],
  entry: Entry<K, V>,
) {
  require is_ascending(now), identical(now, sorted.with_entry(was, entry))
  claim identical(sorted.lookup(now, entry.key), some(entry.value))

  spec at = sorted.count_below(was, entry.key)
  prove at < now.size and identical(now[at], entry)
  position_of_entry(now, at, entry.key)
}

internal proof fn count_goes_by_position<K: Key + Ordered + Copy + Owned, V: Owned>(
  entries: [Entry<K, V>],
  first: K,
  last: K,
) {
  require is_ascending(entries)
  claim count_between(entries, first, last)
    == max(count_up_to(entries, last) - count_below(entries, first), 0)

  key_divides(entries, first)
  key_divides(entries, last)
  spec start = count_below(entries, first)
  spec stop = max(count_up_to(entries, last), start)

  // Every entry between the two positions counts, and none on either side of them.
  prove count_between(entries[start..stop], first, last) == stop - start
    and count_between(entries[..start], first, last) == 0
    and count_between(entries[stop..], first, last) == 0
}

internal proof fn other_keys_stay<K: Key + Ordered + Copy + Owned, V: Owned>(
  entries: [Entry<K, V>],
  first: K,
  last: K,
) {
  require is_ascending(entries)

  spec left = without_between(entries, first, last)
  claim every key: K {
    identical(
      sorted.lookup(left, key),
      if first <= key <= last { none } else { sorted.lookup(entries, key) },
    )
  } by {
    key_divides(entries, key)
    key_divides(left, key)
  }

  key_divides(entries, first)
  key_divides(entries, last)
}

// In these three, a stretch of `all` is being removed, from position `start` up to `stop`.

internal proof fn gap_grows_upward<K: Key + Ordered + Copy + Owned, V: Owned>(
  all: [Entry<K, V>],
  left: [Entry<K, V>],
  start: Int,
  stop: Int,
  key: K,
) {
  require 0 <= start <= stop < all.size, all[stop].key == key
  require is_ascending(left), identical(left, all[..start] + all[stop..])
  claim identical(sorted.without_key(left, key), all[..start] + all[stop + 1..])

  removal_goes_by_position(left, start, key)
}

internal proof fn gap_grows_downward<K: Key + Ordered + Copy + Owned, V: Owned>(
  all: [Entry<K, V>],
  left: [Entry<K, V>],
  start: Int,
  stop: Int,
  key: K,
) {
  require 0 < start <= stop <= all.size, all[start - 1].key == key
  require is_ascending(left), identical(left, all[..start] + all[stop..])
  claim identical(sorted.without_key(left, key), all[..start - 1] + all[stop..])

  removal_goes_by_position(left, start - 1, key)
}

internal proof fn sweep_leaves_a_gap<K: Key + Ordered + Copy + Owned, V: Owned>(
  all: [Entry<K, V>],
  start: Int,
  stop: Int,
  low: K,
  high: K,
) {
  require 0 <= start <= stop < all.size, all[start].key == low, all[stop].key == high
  require is_ascending(all)
  claim identical(sorted.without_range(all, low, high), all[..start] + all[stop..])

  position_of_entry(all, start, low)
  position_of_entry(all, stop, high)
}

proof fn removal_goes_by_position<K: Key + Ordered + Copy + Owned, V: Owned>(
  entries: [Entry<K, V>],
  at: Int,
  key: K,
) {
  require is_ascending(entries), 0 <= at < entries.size, entries[at].key == key
  claim identical(sorted.without_key(entries, key), entries[..at] + entries[at + 1..])

  position_of_entry(entries, at, key)
}
