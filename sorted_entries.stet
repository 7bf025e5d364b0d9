// Describes ranges and positions in any entries that are in order of key. It knows nothing of runs
// or weights. It's for proofs, and isn't compiled.

part proofs/sorted_entries

import sorted { Entry, count_below, count_up_to, is_ascending }

internal spec fn without_between<K: Key + Ordered + Copy + Owned, V: Owned>(
  entries: [Entry<K, V>],
  first: K,
  last: K,
) -> List<Entry<K, V>> {
  start = count_below(entries, first)
  entries[..start] + entries[max(start, count_up_to(entries, last))..]
}

internal spec fn count_between<K: Key + Ordered + Copy + Owned, V: Owned>(
  entries: [Entry<K, V>],
  first: K,
  last: K,
) -> Int {
  entries.count(entry => first <= entry.key <= last)
}

// The same, by position, for a `first` that isn't after `last`.
internal spec fn size_between<K: Key + Ordered + Copy + Owned, V: Owned>(
  entries: [Entry<K, V>],
  first: K,
  last: K,
) -> Int {
  count_up_to(entries, last) - count_below(entries, first)
}

// Whether these are the keys of the entries from position `start` on.
internal spec fn are_keys_from<K: Key + Ordered + Copy + Owned, V: Owned>(
  entries: [Entry<K, V>],
  start: Int,
  keys: [K],
) -> Bool {
  0 <= start <= entries.size - keys.size
    and every at, key in keys { entries[start + at].key == key }
}

// The position of the first of these keys.
internal spec fn start_of<K: Key + Ordered + Copy + Owned, V: Owned>(
  entries: [Entry<K, V>],
  keys: [K],
) -> Int {
  if keys.first() is some(key) { count_below(entries, key) } else { 0 }
}
