// Lists and removes a range of a SortedMap's entries. It knows nothing of runs or weights.

import sorted { SortedMap }
import ./sorted_entries { are_keys_from, start_of }

// Returns the keys from one to another, including both.
internal fn keys_between<K: Key + Ordered + Copy + Owned, V: Owned>(
  entries: SortedMap<K, V>,
  first: K,
  last: K,
) -> List<K> {
  spec all = entries.entries()
  spec start = sorted.count_below(all, first)
  claim if entries.is_valid() {
    result.size == max(sorted.count_up_to(all, last) - start, 0)
      and are_keys_from(all, start, result)
  }

  range = entries.iter().at_least(first).at_most(last)
  proof if entries.is_valid() {
    entries.is_ascending_when_valid()
    sorted_entries.range_is_a_slice(all, start, last)
    prove range.is_valid() and not range.is_reversed()
    prove identical(range.entries(), all[start..max(start, sorted.count_up_to(all, last))])
  }

  keys_in(range)
}

// This doesn't use `map`, whose invariant takes the prover a long search to find.
fn keys_in<K: Key + Ordered + Copy + Owned, V: Owned>(range: sorted.Iter<K, V>) -> List<K> {
  spec listed = range.entries()
  spec is_ready = range.is_valid() and not range.is_reversed()
  claim if is_ready {
    result.size == listed.size and are_keys_from(listed, 0, result)
  }

  var keys = List<K>()
  for entry in range {
    invariant if is_ready {
      are_keys_from(listed, 0, keys) and identical(_rest.entries(), listed[keys.size..])
    }

    keys.push(entry.key)
  }

  keys
}

// SortedMap.remove_range drops whole blocks, but sweeps through all of the map's to do it. That
// pays for a range with this many keys, and one more for every so many entries in the map.
const min_swept_keys = 8
const entries_per_swept_key = 2048

// Chooses how to remove each range from one map. Its choice only affects speed.
//
// To trim a map is to remove a range from its start. A SortedMap that keeps losing its first entry
// makes its first block small, so a map that's trimmed again and again is quickest from first to
// last. So this remembers whether there has been a trim, and takes the later ones that way, unless
// they have more than `max_upward_keys`.
internal type RangeRemover { was_trimmed: Bool }

const max_upward_keys = 600

internal fn RangeRemover.new() -> RangeRemover { RangeRemover { was_trimmed: false } }

// Removes adjacent entries, moving as few of the others as it can, since values may be large.
internal fn RangeRemover.remove_all<K: Key + Ordered + Copy + Owned, V: Owned>(
  edit self,
  edit entries: SortedMap<K, V>,
  keys: [K],
) {
  spec all = (old entries).entries()
  spec start = start_of(all, keys)
  spec is_ready = (old entries).is_valid() and are_keys_from(all, start, keys)
  claim if is_ready {
    entries.is_valid() and identical(entries.entries(), all[..start] + all[start + keys.size..])
  }

  [first, ..] = keys else return
  is_trim = entries.first()?.key == first
  is_repeated_trim = is_trim and @was_trimmed
  if is_trim { @was_trimmed = true }
  proof if is_ready { entries.is_ascending_when_valid() }

  if keys.size >= min_swept_keys + entries.size / entries_per_swept_key {
    last = keys[keys.size - 1]
    proof if is_ready {
      sorted_entries.sweep_leaves_a_gap(all, start, start + keys.size - 1, first, last)
    }

    entries.remove_range(first, last)
    proof if is_ready {
      entries.is_ascending_when_valid()
      sorted_entries.gap_grows_upward(all, entries.entries(), start, start + keys.size - 1, last)
    }

    _ = entries.remove(last)
  } else if is_repeated_trim and keys.size <= max_upward_keys {
    for at, key in keys {
      invariant if is_ready {
        entries.is_valid() and identical(entries.entries(), all[..start] + all[start + at..])
      }

      proof if is_ready {
        entries.is_ascending_when_valid()
        sorted_entries.gap_grows_upward(all, entries.entries(), start, start + at, key)
      }

      _ = entries.remove(key)
    }
  } else {
    // Each removal moves the later entries of its block, so those go first.
    for at, key in reverse keys {
      invariant if is_ready {
        entries.is_valid()
          and identical(entries.entries(), all[..start + at] + all[start + keys.size..])
      }

      proof if is_ready {
        entries.is_ascending_when_valid()
        sorted_entries.gap_grows_downward(
          all,
          entries.entries(),
          start + at + 1,
          start + keys.size,
          key,
        )
      }

      _ = entries.remove(key)
    }
  }
}
