// Says what the weights of a range of keys add up to. It's only for proofs, and isn't compiled.

part proofs/ledger

import sorted { Entry, count_below, count_up_to, is_ascending }
import ./run_index { RunIndex }
import ./sorted_entries { without_between }

// Each key with its weight, in order of key.
internal spec data Ledger<K: Key + Ordered + Copy + Owned> { entries: List<Entry<K, Int>> }

internal spec fn Ledger.is_valid(self) -> Bool {
  is_ascending(@entries) and @entries.size <= Size.max_items()
}

internal spec fn Ledger.below(self, key: K) -> Int {
  opaque
  @entries.sum(entry => if entry.key < key { entry.value } else { 0 })
}

internal spec fn Ledger.up_to(self, key: K) -> Int {
  opaque
  @entries.sum(entry => if entry.key <= key { entry.value } else { 0 })
}

// The total from one key to another that isn't before it.
internal spec fn Ledger.between(self, first: K, last: K) -> Int { @up_to(last) - @below(first) }

// Whether this is `was` with the key's weight set, which a removal sets to 0.
internal spec fn Ledger.is_edit_of(self, was: Ledger<K>, key: K, weight: Int) -> Bool {
  gain = weight - was.between(key, key)
  (every other: K {
    @up_to(other) == was.up_to(other) + if key <= other { gain } else { 0 }
  })
    and every other: K {
      @below(other) == was.below(other) + if key < other { gain } else { 0 }
    }
}

// Whether this is `was` without the weights from one key to another.
internal spec fn Ledger.is_cut_of(self, was: Ledger<K>, first: K, last: K) -> Bool {
  opaque
  every key: K {
    lost = if last < key { was.between(first, last) } else { 0 }
    if key < first or last < key {
      @up_to(key) == was.up_to(key) - lost and @below(key) == was.below(key) - lost
    }
  }
}

// Whether this has a weight for each of these entries, and no other.
internal spec fn Ledger.has_keys_of<K: Key + Ordered + Copy + Owned, V: Owned>(
  self,
  entries: [Entry<K, V>],
) -> Bool {
  opaque
  @entries.size == entries.size
    and every at, entry in entries { identical(@entries[at].key, entry.key) }
}

internal spec fn Ledger.has_only_ones(self) -> Bool {
  opaque
  every entry in @entries { entry.value == 1 }
}

internal spec fn Ledger.has_totals(self, runs: RunIndex<K>) -> Bool {
  opaque
  every _, run in runs.by_id { run.total == @between(run.first, run.last) }
}

// Whether the runs' totals will be right once the key has this weight.
internal spec fn Ledger.has_totals_after(self, key: K, weight: Int, runs: RunIndex<K>) -> Bool {
  opaque
  gain = weight - @between(key, key)
  every _, run in runs.by_id {
    run.total == @between(run.first, run.last) + if run.covers(key) { gain } else { 0 }
  }
}

internal spec fn weight_of_all<K: Key + Ordered + Copy + Owned>(entries: [Entry<K, Int>]) -> Int {
  entries.sum(entry => entry.value)
}
