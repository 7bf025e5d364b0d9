// Says which runs a fresh pass over the entries would find. It's only for proofs, and isn't
// compiled.

part proofs/fresh_pass

import sorted { Entry, SortedMap, count_below, count_up_to, index_of, is_ascending }
import ./join_test { JoinTest }
import ./run_index { Run, RunIndex }
import ./sorted_entries { without_between }

// A map's entries in order of key, with its test.
internal spec data Row<K: Key + Ordered + Copy + Owned, V: Owned> {
  entries: List<Entry<K, V>>,
  join_test: JoinTest<K, V>,
}

internal spec fn row_of<K: Key + Ordered + Copy + Owned, V: Owned>(
  entries: SortedMap<K, V>,
  join_test: JoinTest<K, V>,
) -> Row<K, V> {
  Row { entries: entries.entries(), join_test }
}

// Whether the entry at this position joins the one before it.
internal spec fn Row.is_joined(self, at: Int) -> Bool {
  opaque
  0 < at < @entries.size
    and @join_test.passes(@entries[at - 1], @entries[at]) returns _
    and @join_test.passes(@entries[at - 1], @entries[at])
}

// Whether `run` describes the entries from position `start` on, and each of them joins the next.
internal spec fn Row.is_stretch(self, run: Run<K>, start: Int) -> Bool {
  stop = start + run.size
  0 <= start < stop <= @entries.size
    and @entries[start].key == run.first
    and @entries[stop - 1].key == run.last
    and every at in start + 1..stop { @is_joined(at) }
}

// A run is a stretch that can't be made longer.
internal spec fn Row.is_run(self, run: Run<K>) -> Bool {
  start = index_of(@entries, run.first)
  @is_stretch(run, start) and not @is_joined(start) and not @is_joined(start + run.size)
}

// Whether everything in the index is a run, and no entry is left out.
internal spec fn Row.has_runs(self, runs: RunIndex<K>) -> Bool {
  opaque

  (every _, run in runs.by_id { @is_run(run) }) and every entry in @entries {
    any _, run in runs.by_id { run.covers(entry.key) }
  }
}

internal spec fn Row.is_ordered(self) -> Bool { is_ascending(@entries) }

// The position at which an entry with this key is, or would go.
internal spec fn Row.start(self, key: K) -> Int { count_below(@entries, key) }

// The position of the first entry after this key.
internal spec fn Row.stop(self, key: K) -> Int { count_up_to(@entries, key) }

internal spec fn Row.entry_before(self, key: K) -> Entry<K, V>? { @entries.get(@start(key) - 1) }

internal spec fn Row.entry_after(self, key: K) -> Entry<K, V>? { @entries.get(@stop(key)) }

// Whether one of the two is `entry`, and the other is its neighbor on that side.
internal spec fn Row.become_neighbors_by_put(
  self,
  entry: Entry<K, V>,
  earlier: Entry<K, V>,
  later: Entry<K, V>,
) -> Bool {
  (identical(@entry_before(entry.key), some(earlier)) and identical(entry, later))
    or (identical(entry, earlier) and identical(@entry_after(entry.key), some(later)))
}

// Whether the two rows differ only at this key.
internal spec fn Row.is_edit_of(self, was: Row<K, V>, key: K) -> Bool {
  shift = @entries.size - was.entries.size
  @is_ordered()
    and was.is_ordered()
    and identical(@join_test, was.join_test)
    and @start(key) == was.start(key)
    and @stop(key) == was.stop(key) + shift
    and (every at in 0..@start(key) { identical(@entries[at], was.entries[at]) })
    and every at in @stop(key)..@entries.size { identical(@entries[at], was.entries[at - shift]) }
}

// Whether this is `was` without its entries from one key to another, of which it had some.
internal spec fn Row.is_cut_of(self, was: Row<K, V>, first: K, last: K) -> Bool {
  start = was.start(first)
  lost = was.stop(last) - start
  @is_ordered()
    and was.is_ordered()
    and identical(@join_test, was.join_test)
    and lost > 0
    and @entries.size == was.entries.size - lost
    and @start(first) == start
    and @stop(last) == start
    and (every at in 0..start { identical(@entries[at], was.entries[at]) })
    and every at in start..@entries.size { identical(@entries[at], was.entries[at + lost]) }
}
