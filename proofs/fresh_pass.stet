// Lemmas about where keys stand in a row, and what an edit leaves alone.

part of fresh_pass

internal proof fn keys_follow_positions<K: Key + Ordered + Copy + Owned, V: Owned>(row: Row<K, V>) {
  require row.is_ordered()
  claim every i in 0..row.entries.size {
    every j in 0..row.entries.size { (i < j) == (row.entries[i].key < row.entries[j].key) }
  }

  claim every at, entry in row.entries { index_of(row.entries, entry.key) == at }
}

internal proof fn key_divides_row<K: Key + Ordered + Copy + Owned, V: Owned>(
  row: Row<K, V>,
  key: K,
) {
  require row.is_ordered()
  claim row.start(key) <= row.stop(key) <= row.start(key) + 1
  claim every at, entry in row.entries {
    (at < row.start(key)) == (entry.key < key) and (at < row.stop(key)) == (entry.key <= key)
  }

  sorted_entries.count_below_is_a_prefix(row.entries, key)
}

internal proof fn put_is_an_edit<K: Key + Ordered + Copy + Owned, V: Owned>(
  was: Row<K, V>,
  now: Row<K, V>,
  entry: Entry<K, V>,
) {
  require was.is_ordered(),
    identical(now, Row { ..was, entries: sorted.with_entry(was.entries, entry) })
  claim now.is_edit_of(was, entry.key)
  claim now.stop(entry.key) == now.start(entry.key) + 1
    and identical(now.entries[now.start(entry.key)], entry)

  key_divides_row(was, entry.key)
  key_divides_row(now, entry.key)
}

internal proof fn key_removal_is_an_edit<K: Key + Ordered + Copy + Owned, V: Owned>(
  was: Row<K, V>,
  now: Row<K, V>,
  key: K,
) {
  require was.is_ordered(),
    identical(now, Row { ..was, entries: sorted.without_key(was.entries, key) })
  claim now.is_edit_of(was, key) and now.stop(key) == now.start(key)

  key_divides_row(now, key)
}

// An edit leaves alone every join that isn't next to its key.
internal proof fn other_joins_stay<K: Key + Ordered + Copy + Owned, V: Owned>(
  was: Row<K, V>,
  now: Row<K, V>,
  key: K,
) {
  require now.is_edit_of(was, key)

  spec shift = now.entries.size - was.entries.size
  claim every at: Int {
    if at < now.start(key) { now.is_joined(at) == was.is_joined(at) }
  }

  claim every at: Int {
    if at > now.stop(key) { now.is_joined(at) == was.is_joined(at - shift) }
  }
}

// A run that has neither the key nor one of its neighbors is still a run after an edit.
internal proof fn far_run_stays<K: Key + Ordered + Copy + Owned, V: Owned>(
  was: Row<K, V>,
  now: Row<K, V>,
  key: K,
  run: Run<K>,
) {
  require now.is_edit_of(was, key), was.is_run(run)

  spec start = index_of(was.entries, run.first)

  require start + run.size < was.start(key) or was.stop(key) < start

  claim now.is_run(run)

  other_joins_stay(was, now, key)
  keys_follow_positions(now)

  // A run after the key has moved along by as many entries as the row has grown.
  if start >= was.start(key) {
    prove now.is_stretch(run, start + now.entries.size - was.entries.size)
  }
}

// The prover needs this spelled out for some types of key and value.
internal proof fn same_rows_have_same_runs<K: Key + Ordered + Copy + Owned, V: Owned>(
  a: Row<K, V>,
  b: Row<K, V>,
  runs: RunIndex<K>,
) {
  require identical(a, b), a.has_runs(runs)
  claim b.has_runs(runs)
}

internal proof fn run_is_a_range<K: Key + Ordered + Copy + Owned, V: Owned>(
  row: Row<K, V>,
  run: Run<K>,
) {
  require row.is_ordered(), row.is_run(run)

  spec start = row.start(run.first)
  claim start + run.size <= row.entries.size
  claim identical(
    sorted.entries_up_to(sorted.entries_from(row.entries, run.first), run.last),
    row.entries[start..start + run.size],
  )

  key_divides_row(row, run.first)
  rest = Row { ..row, entries: row.entries[start..] }
  key_divides_row(rest, run.last)
}

internal proof fn run_has_its_positions<K: Key + Ordered + Copy + Owned, V: Owned>(
  row: Row<K, V>,
  run: Run<K>,
) {
  require row.is_ordered(), row.is_run(run)

  spec start = index_of(row.entries, run.first)
  claim row.start(run.first) == start and row.stop(run.last) == start + run.size

  key_divides_row(row, run.first)
  key_divides_row(row, run.last)
}

internal proof fn range_removal_is_a_cut<K: Key + Ordered + Copy + Owned, V: Owned>(
  was: Row<K, V>,
  now: Row<K, V>,
  first: K,
  last: K,
) {
  require was.is_ordered(), was.start(first) < was.stop(last)
  require identical(now, Row { ..was, entries: without_between(was.entries, first, last) })
  claim now.is_cut_of(was, first, last)

  key_divides_row(was, first)
  key_divides_row(was, last)
  key_divides_row(now, first)
  key_divides_row(now, last)
}

internal proof fn joins_outside_a_cut_stay<K: Key + Ordered + Copy + Owned, V: Owned>(
  was: Row<K, V>,
  now: Row<K, V>,
  first: K,
  last: K,
) {
  require now.is_cut_of(was, first, last)

  spec lost = was.entries.size - now.entries.size
  claim every at: Int {
    if at < was.start(first) { now.is_joined(at) == was.is_joined(at) }
  }

  claim every at in was.start(first) + 1..=now.entries.size {
    now.is_joined(at) == was.is_joined(at + lost)
  }
}

// A run that has no entry of the range, and neither of its neighbors, is still a run.
internal proof fn run_far_from_a_cut_stays<K: Key + Ordered + Copy + Owned, V: Owned>(
  was: Row<K, V>,
  now: Row<K, V>,
  first: K,
  last: K,
  run: Run<K>,
) {
  require now.is_cut_of(was, first, last), was.is_run(run)

  spec start = index_of(was.entries, run.first)

  require start + run.size < was.start(first) or was.stop(last) < start

  claim now.is_run(run)
}
