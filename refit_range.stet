// Finds what removing a range of keys touches in the entries and the runs.
//
// Measuring part of a run takes longer the larger that part is. So unless the run splits, only the
// entries that it loses are measured.

part of refit

// Updates the runs for a range that has entries, which are about to be removed.
internal fn for_range_removal<K: Key + Ordered + Copy + Owned, V: Owned>(
  edit runs: RunIndex<K>,
  entries: SortedMap<K, V>,
  weights: Weights<K>?,
  join_test: JoinTest<K, V>,
  first: K,
  last: K,
) -> List<Change<K>> {
  before = entry_before(entries, first)
  after = entry_after(entries, last)
  closes = before is some(a) and after is some(b) and join_test.passes(a, b)
  if closes and runs.around(first) is some(run) and run.first < first and last < run.last {
    return [changes.shrink(edit runs, without(run, entries, weights, first, last))]
  }

  earlier = before.map(entry => part_before(runs, entries, weights, entry.key, first))
  later = after.map(entry => part_after(runs, entries, weights, entry.key, last))
  cuts.regroup(edit runs, Cut { first, last, earlier, later, closes })
}

// Returns the run of the entry just before the range, cut short at that entry.
fn part_before<K: Key + Ordered + Copy + Owned, V: Owned>(
  runs: RunIndex<K>,
  entries: SortedMap<K, V>,
  weights: Weights<K>?,
  neighbor: K,
  first: K,
) -> Run<K> {
  run = runs.around(neighbor) else has_bug("every entry is in a run")
  if run.last == neighbor { return run }
  Run { ..without(run, entries, weights, first, run.last), last: neighbor }
}

// Returns the run of the entry just after the range, cut short at that entry.
fn part_after<K: Key + Ordered + Copy + Owned, V: Owned>(
  runs: RunIndex<K>,
  entries: SortedMap<K, V>,
  weights: Weights<K>?,
  neighbor: K,
  last: K,
) -> Run<K> {
  run = runs.around(neighbor) else has_bug("every entry is in a run")
  if run.first == neighbor { return run }
  Run { ..without(run, entries, weights, run.first, last), first: neighbor }
}

// Takes the entries from one key to another off a run's size and total.
fn without<K: Key + Ordered + Copy + Owned, V: Owned>(
  run: Run<K>,
  entries: SortedMap<K, V>,
  weights: Weights<K>?,
  first: K,
  last: K,
) -> Run<K> {
  count = entries.iter().at_least(first).at_most(last).count()
  weight = weights?.total_between(first, last) else count
  Run { ..run, size: run_size(run.size - count), total: minus(run.total, weight) }
}
