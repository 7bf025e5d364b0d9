// Finds what an edit touches in the entries and the runs, and has the runs regrouped to suit.
//
// Each function that calls the user's test has claims about those calls. Without them, the proof of
// its caller has to go through its whole body again.

part refit_measure, refit_range, proofs/refit, proofs/refit_range, proofs/totals

import sorted { Entry, SortedMap, index_of }
import ./changes { Change, is_fair, is_reported, reweighs_rightly }
import ./contents { Contents }
import ./cut as cuts { Cut }
import ./fresh_pass { Row }
import ./identity { KeyEdit }
import ./join_test { JoinTest }
import ./ledger { Ledger }
import ./range_removal { RangeRemoval, merges_fairly }
import ./regroup
import ./run_index { Run, RunId, RunIndex, has_bug, is_total, minus, run_size }
import ./sample { keys_per_pick }
import ./site { Fit, Site, entry_fit }
import ./sorted_entries { size_between, without_between }
import ./weights { Weights }

// Updates the runs for an entry that's about to be put among the entries.
internal fn for_put<K: Key + Ordered + Copy + Owned, V: Owned>(
  edit runs: RunIndex<K>,
  contents: Contents<K, V>,
  entry: Entry<K, V>,
  weight: Int,
) -> List<Change<K>> {
  spec row = contents.row()
  spec edited = Row { ..row, entries: sorted.with_entry(row.entries, entry) }
  spec is_ready = contents.entries.is_valid() and (old runs).is_valid() and row.has_runs(old runs)
  spec ledger = contents.ledger()
  spec adds_up = is_ready and contents.has_totals(old runs)
  claim if adds_up { has_bug never called }
  claim if adds_up {
    ledger.has_totals_after(entry.key, weight, runs) and reweighs_rightly(old runs, result)
  }

  claim if is_ready {
    runs.is_valid()
      and edited.has_runs(runs)
      and is_reported(old runs, runs, result)
      and is_fair(old runs, runs, result, none)
      and key_edit(contents, entry.key, true, old runs, runs).is_right(result)
  }

  claim JoinTest.passes.calls.size <= 2
  claim before JoinTest<K, V>.passes(_, one, other) {
    if contents.entries.is_valid() { row.become_neighbors_by_put(entry, one, other) }
  }

  earlier = entry_before(contents.entries, entry.key)
  later = entry_after(contents.entries, entry.key)
  fit = entry_fit(
    earlier is some(neighbor) and contents.join_test.passes(neighbor, entry),
    later is some(neighbor) and contents.join_test.passes(entry, neighbor),
  )

  proof if is_ready { fresh_pass.put_is_an_edit(row, edited, entry) }

  refit(edit runs, contents, entry.key, entry, earlier?.key, later?.key, fit, weight)
}

// Updates the runs for a key that's about to be removed from the entries.
internal fn for_key_removal<K: Key + Ordered + Copy + Owned, V: Owned>(
  edit runs: RunIndex<K>,
  contents: Contents<K, V>,
  key: K,
) -> List<Change<K>> {
  spec row = contents.row()
  spec edited = Row { ..row, entries: sorted.without_key(row.entries, key) }
  spec is_ready = contents.entries.is_valid() and (old runs).is_valid() and row.has_runs(old runs)
  spec ledger = contents.ledger()
  spec adds_up = is_ready and contents.has_totals(old runs)
  claim if adds_up { has_bug never called }
  claim if adds_up {
    ledger.has_totals_after(key, 0, runs) and reweighs_rightly(old runs, result)
  }

  claim if is_ready {
    runs.is_valid()
      and edited.has_runs(runs)
      and is_reported(old runs, runs, result)
      and is_fair(old runs, runs, result, key)
      and key_edit(contents, key, false, old runs, runs).is_right(result)
  }

  claim JoinTest.passes.calls.size <= 1
  claim before JoinTest<K, V>.passes(_, one, other) {
    if contents.entries.is_valid() {
      identical(row.entry_before(key), some(one)) and identical(row.entry_after(key), some(other))
    }
  }

  earlier = entry_before(contents.entries, key)
  later = entry_after(contents.entries, key)
  closes = earlier is some(a) and later is some(b) and contents.join_test.passes(a, b)
  fit: Fit = if closes { :closed_gap } else { :gap }

  proof if is_ready { fresh_pass.key_removal_is_an_edit(row, edited, key) }

  refit(edit runs, contents, key, none, earlier?.key, later?.key, fit, 0)
}

// Updates the runs for an edit that's about to be made to the entry at `key`, whose neighbors have
// the keys `before` and `after`. `entry` is the one that's put there, or none for a removal.
fn refit<K: Key + Ordered + Copy + Owned, V: Owned>(
  edit runs: RunIndex<K>,
  contents: Contents<K, V>,
  key: K,
  entry: read Entry<K, V>?,
  before: K?,
  after: K?,
  now: Fit,
  weight: Int,
) -> List<Change<K>> {
  spec row = contents.row()
  spec edited = Row {
    ..row,
    entries: if entry is some(put) {
      sorted.with_entry(row.entries, put)
    } else {
      sorted.without_key(row.entries, key)
    },
  }

  spec is_ready = contents.has_runs(old runs)
    and edited.is_edit_of(row, key)
    and before == row.entries.get(row.start(key) - 1)?.key
    and after == row.entries.get(row.stop(key))?.key
    and now == fit_at(edited, key)
  spec ledger = contents.ledger()
  spec adds_up = is_ready and contents.has_totals(old runs) and (now.has_entry or weight == 0)
  claim if adds_up { has_bug never called }
  claim if adds_up {
    ledger.has_totals_after(key, weight, runs) and reweighs_rightly(old runs, result)
  }

  claim if is_ready {
    runs.is_valid()
      and edited.has_runs(runs)
      and is_reported(old runs, runs, result)
      and is_fair(old runs, runs, result, if now.has_entry { none } else { key })
      and key_edit(contents, key, now.has_entry, old runs, runs).is_right(result)
  }

  proof if is_ready { contents.entries.size_counts_entries() }
  around = runs.around(key)
  was = fit_in(around, key, contents.entries.has(key))
  proof if is_ready {
    run_shows_fit(row, runs, key, around)
    prove was == fit_at(row, key)
  }

  old_weight = if was.has_entry { weight_at(contents.weights, key) } else { 0 }
  proof if adds_up {
    key_has_its_weight(contents, key)
    prove old_weight == ledger.between(key, key)
  }

  // This comes first because it doesn't need the sizes of the run's parts, which have to be
  // counted.
  if around is some(run) and was.unites and now.unites {
    proof if adds_up { run_has_its_total(ledger, runs, run) }

    proof if is_ready {
      prove runs.has(run) and row.is_run(run) and run.has_real_size()
    }

    report = regroup.resize(edit runs, run, was, now, i128(weight) - old_weight)
    proof if is_ready {
      resizing_keeps_runs(row, edited, key, run, old runs, runs)
      key_edit(contents, key, now.has_entry, old runs, runs).resizing_is_right(run, report)
    }

    proof if adds_up {
      resizing_keeps_totals(ledger, key, weight, run, old runs, runs)
    }

    return report
  }

  earlier = if before is some(last) { some(part_before(runs, contents, last, key)) } else { none }
  later = if after is some(first) { some(part_after(runs, contents, first, key)) } else { none }
  site = Site { key, fit: was, earlier, later, own_id: around?.id, old_weight, weight }
  proof if is_ready {
    site_describes_runs(row, runs, site)
    sides_stay(row, edited, site)
    fit_is_allowed(edited, site)
  }

  proof if adds_up { site_adds_up(ledger, site, runs) }

  report = regroup.regroup(edit runs, site, now)
  proof if adds_up { regrouping_keeps_totals(ledger, site, now, old runs, runs) }
  proof if is_ready {
    far_runs_are_left_alone(site, old runs, runs, now)
    regrouping_keeps_runs(row, edited, site, old runs, runs)
    key_edit(contents, key, now.has_entry, old runs, runs).regrouping_is_right(site, now, report)
  }

  report
}

fn entry_before<K: Key + Ordered + Copy + Owned, V: Owned>(
  entries: SortedMap<K, V>,
  key: K,
) -> read Entry<K, V>? {
  from entries
  claim if entries.is_valid() {
    identical(result, entries.entries().get(sorted.count_below(entries.entries(), key) - 1))
  }

  entries.iter().less_than(key).descending().next()
}

fn entry_after<K: Key + Ordered + Copy + Owned, V: Owned>(
  entries: SortedMap<K, V>,
  key: K,
) -> read Entry<K, V>? {
  from entries
  claim if entries.is_valid() {
    identical(result, entries.entries().get(sorted.count_up_to(entries.entries(), key)))
  }

  var later = entries.iter().greater_than(key)
  proof if entries.is_valid() {
    prove later.is_valid() and not later.is_reversed()
    prove identical(
      later.entries(),
      entries.entries()[sorted.count_up_to(entries.entries(), key)..],
    )
  }

  later.next()
}

// Returns how a key fits between its neighbors, from the run around it and without the user's test.
fn fit_in<K: Ordered>(around: Run<K>?, key: K, has_entry: Bool) -> Fit {
  run = around else return :gap
  if has_entry { entry_fit(run.first < key, key < run.last) } else { :closed_gap }
}

// Returns the weight of an entry that's in the map.
fn weight_at<K: Key + Ordered + Copy + Owned>(weights: Weights<K>?, key: K) -> Int {
  claim if weights is some(kept) and kept.is_valid() { result == kept.ledger().between(key, key) }
  claim if weights is none { result == 1 }

  weights?.at(key) else 1
}

// The edit that takes the runs from `before` to `after`. `has_entry` says whether it leaves an
// entry at the key.
spec fn key_edit<K: Key + Ordered + Copy + Owned, V: Owned>(
  contents: Contents<K, V>,
  key: K,
  has_entry: Bool,
  before: RunIndex<K>,
  after: RunIndex<K>,
) -> KeyEdit<K> {
  KeyEdit { key, had_entry: contents.entries.has(key), has_entry, before, after }
}

// How a fresh pass would find that the key fits between its neighbors.
spec fn fit_at<K: Key + Ordered + Copy + Owned, V: Owned>(row: Row<K, V>, key: K) -> Fit {
  if row.start(key) < row.stop(key) {
    entry_fit(row.is_joined(row.start(key)), row.is_joined(row.stop(key)))
  } else if row.is_joined(row.start(key)) {
    :closed_gap
  } else {
    :gap
  }
}

// Whether `part` is the longest stretch that stops just before the key.
spec fn is_earlier_part<K: Key + Ordered + Copy + Owned, V: Owned>(
  row: Row<K, V>,
  key: K,
  part: Run<K>,
) -> Bool {
  start = row.start(key) - part.size
  row.is_stretch(part, start) and not row.is_joined(start)
}

// Whether `part` is the longest stretch that starts just after the key.
spec fn is_later_part<K: Key + Ordered + Copy + Owned, V: Owned>(
  row: Row<K, V>,
  key: K,
  part: Run<K>,
) -> Bool {
  row.is_stretch(part, row.stop(key)) and not row.is_joined(row.stop(key) + part.size)
}
