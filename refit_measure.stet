// Finds the part of a run that lies beside an edit, with its size and total.
//
// Measuring a range takes time for each block of its entries. A run's own size and total are known,
// so it's enough to measure either the part or the rest, whichever is shorter.

part of refit

// Returns the part of a run that ends at `last`, which is the entry just before `key`. That's the
// edited key, or the first of a range.
fn part_before<K: Key + Ordered + Copy + Owned, V: Owned>(
  runs: RunIndex<K>,
  contents: Contents<K, V>,
  last: K,
  key: K,
) -> Run<K> {
  spec row = contents.row()
  spec is_ready = contents.has_runs(runs) and row.entries.get(row.start(key) - 1)?.key == last
  spec ledger = contents.ledger()
  spec adds_up = is_ready and contents.has_totals(runs)
  claim if adds_up { has_bug never called }
  claim if adds_up {
    result.last == last
      and result.total == ledger.between(result.first, last)
      and ledger.up_to(last) == ledger.below(key)
  }

  claim if is_ready {
    is_earlier_part(row, key, result) and runs.get(result.id) is some(run) and run.covers(last)
  }

  claim if is_ready { cuts.is_head(runs, result, key) }

  proof if is_ready {
    fresh_pass.key_divides_row(row, key)
    fresh_pass.keys_follow_positions(row)
  }

  run = runs.around(last) else has_bug("every entry is in a run")
  proof if adds_up {
    run_has_its_total(ledger, runs, run)
    key_has_its_weight(contents, key)
    nothing_weighs_between(ledger, row.entries, last, key)
    prove row.is_run(run)
  }

  if run.last == last { return run }
  if run.last == key {
    total = minus(run.total, weight_at(contents.weights, key))
    return Run { ..run, last, size: run_size(run.size - 1), total }
  }

  proof if is_ready {
    fresh_pass.run_has_its_positions(row, run)
    sorted_entries.position_of_entry(row.entries, row.start(key) - 1, last)
  }

  part_of(run, contents, first: run.first, last: last, rest_first: key, rest_last: run.last)
}

// Returns the part of a run that begins at `first`, which is the entry just after `key`. That's the
// edited key, or the last of a range.
fn part_after<K: Key + Ordered + Copy + Owned, V: Owned>(
  runs: RunIndex<K>,
  contents: Contents<K, V>,
  first: K,
  key: K,
) -> Run<K> {
  spec row = contents.row()
  spec is_ready = contents.has_runs(runs) and row.entries.get(row.stop(key))?.key == first
  spec ledger = contents.ledger()
  spec adds_up = is_ready and contents.has_totals(runs)
  claim if adds_up { has_bug never called }
  claim if adds_up {
    result.first == first
      and result.total == ledger.between(first, result.last)
      and ledger.below(first) == ledger.up_to(key)
  }

  claim if is_ready {
    is_later_part(row, key, result) and runs.get(result.id) is some(run) and run.covers(first)
  }

  claim if is_ready { cuts.is_tail(runs, result, key) }

  proof if is_ready {
    fresh_pass.key_divides_row(row, key)
    fresh_pass.keys_follow_positions(row)
  }

  run = runs.around(first) else has_bug("every entry is in a run")
  proof if adds_up {
    run_has_its_total(ledger, runs, run)
    key_has_its_weight(contents, key)
    nothing_weighs_between(ledger, row.entries, key, first)
    prove row.is_run(run)
  }

  if run.first == first { return run }
  if run.first == key {
    total = minus(run.total, weight_at(contents.weights, key))
    return Run { ..run, first, size: run_size(run.size - 1), total }
  }

  proof if is_ready {
    fresh_pass.run_has_its_positions(row, run)
    sorted_entries.position_of_entry(row.entries, row.stop(key), first)
  }

  part_of(run, contents, first: first, last: run.last, rest_first: run.first, rest_last: key)
}

// Returns the part of a run from `first` to `last`. Its other entries are those from `rest_first`
// to `rest_last`.
fn part_of<K: Key + Ordered + Copy + Owned, V: Owned>(
  run: Run<K>,
  contents: Contents<K, V>,
  first: K,
  last: K,
  rest_first: K,
  rest_last: K,
) -> Run<K> {
  spec all = contents.entries.entries()
  spec ledger = contents.ledger()
  spec is_ready = contents.entries.is_valid()
    and first <= last
    and rest_first <= rest_last
    and run.size == size_between(all, first, last) + size_between(all, rest_first, rest_last)
  spec adds_up = is_ready
    and contents.is_weighed()
    and is_total(run.total)
    and run.total == ledger.between(first, last) + ledger.between(rest_first, rest_last)
  claim if adds_up { has_bug never called }
  claim result.id == run.id and identical(result.first, first) and identical(result.last, last)
  claim if is_ready { result.size == size_between(all, first, last) }
  claim if adds_up { result.total == ledger.between(first, last) }

  if run.size > keys_per_pick
      and contents.sample.count_between(first, last)
        < contents.sample.count_between(rest_first, rest_last) {
    (size, total) = measure(contents, first, last)
    return Run { id: run.id, first, last, size, total }
  }

  proof if is_ready {
    contents.entries.is_ascending_when_valid()
    sorted_entries.positions_follow_keys(all, first, last)
  }

  Run { ..measure_without(run, contents, rest_first, rest_last), first, last }
}

// Measures the entries from one key to another, and takes them off a run's size and total.
fn measure_without<K: Key + Ordered + Copy + Owned, V: Owned>(
  run: Run<K>,
  contents: Contents<K, V>,
  first: K,
  last: K,
) -> Run<K> {
  spec all = contents.entries.entries()
  spec ledger = contents.ledger()
  spec lost = size_between(all, first, last)
  spec is_ready = contents.entries.is_valid() and first <= last and lost <= run.size
  spec adds_up = is_ready and contents.is_weighed() and is_total(run.total)
  claim if adds_up { has_bug never called }
  claim result.id == run.id
    and identical(result.first, run.first)
    and identical(result.last, run.last)
  claim if is_ready { result.size == run.size - lost }
  claim if adds_up { result.total == run.total - ledger.between(first, last) }

  (size, total) = measure(contents, first, last)
  Run { ..run, size: run_size(run.size - size), total: minus(run.total, total) }
}

// Returns the number of entries from one key to another, and their total.
fn measure<K: Key + Ordered + Copy + Owned, V: Owned>(
  contents: Contents<K, V>,
  first: K,
  last: K,
) -> (Size, i128) {
  spec all = contents.entries.entries()
  spec ledger = contents.ledger()
  spec is_ready = contents.entries.is_valid() and first <= last
  spec adds_up = is_ready and contents.is_weighed()
  claim if adds_up { has_bug never called }
  claim if is_ready { result.0 == size_between(all, first, last) }
  claim if adds_up {
    result.1 == ledger.between(first, last) and is_total(result.1)
  }

  proof if is_ready {
    contents.entries.is_ascending_when_valid()
    sorted_entries.range_is_a_slice(all, sorted.count_below(all, first), last)
    sorted_entries.positions_follow_keys(all, first, last)
  }

  proof if adds_up {
    ledger.sums_are_small()
    if contents.weights is none {
      ledger.counts_entries(all, first)
      ledger.counts_entries(all, last)
    }
  }

  size = contents.entries.iter().at_least(first).at_most(last).count()
  (size, contents.weights?.total_between(first, last) else size)
}
