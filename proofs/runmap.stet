// Lemmas about a whole map.

part of runmap

proof fn RunMap.runs_begin_at_entries(self, key: K) {
  require @is_valid()
  claim @has(key) or every _, run in @runs.by_id { run.first != key }
}

proof fn RunMap.runs_lie_among_entries(self) {
  require @is_valid()

  spec entries = @row().entries
  claim every _, run in @runs.by_id {
    entries.size > 0 and entries[0].key <= run.first and run.last <= entries[entries.size - 1].key
  }

  fresh_pass.keys_follow_positions(@row())
}

proof fn RunMap.ledger_has_the_sum(self, first: K, last: K) {
  claim @sum_of_weights(first, last)
    == if first <= last { @ledger().between(first, last) } else { 0 }
}

proof fn RunMap.ledger_has_the_total(self, run: Run<K>) {
  require @is_weighed(), @runs.is_valid(), @runs.has(run)
  claim run.first <= run.last by { @runs.runs_lie_apart(run, run) }
  claim run.total == @ledger().between(run.first, run.last) by {
    unfold @is_weighed()
    unfold @ledger().has_totals(@runs)
  }
}

proof fn RunMap.count_is_the_sum(self, first: K, last: K) {
  spec entries = @entries()

  require @is_valid(), @contents.weights is none

  claim sorted.entries_up_to(sorted.entries_from(entries, first), last).size
    == if first <= last { @ledger().between(first, last) } else { 0 }

  @ledger().counts_entries(entries, first)
  sorted_entries.range_is_a_slice(entries, sorted.count_below(entries, first), last)
  sorted_entries.positions_follow_keys(entries, first, last)
}

// Without weights the index ranks by size, which is then the total.
proof fn RunMap.index_ranks_by_total(self) {
  require @is_valid()
  claim every _, a in @runs.by_id {
    every _, b in @runs.by_id { @runs.ranks_above(a, b) == is_ranked_above(a, b) }
  }

  if @contents.weights is none {
    prove every _, run in @runs.by_id { run.total == run.size } by {
      refit.count_is_the_total(@ledger(), @entries(), run.first, run.last)
    }
  }
}

proof fn put_keeps_weights<K: Key + Ordered + Copy + Owned, V: Owned>(
  was: RunMap<K, V>,
  entry: Entry<K, V>,
  weight: Int,
  weights: Weights<K>?,
  runs: RunIndex<K>,
) {
  spec entries = sorted.with_entry(was.entries(), entry)
  spec edited = was.contents.scale.ledger(entries)

  require was.contents.entries.is_valid(),
    was.is_weighed(),
    runs.is_valid(),
    weight == was.contents.scale.weight(entry)
  require was.ledger().has_totals_after(entry.key, weight, runs)
  require (weights is none) == (was.contents.weights is none)
  require if weights is some(kept) {
    kept.is_valid()
      and identical(kept.ledger().entries, sorted.with_entry(was.ledger().entries, Entry {
        key: entry.key,
        value: weight,
      }))
  }

  claim are_weights_kept(edited, weights) and edited.has_totals(runs)

  was.contents.scale.ledger_follows_put(was.entries(), entry)
  edited.put_is_an_edit(was.ledger(), entry.key, weight)
}

proof fn key_removal_keeps_weights<K: Key + Ordered + Copy + Owned, V: Owned>(
  was: RunMap<K, V>,
  key: K,
  weights: Weights<K>?,
  runs: RunIndex<K>,
) {
  spec entries = sorted.without_key(was.entries(), key)
  spec edited = was.contents.scale.ledger(entries)

  require was.contents.entries.is_valid(), was.is_weighed(), runs.is_valid()
  require was.ledger().has_totals_after(key, 0, runs)
  require (weights is none) == (was.contents.weights is none)
  require if weights is some(kept) {
    kept.is_valid()
      and identical(kept.ledger().entries, sorted.without_key(was.ledger().entries, key))
  }

  claim are_weights_kept(edited, weights) and edited.has_totals(runs)

  was.contents.scale.ledger_follows_key_removal(was.entries(), key)
  edited.key_removal_is_an_edit(was.ledger(), key)
}

proof fn RunMap.ledger_loses_the_same_keys(self, keys: [K]) {
  spec all = @entries()
  spec weighed = @ledger().entries
  spec start = start_of(all, keys)

  require sorted.is_ascending(all), keys.size > 0, are_keys_from(all, start, keys)

  claim start_of(weighed, keys) == start and are_keys_from(weighed, start, keys)
  claim identical(
    @contents.scale.ledger(all[..start] + all[start + keys.size..]).entries,
    weighed[..start] + weighed[start + keys.size..],
  )

  @ledger().has_same_positions(all, keys[0])
}

// The last step of each edit. The runs were updated first, for the `edited` entries that the map
// was about to have, and now it has them. Our own types pass without the part about runs, but an
// importer's may not.
proof fn RunMap.suits_edited_entries(self, edited: [Entry<K, V>]) {
  spec entries = @entries()
  spec planned = fresh_pass.Row { entries: edited, join_test: @contents.join_test }

  require @contents.entries.is_valid(), identical(entries, edited), planned.has_runs(@runs)

  claim @row().has_runs(@runs) by { fresh_pass.same_rows_have_same_runs(planned, @row(), @runs) }
  claim @ledger().is_valid() and @ledger().has_keys_of(entries)
  claim if @contents.scale.function() is none { @ledger().has_only_ones() }
}
