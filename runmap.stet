// An ordered map that groups neighboring entries into runs, by a test that you give it. Each run
// keeps its identity as entries come and go, and each edit reports what it did to the runs.
//
// No code that an importer reaches has a `proved require` or a claim about every value of a type,
// since any program with a claim would have to prove those again for its own keys. So claims say
// `if @is_valid()`, and a helper that needs more of its caller calls that condition `is_ready`.
//
// Nor does that code keep keys or values in a ProofOnly, or in a `spec` value below its claims. If
// their type has a claim, an importer would have to prove that function, and all that it calls. So
// a helper is passed the real values that its claims need, and names them above those claims.
//
// An importer who relies on these claims proves them again for its own types, without our saved
// proofs. A search that's long here may fail there, so keep each one short, and compare keys in
// small lemmas. Many steps are there for that alone, so run the scripts in slow/ before you keep
// what `--prune` does.

pub module

part proofs/runmap

import sorted { SortedMap }

import ./changes { is_fair, is_reported, reweighs_rightly }
import ./contents { Contents }
import ./entry_ranges { RangeRemover, keys_between }
import ./fresh_pass
import ./identity { KeyEdit, renames_no_run }
import ./join_test { JoinTest }
import ./ledger { Ledger }
import ./range_removal { RangeRemoval, merges_fairly }
import ./refit
import ./run_index { RunIndex, has_bug }
import ./sample { Sample }
import ./scale { Scale }
import ./sorted_entries { are_keys_from, count_between, start_of, without_between }
import ./weights { Weights, are_weights_kept }

pub type Entry<K, V> = sorted.Entry<K, V>
pub type Run<K> = run_index.Run<K>
pub type RunId = run_index.RunId
pub type Change<K> = changes.Change<K>

// What `put` or `remove` did. `previous` is the value that it replaced or removed. There are at
// most two changes.
pub data Report<K, V> { previous: V?, changes: List<Change<K>> }

// What `remove_between` did. `count` is the number of entries that went, and the changes are in
// order of key.
pub data RangeReport<K> { count: Size, changes: List<Change<K>> }

pub type RunMap<K: Key + Ordered + Copy + Owned, V: Owned> {
  contents: Contents<K, V>,
  runs: RunIndex<K>,
  remover: RangeRemover,
}
  claim every pub method {
    if (old self).is_valid() { @is_valid() }
  }

// Whether the runs and their totals are those of a fresh pass over the entries. That's true of a
// new map, and every edit keeps it true, so the claims below that ask for it hold of every map.
pub spec fn RunMap.is_valid(self) -> Bool {
  @contents.entries.is_valid() and @runs.is_valid() and @row().has_runs(@runs) and @is_weighed()
}

// Returns an empty map. `joins` says whether two adjacent entries belong to the same run, and is
// always given the earlier one first. It has to be a named function, or a call of one with `_` for
// the entries, as in `is_within(_, _, 5m)`.
//
// `weight_of` is given in the same way, and is called once for each entry that's put. Without it,
// every entry weighs 1.
pub fn RunMap.new(
  take joins: fn(Entry<K, V>, Entry<K, V>) -> Bool,
  take weight_of: (fn(Entry<K, V>) -> Int)? = none,
) -> RunMap<K, V> {
  claim result.is_valid() and result.size() == 0
  claim identical(result.contents.join_test.function(), old joins)
  claim identical(result.contents.scale.function(), old weight_of)

  has_weights = weight_of is not none
  contents = Contents<K, V> {
    join_test: JoinTest.new(joins),
    scale: Scale.new(weight_of),
    entries: SortedMap.new(),
    weights: if has_weights { Weights<K>.new() } else { none },
    sample: Sample.new(),
  }

  RunMap { contents, runs: RunIndex.new(has_weights), remover: RangeRemover.new() }
}

// Returns the number of entries.
pub fn RunMap.size(self) -> Size {
  claim if @is_valid() { result == @row().entries.size }

  @contents.entries.size
}

pub fn RunMap.run_count(self) -> Size {
  // `all_runs` claims to return this many. Calling it from here can break an importer's proofs.
  claim result == @runs.by_id.size

  @runs.count()
}

pub fn RunMap.has(self, key: K) -> Bool {
  claim if @is_valid() {
    result == any entry in @row().entries { entry.key == key }
  }

  @contents.entries.has(key)
}

// The value can only be read, since changing it could change the runs. To change it, use `put`.
pub fn RunMap.get(self, key: K) -> read V? {
  claim if @is_valid() { identical(result, sorted.lookup(@row().entries, key)) }

  @contents.entries.get(key)
}

// Returns an iterator over the entries in order of key, which can be narrowed or reversed as a
// SortedMap's can.
pub fn RunMap.iter(self) -> sorted.Iter<K, V> {
  claim if @is_valid() {
    result.is_valid() and identical(result.remaining(), @row().entries)
  }

  @contents.entries.iter()
}

// Returns an iterator over the entries from a run's first key to its last. If the run is out of
// date, those are the entries that now lie between its keys, whatever runs they're in.
pub fn RunMap.entries_in(self, run: Run<K>) -> sorted.Iter<K, V> {
  from self
  spec row = @row()
  claim if @is_valid() { result.is_valid() }
  claim if @is_valid() and @run(run.id) == run {
    identical(
      result.remaining(),
      row.entries[row.start(run.first)..row.start(run.first) + run.size],
    )
  } by {
    fresh_pass.run_is_a_range(row, run)
  }

  // A run from before an edit gives the entries that are now between its keys.
  claim if @is_valid() {
    identical(
      result.remaining(),
      sorted.entries_up_to(sorted.entries_from(row.entries, run.first), run.last),
    )
  }

  @contents.entries.iter().at_least(run.first).at_most(run.last)
}

// Returns the sum of the weights of the entries from one key to another, including both. Neither
// has to be in the map. It's 0 if `first` is after `last`.
pub fn RunMap.total_between(self, first: K, last: K) -> i128 {
  claim if @is_valid() { has_bug never called }
  claim if @is_valid() { result == @sum_of_weights(first, last) }

  proof if @is_valid() { @ledger_has_the_sum(first, last) }
  if @contents.weights is some(weights) { return weights.total_between(first, last) }
  proof if @is_valid() { @count_is_the_sum(first, last) }
  @contents.entries.iter().at_least(first).at_most(last).count()
}

// Returns the run with this identity, or none if it has ended or been merged into another.
pub fn RunMap.run(self, id: RunId) -> Run<K>? {
  claim result == @runs.by_id.get(id)
  claim if @is_valid() and result is some(run) { run.id == id and @row().is_run(run) }

  @runs.get(id)
}

// Returns the run that has this key. For a key that isn't in the map, it returns the run that has
// entries on both sides of it, if there is one.
pub fn RunMap.run_around(self, key: K) -> Run<K>? {
  claim if @is_valid() and result is some(run) {
    @row().is_run(run) and run.covers(key) and @run(run.id) == run
  }

  claim if @is_valid() {
    every _, run in @runs.by_id {
      if run.covers(key) { result == run }
    }
  }

  claim if @is_valid() and @has(key) { result is not none }

  @runs.around(key)
}

// Returns the last run that ends before this key, which needn't be in the map. To step back from a
// run, pass its `first`.
pub fn RunMap.run_before(self, key: K) -> Run<K>? {
  claim if @is_valid() and result is some(run) { @run(run.id) == run and run.last < key }
  claim if @is_valid() {
    every _, run in @runs.by_id {
      if run.last < key { result is some(found) and run.first <= found.first }
    }
  }

  @runs.before(key)
}

// Returns the first run that begins after this key, which needn't be in the map. To step forward
// from a run, pass its `last`.
pub fn RunMap.run_after(self, key: K) -> Run<K>? {
  claim if @is_valid() and result is some(run) { @run(run.id) == run and key < run.first }
  claim if @is_valid() {
    every _, run in @runs.by_id {
      if key < run.first { result is some(found) and found.first <= run.first }
    }
  }

  @runs.after(key)
}

pub fn RunMap.first_run(self) -> Run<K>? {
  claim if @is_valid() { result?.first == @row().entries.first()?.key }
  claim if @is_valid() and result is some(run) { @row().is_run(run) and @run(run.id) == run }

  proof if @is_valid() { @runs_lie_among_entries() }
  @runs.first()
}

pub fn RunMap.last_run(self) -> Run<K>? {
  claim if @is_valid() { result?.last == @row().entries.last()?.key }
  claim if @is_valid() and result is some(run) { @row().is_run(run) and @run(run.id) == run }

  proof if @is_valid() { @runs_lie_among_entries() }
  @runs.last()
}

// Returns a list of all the runs, in order of key.
pub fn RunMap.all_runs(self) -> List<Run<K>> {
  claim if @is_valid() {
    every run in result { @row().is_run(run) and @run(run.id) == run }
  }

  claim if @is_valid() { result.size == @run_count() }
  claim if @is_valid() {
    every at in 1..result.size { result[at - 1].last < result[at].first }
  }

  claim if @is_valid() {
    every entry in @row().entries {
      any run in result { run.covers(entry.key) }
    }
  }

  @runs.in_order()
}

// Returns the run with the most entries, and the earliest of them if several tie.
pub fn RunMap.longest_run(self) -> Run<K>? {
  claim if @is_valid() and result is some(run) { @run(run.id) == run }
  claim if @is_valid() {
    every _, run in @runs.by_id {
      result is some(best)
        and (best.size > run.size or (best.size == run.size and best.first <= run.first))
    }
  }

  @runs.longest()
}

// Returns the run with the greatest total, and the earliest of them if several tie.
pub fn RunMap.heaviest_run(self) -> Run<K>? {
  claim if @is_valid() and result is some(run) { @run(run.id) == run }
  claim if @is_valid() {
    every _, run in @runs.by_id {
      result is some(best) and (best == run or is_ranked_above(best, run))
    }
  }

  @heaviest_runs(1).first()
}

// Returns the `count` runs with the greatest totals, or all the runs if there are fewer. The
// heaviest comes first, and the earlier run wins a tie.
pub fn RunMap.heaviest_runs(self, count: Int) -> List<Run<K>> {
  claim if @is_valid() { result.size == min(max(count, 0), @run_count()) }
  claim if @is_valid() {
    every run in result { @run(run.id) == run }
  }

  claim if @is_valid() {
    every later in 0..result.size {
      every at in 0..later { is_ranked_above(result[at], result[later]) }
    }
  }

  // No run that's left out should have come earlier.
  claim if @is_valid() {
    every _, other in @runs.by_id {
      result.has(other) or every run in result { is_ranked_above(run, other) }
    }
  }

  proof if @is_valid() { @index_ranks_by_total() }
  @runs.heaviest(count)
}

// Adds an entry, or replaces the value of the one that has this key. It weighs the entry, and tests
// it against each of its neighbors.
pub fn RunMap.put(edit self, take key: K, take value: V) -> Report<K, V> {
  spec added = Entry<K, V> { key: old key, value: old value }
  claim Scale.weigh.calls.size == 1
  claim before Scale<K, V>.weigh(_, weighed) { identical(weighed, added) }

  claim JoinTest.passes.calls.size <= 2
  claim before JoinTest<K, V>.passes(_, earlier, later) {
    if (old self).is_valid() {
      (old self).row().become_neighbors_by_put(added, earlier, later)
    }
  }

  claim identical(@contents.join_test, old @contents.join_test)
    and identical(@contents.scale, old @contents.scale)
  claim if (old self).is_valid() { identical(result.previous, (old self).get(old key)) }
  claim if (old self).is_valid() {
    identical(@entries(), sorted.with_entry((old self).entries(), added))
  }

  // This follows from the last claim, but would take an importer a long search.
  claim if (old self).is_valid() {
    @has(old key) and identical(@get(old key), some(old value))
  } by {
    sorted_entries.put_entry_is_found((old self).entries(), @entries(), added)
  }

  claim if (old self).is_valid() { is_reported(old @runs, @runs, result.changes) }
  claim if (old self).is_valid() { is_fair(old @runs, @runs, result.changes, none) }
  claim if (old self).is_valid() { reweighs_rightly(old @runs, result.changes) }
  claim if (old self).is_valid() {
    key_edit_between(old self, self, old key).hands_on_identities()
  }

  claim if (old self).is_valid() {
    key_edit_between(old self, self, old key).is_described_by(result.changes)
  }

  claim if (old self).is_valid() { renames_no_run(old @runs, @runs) } by {
    (old self).runs_begin_at_entries(old key)
    key_edit_between(old self, self, old key).same_ends_mean_same_identity()
  }

  entry = Entry<K, V> { key, value }
  weight = @contents.scale.weigh(entry)
  changes = refit.for_put(edit @runs, @contents, entry, weight)
  @contents.sample.offer(entry.key, @contents.entries)
  if edit @contents.weights is some(weights) { weights.put(entry.key, weight) }
  proof if (old self).is_valid() {
    put_keeps_weights(old self, entry, weight, @contents.weights, @runs)
  }

  previous = @contents.entries.put(take entry.key, take entry.value)
  proof if (old self).is_valid() {
    @suits_edited_entries(sorted.with_entry((old self).entries(), added))
  }

  Report { previous, changes }
}

// Removes the entry with this key, if there is one. It tests the two entries that become neighbors.
pub fn RunMap.remove(edit self, key: K) -> Report<K, V> {
  claim Scale.weigh never called
  claim JoinTest.passes.calls.size <= 1
  claim before JoinTest<K, V>.passes(_, earlier, later) {
    if (old self).is_valid() {
      (old self).has(key)
        and identical((old self).row().entry_before(key), some(earlier))
        and identical((old self).row().entry_after(key), some(later))
    }
  }

  claim identical(@contents.join_test, old @contents.join_test)
    and identical(@contents.scale, old @contents.scale)
  claim if (old self).is_valid() { identical(result.previous, (old self).get(key)) }
  claim if (old self).is_valid() {
    identical(@entries(), sorted.without_key((old self).entries(), key))
  }

  // This follows from the last claim, but would take an importer a long search.
  claim if (old self).is_valid() { not @has(key) and @get(key) is none }
  claim if (old self).is_valid() { is_reported(old @runs, @runs, result.changes) }
  claim if (old self).is_valid() { is_fair(old @runs, @runs, result.changes, key) }
  claim if (old self).is_valid() { reweighs_rightly(old @runs, result.changes) }
  claim if (old self).is_valid() {
    key_edit_between(old self, self, key).is_described_by(result.changes)
  }

  claim if (old self).is_valid() {
    key_edit_between(old self, self, key).hands_on_identities()
  } by {
    if not (old self).has(key) {
      key_edit_between(old self, self, key).doing_nothing_is_right()
    }
  }

  claim if (old self).is_valid() { renames_no_run(old @runs, @runs) } by {
    @runs_begin_at_entries(key)
    key_edit_between(old self, self, key).same_ends_mean_same_identity()
  }

  if not @has(key) { return Report { previous: none, changes: [] } }

  changes = refit.for_key_removal(edit @runs, @contents, key)
  @contents.sample.remove(key)
  if edit @contents.weights is some(weights) { weights.remove(key) }
  proof if (old self).is_valid() {
    key_removal_keeps_weights(old self, key, @contents.weights, @runs)
  }

  previous = @contents.entries.remove(key)
  proof if (old self).is_valid() {
    @suits_edited_entries(sorted.without_key((old self).entries(), key))
  }

  Report { previous, changes }
}

// Removes the entries from one key to another, including both, in one edit. Neither has to be in
// the map, and nothing is removed if `first` is after `last`. It tests the two entries that become
// neighbors, so a run may split or two may merge, as they may when one key is removed.
pub fn RunMap.remove_between(edit self, first: K, last: K) -> RangeReport<K> {
  claim if (old self).is_valid() { has_bug never called }
  claim Scale.weigh never called
  claim JoinTest.passes.calls.size <= 1
  claim before JoinTest<K, V>.passes(_, earlier, later) {
    if (old self).is_valid() {
      count_between((old self).entries(), first, last) > 0
        and identical((old self).row().entry_before(first), some(earlier))
        and identical((old self).row().entry_after(last), some(later))
    }
  }

  claim identical(@contents.join_test, old @contents.join_test)
    and identical(@contents.scale, old @contents.scale)
  claim if (old self).is_valid() {
    identical(@entries(), without_between((old self).entries(), first, last))
  }

  // This says the same by key, so it would catch a mistake in `without_between`.
  claim if (old self).is_valid() {
    every key: K {
      identical(@get(key), if first <= key <= last { none } else { (old self).get(key) })
    }
  } by {
    sorted_entries.other_keys_stay((old self).entries(), first, last)
  }

  claim if (old self).is_valid() {
    result.count == count_between((old self).entries(), first, last)
      and result.count == (old self).size() - @size()
  }

  claim if result.count == 0 { identical(self, old self) and result.changes.is_empty() }
  claim if (old self).is_valid() {
    RangeRemoval { first, last, before: old @runs, after: @runs }.is_told_by(result.changes)
  }

  claim if (old self).is_valid() { merges_fairly(old @runs, @entries(), result.changes) }

  keys = keys_between(@contents.entries, first, last)
  proof if @is_valid() {
    @contents.entries.is_ascending_when_valid()
    sorted_entries.positions_follow_keys(@entries(), first, last)
    sorted_entries.count_goes_by_position(@entries(), first, last)
  }

  if keys.is_empty() { return RangeReport { count: 0, changes: [] } }

  changes = refit.for_range_removal(edit @runs, @contents, first, last)
  proof if (old self).is_valid() {
    sorted_entries.position_of_entry(@entries(), @row().start(first), keys[0])
    prove are_weights_kept(@ledger(), @contents.weights)
    @ledger_loses_the_same_keys(keys)
  }

  @contents.sample.remove_all(keys)
  if edit @contents.weights is some(weights) { weights.remove_all(keys) }
  @remover.remove_all(edit @contents.entries, keys)
  proof if (old self).is_valid() {
    @suits_edited_entries(without_between((old self).entries(), first, last))
  }

  RangeReport { count: keys.size, changes }
}

// Two adjacent entries are in the same run exactly when they pass the test. This says it without
// the definitions in fresh_pass.stet, so it would catch a mistake in those.
pub proof fn RunMap.neighbors_share_a_run_if_they_join(self, at: Int) {
  spec entries = @entries()

  require @is_valid(), 0 < at < entries.size

  claim if @contents.join_test.passes(entries[at - 1], entries[at]) returns joins
      and @run_around(entries[at - 1].key) returns earlier
      and @run_around(entries[at].key) returns later {
    joins == (earlier == later)
  }

  fresh_pass.keys_follow_positions(@row())
  unfold @row().is_joined(at)
}

// Each run that's in the map has the total of its entries. Every lookup and report is claimed to
// give such runs.
pub proof fn RunMap.run_has_its_total(self, id: RunId) {
  require @is_valid()

  claim if @run(id) is some(run) { run.total == @sum_of_weights(run.first, run.last) }

  if @run(id) is some(run) {
    @ledger_has_the_total(run)
    @ledger_has_the_sum(run.first, run.last)
  }
}

// What the user's function says that the entries from one key to another weigh.
spec fn RunMap.sum_of_weights(self, first: K, last: K) -> Int {
  @entries()
    .sum(entry => if first <= entry.key <= last { @contents.scale.weight(entry) } else { 0 })
}

spec fn is_ranked_above<K: Ordered>(a: Run<K>, b: Run<K>) -> Bool {
  a.total > b.total or (a.total == b.total and a.first < b.first)
}

spec fn RunMap.entries(self) -> List<Entry<K, V>> { @contents.entries.entries() }

spec fn RunMap.ledger(self) -> Ledger<K> { @contents.ledger() }

// This is opaque to keep it out of importers' proofs, which it slows down.
spec fn RunMap.is_weighed(self) -> Bool {
  opaque
  @contents.has_totals(@runs)
    and (@contents.weights is not none) == @runs.has_weights
    and (@contents.scale.function() is not none) == @runs.has_weights
}

spec fn RunMap.row(self) -> fresh_pass.Row<K, V> { @contents.row() }

spec fn key_edit_between<K: Key + Ordered + Copy + Owned, V: Owned>(
  was: RunMap<K, V>,
  now: RunMap<K, V>,
  key: K,
) -> KeyEdit<K> {
  KeyEdit {
    key,
    had_entry: was.has(key),
    has_entry: now.has(key),
    before: was.runs,
    after: now.runs,
  }
}
