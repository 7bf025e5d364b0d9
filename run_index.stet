// Keeps a set of runs, and finds them by identity, by key, by size and by total. It knows nothing
// of the entries in them.

part proofs/run_index

import sorted { SortedMap, count_below, count_up_to }
import ./sorted_entries

// Names a run for as long as it lives. A map never gives out the same one twice.
pub data RunId { number: Int }

pub RunId is Shown {
  fn text(self) -> Text { "#{@number}" }
}

// A run as it was when it was looked up or reported. It has `size` entries, whose keys go from
// `first` to `last` inclusive, and whose weights add up to `total`.
pub data Run<K> { id: RunId, first: K, last: K, size: Size, total: i128 }

internal type RunIndex<K: Key + Ordered + Copy + Owned> {
  pub readonly by_id: Map<RunId, Run<K>> = Map(),
  by_first: SortedMap<K, RunId> = SortedMap.new(),
  by_size: SortedMap<(Int, K), RunId> = SortedMap.new(),

  // Without weights a run's total is its size, so `by_size` serves and `by_total` is left empty.
  pub readonly has_weights: Bool,
  by_total: SortedMap<(i128, K), RunId> = SortedMap.new(),
  pub readonly next_number: Int = 1,
}

// Whether no two runs overlap or share an identity, and the maps agree.
internal spec fn RunIndex.is_valid(self) -> Bool {
  (every id, run in @by_id { run.id == id and id.number < @next_number })
    and are_apart(@by_id)
    and lists_by(@by_first, @by_id, first_key)
    and lists_by(@by_size, @by_id, size_key)
    and (if @has_weights { lists_by(@by_total, @by_id, total_key) })
}

internal fn RunIndex.new(has_weights: Bool) -> RunIndex<K> {
  claim result.is_valid() and result.by_id.is_empty() and result.has_weights == has_weights

  RunIndex { has_weights }
}

internal fn RunIndex.count(self) -> Size { @by_id.size }

internal fn RunIndex.get(self, id: RunId) -> Run<K>? { @by_id.get(id) }

// Returns the run that begins at or before `key`, and ends at or after it.
internal fn RunIndex.around(self, key: K) -> Run<K>? {
  claim if @is_valid() { has_bug never called }
  claim if @is_valid() and result is some(run) { @has(run) and run.covers(key) }
  claim if @is_valid() {
    every _, run in @by_id {
      if run.covers(key) { result == run }
    }
  }

  entry = @by_first.iter().at_most(key).descending().next()
  proof if @is_valid() {
    @search_finds_run(key, count_up_to(@by_first.entries(), key) - 1, entry?.value)
  }

  run = @listed((try entry).value)
  if run.last < key { none } else { run }
}

// Returns the last run that ends before `key`.
internal fn RunIndex.before(self, key: K) -> Run<K>? {
  spec listed = @by_first.entries()
  spec stop = count_below(listed, key)
  claim if @is_valid() { has_bug never called }
  claim if @is_valid() and result is some(run) { @has(run) and run.last < key }

  claim if @is_valid() {
    every _, run in @by_id {
      if run.last < key { result is some(found) and run.first <= found.first }
    }
  }

  var earlier = @by_first.iter().less_than(key).descending()
  proof if @is_valid() {
    prove earlier.is_valid()
      and earlier.is_reversed()
      and identical(earlier.entries(), listed[..stop])
  }

  nearest = earlier.next()
  proof if @is_valid() {
    prove earlier.is_valid()
      and earlier.is_reversed()
      and identical(earlier.entries(), listed[..max(stop - 1, 0)])
    @search_finds_run(key, stop - 1, nearest?.value)
  }

  run = @listed((try nearest).value)
  if run.last < key { return run }

  previous = earlier.next()
  proof if @is_valid() { @search_finds_run(key, stop - 2, previous?.value) }
  @listed((try previous).value)
}

// Returns the first run that begins after `key`.
internal fn RunIndex.after(self, key: K) -> Run<K>? {
  claim if @is_valid() { has_bug never called }
  claim if @is_valid() and result is some(run) { @has(run) and key < run.first }

  claim if @is_valid() {
    every _, run in @by_id {
      if key < run.first { result is some(found) and found.first <= run.first }
    }
  }

  entry = @by_first.iter().greater_than(key).next()
  proof if @is_valid() {
    @search_finds_run(key, count_up_to(@by_first.entries(), key), entry?.value)
  }

  @listed((try entry).value)
}

// Returns the first run that lies wholly between two keys, including both.
internal fn RunIndex.first_within(self, first: K, last: K) -> Run<K>? {
  claim if @is_valid() { has_bug never called }
  claim if @is_valid() and result is some(run) { @has(run) and run.is_within(first, last) }
  claim if @is_valid() {
    every _, run in @by_id {
      if run.is_within(first, last) { result is some(found) and found.first <= run.first }
    }
  }

  entry = @by_first.iter().at_least(first).next()
  proof if @is_valid() {
    @search_finds_run(first, count_below(@by_first.entries(), first), entry?.value)
  }

  run = @listed((try entry).value)
  if run.last <= last { run } else { none }
}

internal fn RunIndex.first(self) -> Run<K>? {
  claim if @is_valid() { has_bug never called }
  claim if @is_valid() and result is some(run) { @has(run) }
  claim if @is_valid() {
    every _, run in @by_id { result is some(found) and found.first <= run.first }
  }

  @listed((try @by_first.first()).value)
}

internal fn RunIndex.last(self) -> Run<K>? {
  claim if @is_valid() { has_bug never called }
  claim if @is_valid() and result is some(run) { @has(run) }
  claim if @is_valid() {
    every _, run in @by_id { result is some(found) and run.last <= found.last }
  }

  entry = @by_first.last()
  proof if @is_valid() and entry is some(found) {
    @search_finds_run(found.key, @by_first.entries().size - 1, found.value)
  }

  @listed((try entry).value)
}

internal fn RunIndex.in_order(self) -> List<Run<K>> {
  spec listed = @by_first.entries()
  claim if @is_valid() { has_bug never called }
  claim if @is_valid() {
    result.size == @count()
      and (every run in result { @has(run) })
      and (every _, run in @by_id { result.has(run) })
      and every at in 1..result.size { result[at - 1].last < result[at].first }
  }

  proof if @is_valid() {
    unfold lists_by(@by_first, @by_id, first_key)
    @by_first.size_counts_entries()
    @by_first.is_ascending_when_valid()
  }

  runs = @by_first.iter().map((_, id) => @listed(id))
  proof if @is_valid() {
    prove runs.size == listed.size
    prove every id, _ in @by_id {
      any at in 0..listed.size { listed[at].value == id }
    } by {
      @run_is_listed(id)
    }

    prove every at, run in runs {
      @get(listed[at].value) == run and run.first == listed[at].key
    }

    @listed_runs_are_in_order(runs)
  }

  runs
}

// Returns the run with the most entries, and the earliest of them if several tie.
internal fn RunIndex.longest(self) -> Run<K>? {
  claim if @is_valid() { has_bug never called }
  claim if @is_valid() and result is some(run) { @has(run) }

  claim if @is_valid() {
    every _, run in @by_id {
      result is some(best)
        and (best.size > run.size or (best.size == run.size and best.first <= run.first))
    }
  }

  @listed((try @by_size.first()).value)
}

// Returns up to `count` runs, with the greatest totals first, and the earlier first in a tie.
internal fn RunIndex.heaviest(self, count: Int) -> List<Run<K>> {
  claim if @is_valid() { has_bug never called }
  claim if @is_valid() { @is_ranking(result, count) }

  proof if @is_valid() {
    if @has_weights { @totals_give_the_ranking() } else { @sizes_give_the_ranking() }
  }

  if @has_weights { @first_in(@by_total, count) } else { @first_in(@by_size, count) }
}

fn RunIndex.first_in<K: Key + Ordered + Copy + Owned, R: Key + Ordered + Copy + Owned>(
  self,
  order: SortedMap<R, RunId>,
  count: Int,
) -> List<Run<K>> {
  spec listed = order.entries()
  spec is_ready = @is_valid() and order.is_valid() and @is_ranked_by(listed)
  claim if is_ready { has_bug never called }
  claim if is_ready { @is_ranking(result, count) }

  var runs = List<Run<K>>()
  for entry in order.iter() {
    invariant if is_ready {
      runs.size <= min(max(count, 0), listed.size)
        and identical(_rest.entries(), listed[runs.size..])
        and every at, run in runs { @get(listed[at].value) == run }
    }

    if runs.size >= count { break }
    runs.push(@listed(entry.value))
  }

  runs
}

// Adds a run with a new identity.
internal fn RunIndex.start(edit self, first: K, last: K, size: Size, total: i128) -> Run<K> {
  spec is_ready = (old self).is_valid()
    and first <= last
    and every _, other in old @by_id { other.last < first or last < other.first }
  claim if is_ready {
    @is_valid()
      and result == Run { id: (old self).next_id(), first, last, size, total }
      and @next_number == old @next_number + 1
      and every id: RunId {
        @get(id) == if id == result.id { result } else { (old self).get(id) }
      }
  }

  run = Run { id: @next_id(), first, last, size, total }
  @next_number = @next_number.checked_add(1) else identities_are_used_up()
  @add(run)
  run
}

fn identities_are_used_up() -> never { panic("this map has given out every identity") }

// Replaces the run that has the same identity as this one.
internal fn RunIndex.update(edit self, run: Run<K>) {
  spec is_ready = (old self).is_valid() and (old self).can_update(run)
  claim if is_ready { has_bug never called }
  claim if is_ready {
    @is_valid() and @next_number == old @next_number and every id: RunId {
      @get(id) == if id == run.id { run } else { (old self).get(id) }
    }
  }

  @remove(run.id)
  @add(run)
}

internal fn RunIndex.remove(edit self, gone: RunId) {
  spec is_ready = (old self).is_valid() and (old @by_id).has(gone)
  claim if is_ready { has_bug never called }
  claim if is_ready {
    @is_valid() and @next_number == old @next_number and every id: RunId {
      @get(id) == if id == gone { none } else { (old self).get(id) }
    }
  }

  run = @by_id.swap_remove(gone) else has_bug("only a run that's in the index is removed")
  _ = @by_first.remove(run.first)
  _ = @by_size.remove(size_key(run))
  if @has_weights { _ = @by_total.remove(total_key(run)) }
  proof if is_ready {
    @removal_keeps_runs_apart(old self)
    @removal_is_listed(old self, @by_first, old @by_first, run, first_key)
    @removal_is_listed(old self, @by_size, old @by_size, run, size_key)
    if @has_weights {
      @removal_is_listed(old self, @by_total, old @by_total, run, total_key)
    }
  }
}

fn RunIndex.add(edit self, run: Run<K>) {
  spec is_ready = (old self).is_valid()
    and not (old @by_id).has(run.id)
    and run.id.number < old @next_number
    and has_room(old @by_id, run.id, run.first, run.last)
  claim if is_ready {
    @is_valid() and @next_number == old @next_number and every id: RunId {
      @get(id) == if id == run.id { run } else { (old self).get(id) }
    }
  }

  @by_id[run.id] = run
  _ = @by_first.put(run.first, run.id)
  _ = @by_size.put(size_key(run), run.id)
  if @has_weights { _ = @by_total.put(total_key(run), run.id) }
  proof if is_ready {
    @addition_keeps_runs_apart(old self, run)
    @addition_is_listed(old self, @by_first, old @by_first, run, first_key)
    @addition_is_listed(old self, @by_size, old @by_size, run, size_key)
    if @has_weights {
      @addition_is_listed(old self, @by_total, old @by_total, run, total_key)
    }
  }
}

internal fn RunIndex.next_id(self) -> RunId { RunId { number: @next_number } }

// Returns the run that one of the sorted maps lists under this identity.
fn RunIndex.listed(self, id: RunId) -> Run<K> {
  @by_id.get(id) else has_bug("only a run that's in the index is listed")
}

// Converts a size that was worked out from those of other runs.
internal fn run_size(size: Int) -> Size {
  Size.of(size) else has_bug("a run has no more entries than its map")
}

// A map has at most 2^48 weights of 64 bits, so any sum of them fits with room to spare.
internal fn plus(total: i128, amount: i128) -> i128 {
  total.checked_add(amount) else has_bug("a sum of a map's weights fits in 128 bits")
}

internal fn minus(total: i128, amount: i128) -> i128 {
  total.checked_sub(amount) else has_bug("a sum of a map's weights fits in 128 bits")
}

// Every check that only a bug could fail ends here, so that a claim can say when none does.
internal fn has_bug(assumption: Str) -> never { panic("runmap assumed that {assumption}") }

// Sorts longer runs first, and earlier ones first among those of a size.
fn size_key<K: Copy>(run: Run<K>) -> (Int, K) { (-run.size, run.first) }

// Sorts heavier runs first, and earlier ones first among those of a total. Unlike `-total`, this
// can't overflow.
fn total_key<K: Copy>(run: Run<K>) -> (i128, K) { (-1 - run.total, run.first) }

internal spec fn Run.covers<K: Ordered>(self, key: K) -> Bool { @first <= key <= @last }

internal spec fn Run.is_within<K: Ordered>(self, first: K, last: K) -> Bool {
  first <= @first and @last <= last
}

// Whether this is small enough to be a total, so that a few of them can be added up.
internal spec fn is_total(amount: Int) -> Bool { -(1 << 112) <= amount <= 1 << 112 }

// Whether a map could have a run of this size.
internal spec fn Run.has_real_size(self) -> Bool { 1 <= @size <= Size.max_items() }

internal spec fn RunIndex.has(self, run: Run<K>) -> Bool { @by_id.get(run.id) == run }

// Whether `part` lies within the run that has its identity.
internal spec fn RunIndex.has_part(self, part: Run<K>) -> Bool {
  @get(part.id) is some(run) and part.first <= part.last and part.is_within(run.first, run.last)
}

// Whether no other run overlaps the keys from the start of `earlier` to the end of `later`.
internal spec fn RunIndex.has_nothing_between(self, earlier: Run<K>, later: Run<K>) -> Bool {
  opaque
  earlier.first <= later.last and every id, run in @by_id {
    id == earlier.id or id == later.id or run.last < earlier.first or later.last < run.first
  }
}

internal spec fn RunIndex.can_update(self, run: Run<K>) -> Bool {
  @by_id.has(run.id) and has_room(@by_id, run.id, run.first, run.last)
}

// Whether these are the beginning and the end of one run.
internal spec fn RunIndex.can_split(self, earlier: Run<K>, later: Run<K>) -> Bool {
  opaque
  earlier.first <= earlier.last < later.first <= later.last
    and earlier.id == later.id
    and @get(earlier.id) is some(whole)
    and whole.first == earlier.first
    and whole.last == later.last
}

// Whether each run's ends are in order, and no two runs overlap.
spec fn are_apart<K: Key + Ordered + Copy + Owned>(by_id: Map<RunId, Run<K>>) -> Bool {
  opaque
  every _, run in by_id { has_room(by_id, run.id, run.first, run.last) }
}

// Whether a run with these ends would overlap none that has a different identity.
spec fn has_room<K: Key + Ordered + Copy + Owned>(
  by_id: Map<RunId, Run<K>>,
  own_id: RunId,
  first: K,
  last: K,
) -> Bool {
  opaque
  first <= last
    and every id, other in by_id { id == own_id or other.last < first or last < other.first }
}

// Whether a sorted map lists the same runs as `by_id`, each under its `key_of`. This is opaque to
// keep it out of other modules' proofs, which it slows down.
spec fn lists_by<K: Key + Ordered + Copy + Owned, R: Key + Ordered + Copy + Owned>(
  order: SortedMap<R, RunId>,
  by_id: Map<RunId, Run<K>>,
  key_of: fn(Run<K>) -> R,
) -> Bool {
  opaque
  order.is_valid()
    and order.size == by_id.size
    and (every id, run in by_id { order.get(key_of(run)) == id })
    and every entry in order.entries() {
      by_id.get(entry.value) is some(run) and key_of(run) == entry.key
    }
}

spec fn first_key<K: Copy>(run: Run<K>) -> K { run.first }

// Whether `a` comes before `b` among the heaviest runs.
internal spec fn RunIndex.ranks_above(self, a: Run<K>, b: Run<K>) -> Bool {
  opaque
  lead = if @has_weights { a.total - b.total } else { a.size - b.size }
  lead > 0 or (lead == 0 and a.first < b.first)
}

// Whether these are the `count` heaviest runs, in order.
internal spec fn RunIndex.is_ranking(self, runs: [Run<K>], count: Int) -> Bool {
  runs.size == min(max(count, 0), @by_id.size)
    and (every run in runs { @has(run) })
    and (every later in 0..runs.size {
      every at in 0..later { @ranks_above(runs[at], runs[later]) }
    })
    and every _, other in @by_id {
      runs.has(other) or every run in runs { @ranks_above(run, other) }
    }
}

// Whether these entries have each run's identity once, with the heaviest first.
spec fn RunIndex.is_ranked_by<K: Key + Ordered + Copy + Owned, R: Key + Ordered + Copy + Owned>(
  self,
  listed: [sorted.Entry<R, RunId>],
) -> Bool {
  listed.size == @by_id.size
    and (every entry in listed { @by_id.has(entry.value) })
    and (every id, _ in @by_id {
      any entry in listed { entry.value == id }
    })
    and every later in 0..listed.size {
      every at in 0..later {
        @ranks_above(@by_id[listed[at].value], @by_id[listed[later].value])
      }
    }
}
