// Keeps a set of runs, and finds them by identity, by key, by size and by total. It knows nothing
// of the entries in them.

import sorted { SortedMap }

// Names a run for as long as it lives. A map never gives out the same one twice.
pub data RunId { number: Int }

pub RunId is Shown {
  fn text(self) -> Text { "#{@number}" }
}

// A run as it was when it was looked up or reported. It has `size` entries, whose keys go from
// `first` to `last` inclusive, and whose weights add up to `total`.
pub data Run<K> { id: RunId, first: K, last: K, size: Size, total: i128 }

internal type RunIndex<K: Key + Ordered + Copy + Owned> {
  pub readonly by_id: Map<RunId, Run<K>> = Map(),
  by_first: SortedMap<K, RunId> = SortedMap.new(),
  by_rank: SortedMap<(Int, K), RunId> = SortedMap.new(),

  // Without weights a run's total is its size, so `by_rank` serves and `by_weight` is left empty.
  pub readonly has_weights: Bool,
  by_weight: SortedMap<(i128, K), RunId> = SortedMap.new(),
  pub readonly next_number: Int = 1,
}

// Whether no two runs overlap or share an identity, and the maps agree.
internal spec fn RunIndex.is_valid(self) -> Bool {
  (every id, run in @by_id { run.id == id and id.number < @next_number })
    and (every _, run in @by_id { run.first <= run.last and @has_room_for(run) })
    and lists_by_first(@by_first, @by_id)
    and lists_by_rank(@by_rank, @by_id)
    and (if @has_weights { lists_by_weight(@by_weight, @by_id) })
    and @by_first.size == @by_id.size
}

internal fn RunIndex.new(has_weights: Bool = false) -> RunIndex<K> {
  claim result.is_valid() and result.by_id.is_empty() and result.has_weights == has_weights

  RunIndex { has_weights }
}

internal fn RunIndex.count(self) -> Size { @by_id.size }

internal fn RunIndex.get(self, id: RunId) -> Run<K>? { @by_id.get(id) }

// Returns the run that begins at or before `key`, and ends at or after it.
internal fn RunIndex.around(self, key: K) -> Run<K>? {
  claim if @is_valid() { has_bug never called }
  claim if @is_valid() and result is some(run) { @has(run) and run.covers(key) }
  claim if @is_valid() {
    every _, run in @by_id {
      if run.covers(key) { result == run }
    }
  }

  run = @listed((try @by_first.iter().at_most(key).descending().next()).value)
  if run.last < key { none } else { run }
}

// Returns the last run that ends before `key`.
internal fn RunIndex.before(self, key: K) -> Run<K>? {
  claim if @is_valid() { has_bug never called }
  claim if @is_valid() and result is some(run) { @has(run) and run.last < key }

  claim if @is_valid() {
    every _, run in @by_id {
      if run.last < key { result is some(found) and run.first <= found.first }
    }
  }

  proof if @is_valid() { unfold lists_by_first(@by_first, @by_id) }
  var earlier = @by_first.iter().less_than(key).descending()
  run = @listed((try earlier.next()).value)
  proof if @is_valid() {
    prove @has(run) and run.first < key
    prove every _, other in @by_id { key <= other.first or other.first <= run.first }
  }

  if run.last < key { return run }

  proof if @is_valid() {
    prove every _, other in @by_id { (other.last < key) == (other.first < run.first) }
  }

  previous = @listed((try earlier.next()).value)
  proof if @is_valid() {
    prove @has(previous) and previous.first < run.first
    prove every _, other in @by_id { run.first <= other.first or other.first <= previous.first }
  }

  previous
}

// Returns the first run that begins after `key`.
internal fn RunIndex.after(self, key: K) -> Run<K>? {
  claim if @is_valid() { has_bug never called }
  claim if @is_valid() and result is some(run) { @has(run) and key < run.first }

  claim if @is_valid() {
    every _, run in @by_id {
      if key < run.first { result is some(found) and found.first <= run.first }
    }
  }

  @listed((try @by_first.iter().greater_than(key).next()).value)
}

// Returns the first run that lies wholly between two keys, including both.
internal fn RunIndex.first_within(self, first: K, last: K) -> Run<K>? {
  claim if @is_valid() { has_bug never called }
  claim if @is_valid() and result is some(run) { @has(run) and run.is_within(first, last) }
  claim if @is_valid() {
    every _, run in @by_id {
      if run.is_within(first, last) { result is some(found) and found.first <= run.first }
    }
  }

  run = @listed((try @by_first.iter().at_least(first).next()).value)
  if run.last <= last { run } else { none }
}

internal fn RunIndex.first(self) -> Run<K>? {
  claim if @is_valid() { has_bug never called }
  claim if @is_valid() and result is some(run) { @has(run) }
  claim if @is_valid() {
    every _, run in @by_id { result is some(found) and found.first <= run.first }
  }

  @listed((try @by_first.first()).value)
}

internal fn RunIndex.last(self) -> Run<K>? {
  claim if @is_valid() { has_bug never called }
  claim if @is_valid() and result is some(run) { @has(run) }
  claim if @is_valid() {
    every _, run in @by_id { result is some(found) and run.last <= found.last }
  }

  @listed((try @by_first.last()).value)
}

internal fn RunIndex.in_order(self) -> List<Run<K>> {
  spec listed = @by_first.entries()
  claim if @is_valid() { has_bug never called }
  claim if @is_valid() {
    result.size == @count()
      and (every run in result { @has(run) })
      and (every _, run in @by_id { result.has(run) })
      and every at in 1..result.size { result[at - 1].last < result[at].first }
  }

  proof if @is_valid() {
    unfold lists_by_first(@by_first, @by_id)
    @by_first.size_counts_entries()
    @by_first.is_ascending_when_valid()
  }

  runs = @by_first.iter().map((_, id) => @listed(id))
  proof if @is_valid() {
    prove runs.size == listed.size
    prove every id, _ in @by_id {
      any at in 0..listed.size { listed[at].value == id }
    } by {
      @run_is_listed(id)
    }

    prove every at, run in runs {
      @get(listed[at].value) == run and run.first == listed[at].key
    }

    @listed_runs_are_in_order(runs)
  }

  runs
}

// Returns the run with the most entries, and the earliest of them if several tie.
internal fn RunIndex.longest(self) -> Run<K>? {
  claim if @is_valid() { has_bug never called }
  claim if @is_valid() and result is some(run) { @has(run) }

  claim if @is_valid() {
    every _, run in @by_id {
      result is some(best)
        and (best.size > run.size or (best.size == run.size and best.first <= run.first))
    }
  }

  @listed((try @by_rank.first()).value)
}

// Returns up to `count` runs, with the greatest totals first, and the earlier first in a tie.
internal fn RunIndex.heaviest(self, count: Int) -> List<Run<K>> {
  claim if @is_valid() { has_bug never called }
  claim if @is_valid() { @is_ranking(result, count) }

  proof if @is_valid() {
    if @has_weights { @weights_give_the_ranking() } else { @sizes_give_the_ranking() }
  }

  if @has_weights { @first_in(@by_weight, count) } else { @first_in(@by_rank, count) }
}

fn RunIndex.first_in<K: Key + Ordered + Copy + Owned, R: Key + Ordered + Copy + Owned>(
  self,
  order: SortedMap<R, RunId>,
  count: Int,
) -> List<Run<K>> {
  spec listed = order.entries()
  spec is_ready = @is_valid() and order.is_valid() and @is_ranked_by(listed)
  claim if is_ready { has_bug never called }
  claim if is_ready { @is_ranking(result, count) }

  var runs = List<Run<K>>()
  for entry in order.iter() {
    invariant if is_ready {
      runs.size <= min(max(count, 0), listed.size)
        and identical(_rest.entries(), listed[runs.size..])
        and every at, run in runs { @get(listed[at].value) == run }
    }

    if runs.size >= count { break }
    runs.push(@listed(entry.value))
  }

  runs
}

// Adds a run with a new identity.
internal fn RunIndex.start(edit self, first: K, last: K, size: Size, total: i128) -> Run<K> {
  spec is_ready = (old self).is_valid()
    and first <= last
    and every _, other in old @by_id { other.last < first or last < other.first }
  claim if is_ready {
    @is_valid()
      and result == Run { id: (old self).next_id(), first, last, size, total }
      and @next_number == old @next_number + 1
      and every id: RunId {
        @get(id) == if id == result.id { result } else { (old self).get(id) }
      }
  }

  run = Run { id: @next_id(), first, last, size, total }
  @next_number = @next_number.checked_add(1) else identities_are_used_up()
  @add(run)
  run
}

fn identities_are_used_up() -> never { panic("this map has given out every identity") }

// Replaces the run that has the same identity as this one.
internal fn RunIndex.update(edit self, run: Run<K>) {
  spec is_ready = (old self).is_valid() and (old self).can_update(run)
  claim if is_ready { has_bug never called }
  claim if is_ready {
    @is_valid() and @next_number == old @next_number and every id: RunId {
      @get(id) == if id == run.id { run } else { (old self).get(id) }
    }
  }

  @remove(run.id)
  @add(run)
}

internal fn RunIndex.remove(edit self, gone: RunId) {
  spec is_ready = (old self).is_valid() and (old @by_id).has(gone)
  claim if is_ready { has_bug never called }
  claim if is_ready {
    @is_valid() and @next_number == old @next_number and every id: RunId {
      @get(id) == if id == gone { none } else { (old self).get(id) }
    }
  }

  proof if is_ready {
    unfold lists_by_first(@by_first, @by_id)
    unfold lists_by_rank(@by_rank, @by_id)
  }

  run = @by_id.swap_remove(gone) else has_bug("only a run that's in the index is removed")
  _ = @by_first.remove(run.first)
  _ = @by_rank.remove(rank(run))
  if @has_weights { _ = @by_weight.remove(weight_rank(run)) }
  proof if is_ready {
    prove lists_by_first(@by_first, @by_id) by { unfold lists_by_first(@by_first, @by_id) }
    prove lists_by_rank(@by_rank, @by_id) by { unfold lists_by_rank(@by_rank, @by_id) }
    if @has_weights { @removal_keeps_weights_listed(old self, run) }
  }
}

fn RunIndex.add(edit self, run: Run<K>) {
  spec is_ready = (old self).is_valid()
    and not (old @by_id).has(run.id)
    and run.id.number < old @next_number
    and run.first <= run.last
    and (old self).has_room_for(run)
  claim if is_ready {
    @is_valid() and @next_number == old @next_number and every id: RunId {
      @get(id) == if id == run.id { run } else { (old self).get(id) }
    }
  }

  @by_id[run.id] = run
  _ = @by_first.put(run.first, run.id)
  _ = @by_rank.put(rank(run), run.id)
  if @has_weights { _ = @by_weight.put(weight_rank(run), run.id) }
}

internal fn RunIndex.next_id(self) -> RunId { RunId { number: @next_number } }

// Returns the run that one of the sorted maps lists under this identity.
fn RunIndex.listed(self, id: RunId) -> Run<K> {
  @by_id.get(id) else has_bug("only a run that's in the index is listed")
}

// Converts a size that was worked out from those of other runs.
internal fn run_size(size: Int) -> Size {
  Size.of(size) else has_bug("a run has no more entries than its map")
}

// A map has at most 2^48 weights of 64 bits, so any sum of them fits with room to spare.
internal fn plus(total: i128, amount: i128) -> i128 {
  total.checked_add(amount) else has_bug("a sum of a map's weights fits in 128 bits")
}

internal fn minus(total: i128, amount: i128) -> i128 {
  total.checked_sub(amount) else has_bug("a sum of a map's weights fits in 128 bits")
}

// Every check that only a bug could fail ends here, so that a claim can say when none does.
internal fn has_bug(assumption: Str) -> never { panic("runmap assumed that {assumption}") }

// Sorts longer runs first, and earlier ones first among those of a size.
fn rank<K: Copy>(run: Run<K>) -> (Int, K) { (-run.size, run.first) }

// Sorts heavier runs first, and earlier ones first among those of a total. Unlike `-total`, this
// can't overflow.
fn weight_rank<K: Copy>(run: Run<K>) -> (i128, K) { (-1 - run.total, run.first) }

internal spec fn Run.covers<K: Ordered>(self, key: K) -> Bool { @first <= key <= @last }

internal spec fn Run.is_within<K: Ordered>(self, first: K, last: K) -> Bool {
  first <= @first and @last <= last
}

// Whether this is small enough to be a total, so that a few of them can be added up.
internal spec fn is_total(amount: Int) -> Bool { -(1 << 112) <= amount <= 1 << 112 }

// Whether a map could have a run of this size.
internal spec fn Run.has_real_size(self) -> Bool { 1 <= @size <= Size.max_items() }

internal spec fn RunIndex.has(self, run: Run<K>) -> Bool { @by_id.get(run.id) == run }

// Whether the run overlaps none that has a different identity.
internal spec fn RunIndex.has_room_for(self, run: Run<K>) -> Bool {
  every id, other in @by_id {
    id == run.id or other.last < run.first or run.last < other.first
  }
}

// Whether no other run overlaps the keys from the start of `earlier` to the end of `later`.
internal spec fn RunIndex.has_nothing_between(self, earlier: Run<K>, later: Run<K>) -> Bool {
  opaque
  earlier.first <= later.last and every id, run in @by_id {
    id == earlier.id or id == later.id or run.last < earlier.first or later.last < run.first
  }
}

internal spec fn RunIndex.can_update(self, run: Run<K>) -> Bool {
  @by_id.has(run.id) and run.first <= run.last and @has_room_for(run)
}

// The sorted maps list the same runs as `by_id`. These are opaque to keep them out of other
// modules' proofs, which they slow down.
spec fn lists_by_first<K: Key + Ordered + Copy + Owned>(
  by_first: SortedMap<K, RunId>,
  by_id: Map<RunId, Run<K>>,
) -> Bool {
  opaque
  by_first.is_valid()
    and (every id, run in by_id { by_first.get(run.first) == id })
    and every entry in by_first.entries() { by_id.get(entry.value)?.first == entry.key }
}

spec fn lists_by_rank<K: Key + Ordered + Copy + Owned>(
  by_rank: SortedMap<(Int, K), RunId>,
  by_id: Map<RunId, Run<K>>,
) -> Bool {
  opaque
  by_rank.is_valid()
    and by_rank.size == by_id.size
    and (every id, run in by_id { by_rank.get(rank(run)) == id })
    and every entry in by_rank.entries() {
      by_id.get(entry.value) is some(run) and rank(run) == entry.key
    }
}

spec fn lists_by_weight<K: Key + Ordered + Copy + Owned>(
  by_weight: SortedMap<(i128, K), RunId>,
  by_id: Map<RunId, Run<K>>,
) -> Bool {
  opaque
  by_weight.is_valid()
    and by_weight.size == by_id.size
    and (every id, run in by_id { by_weight.get(weight_rank(run)) == id })
    and every entry in by_weight.entries() {
      by_id.get(entry.value) is some(run) and weight_rank(run) == entry.key
    }
}

// Whether `a` comes before `b` among the heaviest runs.
internal spec fn RunIndex.ranks_above(self, a: Run<K>, b: Run<K>) -> Bool {
  opaque
  lead = if @has_weights { a.total - b.total } else { a.size - b.size }
  lead > 0 or (lead == 0 and a.first < b.first)
}

// Whether these are the `count` heaviest runs, in order.
internal spec fn RunIndex.is_ranking(self, runs: [Run<K>], count: Int) -> Bool {
  runs.size == min(max(count, 0), @by_id.size)
    and (every run in runs { @has(run) })
    and (every later in 0..runs.size {
      every at in 0..later { @ranks_above(runs[at], runs[later]) }
    })
    and every _, other in @by_id {
      runs.has(other) or every run in runs { @ranks_above(run, other) }
    }
}

// Whether these entries have each run's identity once, with the heaviest first.
spec fn RunIndex.is_ranked_by<K: Key + Ordered + Copy + Owned, R: Key + Ordered + Copy + Owned>(
  self,
  listed: [sorted.Entry<R, RunId>],
) -> Bool {
  listed.size == @by_id.size
    and (every entry in listed { @by_id.has(entry.value) })
    and (every id, _ in @by_id {
      any entry in listed { entry.value == id }
    })
    and every later in 0..listed.size {
      every at in 0..later {
        @ranks_above(@by_id[listed[at].value], @by_id[listed[later].value])
      }
    }
}

proof fn RunIndex.removal_keeps_weights_listed(self, was: RunIndex<K>, gone: Run<K>) {
  spec listed = was.by_weight.entries()

  require lists_by_weight(was.by_weight, was.by_id),
    was.has(gone),
    @by_id.size == was.by_id.size - 1
  require every id: RunId {
    @get(id) == if id == gone.id { none } else { was.get(id) }
  }

  require if was.by_weight.is_valid() {
    @by_weight.is_valid()
      and sorted.lost_only(@by_weight.entries(), listed, weight_rank(gone))
      and @by_weight.size == was.by_weight.size - Int(was.by_weight.has(weight_rank(gone)))
  }

  claim lists_by_weight(@by_weight, @by_id)

  prove was.by_weight.get(weight_rank(gone)) == gone.id
  prove every id, run in @by_id { @by_weight.get(weight_rank(run)) == id }
}

proof fn RunIndex.weights_give_the_ranking(self) {
  require @has_weights, lists_by_weight(@by_weight, @by_id)
  claim @by_weight.is_valid() and @is_ranked_by(@by_weight.entries())

  unfold lists_by_weight(@by_weight, @by_id)
  @by_weight.size_counts_entries()
  @by_weight.is_ascending_when_valid()
}

proof fn RunIndex.sizes_give_the_ranking(self) {
  require not @has_weights, lists_by_rank(@by_rank, @by_id)
  claim @by_rank.is_valid() and @is_ranked_by(@by_rank.entries())

  unfold lists_by_rank(@by_rank, @by_id)
  @by_rank.size_counts_entries()
  @by_rank.is_ascending_when_valid()
}

internal proof fn RunIndex.runs_lie_apart(self, a: Run<K>, b: Run<K>) {
  require @is_valid(), @has(a), @has(b)
  claim if a.id != b.id and a.first <= b.first { a.last < b.first }
}

internal proof fn RunIndex.only_one_run_covers(self, key: K, a: RunId, b: RunId) {
  require @is_valid()
  claim if @get(a) is some(one)
      and @get(b) is some(other)
      and one.covers(key)
      and other.covers(key) {
    a == b
  }
}

proof fn RunIndex.run_is_listed(self, id: RunId) {
  require @is_valid(), @by_id.has(id)

  spec listed = @by_first.entries()
  claim any at in 0..listed.size { listed[at].value == id }
}

proof fn RunIndex.listed_runs_are_in_order(self, runs: [Run<K>]) {
  spec listed = @by_first.entries()

  require @is_valid(), sorted.is_ascending(listed), runs.size == listed.size
  require every at, run in runs { @has(run) and run.first == listed[at].key }

  claim every at in 1..runs.size { runs[at - 1].last < runs[at].first } by {
    prove listed[at - 1].key < listed[at].key
  }
}
