// Lemmas about the index: that its maps agree, and what a search of them finds.

part of run_index

proof fn RunIndex.addition_keeps_runs_apart(self, was: RunIndex<K>, added: Run<K>) {
  require was.is_valid(), not was.by_id.has(added.id)
  require has_room(was.by_id, added.id, added.first, added.last)
  require every id: RunId {
    @get(id) == if id == added.id { added } else { was.get(id) }
  }

  claim are_apart(@by_id)
  claim every _, run in was.by_id { run.first != added.first }
}

proof fn RunIndex.removal_keeps_runs_apart(self, was: RunIndex<K>) {
  require are_apart(was.by_id), every id, run in @by_id { was.get(id) == run }
  claim are_apart(@by_id)
}

proof fn RunIndex.addition_is_listed<K: Key + Ordered + Copy + Owned, R: Key + Ordered + Copy + Owned>(
  self,
  was: RunIndex<K>,
  order: SortedMap<R, RunId>,
  old_order: SortedMap<R, RunId>,
  added: Run<K>,
  key_of: fn(Run<K>) -> R,
) {
  spec entry = sorted.Entry { key: key_of(added), value: added.id }

  require lists_by(old_order, was.by_id, key_of), @by_id.size == was.by_id.size + 1
  require every id, run in was.by_id { id != added.id and key_of(run) != entry.key }
  require every id: RunId {
    @get(id) == if id == added.id { added } else { was.get(id) }
  }

  require if old_order.is_valid() {
    order.is_valid()
      and sorted.gained_only(order.entries(), old_order.entries(), entry)
      and order.size == old_order.size + Int(not old_order.has(entry.key))
  }

  claim lists_by(order, @by_id, key_of)

  unfold lists_by(old_order, was.by_id, key_of)
  prove not old_order.has(entry.key)
  prove every id, run in @by_id { order.get(key_of(run)) == id }
}

proof fn RunIndex.removal_is_listed<K: Key + Ordered + Copy + Owned, R: Key + Ordered + Copy + Owned>(
  self,
  was: RunIndex<K>,
  order: SortedMap<R, RunId>,
  old_order: SortedMap<R, RunId>,
  gone: Run<K>,
  key_of: fn(Run<K>) -> R,
) {
  require lists_by(old_order, was.by_id, key_of), was.has(gone), @by_id.size == was.by_id.size - 1
  require every id: RunId {
    @get(id) == if id == gone.id { none } else { was.get(id) }
  }

  require if old_order.is_valid() {
    order.is_valid()
      and sorted.lost_only(order.entries(), old_order.entries(), key_of(gone))
      and order.size == old_order.size - Int(old_order.has(key_of(gone)))
  }

  claim lists_by(order, @by_id, key_of)

  unfold lists_by(old_order, was.by_id, key_of)
  prove old_order.get(key_of(gone)) == gone.id
  prove every id, run in @by_id { order.get(key_of(run)) == id }
}

// The run at this position in `by_first`, if there is one.
spec fn RunIndex.run_at(self, at: Int) -> Run<K>? {
  if @by_first.entries().get(at) is some(entry) { @get(entry.value) } else { none }
}

spec fn RunIndex.position_of(self, run: Run<K>) -> Int {
  opaque
  sorted.index_of(@by_first.entries(), run.first)
}

// A search by key only has to show which position it found, and this compares the keys for it.
proof fn RunIndex.search_finds_run(self, key: K, at: Int, found: RunId?) {
  spec listed = @by_first.entries()

  require @is_valid(), found == listed.get(at)?.value

  claim every id, run in @by_id {
    position = @position_of(run)
    0 <= position < listed.size
      and (position == at) == (found == id)
      and (position < count_below(listed, key)) == (run.first < key)
      and (position < count_up_to(listed, key)) == (run.first <= key)
  }

  claim if found is some(id) {
    @get(id) is some(run) and @has(run) and every _, other in @by_id {
      (if @position_of(other) < at { other.first < run.first and other.last < run.first })
        and if at < @position_of(other) { run.first < other.first and run.last < other.last }
    }
  }

  @key_divides_runs(key)
  @position_divides_runs(at)
}

proof fn RunIndex.key_divides_runs(self, key: K) {
  spec listed = @by_first.entries()

  require @is_valid()

  claim @by_first.is_valid()
  claim every id, run in @by_id {
    at = @position_of(run)
    0 <= at < listed.size
      and listed[at].value == id
      and (at < count_below(listed, key)) == (run.first < key)
      and (at < count_up_to(listed, key)) == (run.first <= key)
  } by {
    unfold @position_of(run)
    prove listed.get(@position_of(run)) is some(entry)
      and entry.key == run.first
      and entry.value == id
  }

  unfold lists_by(@by_first, @by_id, first_key)
  @by_first.is_ascending_when_valid()
  sorted_entries.key_divides(listed, key)
}

proof fn RunIndex.position_divides_runs(self, at: Int) {
  spec listed = @by_first.entries()

  require @is_valid()

  claim if 0 <= at < listed.size {
    @run_at(at) is some(run) and @has(run) and @position_of(run) == at
  }

  claim if @run_at(at) is some(run) {
    every _, other in @by_id {
      (if @position_of(other) < at { other.first <= other.last < run.first })
        and if at < @position_of(other) { run.last < other.first <= other.last }
    }
  }

  unfold lists_by(@by_first, @by_id, first_key)
  @by_first.is_ascending_when_valid()
  if @run_at(at) is some(run) {
    prove @has(run) and listed[at].key == run.first
    sorted_entries.position_of_entry(listed, at, run.first)
    @key_divides_runs(run.first)
    prove every _, other in @by_id {
      (if other.first < run.first { other.last < run.first })
        and if run.first < other.first { run.last < other.first }
    } by {
      @runs_lie_apart(other, run)
      @runs_lie_apart(run, other)
    }
  }
}

proof fn RunIndex.totals_give_the_ranking(self) {
  require @has_weights, lists_by(@by_total, @by_id, total_key)
  claim @by_total.is_valid() and @is_ranked_by(@by_total.entries())

  unfold lists_by(@by_total, @by_id, total_key)
  @by_total.size_counts_entries()
  @by_total.is_ascending_when_valid()
}

proof fn RunIndex.sizes_give_the_ranking(self) {
  require not @has_weights, lists_by(@by_size, @by_id, size_key)
  claim @by_size.is_valid() and @is_ranked_by(@by_size.entries())

  unfold lists_by(@by_size, @by_id, size_key)
  @by_size.size_counts_entries()
  @by_size.is_ascending_when_valid()
}

internal proof fn RunIndex.part_has_room(self, part: Run<K>) {
  require @is_valid(), @has_part(part)
  claim @can_update(part)

  if @get(part.id) is some(whole) {
    prove has_room(@by_id, part.id, whole.first, whole.last)
      and part.is_within(whole.first, whole.last)
  }
}

internal proof fn RunIndex.runs_lie_apart(self, a: Run<K>, b: Run<K>) {
  require @is_valid(), @has(a), @has(b)
  claim a.first <= a.last and b.first <= b.last
  claim if a.id != b.id {
    if a.first <= b.first { a.last < b.first } else { b.last < a.first }
  }
}

internal proof fn RunIndex.only_one_run_covers(self, key: K, a: RunId, b: RunId) {
  require @is_valid()
  claim if @get(a) is some(one)
      and @get(b) is some(other)
      and one.covers(key)
      and other.covers(key) {
    a == b
  }
}

proof fn RunIndex.run_is_listed(self, id: RunId) {
  require @is_valid(), @by_id.has(id)

  spec listed = @by_first.entries()
  claim any at in 0..listed.size { listed[at].value == id }
}

proof fn RunIndex.listed_runs_are_in_order(self, runs: [Run<K>]) {
  spec listed = @by_first.entries()

  require @is_valid(), sorted.is_ascending(listed), runs.size == listed.size
  require every at, run in runs { @has(run) and run.first == listed[at].key }

  claim every at in 1..runs.size { runs[at - 1].last < runs[at].first } by {
    prove listed[at - 1].key < listed[at].key
  }
}
