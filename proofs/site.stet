// Lemmas about a site. They compare its keys, which is slow to do inside a larger proof.

part of site

internal proof fn Site.ends_are_in_order<K: Key + Ordered + Copy + Owned>(self) {
  require @is_in_order()
  claim if @earlier is some(part) { part.first < @key }
  claim if @later is some(part) { @key < part.last }
  claim if @earlier is some(earlier) and @later is some(later) {
    earlier.last < later.first and earlier.first < later.first and earlier.first < later.last
  }
}

internal proof fn Site.ids_differ<K: Key + Ordered + Copy + Owned>(self, runs: RunIndex<K>) {
  spec ids = @ids()

  require @describes(runs)

  claim if ids.earlier is some(id) {
    id.number < runs.next_number and (ids.later == id) == @fit.unites
  }

  claim if ids.later is some(id) { id.number < runs.next_number }
  claim if ids.lone is some(id) {
    id.number < runs.next_number and ids.earlier != id and ids.later != id
  }

  @ends_are_in_order()
}

internal proof fn Site.split_frees_the_key<K: Key + Ordered + Copy + Owned>(
  self,
  before: RunIndex<K>,
  after: RunIndex<K>,
  split: Change<K>,
) {
  require @describes(before), @fit.unites
  require @earlier is some(earlier)
    and @later is some(later)
    and split == changes.split_of(earlier, later, before.next_id())
  require every id: RunId { after.get(id) == split.replay(id, before.get(id)) }
  claim every _, run in after.by_id { not run.covers(@key) }

  @ends_are_in_order()
  prove split is :split(kept, other) and not kept.covers(@key) and not other.covers(@key)
  prove every id, run in before.by_id { @earlier?.id == id or not run.covers(@key) } by {
    unfold lies_beyond(run, @earlier, @later)
  }
}

internal proof fn Site.parts_have_room<K: Key + Ordered + Copy + Owned>(self, runs: RunIndex<K>) {
  require @describes(runs)
  claim if @earlier is some(part) { runs.can_update(part) }
  claim if @later is some(part) { runs.can_update(part) }

  @ends_are_in_order()
  if @earlier is some(part) { runs.part_has_room(part) }
  if @later is some(part) { runs.part_has_room(part) }
}

// The key can have a run of its own, or go on the end of either neighbor's.
internal proof fn Site.gap_has_room<K: Key + Ordered + Copy + Owned>(self, runs: RunIndex<K>) {
  require @describes(runs), @fit == :gap
  claim every _, run in runs.by_id { not run.covers(@key) }
  claim if @earlier is some(part) { runs.can_update(Run { ..part, last: @key }) }
  claim if @later is some(part) { runs.can_update(Run { ..part, first: @key }) }

  @ends_are_in_order()
  prove every id, run in runs.by_id {
    (@earlier is some(part) and (id == part.id or run.last < part.first) and run.last < @key)
      or (@later is some(part) and (id == part.id or part.last < run.first) and @key < run.first)
  } by {
    unfold lies_beyond(run, @earlier, @later)
  }
}

// The key's own run can merge with either neighbor's.
internal proof fn Site.own_run_has_room<K: Key + Ordered + Copy + Owned>(self, runs: RunIndex<K>) {
  require @describes(runs), @fit == :alone
  claim if @own_id is some(id) {
    own = Run { id, first: @key, last: @key, size: 1, total: @weight }
    (if @earlier is some(part) { runs.has_nothing_between(part, own) })
      and if @later is some(part) { runs.has_nothing_between(own, part) }
  }

  @ends_are_in_order()
  prove every id, run in runs.by_id {
    @own_id == id
      or (@earlier is some(part) and (id == part.id or run.last < part.first) and run.last < @key)
      or (@later is some(part) and (id == part.id or part.last < run.first) and @key < run.first)
  } by {
    unfold lies_beyond(run, @earlier, @later)
  }
}

internal proof fn Site.sides_have_room<K: Key + Ordered + Copy + Owned>(
  self,
  runs: RunIndex<K>,
  earlier: Run<K>,
  later: Run<K>,
) {
  require @is_in_order(), @earlier?.first == earlier.first, @later?.last == later.last
  require every id, run in runs.by_id { id == earlier.id or id == later.id or @is_far_run(run) }
  claim runs.has_nothing_between(earlier, later)
}
