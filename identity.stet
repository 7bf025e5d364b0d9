// Says which runs should keep their identities through an edit of one key, and what each kind of
// change means. It goes only by the runs before and after the edit. It's for proofs, and isn't
// compiled.

part proofs/identity

import ./changes { Change, is_reported }
import ./run_index { Run, RunId, RunIndex }
import ./site { Fit, NearIds, Site, is_at_an_end }

// `had_entry` and `has_entry` say whether the key was in the map before the edit, and is after it.
internal spec data KeyEdit<K: Key + Ordered + Copy + Owned> {
  key: K,
  had_entry: Bool,
  has_entry: Bool,
  before: RunIndex<K>,
  after: RunIndex<K>,
}

// Whether a run has an old run's identity exactly when it's that run's heir.
internal spec fn KeyEdit.hands_on_identities(self) -> Bool {
  opaque

  every _, was in @before.by_id {
    every _, now in @after.by_id { (was.id == now.id) == @is_heir(was, now) }
  }
}

// Whether `now` is the largest of the parts that `was` split into, and `was` is the largest of the
// runs that merged into `now`. A run that did neither has no rival, and so is its own heir.
spec fn KeyEdit.is_heir(self, was: Run<K>, now: Run<K>) -> Bool {
  @carries_on(was, now)
    and (every id, rival in @after.by_id {
      if id != now.id and @carries_on(was, rival) {
        now.size > rival.size or (now.size == rival.size and is_earlier(now, rival))
      }
    })
    and every id, rival in @before.by_id {
      if id != was.id and @carries_on(rival, now) {
        @size_left(was) > @size_left(rival)
          or (@size_left(was) == @size_left(rival) and is_earlier(was, rival))
      }
    }
}

// Whether an old run and a new one share an entry. The edited entry only counts if it was or is a
// run by itself, since leaving one run for another is neither a split nor a merge.
spec fn KeyEdit.carries_on(self, was: Run<K>, now: Run<K>) -> Bool {
  opaque
  if was.last < now.first or now.last < was.first { return false }
  if @is_just_the_key(was) or @is_just_the_key(now) { return @had_entry and @has_entry }
  not (was.last == @key and now.first == @key) and not (now.last == @key and was.first == @key)
}

spec fn KeyEdit.is_just_the_key(self, run: Run<K>) -> Bool {
  run.first == @key and run.last == @key
}

// The number of an old run's entries that are still in the map.
spec fn KeyEdit.size_left(self, was: Run<K>) -> Int {
  opaque
  if @had_entry and not @has_entry and was.covers(@key) { was.size - 1 } else { was.size }
}

spec fn is_earlier<K: Ordered>(a: Run<K>, b: Run<K>) -> Bool {
  opaque
  a.first < b.first
}

// Whether each run whose ends haven't moved has kept its identity. This follows from the rule
// above, and is claimed too so that it would catch a mistake there.
internal spec fn renames_no_run<K: Key + Ordered + Copy + Owned>(
  before: RunIndex<K>,
  after: RunIndex<K>,
) -> Bool {
  opaque
  every _, was in before.by_id {
    every _, now in after.by_id {
      if was.first == now.first and was.last == now.last { was.id == now.id }
    }
  }
}

// Whether each change is of the kind that really happened. None is true of a run that's unchanged.
internal spec fn KeyEdit.is_described_by(self, report: [Change<K>]) -> Bool {
  opaque
  every change in report { @made(change) }
}

spec fn KeyEdit.made(self, change: Change<K>) -> Bool {
  match change {
    // An entry that comes off a run's end has split from it, and one that joins an end has merged.
    :born(run) =>
      @is_just_the_key(run) and not @before.by_id.has(run.id) and not @is_key_at_an_end(@before)
    :ended(gone) =>
      @before.get(gone) is some(was) and @is_just_the_key(was) and not @is_key_at_an_end(@after)
    :extended(run) => @is_resized(run, 1)
    :shrunk(run) => @is_resized(run, -1)
    // `reweighs_rightly` says the rest.
    :reweighed(_) => @had_entry == @has_entry
    :split(kept, other) => @before.get(kept.id) is some(whole)
      and not @before.by_id.has(other.id)
      and @carries_on(whole, kept)
      and @carries_on(whole, other)
    :merged(whole, gone) => @before.get(whole.id) is some(kept)
      and @before.get(gone) is some(other)
      and gone != whole.id
      and @carries_on(kept, whole)
      and @carries_on(other, whole)
  }
}

// Whether the run's size has changed by this much, with no split or merge.
spec fn KeyEdit.is_resized(self, now: Run<K>, growth: Int) -> Bool {
  @before.get(now.id) is some(was)
    and now.size == was.size + growth
    and (every id, other in @after.by_id { @carries_on(was, other) == (id == now.id) })
    and every id, other in @before.by_id { @carries_on(other, now) == (id == now.id) }
}

spec fn KeyEdit.is_key_at_an_end(self, runs: RunIndex<K>) -> Bool {
  opaque
  any _, run in runs.by_id { run.first == @key or run.last == @key }
}
