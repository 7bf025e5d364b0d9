// Says which runs should keep their identities through an edit, and what each kind of change means.
// It goes only by the runs before and after the edit. It's for proofs, and isn't compiled.

part proofs/identity

import ./run_index { Run, RunId, RunIndex }
import ./site { Fit, NearIds, Site }

// `had_entry` and `has_entry` say whether the key was in the map before the edit, and is after it.
internal spec data Edit<K: Key + Ordered + Copy + Owned> {
  key: K,
  had_entry: Bool,
  has_entry: Bool,
  before: RunIndex<K>,
  after: RunIndex<K>,
}

// Whether a run has an old run's identity exactly when it's that run's heir.
internal spec fn Edit.hands_on_identities(self) -> Bool {
  opaque

  every _, was in @before.by_id {
    every _, now in @after.by_id { (was.id == now.id) == @is_heir(was, now) }
  }
}

// Whether `now` is the largest of the parts that `was` split into, and `was` is the largest of the
// runs that merged into `now`. A run that did neither has no rival, and so is its own heir.
spec fn Edit.is_heir(self, was: Run<K>, now: Run<K>) -> Bool {
  @carries_on(was, now)
    and (every id, rival in @after.by_id {
      if id != now.id and @carries_on(was, rival) {
        now.size > rival.size or (now.size == rival.size and is_earlier(now, rival))
      }
    })
    and every id, rival in @before.by_id {
      if id != was.id and @carries_on(rival, now) {
        @size_left(was) > @size_left(rival)
          or (@size_left(was) == @size_left(rival) and is_earlier(was, rival))
      }
    }
}

// Whether an old run and a new one share an entry. The edited entry only counts if it was or is a
// run by itself, since leaving one run for another is neither a split nor a merge.
spec fn Edit.carries_on(self, was: Run<K>, now: Run<K>) -> Bool {
  opaque
  if was.last < now.first or now.last < was.first { return false }
  if @is_just_the_key(was) or @is_just_the_key(now) { return @had_entry and @has_entry }
  not (was.last == @key and now.first == @key) and not (now.last == @key and was.first == @key)
}

spec fn Edit.is_just_the_key(self, run: Run<K>) -> Bool { run.first == @key and run.last == @key }

// The number of an old run's entries that are still in the map.
spec fn Edit.size_left(self, was: Run<K>) -> Int {
  opaque
  if @had_entry and not @has_entry and was.covers(@key) { was.size - 1 } else { was.size }
}

spec fn is_earlier<K: Ordered>(a: Run<K>, b: Run<K>) -> Bool {
  opaque
  a.first < b.first
}

// Whether each run whose ends haven't moved has kept its identity. This follows from the rule
// above, and is claimed too so that it would catch a mistake there.
internal spec fn renames_no_run<K: Key + Ordered + Copy + Owned>(
  before: RunIndex<K>,
  after: RunIndex<K>,
) -> Bool {
  opaque
  every _, was in before.by_id {
    every _, now in after.by_id {
      if was.first == now.first and was.last == now.last { was.id == now.id }
    }
  }
}
