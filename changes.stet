// The things that can happen to a run. Each function makes one change to the index, and returns the
// report of it. This is where it's decided who keeps an identity.

import ./run_index { Run, RunId, RunIndex, has_bug, is_total, plus, run_size }

// Each Run is as it stands after the edit, and no run is in more than one of an edit's changes.
pub type Change<K> =
  | born(Run<K>)           // An entry joined neither of its neighbors, and is a run by itself.
  | extended(Run<K>)       // The run gained an entry, at either end or in the middle.
  | shrunk(Run<K>)         // The run lost entries, and is still in one piece.
  | split(Run<K>, Run<K>)  // The part that kept the identity, and the part that has a new one.
  | merged(Run<K>, RunId)  // The whole run, and the identity that's gone.
  | ended(RunId)           // The run lost all of its entries.
  | reweighed(Run<K>)      // An entry's new value has another weight, and joins the same neighbors.

internal fn start<K: Key + Ordered + Copy + Owned>(
  edit runs: RunIndex<K>,
  key: K,
  weight: Int,
) -> Change<K> {
  spec is_ready = (old runs).is_valid() and every _, run in (old runs).by_id { not run.covers(key) }
  claim if is_ready {
    runs.is_valid()
      and result is :born(run)
      and run == Run { id: (old runs).next_id(), first: key, last: key, size: 1, total: weight }
      and runs.next_number == (old runs).next_number + 1
      and every id: RunId { runs.get(id) == result.replay(id, (old runs).get(id)) }
  }

  :born(runs.start(key, key, 1, weight))
}

internal fn extend<K: Key + Ordered + Copy + Owned>(
  edit runs: RunIndex<K>,
  run: Run<K>,
) -> Change<K> {
  spec is_ready = (old runs).is_valid() and (old runs).can_update(run)
  claim if is_ready { has_bug never called }
  claim if is_ready {
    runs.is_valid()
      and result == :extended(run)
      and runs.next_number == (old runs).next_number
      and every id: RunId { runs.get(id) == result.replay(id, (old runs).get(id)) }
  }

  runs.update(run)
  :extended(run)
}

internal fn shrink<K: Key + Ordered + Copy + Owned>(
  edit runs: RunIndex<K>,
  run: Run<K>,
) -> Change<K> {
  spec is_ready = (old runs).is_valid() and (old runs).can_update(run)
  claim if is_ready { has_bug never called }
  claim if is_ready {
    runs.is_valid()
      and result == :shrunk(run)
      and runs.next_number == (old runs).next_number
      and every id: RunId { runs.get(id) == result.replay(id, (old runs).get(id)) }
  }

  runs.update(run)
  :shrunk(run)
}

internal fn reweigh<K: Key + Ordered + Copy + Owned>(
  edit runs: RunIndex<K>,
  run: Run<K>,
) -> Change<K> {
  spec is_ready = (old runs).is_valid() and (old runs).can_update(run)
  claim if is_ready { has_bug never called }
  claim if is_ready {
    runs.is_valid()
      and result == :reweighed(run)
      and runs.next_number == (old runs).next_number
      and every id: RunId { runs.get(id) == result.replay(id, (old runs).get(id)) }
  }

  runs.update(run)
  :reweighed(run)
}

internal fn end<K: Key + Ordered + Copy + Owned>(edit runs: RunIndex<K>, gone: RunId) -> Change<K> {
  spec is_ready = (old runs).is_valid() and (old runs).by_id.has(gone)
  claim if is_ready { has_bug never called }
  claim if is_ready {
    runs.is_valid()
      and result == :ended(gone)
      and runs.next_number == (old runs).next_number
      and every id: RunId { runs.get(id) == result.replay(id, (old runs).get(id)) }
  }

  runs.remove(gone)
  :ended(gone)
}

// Replaces a run with two parts of it, which both come with that run's identity.
internal fn split<K: Key + Ordered + Copy + Owned>(
  edit runs: RunIndex<K>,
  earlier: Run<K>,
  later: Run<K>,
) -> Change<K> {
  spec is_ready = (old runs).is_valid() and (old runs).can_split(earlier, later)
  claim if is_ready { has_bug never called }
  claim if is_ready {
    runs.is_valid()
      and result == split_of(earlier, later, (old runs).next_id())
      and runs.next_number == (old runs).next_number + 1
      and every each_id: RunId {
        runs.get(each_id) == result.replay(each_id, (old runs).get(each_id))
      }
  }

  (kept, other) = keeper_first(earlier, later)
  proof if is_ready {
    unfold runs.can_split(earlier, later)
    runs.part_has_room(earlier)
    runs.part_has_room(later)
  }

  runs.update(kept)
  :split(kept, runs.start(other.first, other.last, other.size, other.total))
}

// Replaces two runs with one, which also takes in the `bridge_size` entries between them.
// Those weigh `bridge_weight`.
internal fn merge<K: Key + Ordered + Copy + Owned>(
  edit runs: RunIndex<K>,
  earlier: Run<K>,
  later: Run<K>,
  bridge_size: Size,
  bridge_weight: Int,
) -> Change<K> {
  spec is_ready = (old runs).is_valid()
    and earlier.id != later.id
    and (old runs).has_nothing_between(earlier, later)
    and (old runs).by_id.has(earlier.id)
    and (old runs).by_id.has(later.id)
    and earlier.size + bridge_size + later.size <= 2 * Size.max_items() + 1
  claim if is_ready and is_total(earlier.total / 2) and is_total(later.total / 2) {
    has_bug never called
  }

  claim if is_ready {
    runs.is_valid()
      and result is :merged(whole, gone)
      and (whole.id, gone)
        == (if later.size > earlier.size { (later.id, earlier.id) } else { (earlier.id, later.id) })
      and whole.first == earlier.first
      and whole.last == later.last
      and whole.size == earlier.size + bridge_size + later.size
      and whole.total == earlier.total + bridge_weight + later.total
      and runs.next_number == (old runs).next_number
      and every id: RunId { runs.get(id) == result.replay(id, (old runs).get(id)) }
  }

  (kept, other) = keeper_first(earlier, later)
  size = run_size(earlier.size + bridge_size + later.size)
  total = plus(plus(earlier.total, bridge_weight), later.total)
  whole = Run { id: kept.id, first: earlier.first, last: later.last, size, total }
  runs.remove(other.id)
  proof if is_ready {
    prove runs.can_update(whole) by { unfold (old runs).has_nothing_between(earlier, later) }
  }

  runs.update(whole)
  :merged(whole, other.id)
}

// Returns the part that keeps the identity, and then the other.
fn keeper_first<K: Copy>(earlier: Run<K>, later: Run<K>) -> (Run<K>, Run<K>) {
  if earlier.size >= later.size { (earlier, later) } else { (later, earlier) }
}

// The report of a split into these parts, if `id` is the next identity to be given out.
internal spec fn split_of<K: Copy>(earlier: Run<K>, later: Run<K>, id: RunId) -> Change<K> {
  if later.size > earlier.size {
    :split(later, Run { ..earlier, id })
  } else {
    :split(earlier, Run { ..later, id })
  }
}

// What a reader of this change knows of the run with this identity, if it knew `before` until then.
internal spec fn Change.replay(self, id: RunId, before: Run<K>?) -> Run<K>? {
  match self {
    :born(run) | :extended(run) | :shrunk(run) | :reweighed(run) => if id == run.id {
      run
    } else {
      before
    }
    :split(kept, other) => if id == kept.id {
      kept
    } else if id == other.id {
      other
    } else {
      before
    }
    :merged(run, gone) => if id == run.id { run } else if id == gone { none } else { before }
    :ended(gone) => if id == gone { none } else { before }
  }
}

internal spec fn Change.is_resizing(self, id: RunId, growth: Int) -> Bool {
  match self {
    :extended(run) => run.id == id and growth == 1
    :shrunk(run) => run.id == id and growth == -1
    :reweighed(run) => run.id == id and growth == 0
    else => false
  }
}

internal spec fn Change.names(self, id: RunId) -> Bool {
  match self {
    :born(run) | :extended(run) | :shrunk(run) | :reweighed(run) => id == run.id
    :split(kept, other) => id == kept.id or id == other.id
    :merged(run, gone) => id == run.id or id == gone
    :ended(gone) => id == gone
  }
}

// Whether replaying the changes on the runs of `before` gives those of `after`, and no two changes
// name the same run.
internal spec fn is_reported<K: Key + Ordered + Copy + Owned>(
  before: RunIndex<K>,
  after: RunIndex<K>,
  report: [Change<K>],
) -> Bool {
  every id: RunId {
    match report {
      [] => after.get(id) == before.get(id)
      [only] => after.get(id) == only.replay(id, before.get(id))
      [first, second] => after.get(id) == second.replay(id, first.replay(id, before.get(id)))
        and not (first.names(id) and second.names(id))
      else => false
    }
  }
}

// Whether a run is only reported as reweighed when its total is all that the edit changed.
internal spec fn reweighs_rightly<K: Key + Ordered + Copy + Owned>(
  before: RunIndex<K>,
  report: [Change<K>],
) -> Bool {
  every change in report {
    if change is :reweighed(run) {
      report.size == 1
        and before.get(run.id) is some(was)
        and was.total != run.total
        and was == Run { ..run, total: was.total }
    }
  }
}

// Whether an edit kept the rules about identities: one that had gone isn't back, and the right part
// won each split and merge. `removed` is the key that the edit took out of the map.
internal spec fn is_fair<K: Key + Ordered + Copy + Owned>(
  before: RunIndex<K>,
  after: RunIndex<K>,
  report: [Change<K>],
  removed: K?,
) -> Bool {
  before.next_number <= after.next_number
    and (every id, _ in after.by_id { before.by_id.has(id) or id.number >= before.next_number })
    and every change in report { change.has_right_keeper(before, removed) }
}

spec fn Change.has_right_keeper<K: Key + Ordered + Copy + Owned>(
  self,
  before: RunIndex<K>,
  removed: K?,
) -> Bool {
  match self {
    :split(kept, other) => before.get(kept.id) is some(whole)
      and whole.covers(kept.first)
      and whole.covers(other.first)
      and not before.by_id.has(other.id)
      and wins(kept.size - other.size, kept.first < other.first)
    :merged(whole, gone) => before.get(whole.id) is some(kept)
      and before.get(gone) is some(other)
      and wins(size_without(kept, removed) - size_without(other, removed), kept.first < other.first)
    :born(_) | :extended(_) | :shrunk(_) | :ended(_) | :reweighed(_) => true
  }
}

internal spec fn wins(larger_by: Int, is_earlier: Bool) -> Bool {
  larger_by > 0 or (larger_by == 0 and is_earlier)
}

spec fn size_without<K: Ordered>(run: Run<K>, removed: K?) -> Int {
  if removed is some(key) and run.covers(key) { run.size - 1 } else { run.size }
}
