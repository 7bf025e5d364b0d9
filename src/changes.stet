// The things that can happen to a run. Each function makes one change to the index, and returns the
// report of it. This is where it's decided who keeps an identity.

import ./run_index { Run, RunId, RunIndex }

// Each Run is as it stands after the edit, and no run is in more than one of an edit's changes.
pub type Change<K> =
  | born(Run<K>)           // An entry joined neither of its neighbors, and is a run by itself.
  | extended(Run<K>)       // The run gained an entry, at either end or in the middle.
  | shrunk(Run<K>)         // The run lost an entry, and is still in one piece.
  | split(Run<K>, Run<K>)  // The part that kept the identity, and the part that has a new one.
  | merged(Run<K>, RunId)  // The whole run, and the identity that's gone.
  | ended(RunId)           // The run lost its only entry.

pub fn start<K: Key + Ordered + Copy + Owned>(edit runs: RunIndex<K>, key: K) -> Change<K> {
  :born(runs.start(key, key, 1))
}

pub fn extend<K: Key + Ordered + Copy + Owned>(edit runs: RunIndex<K>, run: Run<K>) -> Change<K> {
  runs.update(run)
  :extended(run)
}

pub fn shrink<K: Key + Ordered + Copy + Owned>(edit runs: RunIndex<K>, run: Run<K>) -> Change<K> {
  runs.update(run)
  :shrunk(run)
}

pub fn end<K: Key + Ordered + Copy + Owned>(edit runs: RunIndex<K>, id: RunId) -> Change<K> {
  runs.remove(id)
  :ended(id)
}

// Replaces a run with two parts of it, which both come with that run's identity.
pub fn split<K: Key + Ordered + Copy + Owned>(
  edit runs: RunIndex<K>,
  earlier: Run<K>,
  later: Run<K>,
) -> Change<K> {
  (kept, other) = keeper_first(earlier, later)
  runs.update(kept)
  :split(kept, runs.start(other.first, other.last, other.size))
}

// Replaces two runs with one, which also takes in the `bridge_size` entries between them.
pub fn merge<K: Key + Ordered + Copy + Owned>(
  edit runs: RunIndex<K>,
  earlier: Run<K>,
  later: Run<K>,
  bridge_size: Size,
) -> Change<K> {
  (kept, other) = keeper_first(earlier, later)
  size = earlier.size + bridge_size + later.size
  whole = Run { id: kept.id, first: earlier.first, last: later.last, size }
  runs.remove(other.id)
  runs.update(whole)
  :merged(whole, other.id)
}

// Returns the part that keeps the identity, and then the other.
fn keeper_first<K: Copy>(earlier: Run<K>, later: Run<K>) -> (Run<K>, Run<K>) {
  if earlier.size >= later.size { (earlier, later) } else { (later, earlier) }
}
