// Keeps a set of runs, and finds them by identity, by key and by size. It knows nothing of the
// entries in them.

import sorted { SortedMap }

// Names a run for as long as it lives. A map never gives out the same one twice.
pub data RunId { number: Int }

pub RunId is Shown {
  fn text(self) -> Text { "#{@number}" }
}

// A run as it was when it was looked up or reported. It has `size` entries, whose keys go from
// `first` to `last` inclusive.
pub data Run<K> { id: RunId, first: K, last: K, size: Size }

pub type RunIndex<K: Key + Ordered + Copy + Owned> {
  by_id: Map<RunId, Run<K>> = Map(),
  by_first: SortedMap<K, RunId> = SortedMap.new(),
  by_rank: SortedMap<(Int, K), RunId> = SortedMap.new(),
  next_number: Int = 1,
}

pub fn RunIndex.new() -> RunIndex<K> { RunIndex {} }

pub fn RunIndex.count(self) -> Size { @by_id.size }

pub fn RunIndex.get(self, id: RunId) -> Run<K>? { @by_id.get(id) }

// Returns the run that begins at or before `key`, and ends at or after it.
pub fn RunIndex.around(self, key: K) -> Run<K>? {
  run = @by_id[(try @by_first.iter().at_most(key).descending().next()).value]
  if run.last < key { none } else { run }
}

// Returns the last run that ends before `key`.
pub fn RunIndex.before(self, key: K) -> Run<K>? {
  var earlier = @by_first.iter().less_than(key).descending()
  run = @by_id[(try earlier.next()).value]
  if run.last < key { run } else { @by_id[(try earlier.next()).value] }
}

// Returns the first run that begins after `key`.
pub fn RunIndex.after(self, key: K) -> Run<K>? {
  @by_id[(try @by_first.iter().greater_than(key).next()).value]
}

pub fn RunIndex.first(self) -> Run<K>? { @by_id[(try @by_first.first()).value] }

pub fn RunIndex.last(self) -> Run<K>? { @by_id[(try @by_first.last()).value] }

pub fn RunIndex.in_order(self) -> List<Run<K>> { @by_first.iter().map((_, id) => @by_id[id]) }

// Returns the run with the most entries, and the earliest of them if several tie.
pub fn RunIndex.longest(self) -> Run<K>? { @by_id[(try @by_rank.first()).value] }

// Adds a run with a new identity.
pub fn RunIndex.start(edit self, first: K, last: K, size: Size) -> Run<K> {
  run = Run { id: @new_id(), first, last, size }
  @add(run)
  run
}

// Replaces the run that has the same identity as this one.
pub fn RunIndex.update(edit self, run: Run<K>) {
  @remove(run.id)
  @add(run)
}

pub fn RunIndex.remove(edit self, id: RunId) {
  run = @by_id.swap_remove(id) else panic("only a run that's in the index is removed")
  _ = @by_first.remove(run.first)
  _ = @by_rank.remove(rank(run))
}

fn RunIndex.add(edit self, run: Run<K>) {
  @by_id[run.id] = run
  _ = @by_first.put(run.first, run.id)
  _ = @by_rank.put(rank(run), run.id)
}

fn RunIndex.new_id(edit self) -> RunId {
  id = RunId { number: @next_number }
  @next_number += 1
  id
}

// Sorts longer runs first, and earlier ones first among those of a size.
fn rank<K: Copy>(run: Run<K>) -> (Int, K) { (-run.size, run.first) }
