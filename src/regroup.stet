// Works out what an edit does to the runs, from how its key fitted between its two neighbors before
// and how it fits now. Insertions, removals and replacements are all handled alike.

import ./changes { Change }
import ./run_index { Run, RunId, RunIndex }

// How a key fits between the nearest entries on either side of it. If it `unites` them, they're in
// the same run.
pub table Fit  | has_entry: Bool | unites: Bool {
  gap          | false           | false
  closed_gap   | false           | true
  alone        | true            | false
  with_earlier | true            | false
  with_later   | true            | false
  with_both    | true            | true
}

pub table entry_fit(joins_earlier: Bool, joins_later: Bool) -> Fit {
  false | false => :alone
  true  | false => :with_earlier
  false | true  => :with_later
  true  | true  => :with_both
}

// The runs at a key before it's edited. `earlier` and `later` are the runs of its neighbors, cut
// short so that they stop at those neighbors. If the key is inside a run, they're its two parts.
pub data Site<K> { key: K, fit: Fit, earlier: Run<K>?, later: Run<K>?, own_id: RunId? }

// Handles an edit inside a run that leaves it in one piece.
pub fn resize<K: Key + Ordered + Copy + Owned>(
  edit runs: RunIndex<K>,
  run: Run<K>,
  was: Fit,
  now: Fit,
) -> List<Change<K>> {
  if was == now { return [] }
  if now.has_entry {
    return [changes.extend(edit runs, Run { ..run, size: run.size + 1 })]
  }

  [changes.shrink(edit runs, Run { ..run, size: run.size - 1 })]
}

// Handles any edit that `resize` doesn't.
pub fn regroup<K: Key + Ordered + Copy + Owned>(
  edit runs: RunIndex<K>,
  site: Site<K>,
  now: Fit,
) -> List<Change<K>> {
  require not (site.fit.unites and now.unites)

  if site.fit == now { return [] }
  if site.fit.unites { return separate(edit runs, site, now) }
  if now.unites { return unite(edit runs, site, now) }

  // An entry that stays, and only makes or breaks one join, is itself a part in a merge or a split.
  match (site.fit, now) {
    (:alone, :with_earlier) => [changes.merge(edit runs, site.earlier_part(), site.own_part(), 0)]
    (:alone, :with_later) => [changes.merge(edit runs, site.own_part(), site.later_part(), 0)]
    (:with_earlier, :alone) => [changes.split(edit runs, site.earlier_part(), site.own_part())]
    (:with_later, :alone) => [changes.split(edit runs, site.own_part(), site.later_part())]
    else => leave(edit runs, site) + arrive(edit runs, site, now)
  }
}

// Splits the run that the key was inside.
fn separate<K: Key + Ordered + Copy + Owned>(
  edit runs: RunIndex<K>,
  site: Site<K>,
  now: Fit,
) -> List<Change<K>> {
  earlier = if now == :with_earlier { site.earlier_with_key() } else { site.earlier_part() }
  later = if now == :with_later { site.later_with_key() } else { site.later_part() }
  split = changes.split(edit runs, earlier, later)
  if now == :alone { [split, changes.start(edit runs, site.key)] } else { [split] }
}

// Merges the runs on either side of the key.
fn unite<K: Key + Ordered + Copy + Owned>(
  edit runs: RunIndex<K>,
  site: Site<K>,
  now: Fit,
) -> List<Change<K>> {
  var report = List<Change<K>>()
  if site.fit == :alone { report.push(changes.end(edit runs, site.own_part().id)) }

  // An entry that stays counts for the run that it was in. Otherwise it's the bridge.
  stays_earlier = now.has_entry and site.fit == :with_earlier
  stays_later = now.has_entry and site.fit == :with_later
  earlier = if stays_earlier { site.earlier_with_key() } else { site.earlier_part() }
  later = if stays_later { site.later_with_key() } else { site.later_part() }
  is_bridge = now.has_entry and not stays_earlier and not stays_later
  report.push(changes.merge(edit runs, earlier, later, Int(is_bridge)))
  report
}

// Takes the key out of the run that it began or ended.
fn leave<K: Key + Ordered + Copy + Owned>(
  edit runs: RunIndex<K>,
  site: Site<K>,
) -> List<Change<K>> {
  match site.fit {
    :alone => [changes.end(edit runs, site.own_part().id)]
    :with_earlier => [changes.shrink(edit runs, site.earlier_part())]
    :with_later => [changes.shrink(edit runs, site.later_part())]
    :gap | :closed_gap | :with_both => []
  }
}

// Puts the key at the edge of a run, or in one of its own.
fn arrive<K: Key + Ordered + Copy + Owned>(
  edit runs: RunIndex<K>,
  site: Site<K>,
  now: Fit,
) -> List<Change<K>> {
  match now {
    :alone => [changes.start(edit runs, site.key)]
    :with_earlier => [changes.extend(edit runs, site.earlier_with_key())]
    :with_later => [changes.extend(edit runs, site.later_with_key())]
    :gap | :closed_gap | :with_both => []
  }
}

fn Site.earlier_part<K: Copy>(self) -> Run<K> {
  @earlier else panic("only an entry that's there can be joined")
}

fn Site.later_part<K: Copy>(self) -> Run<K> {
  @later else panic("only an entry that's there can be joined")
}

fn Site.own_part<K: Copy>(self) -> Run<K> {
  Run { id: @own_id else panic("every entry is in a run"), first: @key, last: @key, size: 1 }
}

fn Site.earlier_with_key<K: Copy>(self) -> Run<K> {
  part = @earlier_part()
  Run { ..part, last: @key, size: part.size + 1 }
}

fn Site.later_with_key<K: Copy>(self) -> Run<K> {
  part = @later_part()
  Run { ..part, first: @key, size: part.size + 1 }
}
