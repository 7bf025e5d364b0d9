// Works out what an edit does to the runs, from how its key fitted between its two neighbors before
// and how it fits now. Insertions, removals and replacements are all handled alike.

import ./changes { Change }
import ./run_index { Run, RunId, RunIndex }

// How a key fits between the nearest entries on either side of it. If it `unites` them, they're in
// the same run.
pub table Fit  | has_entry: Bool | unites: Bool {
  gap          | false           | false
  closed_gap   | false           | true
  alone        | true            | false
  with_earlier | true            | false
  with_later   | true            | false
  with_both    | true            | true
}

pub table entry_fit(joins_earlier: Bool, joins_later: Bool) -> Fit {
  false | false => :alone
  true  | false => :with_earlier
  false | true  => :with_later
  true  | true  => :with_both
}

// The runs at a key before it's edited. `earlier` and `later` are the runs of its neighbors, cut
// short so that they stop at those neighbors. If the key is inside a run, they're its two parts.
pub data Site<K> { key: K, fit: Fit, earlier: Run<K>?, later: Run<K>?, own_id: RunId? }

// Handles an edit inside a run that leaves it in one piece.
pub fn resize<K: Key + Ordered + Copy + Owned>(
  edit runs: RunIndex<K>,
  run: Run<K>,
  was: Fit,
  now: Fit,
) -> List<Change<K>> {
  proved require runs.has(run) and was.unites and now.unites
  claim is_reported(old runs, runs, result)
  claim runs.get(run.id) is some(resized)
    and resized.first == run.first
    and resized.last == run.last
    and resized.size == run.size - Int(was.has_entry) + Int(now.has_entry)
  claim every id: RunId { id == run.id or runs.get(id) == (old runs).get(id) }

  if was == now { return [] }
  if now.has_entry {
    return [changes.extend(edit runs, Run { ..run, size: run.size + 1 })]
  }

  [changes.shrink(edit runs, Run { ..run, size: run.size - 1 })]
}

// Handles any edit that `resize` doesn't.
pub fn regroup<K: Key + Ordered + Copy + Owned>(
  edit runs: RunIndex<K>,
  site: Site<K>,
  now: Fit,
) -> List<Change<K>> {
  proved require site.describes(runs) and site.allows(now) and not (site.fit.unites and now.unites)
  claim site.is_regrouped(old runs, runs, now)
  claim is_reported(old runs, runs, result)

  if site.fit == now { return [] }
  if site.fit.unites { return separate(edit runs, site, now) }
  if now.unites { return unite(edit runs, site, now) }
  if site.fit == :alone and now.has_entry { return [attach(edit runs, site, now)] }
  if now == :alone and site.fit.has_entry { return [detach(edit runs, site)] }
  move(edit runs, site, now)
}

// Merges an entry that was a run by itself with one neighbor's run.
fn attach<K: Key + Ordered + Copy + Owned>(
  edit runs: RunIndex<K>,
  site: Site<K>,
  now: Fit,
) -> Change<K> {
  proved require site.describes(runs)
    and site.allows(now)
    and site.fit == :alone
    and now is :with_earlier | :with_later
  claim site.is_regrouped(old runs, runs, now)
  claim is_reported(old runs, runs, [result])

  proof named_runs_are_near(site, runs)
  if now == :with_earlier {
    changes.merge(edit runs, site.earlier_part(), site.own_part(), 0)
  } else {
    changes.merge(edit runs, site.own_part(), site.later_part(), 0)
  }
}

// Splits an entry off the run that it began or ended.
fn detach<K: Key + Ordered + Copy + Owned>(edit runs: RunIndex<K>, site: Site<K>) -> Change<K> {
  proved require site.describes(runs) and site.fit is :with_earlier | :with_later
  claim site.is_regrouped(old runs, runs, :alone)
  claim is_reported(old runs, runs, [result])

  proof named_runs_are_near(site, runs)
  if site.fit == :with_earlier {
    changes.split(edit runs, site.earlier_part(), site.own_part())
  } else {
    changes.split(edit runs, site.own_part(), site.later_part())
  }
}

// Handles an entry that arrives, leaves or changes sides between two runs that stay apart.
fn move<K: Key + Ordered + Copy + Owned>(
  edit runs: RunIndex<K>,
  site: Site<K>,
  now: Fit,
) -> List<Change<K>> {
  proved require site.describes(runs)
    and site.allows(now)
    and not site.fit.unites
    and not now.unites
  claim site.is_regrouped(old runs, runs, now)
  claim is_reported(old runs, runs, result)

  departure = leave(edit runs, site)
  departure + arrive(edit runs, Site { ..site, fit: :gap }, now)
}

// Splits the run that the key was inside.
fn separate<K: Key + Ordered + Copy + Owned>(
  edit runs: RunIndex<K>,
  site: Site<K>,
  now: Fit,
) -> List<Change<K>> {
  proved require site.describes(runs) and site.allows(now) and site.fit.unites and not now.unites
  claim site.is_regrouped(old runs, runs, now)
  claim is_reported(old runs, runs, result)

  proof named_runs_are_near(site, runs)
  prove site.earlier_part().id == site.later_part().id
  earlier = if now == :with_earlier { site.earlier_with_key() } else { site.earlier_part() }
  later = if now == :with_later { site.later_with_key() } else { site.later_part() }
  split = changes.split(edit runs, earlier, later)
  prove split is :split(kept, other)
    and runs.has(kept)
    and runs.has(other)
    and ((site.is_earlier_run(now, kept) and site.is_later_run(now, other))
      or (site.is_earlier_run(now, other) and site.is_later_run(now, kept)))
  prove every _, run in (old runs).by_id {
    if site.is_far_run(run) { runs.has(run) }
  }

  prove every _, run in runs.by_id {
    (site.is_far_run(run) and (old runs).has(run))
      or site.is_earlier_run(now, run)
      or site.is_later_run(now, run)
  }

  if now == :alone { [split, changes.start(edit runs, site.key)] } else { [split] }
}

// Merges the runs on either side of the key.
fn unite<K: Key + Ordered + Copy + Owned>(
  edit runs: RunIndex<K>,
  site: Site<K>,
  now: Fit,
) -> List<Change<K>> {
  proved require site.describes(runs) and site.allows(now) and now.unites and not site.fit.unites
  claim site.is_regrouped(old runs, runs, now)
  claim is_reported(old runs, runs, result)

  proof named_runs_are_near(site, runs)
  prove site.earlier_part().id != site.later_part().id
  prove if site.fit == :alone {
    site.own_id != site.earlier_part().id and site.own_id != site.later_part().id
  }

  var report = List<Change<K>>()
  if site.fit == :alone { report.push(changes.end(edit runs, site.own_part().id)) }

  // An entry that stays counts for the run that it was in. Otherwise it's the bridge.
  stays_earlier = now.has_entry and site.fit == :with_earlier
  stays_later = now.has_entry and site.fit == :with_later
  earlier = if stays_earlier { site.earlier_with_key() } else { site.earlier_part() }
  later = if stays_later { site.later_with_key() } else { site.later_part() }
  is_bridge = now.has_entry and not stays_earlier and not stays_later
  prove every id, run in runs.by_id {
    id == earlier.id or id == later.id or (site.is_far_run(run) and (old runs).has(run))
  }

  merge = changes.merge(edit runs, earlier, later, Int(is_bridge))
  prove merge is :merged(whole, _)
    and runs.has(whole)
    and site.is_earlier_run(now, whole)
    and site.is_later_run(now, whole)
  prove every _, run in (old runs).by_id {
    if site.is_far_run(run) { runs.has(run) }
  }

  prove every _, run in runs.by_id {
    (site.is_far_run(run) and (old runs).has(run)) or site.is_earlier_run(now, run)
  }

  report.push(merge)
  report
}

// Takes the key out of the run that it began or ended.
fn leave<K: Key + Ordered + Copy + Owned>(
  edit runs: RunIndex<K>,
  site: Site<K>,
) -> List<Change<K>> {
  proved require site.describes(runs) and not site.fit.unites
  claim site.is_regrouped(old runs, runs, :gap) and Site { ..site, fit: :gap }.describes(runs)
  claim result.size <= 1 and is_reported(old runs, runs, result)

  proof named_runs_are_near(site, runs)
  match site.fit {
    :alone => [changes.end(edit runs, site.own_part().id)]
    :with_earlier => [changes.shrink(edit runs, site.earlier_part())]
    :with_later => [changes.shrink(edit runs, site.later_part())]
    :gap | :closed_gap | :with_both => []
  }
}

// Puts the key at the edge of a run, or in one of its own.
fn arrive<K: Key + Ordered + Copy + Owned>(
  edit runs: RunIndex<K>,
  site: Site<K>,
  now: Fit,
) -> List<Change<K>> {
  proved require site.describes(runs) and site.allows(now) and site.fit == :gap and not now.unites
  claim site.is_regrouped(old runs, runs, now)
  claim result.size <= 1 and is_reported(old runs, runs, result)

  proof named_runs_are_near(site, runs)
  match now {
    :alone => [changes.start(edit runs, site.key)]
    :with_earlier => [changes.extend(edit runs, site.earlier_with_key())]
    :with_later => [changes.extend(edit runs, site.later_with_key())]
    :gap | :closed_gap | :with_both => []
  }
}

fn Site.earlier_part<K: Copy>(self) -> Run<K> {
  @earlier else panic("only an entry that's there can be joined")
}

fn Site.later_part<K: Copy>(self) -> Run<K> {
  @later else panic("only an entry that's there can be joined")
}

fn Site.own_part<K: Copy>(self) -> Run<K> {
  Run { id: @own_id else panic("every entry is in a run"), first: @key, last: @key, size: 1 }
}

fn Site.earlier_with_key<K: Copy>(self) -> Run<K> {
  part = @earlier_part()
  Run { ..part, last: @key, size: part.size + 1 }
}

fn Site.later_with_key<K: Copy>(self) -> Run<K> {
  part = @later_part()
  Run { ..part, first: @key, size: part.size + 1 }
}

// Whether the site has the neighbors that this fit would join.
pub spec fn Site.allows<K: Ordered>(self, fit: Fit) -> Bool {
  (@earlier is not none or not (fit.unites or fit == :with_earlier))
    and (@later is not none or not (fit.unites or fit == :with_later))
}

// Whether `run` has the keys and size that the earlier neighbor's run has under this fit.
pub spec fn Site.is_earlier_run<K: Ordered>(self, fit: Fit, run: Run<K>) -> Bool {
  part = @earlier else return false
  if run.first != part.first { return false }
  if fit.unites {
    @later is some(rest)
      and run.last == rest.last
      and run.size == part.size + Int(fit.has_entry) + rest.size
  } else if fit == :with_earlier {
    run.last == @key and run.size == part.size + 1
  } else {
    run.last == part.last and run.size == part.size
  }
}

pub spec fn Site.is_later_run<K: Ordered>(self, fit: Fit, run: Run<K>) -> Bool {
  part = @later else return false
  if fit.unites {
    @is_earlier_run(fit, run)
  } else if fit == :with_later {
    run.first == @key and run.last == part.last and run.size == part.size + 1
  } else {
    run.first == part.first and run.last == part.last and run.size == part.size
  }
}

pub spec fn Site.is_lone_run<K: Ordered>(self, fit: Fit, run: Run<K>) -> Bool {
  fit == :alone and run.first == @key and run.last == @key and run.size == 1
}

pub spec fn Site.is_near_run<K: Ordered>(self, fit: Fit, run: Run<K>) -> Bool {
  @is_earlier_run(fit, run) or @is_lone_run(fit, run) or @is_later_run(fit, run)
}

// Whether `run` lies beyond the runs of the key's neighbors.
pub spec fn Site.is_far_run<K: Ordered>(self, run: Run<K>) -> Bool {
  (@earlier is some(part) and run.last < part.first)
    or (@later is some(part) and part.last < run.first)
}

pub spec fn Site.describes<K: Key + Ordered + Copy + Owned>(self, runs: RunIndex<K>) -> Bool {
  @allows(@fit)
    and (if @earlier is some(part) {
      part.first <= part.last < @key
        and runs.get(part.id) is some(run)
        and @is_earlier_run(@fit, run)
    } else {
      true
    })
    and (if @later is some(part) {
      @key < part.first <= part.last and runs.get(part.id) is some(run) and @is_later_run(@fit, run)
    } else {
      true
    })
    and (if @fit is :alone | :with_earlier | :with_later {
      @own_id is some(id) and runs.get(id) is some(run) and run.covers(@key)
    } else {
      true
    })
    and every _, run in runs.by_id { @is_far_run(run) or @is_near_run(@fit, run) }
}

// Whether `after` has the runs that this fit makes near the key, and only has those of `before`
// elsewhere.
pub spec fn Site.is_regrouped<K: Key + Ordered + Copy + Owned>(
  self,
  before: RunIndex<K>,
  after: RunIndex<K>,
  fit: Fit,
) -> Bool {
  (every _, run in before.by_id {
    if @is_far_run(run) { after.has(run) }
  })
    and (every _, run in after.by_id {
      (@is_far_run(run) and before.has(run)) or @is_near_run(fit, run)
    })
    and (@earlier is none or any _, run in after.by_id { @is_earlier_run(fit, run) })
    and (@later is none or any _, run in after.by_id { @is_later_run(fit, run) })
    and (fit != :alone or any _, run in after.by_id { @is_lone_run(fit, run) })
}

// Whether replaying the changes on the runs of `before` gives those of `after`.
pub spec fn is_reported<K: Key + Ordered + Copy + Owned>(
  before: RunIndex<K>,
  after: RunIndex<K>,
  report: [Change<K>],
) -> Bool {
  every id: RunId {
    match report {
      [] => after.get(id) == before.get(id)
      [only] => after.get(id) == only.replay(id, before.get(id))
      [first, second] => after.get(id) == second.replay(id, first.replay(id, before.get(id)))
      else => false
    }
  }
}

// A run is near the key exactly when the site names it, since runs don't overlap.
proof fn named_runs_are_near<K: Key + Ordered + Copy + Owned>(site: Site<K>, runs: RunIndex<K>) {
  require site.describes(runs)

  claim every id, run in runs.by_id {
    site.is_far_run(run)
      != (site.earlier?.id == id
        or site.later?.id == id
        or (site.fit == :alone and site.own_id == id))
  }
}
