// Works out what an edit does to the runs, from how its key fitted between its two neighbors before
// and how it fits now. Insertions, removals and replacements are all handled alike.

import ./changes { Change, is_fair, is_reported, reweighs_rightly }
import ./run_index { Run, RunId, RunIndex, has_bug, is_total, plus, run_size }
import ./site { Fit, Site }

// Handles an edit inside a run that leaves it in one piece, and adds `gain` to its total.
internal fn resize<K: Key + Ordered + Copy + Owned>(
  edit runs: RunIndex<K>,
  run: Run<K>,
  was: Fit,
  now: Fit,
  gain: i128,
) -> List<Change<K>> {
  spec is_ready = (old runs).is_valid()
    and (old runs).has(run)
    and was.unites
    and now.unites
    and run.has_real_size()
  claim if is_ready and is_total(run.total) and is_total(gain) { has_bug never called }
  claim if is_ready { runs.is_valid() }
  claim if is_ready { reweighs_rightly(old runs, result) }
  claim if is_ready {
    is_reported(old runs, runs, result) and runs.next_number == (old runs).next_number
  }

  claim if is_ready {
    every change in result {
      change.is_resizing(run.id, Int(now.has_entry) - Int(was.has_entry))
    }
  }

  claim if is_ready {
    runs.get(run.id) is some(resized)
      and resized.first == run.first
      and resized.last == run.last
      and resized.size == run.size - Int(was.has_entry) + Int(now.has_entry)
      and resized.total == run.total + gain
  }

  claim if is_ready {
    every id: RunId { id == run.id or runs.get(id) == (old runs).get(id) }
  }

  if was == now and gain == 0 { return [] }
  total = plus(run.total, gain)
  if was == now { return [changes.reweigh(edit runs, Run { ..run, total })] }
  if now.has_entry {
    return [changes.extend(edit runs, Run { ..run, size: run_size(run.size + 1), total })]
  }

  [changes.shrink(edit runs, Run { ..run, size: run_size(run.size - 1), total })]
}

// Handles any edit that `resize` doesn't.
internal fn regroup<K: Key + Ordered + Copy + Owned>(
  edit runs: RunIndex<K>,
  site: Site<K>,
  now: Fit,
) -> List<Change<K>> {
  spec is_ready =
    site.describes(old runs) and site.allows(now) and not (site.fit.unites and now.unites)
  claim if is_ready and site.adds_up(old runs) { has_bug never called }
  claim if is_ready and site.adds_up(old runs) { site.is_retotaled(old runs, runs, now) }
  claim if is_ready { site.is_regrouped(old runs, runs, now) }
  claim if is_ready {
    is_reported(old runs, runs, result) and is_fair(old runs, runs, result, site.removed(now))
  }

  claim if is_ready {
    every change in result { site.calls_for(now, (old runs).next_id(), change) }
  }

  claim if is_ready and site.adds_up(old runs) { reweighs_rightly(old runs, result) }

  if site.fit == now { return stay(edit runs, site) }
  if site.fit.unites { return separate(edit runs, site, now) }
  if now.unites { return unite(edit runs, site, now) }
  if site.fit == :alone and now.has_entry { return [attach(edit runs, site, now)] }
  if now == :alone and site.fit.has_entry { return [detach(edit runs, site)] }
  move(edit runs, site, now)
}

// Handles an edit that changes none of the key's joins.
fn stay<K: Key + Ordered + Copy + Owned>(edit runs: RunIndex<K>, site: Site<K>) -> List<Change<K>> {
  spec is_ready = site.describes(old runs) and not site.fit.unites
  claim if is_ready and site.adds_up(old runs) { has_bug never called }
  claim if is_ready and site.adds_up(old runs) { site.is_retotaled(old runs, runs, site.fit) }
  claim if is_ready { site.is_regrouped(old runs, runs, site.fit) }
  claim if is_ready and site.adds_up(old runs) { reweighs_rightly(old runs, result) }
  claim if is_ready {
    is_reported(old runs, runs, result) and is_fair(old runs, runs, result, site.removed(site.fit))
  }

  claim if is_ready {
    every change in result { site.calls_for(site.fit, (old runs).next_id(), change) }
  }

  if site.weight == site.old_weight { return [] }
  match site.fit {
    :alone => [changes.reweigh(edit runs, site.own_part())]
    :with_earlier => [changes.reweigh(edit runs, site.earlier_with_key())]
    :with_later => [changes.reweigh(edit runs, site.later_with_key())]
    :gap | :closed_gap | :with_both => []
  }
}

// Merges an entry that was a run by itself with one neighbor's run.
fn attach<K: Key + Ordered + Copy + Owned>(
  edit runs: RunIndex<K>,
  site: Site<K>,
  now: Fit,
) -> Change<K> {
  spec is_ready = site.describes(old runs)
    and site.allows(now)
    and site.fit == :alone
    and now is :with_earlier | :with_later
  claim if is_ready and site.adds_up(old runs) { has_bug never called }
  claim if is_ready and site.adds_up(old runs) { site.is_retotaled(old runs, runs, now) }
  claim if is_ready { site.is_regrouped(old runs, runs, now) }
  claim if is_ready {
    is_reported(old runs, runs, [result]) and is_fair(old runs, runs, [result], none)
  }

  claim if is_ready { site.calls_for(now, (old runs).next_id(), result) }

  proof if is_ready {
    site.ids_differ(runs)
    site.ends_are_in_order()
    site.own_run_has_room(runs)
  }

  if now == :with_earlier {
    changes.merge(edit runs, site.earlier_part(), site.own_part(), 0, 0)
  } else {
    changes.merge(edit runs, site.own_part(), site.later_part(), 0, 0)
  }
}

// Splits an entry off the run that it began or ended.
fn detach<K: Key + Ordered + Copy + Owned>(edit runs: RunIndex<K>, site: Site<K>) -> Change<K> {
  spec is_ready = site.describes(old runs) and site.fit is :with_earlier | :with_later
  claim if is_ready and site.adds_up(old runs) { has_bug never called }
  claim if is_ready and site.adds_up(old runs) { site.is_retotaled(old runs, runs, :alone) }
  claim if is_ready { site.is_regrouped(old runs, runs, :alone) }
  claim if is_ready {
    is_reported(old runs, runs, [result]) and is_fair(old runs, runs, [result], none)
  }

  claim if is_ready { site.calls_for(:alone, (old runs).next_id(), result) }

  proof if is_ready {
    site.ids_differ(runs)
    site.ends_are_in_order()
  }

  if site.fit == :with_earlier {
    changes.split(edit runs, site.earlier_part(), site.own_part())
  } else {
    changes.split(edit runs, site.own_part(), site.later_part())
  }
}

// Handles an entry that arrives, leaves or changes sides between two runs that stay apart.
fn move<K: Key + Ordered + Copy + Owned>(
  edit runs: RunIndex<K>,
  site: Site<K>,
  now: Fit,
) -> List<Change<K>> {
  spec is_ready = site.describes(old runs)
    and site.allows(now)
    and not site.fit.unites
    and not now.unites
    and site.fit != now
    and not (site.fit == :alone and now.has_entry)
    and not (now == :alone and site.fit.has_entry)
  claim if is_ready and site.adds_up(old runs) { has_bug never called }
  claim if is_ready and site.adds_up(old runs) { site.is_retotaled(old runs, runs, now) }
  claim if is_ready { site.is_regrouped(old runs, runs, now) }
  claim if is_ready {
    is_reported(old runs, runs, result) and is_fair(old runs, runs, result, site.removed(now))
  }

  claim if is_ready {
    every change in result { site.calls_for(now, (old runs).next_id(), change) }
  }

  departure = leave(edit runs, site)
  departure + arrive(edit runs, Site { ..site, fit: :gap }, now)
}

// Splits the run that the key was inside.
fn separate<K: Key + Ordered + Copy + Owned>(
  edit runs: RunIndex<K>,
  site: Site<K>,
  now: Fit,
) -> List<Change<K>> {
  spec is_ready =
    site.describes(old runs) and site.allows(now) and site.fit.unites and not now.unites
  claim if is_ready and site.adds_up(old runs) { has_bug never called }
  claim if is_ready and site.adds_up(old runs) { site.is_retotaled(old runs, runs, now) }
  claim if is_ready { site.is_regrouped(old runs, runs, now) }
  claim if is_ready {
    is_reported(old runs, runs, result) and is_fair(old runs, runs, result, site.removed(now))
  }

  claim if is_ready {
    every change in result { site.calls_for(now, (old runs).next_id(), change) }
  }

  proof if is_ready {
    site.ids_differ(runs)
    site.ends_are_in_order()
  }

  earlier = if now == :with_earlier { site.earlier_with_key() } else { site.earlier_part() }
  later = if now == :with_later { site.later_with_key() } else { site.later_part() }
  proof if is_ready {
    prove runs.can_split(earlier, later) by { cases now }
  }

  split = changes.split(edit runs, earlier, later)
  if now != :alone { return [split] }

  proof if is_ready { site.split_frees_the_key(old runs, runs, split) }
  [split, changes.start(edit runs, site.key, site.weight)]
}

// Merges the runs on either side of the key.
fn unite<K: Key + Ordered + Copy + Owned>(
  edit runs: RunIndex<K>,
  site: Site<K>,
  now: Fit,
) -> List<Change<K>> {
  spec is_ready =
    site.describes(old runs) and site.allows(now) and now.unites and not site.fit.unites
  claim if is_ready and site.adds_up(old runs) { has_bug never called }
  claim if is_ready and site.adds_up(old runs) { site.is_retotaled(old runs, runs, now) }
  claim if is_ready { site.is_regrouped(old runs, runs, now) }
  claim if is_ready {
    is_reported(old runs, runs, result) and is_fair(old runs, runs, result, site.removed(now))
  }

  claim if is_ready {
    every change in result { site.calls_for(now, (old runs).next_id(), change) }
  }

  // The merge needs these, and they're much slower to prove once the runs have begun to change.
  proof if is_ready {
    site.ids_differ(runs)
    site.ends_are_in_order()
  }

  var report = List<Change<K>>()
  if site.fit == :alone { report.push(changes.end(edit runs, site.own_part().id)) }

  // An entry that stays counts for the run that it was in. Otherwise it's the bridge.
  stays_earlier = now.has_entry and site.fit == :with_earlier
  stays_later = now.has_entry and site.fit == :with_later
  earlier = if stays_earlier { site.earlier_with_key() } else { site.earlier_part() }
  later = if stays_later { site.later_with_key() } else { site.later_part() }
  is_bridge = now.has_entry and not stays_earlier and not stays_later
  proof if is_ready {
    prove every id, run in runs.by_id { id == earlier.id or id == later.id or site.is_far_run(run) }
    site.sides_have_room(runs, earlier, later)
  }

  bridge_weight = if is_bridge { site.weight } else { 0 }
  merge = changes.merge(edit runs, earlier, later, Int(is_bridge), bridge_weight)
  report.push(merge)
  report
}

// Takes the key out of the run that it began or ended.
fn leave<K: Key + Ordered + Copy + Owned>(
  edit runs: RunIndex<K>,
  site: Site<K>,
) -> List<Change<K>> {
  spec is_ready = site.describes(old runs) and not site.fit.unites
  claim if is_ready { has_bug never called }
  claim if is_ready and site.adds_up(old runs) { Site { ..site, fit: :gap }.adds_up(runs) }
  claim if is_ready {
    site.is_regrouped(old runs, runs, :gap) and Site { ..site, fit: :gap }.describes(runs)
  }

  claim if is_ready { runs.next_number == (old runs).next_number }
  claim if is_ready { result.size <= 1 and has_no_split_or_merge(result) }
  claim if is_ready {
    is_reported(old runs, runs, result) and is_fair(old runs, runs, result, none)
  }

  claim if is_ready {
    every change in result { site.calls_for(:gap, (old runs).next_id(), change) }
  }

  proof if is_ready {
    site.ids_differ(runs)
    site.parts_have_room(runs)
  }

  match site.fit {
    :alone => [changes.end(edit runs, site.own_part().id)]
    :with_earlier => [changes.shrink(edit runs, site.earlier_part())]
    :with_later => [changes.shrink(edit runs, site.later_part())]
    :gap | :closed_gap | :with_both => []
  }
}

// Puts the key at the edge of a run, or in one of its own.
fn arrive<K: Key + Ordered + Copy + Owned>(
  edit runs: RunIndex<K>,
  site: Site<K>,
  now: Fit,
) -> List<Change<K>> {
  spec is_ready =
    site.describes(old runs) and site.allows(now) and site.fit == :gap and not now.unites
  claim if is_ready and site.adds_up(old runs) { has_bug never called }
  claim if is_ready and site.adds_up(old runs) { site.is_retotaled(old runs, runs, now) }
  claim if is_ready { site.is_regrouped(old runs, runs, now) }
  claim if is_ready { result.size <= 1 and has_no_split_or_merge(result) }
  claim if is_ready {
    is_reported(old runs, runs, result) and is_fair(old runs, runs, result, none)
  }

  claim if is_ready {
    every change in result { site.calls_for(now, (old runs).next_id(), change) }
  }

  proof if is_ready {
    site.ids_differ(runs)
    site.gap_has_room(runs)
  }

  match now {
    :alone => [changes.start(edit runs, site.key, site.weight)]
    :with_earlier => [changes.extend(edit runs, site.earlier_with_key())]
    :with_later => [changes.extend(edit runs, site.later_with_key())]
    :gap | :closed_gap | :with_both => []
  }
}

spec fn has_no_split_or_merge<K>(report: [Change<K>]) -> Bool {
  every change in report { change is not :split(_, _) | :merged(_, _) }
}
