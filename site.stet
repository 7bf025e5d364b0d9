// Describes the place where an edit is made: its key, and the runs on either side.

part proofs/site

import ./changes { Change }
import ./run_index { Run, RunId, RunIndex, has_bug, is_total, plus, run_size }

// How a key fits between the nearest entries on either side of it. If it `unites` them, they're in
// the same run.
internal table Fit | has_entry: Bool | unites: Bool {
  gap              | false           | false
  closed_gap       | false           | true
  alone            | true            | false
  with_earlier     | true            | false
  with_later       | true            | false
  with_both        | true            | true
}

internal table entry_fit(joins_earlier: Bool, joins_later: Bool) -> Fit {
  false | false => :alone
  true  | false => :with_earlier
  false | true  => :with_later
  true  | true  => :with_both
}

// The runs at a key before it's edited. `earlier` and `later` are the runs of its neighbors, cut
// short so that they stop at those neighbors. If the key is inside a run, they're its two parts.
// The key weighs `old_weight` before the edit and `weight` after it, or 0 while it has no entry.
internal data Site<K> {
  key: K,
  fit: Fit,
  earlier: Run<K>?,
  later: Run<K>?,
  own_id: RunId?,
  old_weight: Int,
  weight: Int,
}

internal fn Site.earlier_part<K: Copy>(self) -> Run<K> {
  @earlier else has_bug("only an entry that's there can be joined")
}

internal fn Site.later_part<K: Copy>(self) -> Run<K> {
  @later else has_bug("only an entry that's there can be joined")
}

internal fn Site.own_part<K: Copy>(self) -> Run<K> {
  id = @own_id else has_bug("every entry is in a run")
  Run { id, first: @key, last: @key, size: 1, total: @weight }
}

internal fn Site.earlier_with_key<K: Copy>(self) -> Run<K> {
  part = @earlier_part()
  Run { ..part, last: @key, size: run_size(part.size + 1), total: plus(part.total, @weight) }
}

internal fn Site.later_with_key<K: Copy>(self) -> Run<K> {
  part = @later_part()
  Run { ..part, first: @key, size: run_size(part.size + 1), total: plus(part.total, @weight) }
}

// The rest is only for proofs.

// Whether the site has the neighbors that this fit would join.
internal spec fn Site.allows<K: Ordered>(self, fit: Fit) -> Bool {
  (@earlier is not none or not (fit.unites or fit == :with_earlier))
    and (@later is not none or not (fit.unites or fit == :with_later))
}

// The key that's out of the map under this fit.
internal spec fn Site.removed<K: Copy>(self, fit: Fit) -> K? {
  if fit.has_entry { none } else { @key }
}

// Whether `run` has the keys and size that the earlier neighbor's run has under this fit.
internal spec fn Site.is_earlier_run<K: Ordered>(self, fit: Fit, run: Run<K>) -> Bool {
  part = @earlier else return false
  if run.first != part.first { return false }
  if fit.unites {
    @later is some(rest)
      and run.last == rest.last
      and run.size == part.size + Int(fit.has_entry) + rest.size
  } else if fit == :with_earlier {
    run.last == @key and run.size == part.size + 1
  } else {
    run.last == part.last and run.size == part.size
  }
}

internal spec fn Site.is_later_run<K: Ordered>(self, fit: Fit, run: Run<K>) -> Bool {
  part = @later else return false
  if fit.unites {
    @is_earlier_run(fit, run)
  } else if fit == :with_later {
    run.first == @key and run.last == part.last and run.size == part.size + 1
  } else {
    run.first == part.first and run.last == part.last and run.size == part.size
  }
}

internal spec fn Site.is_lone_run<K: Ordered>(self, fit: Fit, run: Run<K>) -> Bool {
  fit == :alone and run.first == @key and run.last == @key and run.size == 1
}

// Whether `run` is one of those that hold the key or its neighbors under this fit.
internal spec fn Site.is_near_run<K: Ordered>(self, fit: Fit, run: Run<K>) -> Bool {
  @is_earlier_run(fit, run) or @is_lone_run(fit, run) or @is_later_run(fit, run)
}

// Whether `run` lies beyond the runs of the key's neighbors.
internal spec fn Site.is_far_run<K: Ordered>(self, run: Run<K>) -> Bool {
  lies_beyond(run, @earlier, @later)
}

// Most proofs needn't look inside this, and comparing keys that have several parts slows them down.
spec fn lies_beyond<K: Ordered>(run: Run<K>, earlier: Run<K>?, later: Run<K>?) -> Bool {
  opaque
  (earlier is some(part) and run.last < part.first)
    or (later is some(part) and part.last < run.first)
}

// The identities of the runs near a key: its earlier neighbor's, its own if it's a run by itself,
// and its later neighbor's.
internal spec data NearIds { earlier: RunId?, lone: RunId?, later: RunId? }

internal spec fn NearIds.has(self, id: RunId) -> Bool {
  @earlier == id or @lone == id or @later == id
}

internal spec fn Site.ids<K: Ordered>(self) -> NearIds {
  NearIds {
    earlier: @earlier?.id,
    lone: if @fit == :alone { @own_id } else { none },
    later: @later?.id,
  }
}

// The identities once the key's fit is `now`, if `new_id` is the next to be given out.
internal spec fn Site.ids_after<K: Ordered>(self, now: Fit, new_id: RunId) -> NearIds {
  was = @ids()
  later_size = @later?.size else 0
  earlier_lead = (@earlier?.size else 0) - later_size
  if now == @fit { return was }

  if @fit.unites {
    lone = if now == :alone { some(RunId { number: new_id.number +% 1 }) } else { none }
    return if earlier_lead + lean(now) >= 0 {
      NearIds { ..was, lone, later: new_id }
    } else {
      NearIds { ..was, earlier: new_id, lone }
    }
  }

  if now.unites {
    kept = if earlier_lead + (if now.has_entry { lean(@fit) } else { 0 }) >= 0 {
      was.earlier
    } else {
      was.later
    }

    return NearIds { earlier: kept, lone: none, later: kept }
  }

  // The entry wins a tie with its later neighbor.
  if later_size == 1 and @fit == :alone and now == :with_later {
    return NearIds { ..was, lone: none, later: was.lone }
  }

  if later_size == 1 and @fit == :with_later and now == :alone {
    return NearIds { ..was, lone: was.later, later: new_id }
  }

  NearIds { ..was, lone: if now == :alone { some(new_id) } else { none } }
}

// What the key's entry adds to the earlier side's lead over the later.
spec fn lean(fit: Fit) -> Int {
  if fit == :with_earlier { 1 } else if fit == :with_later { -1 } else { 0 }
}

// Whether the runs with these identities are the ones that this fit makes near the key.
internal spec fn Site.has_runs<K: Key + Ordered + Copy + Owned>(
  self,
  fit: Fit,
  ids: NearIds,
  runs: RunIndex<K>,
) -> Bool {
  (if ids.earlier is some(id) {
    runs.get(id) is some(run) and @is_earlier_run(fit, run)
  } else {
    @earlier is none
  })
    and (if ids.lone is some(id) {
      runs.get(id) is some(run) and @is_lone_run(fit, run)
    } else {
      fit != :alone
    })
    and (if ids.later is some(id) {
      runs.get(id) is some(run) and @is_later_run(fit, run)
    } else {
      @later is none
    })
}

internal spec fn Site.is_in_order<K: Ordered>(self) -> Bool {
  (if @earlier is some(part) { part.first <= part.last < @key })
    and (if @later is some(part) { @key < part.first <= part.last })
}

internal spec fn Site.has_real_sizes<K: Ordered>(self) -> Bool {
  (if @earlier is some(part) { part.has_real_size() })
    and (if @later is some(part) { part.has_real_size() })
}

// Whether the site is true of these runs, and names all those that aren't far from its key.
internal spec fn Site.describes<K: Key + Ordered + Copy + Owned>(self, runs: RunIndex<K>) -> Bool {
  runs.is_valid()
    and @allows(@fit)
    and @is_in_order()
    and @has_real_sizes()
    and @has_runs(@fit, @ids(), runs)
    and (if @fit == :with_earlier { @own_id == @earlier?.id })
    and (if @fit == :with_later { @own_id == @later?.id })
    and (if @fit.unites { @earlier?.id == @later?.id })
    and every id, run in runs.by_id { @ids().has(id) or @is_far_run(run) }
}

// Whether `after` has the runs that this fit makes near the key, and only has those of `before`
// elsewhere.
internal spec fn Site.is_regrouped<K: Key + Ordered + Copy + Owned>(
  self,
  before: RunIndex<K>,
  after: RunIndex<K>,
  fit: Fit,
) -> Bool {
  ids = @ids_after(fit, before.next_id())
  after.is_valid() and @has_runs(fit, ids, after) and every id: RunId {
    if ids.has(id) {
      @ids().has(id) or id.number >= before.next_number
    } else {
      after.get(id) == if @ids().has(id) { none } else { before.get(id) }
    }
  }
}

// Whether the runs with these identities have the totals of their parts, if the key has this fit
// and this weight.
internal spec fn Site.has_totals<K: Key + Ordered + Copy + Owned>(
  self,
  fit: Fit,
  weight: Int,
  ids: NearIds,
  runs: RunIndex<K>,
) -> Bool {
  earlier = @earlier?.total else 0
  later = @later?.total else 0
  whole = earlier + (if fit.has_entry { weight } else { 0 }) + later
  has_total(runs, ids.lone, weight)
    and if fit.unites {
      has_total(runs, ids.earlier, whole) and has_total(runs, ids.later, whole)
    } else {
      has_total(runs, ids.earlier, earlier + if fit == :with_earlier { weight } else { 0 })
        and has_total(runs, ids.later, later + if fit == :with_later { weight } else { 0 })
    }
}

spec fn has_total<K: Key + Ordered + Copy + Owned>(
  runs: RunIndex<K>,
  id: RunId?,
  total: Int,
) -> Bool {
  if id is some(near) { runs.get(near) is some(run) and run.total == total }
}

// Whether the site's totals are true of these runs, before the edit.
internal spec fn Site.adds_up<K: Key + Ordered + Copy + Owned>(self, runs: RunIndex<K>) -> Bool {
  is_total(@earlier?.total else 0)
    and is_total(@later?.total else 0)
    and @has_totals(@fit, @old_weight, @ids(), runs)
}

internal spec fn Site.is_retotaled<K: Key + Ordered + Copy + Owned>(
  self,
  before: RunIndex<K>,
  after: RunIndex<K>,
  fit: Fit,
) -> Bool {
  @has_totals(fit, @weight, @ids_after(fit, before.next_id()), after)
}

// Whether this change is of a kind that suits the two fits, and is to the right runs.
internal spec fn Site.calls_for<K: Ordered>(
  self,
  now: Fit,
  new_id: RunId,
  change: Change<K>,
) -> Bool {
  was = @ids()
  ids = @ids_after(now, new_id)
  match change {
    :born(run) => ids.lone == run.id and not is_at_an_end(@fit)
    :ended(gone) => was.lone == gone and not is_at_an_end(now)
    :extended(run) => is_side_joined(@fit, now, was, run.id)
    :shrunk(run) => is_side_joined(now, @fit, was, run.id)
    :split(kept, other) =>
      other.id == new_id and comes_apart(@fit, now, was, ids, kept.id, other.id)
    :merged(whole, gone) => comes_apart(now, @fit, ids, was, whole.id, gone)
    :reweighed(run) => now == @fit and now.has_entry and @own_id == run.id
  }
}

internal spec fn is_at_an_end(fit: Fit) -> Bool { fit.has_entry and not fit.unites }

// Whether going from one fit to the other adds the key to an end of this run, with no merge.
spec fn is_side_joined(from: Fit, to: Fit, ids: NearIds, id: RunId) -> Bool {
  (to == :with_earlier and ids.earlier == id and from is :gap | :with_later)
    or (to == :with_later and ids.later == id and from is :gap | :with_earlier)
}

// Whether going from one fit to the other splits the run `kept`, and makes the run `other` of it.
spec fn comes_apart(
  from: Fit,
  to: Fit,
  from_ids: NearIds,
  to_ids: NearIds,
  kept: RunId,
  other: RunId,
) -> Bool {
  (from.unites or (to == :alone and from is :with_earlier | :with_later))
    and (if from == :with_later { from_ids.later } else { from_ids.earlier }) == kept
    and to_ids.has(other)
    and not from_ids.has(other)
    and not (from.unites and to_ids.lone == other)
}
