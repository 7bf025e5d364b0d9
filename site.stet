// Describes the place where an edit is made: its key, and the runs on either side.

import ./run_index { Run, RunId, RunIndex }

// How a key fits between the nearest entries on either side of it. If it `unites` them, they're in
// the same run.
internal table Fit | has_entry: Bool | unites: Bool {
  gap              | false           | false
  closed_gap       | false           | true
  alone            | true            | false
  with_earlier     | true            | false
  with_later       | true            | false
  with_both        | true            | true
}

internal table entry_fit(joins_earlier: Bool, joins_later: Bool) -> Fit {
  false | false => :alone
  true  | false => :with_earlier
  false | true  => :with_later
  true  | true  => :with_both
}

// The runs at a key before it's edited. `earlier` and `later` are the runs of its neighbors, cut
// short so that they stop at those neighbors. If the key is inside a run, they're its two parts.
internal data Site<K> { key: K, fit: Fit, earlier: Run<K>?, later: Run<K>?, own_id: RunId? }

internal fn Site.earlier_part<K: Copy>(self) -> Run<K> {
  @earlier else panic("only an entry that's there can be joined")
}

internal fn Site.later_part<K: Copy>(self) -> Run<K> {
  @later else panic("only an entry that's there can be joined")
}

internal fn Site.own_part<K: Copy>(self) -> Run<K> {
  Run { id: @own_id else panic("every entry is in a run"), first: @key, last: @key, size: 1 }
}

internal fn Site.earlier_with_key<K: Copy>(self) -> Run<K> {
  part = @earlier_part()
  Run { ..part, last: @key, size: part.size + 1 }
}

internal fn Site.later_with_key<K: Copy>(self) -> Run<K> {
  part = @later_part()
  Run { ..part, first: @key, size: part.size + 1 }
}

// The rest is only for proofs.

// Whether the site has the neighbors that this fit would join.
internal spec fn Site.allows<K: Ordered>(self, fit: Fit) -> Bool {
  (@earlier is not none or not (fit.unites or fit == :with_earlier))
    and (@later is not none or not (fit.unites or fit == :with_later))
}

// The key that's out of the map under this fit.
internal spec fn Site.removed<K: Copy>(self, fit: Fit) -> K? {
  if fit.has_entry { none } else { @key }
}

// Whether `run` has the keys and size that the earlier neighbor's run has under this fit.
internal spec fn Site.is_earlier_run<K: Ordered>(self, fit: Fit, run: Run<K>) -> Bool {
  part = @earlier else return false
  if run.first != part.first { return false }
  if fit.unites {
    @later is some(rest)
      and run.last == rest.last
      and run.size == part.size + Int(fit.has_entry) + rest.size
  } else if fit == :with_earlier {
    run.last == @key and run.size == part.size + 1
  } else {
    run.last == part.last and run.size == part.size
  }
}

internal spec fn Site.is_later_run<K: Ordered>(self, fit: Fit, run: Run<K>) -> Bool {
  part = @later else return false
  if fit.unites {
    @is_earlier_run(fit, run)
  } else if fit == :with_later {
    run.first == @key and run.last == part.last and run.size == part.size + 1
  } else {
    run.first == part.first and run.last == part.last and run.size == part.size
  }
}

internal spec fn Site.is_lone_run<K: Ordered>(self, fit: Fit, run: Run<K>) -> Bool {
  fit == :alone and run.first == @key and run.last == @key and run.size == 1
}

// Whether `run` is one of those that hold the key or its neighbors under this fit.
internal spec fn Site.is_near_run<K: Ordered>(self, fit: Fit, run: Run<K>) -> Bool {
  @is_earlier_run(fit, run) or @is_lone_run(fit, run) or @is_later_run(fit, run)
}

// Whether `run` lies beyond the runs of the key's neighbors.
internal spec fn Site.is_far_run<K: Ordered>(self, run: Run<K>) -> Bool {
  (@earlier is some(part) and run.last < part.first)
    or (@later is some(part) and part.last < run.first)
}

// Whether the site is true of these runs, and names the ones that are near its key.
internal spec fn Site.describes<K: Key + Ordered + Copy + Owned>(self, runs: RunIndex<K>) -> Bool {
  @allows(@fit)
    and (if @earlier is some(part) {
      part.first <= part.last < @key
        and runs.get(part.id) is some(run)
        and @is_earlier_run(@fit, run)
    })
    and (if @later is some(part) {
      @key < part.first <= part.last and runs.get(part.id) is some(run) and @is_later_run(@fit, run)
    })
    and (if @fit is :alone | :with_earlier | :with_later {
      @own_id is some(id) and runs.get(id) is some(run) and run.covers(@key)
    })
    and every _, run in runs.by_id { @is_far_run(run) or @is_near_run(@fit, run) }
}

// Whether `after` has the runs that this fit makes near the key, and only has those of `before`
// elsewhere.
internal spec fn Site.is_regrouped<K: Key + Ordered + Copy + Owned>(
  self,
  before: RunIndex<K>,
  after: RunIndex<K>,
  fit: Fit,
) -> Bool {
  (every _, run in before.by_id {
    if @is_far_run(run) { after.has(run) }
  })
    and (every _, run in after.by_id {
      (@is_far_run(run) and before.has(run)) or @is_near_run(fit, run)
    })
    and (@earlier is none or any _, run in after.by_id { @is_earlier_run(fit, run) })
    and (@later is none or any _, run in after.by_id { @is_later_run(fit, run) })
    and (fit != :alone or any _, run in after.by_id { @is_lone_run(fit, run) })
}

// A run is near the key exactly when the site names it, since runs don't overlap.
internal proof fn named_runs_are_near<K: Key + Ordered + Copy + Owned>(
  site: Site<K>,
  runs: RunIndex<K>,
) {
  require site.describes(runs)

  claim every id, run in runs.by_id {
    site.is_far_run(run)
      != (site.earlier?.id == id
        or site.later?.id == id
        or (site.fit == :alone and site.own_id == id))
  }
}
