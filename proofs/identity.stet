// The lemmas that show that regrouping hands on the right identities, and reports the right
// changes.

part of identity

internal spec fn KeyEdit.is_right(self, report: [Change<K>]) -> Bool {
  @hands_on_identities() and @is_described_by(report)
}

// Whether the edit is the one that changes the site's fit to `fit`.
internal spec fn KeyEdit.is_made_at(self, site: Site<K>, fit: Fit) -> Bool {
  @key == site.key
    and @had_entry == site.fit.has_entry
    and @has_entry == fit.has_entry
    and site.allows(site.fit)
    and site.allows(fit)
    and site.is_in_order()
}

// Which of the key and its two neighbors a run has.
spec data Members { earlier: Bool, own: Bool, later: Bool }

spec fn members(ids: NearIds, fit: Fit, id: RunId) -> Members {
  earlier = ids.earlier == id
  later = ids.later == id
  own = match fit {
    :gap | :closed_gap => false
    :alone => ids.lone == id
    :with_earlier | :with_both => earlier
    :with_later => later
  }

  Members { earlier, own, later }
}

spec fn Members.overlap(self, other: Members) -> Bool {
  (@earlier and other.earlier)
    or (@later and other.later)
    or (@own and other.own and (@is_lone() or other.is_lone()))
}

spec fn Members.is_lone(self) -> Bool { not @earlier and not @later }

// Whether the identities say truly which of the near runs this is.
spec fn is_named<K: Key + Ordered + Copy + Owned>(
  site: Site<K>,
  fit: Fit,
  ids: NearIds,
  run: Run<K>,
) -> Bool {
  ids.has(run.id)
    and site.is_earlier_run(fit, run) == (ids.earlier == run.id)
    and site.is_lone_run(fit, run) == (ids.lone == run.id)
    and site.is_later_run(fit, run) == (ids.later == run.id)
}

// Whether each run is a near one that's rightly named, or else a far one that was there before.
spec fn KeyEdit.are_named(self, site: Site<K>, fit: Fit, ids: NearIds, runs: RunIndex<K>) -> Bool {
  every id, run in runs.by_id {
    if ids.has(id) {
      is_named(site, fit, ids, run)
    } else {
      site.is_far_run(run) and @before.has(run) and @after.has(run)
    }
  }
}

// What the rules ask about keys, in terms of the identities of the near runs.
spec fn KeyEdit.goes_by_ids(self, old_ids: NearIds, old_fit: Fit, ids: NearIds, fit: Fit) -> Bool {
  (every _, was in @before.by_id {
    every _, now in @after.by_id {
      @carries_on(was, now)
        == if old_ids.has(was.id) {
          members(old_ids, old_fit, was.id).overlap(members(ids, fit, now.id))
        } else {
          was.id == now.id
        }
    }
  })
    and (every id, was in @before.by_id {
      @size_left(was) == was.size - Int(members(old_ids, old_fit, id).own and not fit.has_entry)
    })
    and are_in_order(old_ids, @before)
    and are_in_order(ids, @after)
}

spec fn are_in_order<K: Key + Ordered + Copy + Owned>(ids: NearIds, runs: RunIndex<K>) -> Bool {
  every _, a in runs.by_id {
    every _, b in runs.by_id {
      if a.id != b.id and ids.has(a.id) and ids.has(b.id) {
        is_earlier(a, b) == (ids.earlier == a.id or ids.later == b.id)
      }
    }
  }
}

proof fn KeyEdit.named_runs_are_in_order(
  self,
  site: Site<K>,
  fit: Fit,
  ids: NearIds,
  runs: RunIndex<K>,
) {
  require runs.is_valid(), site.is_in_order(), @are_named(site, fit, ids, runs)
  claim are_in_order(ids, runs)
}

proof fn KeyEdit.near_runs_share_members(
  self,
  site: Site<K>,
  fit: Fit,
  ids: NearIds,
  was: Run<K>,
  now: Run<K>,
) {
  require @is_made_at(site, fit),
    is_named(site, site.fit, site.ids(), was),
    is_named(site, fit, ids, now)
  claim @carries_on(was, now)
    == members(site.ids(), site.fit, was.id).overlap(members(ids, fit, now.id))
}

proof fn KeyEdit.far_run_shares_nothing(self, site: Site<K>, fit: Fit, near: Run<K>, far: Run<K>) {
  require site.is_in_order(), site.is_near_run(fit, near), site.is_far_run(far)
  claim not @carries_on(near, far) and not @carries_on(far, near)
}

proof fn KeyEdit.far_runs_stay_apart(self, site: Site<K>, was: Run<K>, now: Run<K>) {
  require @key == site.key,
    @before.is_valid(),
    site.is_in_order(),
    site.is_far_run(was),
    @before.has(was),
    @before.has(now)
  claim @carries_on(was, now) == (was.id == now.id)
}

proof fn near_ids_are_distinct<K: Key + Ordered + Copy + Owned>(
  site: Site<K>,
  fit: Fit,
  ids: NearIds,
  runs: RunIndex<K>,
) {
  require runs.is_valid(), site.is_in_order(), site.allows(fit), site.has_runs(fit, ids, runs)
  require if fit.unites { ids.earlier == ids.later }
  claim every id, run in runs.by_id {
    if ids.has(id) { is_named(site, fit, ids, run) }
  }
}

spec fn KeyEdit.regroups(self, site: Site<K>, fit: Fit) -> Bool {
  @is_made_at(site, fit)
    and site.describes(@before)
    and site.is_regrouped(@before, @after, fit)
    and not (site.fit.unites and fit.unites)
}

proof fn KeyEdit.ids_say_it_all(self, site: Site<K>, fit: Fit) {
  require @regroups(site, fit)

  spec ids = site.ids_after(fit, @before.next_id())
  claim @are_named(site, site.fit, site.ids(), @before) and @are_named(site, fit, ids, @after)
  claim @goes_by_ids(site.ids(), site.fit, ids, fit)

  near_ids_are_distinct(site, site.fit, site.ids(), @before)
  near_ids_are_distinct(site, fit, ids, @after)
  @named_runs_are_in_order(site, site.fit, site.ids(), @before)
  @named_runs_are_in_order(site, fit, ids, @after)

  prove every _, was in @before.by_id {
    every _, now in @after.by_id {
      @carries_on(was, now)
        == if site.ids().has(was.id) {
          members(site.ids(), site.fit, was.id).overlap(members(ids, fit, now.id))
        } else {
          was.id == now.id
        }
    }
  } by {
    if site.ids().has(was.id) and ids.has(now.id) {
      @near_runs_share_members(site, fit, ids, was, now)
    } else if site.ids().has(was.id) {
      // A near run and a far one share nothing, whichever of them is the old one.
      @far_run_shares_nothing(site, site.fit, was, now)
    } else if ids.has(now.id) {
      @far_run_shares_nothing(site, fit, now, was)
    } else {
      @far_runs_stay_apart(site, was, now)
    }
  }
}

internal proof fn KeyEdit.regrouping_is_right(self, site: Site<K>, fit: Fit, report: [Change<K>]) {
  require @regroups(site, fit), is_reported(@before, @after, report)
  require every change in report { site.calls_for(fit, @before.next_id(), change) }
  claim @is_right(report)

  @ids_say_it_all(site, fit)

  // A birth needs this of the old runs, and an ending of the new ones.
  @fit_shows_an_end(site, fit, site.ids_after(fit, @before.next_id()), @after)
  @fit_shows_an_end(site, site.fit, site.ids(), @before)
  @reported_runs_are_current(report)
  prove every change in report { @made(change) } by {
    @called_for_change_is_made(site, fit, change)
  }

  prove every _, was in @before.by_id {
    every _, now in @after.by_id { (was.id == now.id) == @is_heir(was, now) }
  } by {
    @heir_has_the_identity(site, fit, was, now)
  }
}

proof fn KeyEdit.heir_has_the_identity(self, site: Site<K>, fit: Fit, was: Run<K>, now: Run<K>) {
  spec ids = site.ids_after(fit, @before.next_id())

  require @regroups(site, fit), @goes_by_ids(site.ids(), site.fit, ids, fit)
  require @before.has(was), @after.has(now)

  claim (was.id == now.id) == @is_heir(was, now)

  prove if was.id == now.id { @is_heir(was, now) } by { cases site.fit, fit }

  // A part that doesn't get the identity has lost to the one that does.
  if was.id != now.id and @carries_on(was, now) {
    if @after.get(was.id) is some(kept) {
      prove @carries_on(was, kept)
      prove kept.size > now.size or (kept.size == now.size and not is_earlier(now, kept))
    } else if @before.get(now.id) is some(kept) {
      prove @carries_on(kept, now)
      prove @size_left(kept) > @size_left(was)
        or (@size_left(kept) == @size_left(was) and not is_earlier(was, kept))
    } else {
      prove false
    }
  }
}

spec fn KeyEdit.resizes(self, run: Run<K>) -> Bool {
  @before.is_valid()
    and @after.is_valid()
    and @before.has(run)
    and run.first < @key < run.last
    and @after.get(run.id) is some(resized)
    and resized.first == run.first
    and resized.last == run.last
    and resized.size == run.size + Int(@has_entry) - Int(@had_entry)
    and every id: RunId { id == run.id or @after.get(id) == @before.get(id) }
}

internal proof fn KeyEdit.resizing_is_right(self, run: Run<K>, report: [Change<K>]) {
  require @resizes(run), is_reported(@before, @after, report)
  require every change in report {
    change.is_resizing(run.id, Int(@has_entry) - Int(@had_entry))
  }

  claim @is_right(report)

  prove every _, was in @before.by_id {
    every _, now in @after.by_id { @carries_on(was, now) == (was.id == now.id) }
  }
}

internal proof fn KeyEdit.same_ends_mean_same_identity(self) {
  require @before.is_valid(), @after.is_valid(), @hands_on_identities()
  require @had_entry or every _, was in @before.by_id { was.first != @key }
  require @has_entry or every _, now in @after.by_id { now.first != @key }
  claim renames_no_run(@before, @after)
}

internal proof fn KeyEdit.doing_nothing_is_right(self) {
  require @before.is_valid()
  require identical(@before, @after), every _, run in @before.by_id { run.first != @key }
  claim @hands_on_identities()
}

// Whether each run in the change is as it stands after the edit.
spec fn KeyEdit.is_current(self, change: Change<K>) -> Bool {
  match change {
    :born(run) | :extended(run) | :shrunk(run) | :merged(run, _) | :reweighed(run) =>
      @after.has(run)
    :split(kept, other) => @after.has(kept) and (other.id == kept.id or @after.has(other))
    :ended(_) => true
  }
}

proof fn KeyEdit.reported_runs_are_current(self, report: [Change<K>]) {
  require @after.is_valid(), is_reported(@before, @after, report)
  claim every change in report { @is_current(change) }
}

proof fn KeyEdit.fit_shows_an_end(self, site: Site<K>, fit: Fit, ids: NearIds, runs: RunIndex<K>) {
  require runs.is_valid(), @key == site.key, site.is_in_order(), site.allows(fit)
  require site.has_runs(fit, ids, runs), @are_named(site, fit, ids, runs)
  claim @is_key_at_an_end(runs) == is_at_an_end(fit)
}

proof fn KeyEdit.called_for_change_is_made(self, site: Site<K>, fit: Fit, change: Change<K>) {
  spec ids = site.ids_after(fit, @before.next_id())

  require @regroups(site, fit), @goes_by_ids(site.ids(), site.fit, ids, fit)
  require @is_key_at_an_end(@before) == is_at_an_end(site.fit)
  require @is_key_at_an_end(@after) == is_at_an_end(fit)
  require site.calls_for(fit, @before.next_id(), change), @is_current(change)

  claim @made(change) by { cases change }
}
