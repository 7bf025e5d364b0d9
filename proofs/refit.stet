// The lemmas that show that an edit leaves the runs of a fresh pass.

part of refit

// Whether the site's parts are the row's longest stretches on either side of its key.
spec fn has_sides<K: Key + Ordered + Copy + Owned, V: Owned>(
  row: Row<K, V>,
  site: Site<K>,
) -> Bool {
  (if site.earlier is some(part) {
    is_earlier_part(row, site.key, part)
  } else {
    row.start(site.key) == 0
  })
    and if site.later is some(part) {
      is_later_part(row, site.key, part)
    } else {
      row.stop(site.key) == row.entries.size
    }
}

proof fn run_shows_fit<K: Key + Ordered + Copy + Owned, V: Owned>(
  row: Row<K, V>,
  runs: RunIndex<K>,
  key: K,
  around: Run<K>?,
) {
  require row.is_ordered(), runs.is_valid(), row.has_runs(runs)
  require if around is some(run) {
    runs.has(run) and run.covers(key)
  } else {
    every _, run in runs.by_id { not run.covers(key) }
  }

  claim (index_of(row.entries, key) >= 0) == (row.start(key) < row.stop(key))
  claim fit_in(around, key, row.start(key) < row.stop(key)) == fit_at(row, key)

  fresh_pass.keys_follow_positions(row)
  fresh_pass.key_divides_row(row, key)
}

proof fn fit_is_allowed<K: Key + Ordered + Copy + Owned, V: Owned>(row: Row<K, V>, site: Site<K>) {
  require has_sides(row, site)
  claim site.allows(fit_at(row, site.key))
}

proof fn sides_stay<K: Key + Ordered + Copy + Owned, V: Owned>(
  row: Row<K, V>,
  edited: Row<K, V>,
  site: Site<K>,
) {
  require edited.is_edit_of(row, site.key), has_sides(row, site)
  claim has_sides(edited, site)
}

// The keys at the ends of the site's parts are in order.
proof fn sides_are_in_order<K: Key + Ordered + Copy + Owned, V: Owned>(
  row: Row<K, V>,
  site: Site<K>,
) {
  require row.is_ordered(), has_sides(row, site)
  claim site.is_in_order()

  fresh_pass.key_divides_row(row, site.key)
}

proof fn near_run_is_a_run<K: Key + Ordered + Copy + Owned, V: Owned>(
  row: Row<K, V>,
  site: Site<K>,
  run: Run<K>,
) {
  require row.is_ordered(), has_sides(row, site), site.is_near_run(fit_at(row, site.key), run)
  claim row.is_run(run)

  fresh_pass.keys_follow_positions(row)
}

// A run is far from the key if it has neither the key nor a neighbor, and otherwise it's near.
proof fn run_is_near_or_far<K: Key + Ordered + Copy + Owned, V: Owned>(
  row: Row<K, V>,
  site: Site<K>,
  run: Run<K>,
) {
  require row.is_ordered(), has_sides(row, site), row.is_run(run)

  spec start = index_of(row.entries, run.first)
  spec stop = start + run.size
  spec fit = fit_at(row, site.key)
  claim site.is_far_run(run) == (stop < row.start(site.key) or row.stop(site.key) < start)
  claim if start < row.start(site.key) <= stop { site.is_earlier_run(fit, run) }
  claim if start <= row.stop(site.key) < stop { site.is_later_run(fit, run) }
  claim site.is_far_run(run) or site.is_near_run(fit, run)
}

proof fn site_describes_runs<K: Key + Ordered + Copy + Owned, V: Owned>(
  row: Row<K, V>,
  runs: RunIndex<K>,
  site: Site<K>,
) {
  require row.is_ordered(),
    row.has_runs(runs),
    has_sides(row, site),
    site.fit == fit_at(row, site.key)
  require runs.is_valid(), has_right_ids(runs, site), row.entries.size <= Size.max_items()
  claim site.describes(runs)

  sides_are_in_order(row, site)
  prove every _, run in runs.by_id { site.is_far_run(run) or site.is_near_run(site.fit, run) } by {
    run_is_near_or_far(row, site, run)
  }

  near_runs_are_named(runs, site)
}

// Whether each of the site's identities is that of the run around the matching key.
spec fn has_right_ids<K: Key + Ordered + Copy + Owned>(runs: RunIndex<K>, site: Site<K>) -> Bool {
  (if site.earlier is some(part) { runs.get(part.id) is some(run) and run.covers(part.last) })
    and (if site.later is some(part) { runs.get(part.id) is some(run) and run.covers(part.first) })
    and (if site.fit.has_entry {
      site.own_id is some(id) and runs.get(id) is some(run) and run.covers(site.key)
    })
}

// Runs don't overlap, so one that's near the key has to be one that the site names.
proof fn near_runs_are_named<K: Key + Ordered + Copy + Owned>(runs: RunIndex<K>, site: Site<K>) {
  require runs.is_valid(),
    site.allows(site.fit),
    site.is_in_order(),
    site.has_real_sizes(),
    has_right_ids(runs, site)
  require every _, run in runs.by_id { site.is_far_run(run) or site.is_near_run(site.fit, run) }
  claim site.describes(runs)

  prove every id, run in runs.by_id {
    site.is_earlier_run(site.fit, run) == (site.earlier?.id == id)
      and site.is_later_run(site.fit, run) == (site.later?.id == id)
      and is_own_run(site, run) == (site.fit.has_entry and site.own_id == id)
  } by {
    // A near run covers the key or a neighbor, and so does the one that the site names for it.
    near_run_covers_its_key(site, run)

    // So they're the same run.
    if site.earlier is some(part) { runs.only_one_run_covers(part.last, part.id, id) }

    // Likewise on the later side.
    if site.later is some(part) { runs.only_one_run_covers(part.first, part.id, id) }

    // And at the key itself.
    if site.own_id is some(own_id) { runs.only_one_run_covers(site.key, own_id, id) }
  }
}

// Whether the key has an entry, which is in this run.
spec fn is_own_run<K: Ordered>(site: Site<K>, run: Run<K>) -> Bool {
  match site.fit {
    :gap | :closed_gap => false
    :alone => site.is_lone_run(site.fit, run)
    :with_earlier | :with_both => site.is_earlier_run(site.fit, run)
    :with_later => site.is_later_run(site.fit, run)
  }
}

proof fn near_run_covers_its_key<K: Key + Ordered + Copy + Owned>(site: Site<K>, run: Run<K>) {
  require site.allows(site.fit), site.is_in_order()
  require site.is_far_run(run) or site.is_near_run(site.fit, run)
  claim site.is_earlier_run(site.fit, run) == (site.earlier is some(part) and run.covers(part.last))
  claim site.is_later_run(site.fit, run) == (site.later is some(part) and run.covers(part.first))
  claim is_own_run(site, run) == (site.fit.has_entry and run.covers(site.key))
}

// Says what `is_regrouped` does, by where the runs lie and not by their identities.
spec fn has_near_and_far_runs<K: Key + Ordered + Copy + Owned>(
  site: Site<K>,
  before: RunIndex<K>,
  after: RunIndex<K>,
  fit: Fit,
) -> Bool {
  (every _, run in before.by_id { site.is_near_run(site.fit, run) or after.has(run) })
    and (every _, run in after.by_id {
      (site.is_far_run(run) and before.has(run)) or site.is_near_run(fit, run)
    })
    and (site.earlier is none or any _, run in after.by_id { site.is_earlier_run(fit, run) })
    and (site.later is none or any _, run in after.by_id { site.is_later_run(fit, run) })
    and (fit != :alone or any _, run in after.by_id { site.is_lone_run(fit, run) })
}

proof fn far_runs_are_left_alone<K: Key + Ordered + Copy + Owned>(
  site: Site<K>,
  before: RunIndex<K>,
  after: RunIndex<K>,
  fit: Fit,
) {
  require site.describes(before), site.is_regrouped(before, after, fit)
  claim has_near_and_far_runs(site, before, after, fit)
}

// The near runs are made anew to suit the edited row, and the far ones are as they were.
proof fn regrouping_keeps_runs<K: Key + Ordered + Copy + Owned, V: Owned>(
  row: Row<K, V>,
  edited: Row<K, V>,
  site: Site<K>,
  was: RunIndex<K>,
  now: RunIndex<K>,
) {
  require edited.is_edit_of(row, site.key),
    row.has_runs(was),
    has_sides(row, site),
    has_sides(edited, site)
  require was.is_valid(), now.is_valid()
  require has_near_and_far_runs(site, was, now, fit_at(edited, site.key))
  claim edited.has_runs(now)

  prove every _, run in now.by_id { edited.is_run(run) } by {
    if site.is_near_run(fit_at(edited, site.key), run) {
      near_run_is_a_run(edited, site, run)
    } else {
      run_is_near_or_far(row, site, run)
      fresh_pass.far_run_stays(row, edited, site.key, run)
    }
  }

  prove every at in 0..edited.entries.size { is_covered(now, edited.entries[at].key) } by {
    entry_is_covered(row, edited, site, was, now, at)
  }
}

spec fn is_covered<K: Key + Ordered + Copy + Owned>(runs: RunIndex<K>, key: K) -> Bool {
  any _, run in runs.by_id { run.covers(key) }
}

// Every entry is in a near run, or else is still in the far run that it was in.
proof fn entry_is_covered<K: Key + Ordered + Copy + Owned, V: Owned>(
  row: Row<K, V>,
  edited: Row<K, V>,
  site: Site<K>,
  was: RunIndex<K>,
  now: RunIndex<K>,
  at: Int,
) {
  require edited.is_edit_of(row, site.key), row.has_runs(was), has_sides(row, site)
  require was.is_valid(), now.is_valid()
  require has_sides(edited, site),
    has_near_and_far_runs(site, was, now, fit_at(edited, site.key)),
    0 <= at < edited.entries.size
  claim is_covered(now, edited.entries[at].key)

  key = edited.entries[at].key
  fresh_pass.key_divides_row(edited, site.key)
  if key != site.key {
    prove is_covered(was, key)
    prove if key < site.key {
      site.earlier is some(part) and key <= part.last
    } else {
      site.later is some(part) and part.first <= key
    } by {
      fresh_pass.keys_follow_positions(edited)
    }
  }
}

proof fn resizing_keeps_runs<K: Key + Ordered + Copy + Owned, V: Owned>(
  row: Row<K, V>,
  edited: Row<K, V>,
  key: K,
  run: Run<K>,
  was: RunIndex<K>,
  now: RunIndex<K>,
) {
  require edited.is_edit_of(row, key), row.has_runs(was), was.has(run), run.first < key < run.last
  require was.is_valid(), now.is_valid(), fit_at(edited, key).unites
  require now.get(run.id) is some(resized)
    and resized.first == run.first
    and resized.last == run.last
    and resized.size == run.size + edited.entries.size - row.entries.size
  require every id: RunId { id == run.id or now.get(id) == was.get(id) }
  claim edited.has_runs(now)

  fresh_pass.key_divides_row(row, key)
  start = index_of(row.entries, run.first)
  prove row.is_run(run) and start < row.start(key) and row.stop(key) < start + run.size
  prove every id, other in now.by_id { edited.is_run(other) } by {
    if id == run.id {
      resized_run_is_a_run(row, edited, key, run, other)
    } else {
      prove was.has(other)
        and row.is_run(other)
        and (other.last < run.first or run.last < other.first)
      fresh_pass.far_run_stays(row, edited, key, other)
    }
  }

  prove every at in 0..edited.entries.size { is_covered(now, edited.entries[at].key) } by {
    spec entry_key = edited.entries[at].key
    if entry_key != key {
      prove is_covered(was, entry_key)
      prove every id, other in was.by_id {
        now.get(id) is some(kept) and kept.first == other.first and kept.last == other.last
      }
    }
  }
}

proof fn resized_run_is_a_run<K: Key + Ordered + Copy + Owned, V: Owned>(
  row: Row<K, V>,
  edited: Row<K, V>,
  key: K,
  run: Run<K>,
  resized: Run<K>,
) {
  require edited.is_edit_of(row, key),
    row.is_run(run),
    run.first < key < run.last,
    fit_at(edited, key).unites
  require resized.first == run.first, resized.last == run.last
  require resized.size == run.size + edited.entries.size - row.entries.size
  claim edited.is_run(resized)

  start = index_of(row.entries, run.first)
  prove start < row.start(key) and row.stop(key) < start + run.size by {
    fresh_pass.key_divides_row(row, key)
  }
}
