// The lemmas that show that an edit leaves each run with the right total.

part of refit

proof fn key_has_its_weight<K: Key + Ordered + Copy + Owned, V: Owned>(
  contents: Contents<K, V>,
  key: K,
) {
  spec entries = contents.entries.entries()
  spec ledger = contents.ledger()

  require sorted.is_ascending(entries), contents.is_weighed()

  claim if index_of(entries, key) < 0 { ledger.between(key, key) == 0 }
  claim if index_of(entries, key) >= 0 and contents.weights is none {
    ledger.between(key, key) == 1
  }

  sorted_entries.key_divides(entries, key)
}

proof fn run_has_its_total<K: Key + Ordered + Copy + Owned>(
  ledger: Ledger<K>,
  runs: RunIndex<K>,
  run: Run<K>,
) {
  require ledger.is_valid(), ledger.has_totals(runs), runs.has(run)
  claim run.total == ledger.between(run.first, run.last) and is_total(run.total)

  ledger.sums_are_small()
}

// One of the two keys is the other's nearest entry.
proof fn nothing_weighs_between<K: Key + Ordered + Copy + Owned, V: Owned>(
  ledger: Ledger<K>,
  entries: [Entry<K, V>],
  earlier: K,
  later: K,
) {
  spec start = sorted.count_below(entries, later)
  spec stop = sorted.count_up_to(entries, earlier)

  require sorted.is_ascending(entries), ledger.has_keys_of(entries)
  require entries.get(start - 1)?.key == earlier or entries.get(stop)?.key == later

  claim ledger.up_to(earlier) == ledger.below(later)

  ledger.weight_before(entries, earlier)
  ledger.weight_before(entries, later)
  if entries.get(stop)?.key == later {
    sorted_entries.position_of_entry(entries, stop, later)
  } else {
    sorted_entries.position_of_entry(entries, start - 1, earlier)
  }
}

internal proof fn count_is_the_total<K: Key + Ordered + Copy + Owned, V: Owned>(
  ledger: Ledger<K>,
  entries: [Entry<K, V>],
  first: K,
  last: K,
) {
  require sorted.is_ascending(entries), ledger.has_keys_of(entries), ledger.has_only_ones()
  require index_of(entries, first) >= 0, index_of(entries, last) >= 0
  claim ledger.between(first, last) == index_of(entries, last) - index_of(entries, first) + 1

  ledger.counts_entries(entries, first)
  ledger.counts_entries(entries, last)
  sorted_entries.position_of_entry(entries, index_of(entries, first), first)
  sorted_entries.position_of_entry(entries, index_of(entries, last), last)
}

proof fn resizing_keeps_totals<K: Key + Ordered + Copy + Owned>(
  ledger: Ledger<K>,
  key: K,
  weight: Int,
  run: Run<K>,
  was: RunIndex<K>,
  now: RunIndex<K>,
) {
  require was.is_valid(), ledger.has_totals(was), was.has(run), run.covers(key)
  require now.get(run.id) is some(resized)
    and resized.first == run.first
    and resized.last == run.last
    and resized.total == run.total + weight - ledger.between(key, key)
  require every id: RunId { id == run.id or now.get(id) == was.get(id) }
  claim ledger.has_totals_after(key, weight, now)
}

// Whether the site's parts have the right totals, and only its key's weight lies between them.
spec fn has_weighed_sides<K: Key + Ordered + Copy + Owned>(
  ledger: Ledger<K>,
  site: Site<K>,
) -> Bool {
  site.old_weight == ledger.between(site.key, site.key)
    and (site.fit.has_entry or site.old_weight == 0)
    and (if site.earlier is some(part) {
      part.total == ledger.between(part.first, part.last)
        and ledger.up_to(part.last) == ledger.below(site.key)
    })
    and if site.later is some(part) {
      part.total == ledger.between(part.first, part.last)
        and ledger.below(part.first) == ledger.up_to(site.key)
    }
}

proof fn site_adds_up<K: Key + Ordered + Copy + Owned>(
  ledger: Ledger<K>,
  site: Site<K>,
  runs: RunIndex<K>,
) {
  require ledger.is_valid(),
    ledger.has_totals(runs),
    has_weighed_sides(ledger, site),
    site.describes(runs)
  claim site.adds_up(runs)

  ledger.sums_are_small()
}

proof fn regrouping_keeps_totals<K: Key + Ordered + Copy + Owned>(
  ledger: Ledger<K>,
  site: Site<K>,
  fit: Fit,
  was: RunIndex<K>,
  now: RunIndex<K>,
) {
  require ledger.has_totals(was),
    has_weighed_sides(ledger, site),
    site.describes(was),
    site.allows(fit)
  require site.is_regrouped(was, now, fit),
    site.is_retotaled(was, now, fit),
    fit.has_entry or site.weight == 0
  claim ledger.has_totals_after(site.key, site.weight, now)

  spec ids = site.ids_after(fit, was.next_id())
  prove every id, run in now.by_id { ids.has(id) or (was.has(run) and site.is_far_run(run)) }
  prove every id, run in now.by_id { ids.has(id) or not run.covers(site.key) }
}
