// The lemmas that show that removing a range leaves the runs of a fresh pass, with their totals.

part of refit

proof fn run_holds_the_range<K: Key + Ordered + Copy + Owned, V: Owned>(
  row: Row<K, V>,
  runs: RunIndex<K>,
  run: Run<K>,
  first: K,
  last: K,
) {
  require row.is_ordered(), row.has_runs(runs), runs.has(run), run.first < first, last < run.last

  spec start = index_of(row.entries, run.first)
  claim row.is_run(run) and start < row.start(first) and row.stop(last) < start + run.size

  fresh_pass.key_divides_row(row, first)
  fresh_pass.key_divides_row(row, last)
}

// Whether `now` is `was` with one run replaced by `rest`, which has the same ends.
spec fn is_replaced<K: Key + Ordered + Copy + Owned>(
  run: Run<K>,
  rest: Run<K>,
  was: RunIndex<K>,
  now: RunIndex<K>,
) -> Bool {
  was.is_valid()
    and was.has(run)
    and rest.id == run.id
    and rest.first == run.first
    and rest.last == run.last
    and every id: RunId {
      now.get(id) == if id == run.id { rest } else { was.get(id) }
    }
}

proof fn shrinking_keeps_runs<K: Key + Ordered + Copy + Owned, V: Owned>(
  row: Row<K, V>,
  edited: Row<K, V>,
  first: K,
  last: K,
  run: Run<K>,
  rest: Run<K>,
  was: RunIndex<K>,
  now: RunIndex<K>,
) {
  require edited.is_cut_of(row, first, last), edited.is_joined(row.start(first)), row.has_runs(was)
  require is_replaced(run, rest, was, now), run.first < first, last < run.last
  require rest.size == run.size + edited.entries.size - row.entries.size
  claim edited.has_runs(now)

  run_holds_the_range(row, was, run, first, last)
  prove edited.is_run(rest) by {
    fresh_pass.joins_outside_a_cut_stay(row, edited, first, last)
    fresh_pass.keys_follow_positions(edited)
    prove edited.is_stretch(rest, index_of(row.entries, run.first))
  }

  prove every id, other in now.by_id { edited.is_run(other) } by {
    if id != run.id {
      was.runs_lie_apart(run, other)
      prove was.has(other)
        and row.is_run(other)
        and (other.last < run.first or run.last < other.first)
      fresh_pass.keys_follow_positions(row)
      fresh_pass.run_far_from_a_cut_stays(row, edited, first, last, other)
    }
  }

  prove every at in 0..edited.entries.size { is_covered(now, edited.entries[at].key) } by {
    prove is_covered(was, edited.entries[at].key)
    prove every id, other in was.by_id {
      now.get(id) is some(kept) and kept.first == other.first and kept.last == other.last
    }
  }
}

proof fn shrinking_keeps_totals<K: Key + Ordered + Copy + Owned>(
  ledger: Ledger<K>,
  edited: Ledger<K>,
  first: K,
  last: K,
  run: Run<K>,
  rest: Run<K>,
  was: RunIndex<K>,
  now: RunIndex<K>,
) {
  require edited.is_cut_of(ledger, first, last), ledger.has_totals(was)
  require is_replaced(run, rest, was, now), run.first < first <= last < run.last
  require rest.total == run.total - ledger.between(first, last)
  claim edited.has_totals(now)

  unfold ledger.has_totals(was)
  prove every id, other in now.by_id { other.total == edited.between(other.first, other.last) } by {
    if id != run.id {
      was.runs_lie_apart(run, other)
      prove other.first <= other.last and (other.last < first or last < other.first)
    }

    edited.cut_changes_total(ledger, first, last, other.first, other.last)
  }
}

// Whether the cut's parts are the row's longest stretches on either side of its range.
spec fn has_cut_sides<K: Key + Ordered + Copy + Owned, V: Owned>(
  row: Row<K, V>,
  cut: Cut<K>,
) -> Bool {
  (if cut.earlier is some(part) {
    is_earlier_part(row, cut.first, part)
  } else {
    row.start(cut.first) == 0
  })
    and if cut.later is some(part) {
      is_later_part(row, cut.last, part)
    } else {
      row.stop(cut.last) == row.entries.size
    }
}

// A run has one of the range's neighbors, or else lies within the range or far from it.
proof fn run_lies_by_the_cut<K: Key + Ordered + Copy + Owned, V: Owned>(
  row: Row<K, V>,
  cut: Cut<K>,
  run: Run<K>,
) {
  require row.is_ordered(),
    has_cut_sides(row, cut),
    row.is_run(run),
    row.start(cut.first) < row.stop(cut.last)

  spec start = index_of(row.entries, run.first)
  spec stop = start + run.size
  claim cut.is_far_run(run) == (stop < row.start(cut.first) or row.stop(cut.last) < start)
  claim if run.first < cut.first and not cut.is_far_run(run) {
    cut.earlier is some(part) and run.covers(part.last)
  }

  claim if cut.last < run.last and not cut.is_far_run(run) {
    cut.later is some(part) and run.covers(part.first)
  }

  fresh_pass.keys_follow_positions(row)
  fresh_pass.key_divides_row(row, cut.first)
  fresh_pass.key_divides_row(row, cut.last)
}

proof fn cut_describes_runs<K: Key + Ordered + Copy + Owned, V: Owned>(
  row: Row<K, V>,
  runs: RunIndex<K>,
  cut: Cut<K>,
) {
  require row.is_ordered(),
    row.entries.size <= Size.max_items(),
    row.has_runs(runs),
    runs.is_valid()
  require has_cut_sides(row, cut), cut.first <= cut.last, row.start(cut.first) < row.stop(cut.last)
  require if cut.earlier is some(part) { cuts.is_head(runs, part, cut.first) }
  require if cut.later is some(part) { cuts.is_tail(runs, part, cut.last) }
  require if cut.closes {
    cut.earlier is not none and cut.later is not none and not cut.is_inside_a_run()
  }

  claim cut.describes(runs)

  prove every id, run in runs.by_id {
    cut.is_far_run(run)
      or ((cut.first <= run.first or cut.earlier?.id == id)
        and (run.last <= cut.last or cut.later?.id == id))
  } by {
    run_lies_by_the_cut(row, cut, run)
  }
}

proof fn cut_sides_stay<K: Key + Ordered + Copy + Owned, V: Owned>(
  row: Row<K, V>,
  edited: Row<K, V>,
  cut: Cut<K>,
) {
  require edited.is_cut_of(row, cut.first, cut.last), has_cut_sides(row, cut)
  claim has_cut_sides(edited, cut)
}

proof fn side_becomes_a_run<K: Key + Ordered + Copy + Owned, V: Owned>(
  edited: Row<K, V>,
  cut: Cut<K>,
  run: Run<K>,
) {
  require edited.is_ordered(),
    has_cut_sides(edited, cut),
    edited.start(cut.first) == edited.stop(cut.last)
  require cut.closes == edited.is_joined(edited.start(cut.first))
  require cut.becomes(cut.earlier, run) or cut.becomes(cut.later, run)
  claim edited.is_run(run)
}

proof fn cutting_keeps_runs<K: Key + Ordered + Copy + Owned, V: Owned>(
  row: Row<K, V>,
  edited: Row<K, V>,
  cut: Cut<K>,
  was: RunIndex<K>,
  now: RunIndex<K>,
) {
  require edited.is_cut_of(row, cut.first, cut.last), row.has_runs(was), has_cut_sides(row, cut)
  require cut.closes == edited.is_joined(row.start(cut.first))
  require cut.describes(was), cut.is_regrouped(was, now)
  claim edited.has_runs(now)

  cut_sides_stay(row, edited, cut)
  prove every _, run in now.by_id { edited.is_run(run) } by {
    if cut.becomes(cut.earlier, run) or cut.becomes(cut.later, run) {
      side_becomes_a_run(edited, cut, run)
    } else {
      run_lies_by_the_cut(row, cut, run)
      fresh_pass.run_far_from_a_cut_stays(row, edited, cut.first, cut.last, run)
    }
  }

  prove every at in 0..edited.entries.size { is_covered(now, edited.entries[at].key) } by {
    spec key = edited.entries[at].key
    prove is_covered(was, key)
    entry_lies_beside_the_cut(edited, cut, at)
  }
}

spec fn is_beside<K: Ordered>(cut: Cut<K>, key: K) -> Bool {
  (cut.earlier is some(part) and key <= part.last)
    or (cut.later is some(part) and part.first <= key)
}

proof fn entry_lies_beside_the_cut<K: Key + Ordered + Copy + Owned, V: Owned>(
  edited: Row<K, V>,
  cut: Cut<K>,
  at: Int,
) {
  require edited.is_ordered(),
    has_cut_sides(edited, cut),
    edited.start(cut.first) == edited.stop(cut.last)
  require 0 <= at < edited.entries.size
  claim is_beside(cut, edited.entries[at].key)
}

proof fn cutting_keeps_totals<K: Key + Ordered + Copy + Owned>(
  ledger: Ledger<K>,
  edited: Ledger<K>,
  cut: Cut<K>,
  was: RunIndex<K>,
  now: RunIndex<K>,
) {
  require edited.is_cut_of(ledger, cut.first, cut.last), ledger.has_totals(was)
  require cut.describes(was), cut.is_regrouped(was, now)
  require if cut.earlier is some(part) {
    part.total == ledger.between(part.first, part.last)
      and ledger.up_to(part.last) == ledger.below(cut.first)
  }

  require if cut.later is some(part) {
    part.total == ledger.between(part.first, part.last)
      and ledger.below(part.first) == ledger.up_to(cut.last)
  }

  claim edited.has_totals(now)

  unfold ledger.has_totals(was)
  prove every _, run in now.by_id { run.total == edited.between(run.first, run.last) } by {
    if cut.is_far_run(run) and was.has(run) {
      prove run.first <= run.last and (run.last < cut.first or cut.last < run.first)
    }

    edited.cut_changes_total(ledger, cut.first, cut.last, run.first, run.last)
  }
}

// The cut's parts are what their runs have left.
proof fn cut_merges_fairly<K: Key + Ordered + Copy + Owned, V: Owned>(
  row: Row<K, V>,
  edited: Row<K, V>,
  cut: Cut<K>,
  was: RunIndex<K>,
  report: [Change<K>],
) {
  require edited.is_cut_of(row, cut.first, cut.last), has_cut_sides(row, cut), cut.describes(was)
  require every change in report { cut.has_right_keeper(change) }
  claim merges_fairly(was, edited.entries, report)

  cut_sides_stay(row, edited, cut)
  if cut.closes and cut.earlier is some(part) and was.get(part.id) is some(run) {
    prove sorted_entries.count_between(edited.entries, run.first, run.last) == part.size by {
      sorted_entries.position_of_entry(
        edited.entries,
        edited.start(cut.first) - part.size,
        part.first,
      )
      fresh_pass.key_divides_row(edited, run.last)
      sorted_entries.count_goes_by_position(edited.entries, run.first, run.last)
    }
  }

  if cut.closes and cut.later is some(part) and was.get(part.id) is some(run) {
    prove sorted_entries.count_between(edited.entries, run.first, run.last) == part.size by {
      sorted_entries.position_of_entry(
        edited.entries,
        edited.stop(cut.last) + part.size - 1,
        part.last,
      )
      fresh_pass.key_divides_row(edited, run.first)
    }
  }
}
