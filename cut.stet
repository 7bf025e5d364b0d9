// Works out what a cut does to the runs. In this package, a cut is the removal of a range of keys.

part proofs/cut

import ./changes { Change }
import ./range_removal { RangeRemoval, are_in_order, comes_before, is_named }
import ./run_index { Run, RunId, RunIndex, has_bug, is_total }

// A range whose entries are about to be removed. `earlier` and `later` are the runs of the entries
// on either side of it, cut short so that they stop at those entries. If the range is inside a run,
// they're its two parts. If the cut `closes`, those two entries join.
internal data Cut<K> { first: K, last: K, earlier: Run<K>?, later: Run<K>?, closes: Bool }

// Handles any cut but one that closes inside a run. The changes are in order of key.
internal fn regroup<K: Key + Ordered + Copy + Owned>(
  edit runs: RunIndex<K>,
  cut: Cut<K>,
) -> List<Change<K>> {
  spec is_ready = cut.describes(old runs)
  claim if is_ready and cut.has_real_totals() { has_bug never called }
  claim if is_ready { cut.is_regrouped(old runs, runs) }
  claim if is_ready { cut.removal(old runs, runs).is_told_by(result) }
  claim if is_ready {
    every change in result { cut.has_right_keeper(change) }
  }

  if cut.earlier is some(earlier) and cut.later is some(later) {
    if earlier.id == later.id {
      proof if is_ready { prove runs.can_split(earlier, later) }
      split = changes.split(edit runs, earlier, later)
      proof if is_ready {
        cut.splitting_is_right(old runs, runs, earlier, later, split)
      }

      return [split]
    }

    if cut.closes { return unite(edit runs, cut, earlier, later) }
  }

  keep_apart(edit runs, cut)
}

// Merges the runs on either side of the range.
fn unite<K: Key + Ordered + Copy + Owned>(
  edit runs: RunIndex<K>,
  cut: Cut<K>,
  earlier: Run<K>,
  later: Run<K>,
) -> List<Change<K>> {
  spec is_ready =
    cut.describes(old runs) and cut.closes and cut.earlier == earlier and cut.later == later
  claim if is_ready and cut.has_real_totals() { has_bug never called }
  claim if is_ready { cut.is_regrouped(old runs, runs) }
  claim if is_ready { cut.removal(old runs, runs).is_told_by(result) }
  claim if is_ready {
    every change in result { cut.has_right_keeper(change) }
  }

  ended = end_runs(edit runs, cut.first, cut.last)
  proof if is_ready {
    cut.sides_are_parts(old runs)
    cut.sides_have_room(old runs, runs, earlier, later)
    prove earlier.id != later.id and runs.by_id.has(earlier.id) and runs.by_id.has(later.id)
  }

  merge = changes.merge(edit runs, earlier, later, 0, 0)
  proof if is_ready {
    prove cut.has_right_keeper(merge) and runs.next_number == (old runs).next_number
    prove merge is :merged(whole, _) and runs.has(whole) and cut.becomes(cut.earlier, whole)
    cut.sides_regroup_runs(old runs, runs)
    cut.merging_is_told(old runs, runs, ended, merge)
  }

  ended + [merge]
}

// Handles a range between two runs that stay apart, or at an end of the map.
fn keep_apart<K: Key + Ordered + Copy + Owned>(
  edit runs: RunIndex<K>,
  cut: Cut<K>,
) -> List<Change<K>> {
  spec is_ready = cut.describes(old runs) and not cut.closes and not cut.is_inside_a_run()
  claim if is_ready { has_bug never called }
  claim if is_ready { cut.is_regrouped(old runs, runs) }
  claim if is_ready { cut.removal(old runs, runs).is_told_by(result) }
  claim if is_ready {
    every change in result { cut.has_right_keeper(change) }
  }

  ended = end_runs(edit runs, cut.first, cut.last)
  proof if is_ready {
    cut.sides_are_parts(old runs)
    if cut.earlier is some(part) { runs.part_has_room(part) }
  }

  leading = trim(edit runs, cut.earlier)
  proof if is_ready and cut.later is some(part) { runs.part_has_room(part) }
  trailing = trim(edit runs, cut.later)
  proof if is_ready {
    cut.trimming_is_told(old runs, runs, leading, ended, trailing)
    cut.sides_regroup_runs(old runs, runs)
  }

  leading + ended + trailing
}

// Shrinks a run to this part of it, unless that's all of it.
fn trim<K: Key + Ordered + Copy + Owned>(edit runs: RunIndex<K>, part: Run<K>?) -> List<Change<K>> {
  spec is_ready = (old runs).is_valid() and if part is some(run) { (old runs).can_update(run) }
  claim if is_ready { has_bug never called }
  claim if is_ready {
    runs.is_valid() and runs.next_number == (old runs).next_number and every id: RunId {
      runs.get(id) == if part?.id == id { part } else { (old runs).get(id) }
    }
  }

  claim if is_ready { tells_of_trim(old runs, part, result) }

  if part is some(run) and runs.get(run.id) != run { [changes.shrink(edit runs, run)] } else { [] }
}

// Ends the runs that lie wholly between two keys.
fn end_runs<K: Key + Ordered + Copy + Owned>(
  edit runs: RunIndex<K>,
  first: K,
  last: K,
) -> List<Change<K>> {
  spec is_ready = (old runs).is_valid()
  claim if is_ready { has_bug never called }
  claim if is_ready { ends_inner_runs(old runs, first, last, result) }
  claim if is_ready {
    runs.is_valid()
      and runs.next_number == (old runs).next_number
      and every id: RunId { runs.get(id) == outer_run(old runs, id, first, last) }
  }

  var report = List<Change<K>>()
  while runs.first_within(first, last) is some(run) {
    decreases runs.by_id.size
    invariant if is_ready { has_ended(old runs, runs, first, last, report) }
    invariant if is_ready {
      every change in report {
        every id, _ in runs.by_id {
          if is_inner(old runs, id, first, last) { comes_before(old runs, change, :ended(id)) }
        }
      }
    }

    proof if is_ready {
      first_inner_run_comes_first(old runs, runs, first, last, run)
    }

    ending = changes.end(edit runs, run.id)
    proof if is_ready {
      range_removal.joined_reports_are_in_order(old runs, report, [ending])
      range_removal.joined_reports_name_all(report, [ending])
    }

    report.push(ending)
  }

  proof if is_ready {
    prove every id, _ in runs.by_id { not is_inner(old runs, id, first, last) } by {
      unfold is_inner(old runs, id, first, last)
    }
  }

  report
}

// The rest is only for proofs.

// Whether the run with this identity lies wholly between two keys.
spec fn is_inner<K: Key + Ordered + Copy + Owned>(
  runs: RunIndex<K>,
  id: RunId,
  first: K,
  last: K,
) -> Bool {
  opaque
  runs.get(id) is some(run) and run.is_within(first, last)
}

// The run with this identity, unless it's an inner one.
spec fn outer_run<K: Key + Ordered + Copy + Owned>(
  runs: RunIndex<K>,
  id: RunId,
  first: K,
  last: K,
) -> Run<K>? {
  if is_inner(runs, id, first, last) { none } else { runs.get(id) }
}

// Whether some of the runs between the keys have ended as the report says, and nothing else
// changed.
spec fn has_ended<K: Key + Ordered + Copy + Owned>(
  before: RunIndex<K>,
  after: RunIndex<K>,
  first: K,
  last: K,
  report: [Change<K>],
) -> Bool {
  after.is_valid()
    and after.next_number == before.next_number
    and (every change in report {
      change is :ended(gone) and is_inner(before, gone, first, last)
    })
    and (every id: RunId {
      after.get(id) == before.get(id)
        or (after.get(id) is none and is_inner(before, id, first, last) and is_named(report, id))
    })
    and are_in_order(before, report)
}

// Whether the report ends each of the runs between the keys, in order, and has nothing else.
spec fn ends_inner_runs<K: Key + Ordered + Copy + Owned>(
  runs: RunIndex<K>,
  first: K,
  last: K,
  report: [Change<K>],
) -> Bool {
  opaque
  (every change in report { change is :ended(gone) and is_inner(runs, gone, first, last) })
    and (every id: RunId {
      if is_inner(runs, id, first, last) { is_named(report, id) }
    })
    and are_in_order(runs, report)
}

spec fn tells_of_trim<K: Key + Ordered + Copy + Owned>(
  before: RunIndex<K>,
  part: Run<K>?,
  report: [Change<K>],
) -> Bool {
  if part is some(run) and not before.has(run) {
    report == [:shrunk(run)]
  } else {
    report.is_empty()
  }
}

internal spec fn Cut.removal<K: Key + Ordered + Copy + Owned>(
  self,
  before: RunIndex<K>,
  after: RunIndex<K>,
) -> RangeRemoval<K> {
  RangeRemoval { first: @first, last: @last, before, after }
}

internal spec fn Cut.is_inside_a_run<K: Ordered>(self) -> Bool {
  @earlier is some(earlier) and @later?.id == earlier.id
}

internal spec fn Cut.has_real_totals<K: Ordered>(self) -> Bool {
  is_total(@earlier?.total else 0) and is_total(@later?.total else 0)
}

// Whether `run` lies beyond the runs of the range's neighbors.
internal spec fn Cut.is_far_run<K: Ordered>(self, run: Run<K>) -> Bool {
  opaque
  (@earlier is some(part) and run.last < part.first)
    or (@later is some(part) and part.last < run.first)
}

// Whether the cut is true of these runs, and is one that `regroup` handles.
internal spec fn Cut.describes<K: Key + Ordered + Copy + Owned>(self, runs: RunIndex<K>) -> Bool {
  runs.is_valid()
    and @first <= @last
    and (if @closes {
      @earlier is not none and @later is not none and not @is_inside_a_run()
    })
    and (if @earlier is some(part) {
      part.has_real_size()
        and is_head(runs, part, @first)
        and (runs.by_id[part.id].last <= @last or @is_inside_a_run())
    })
    and (if @later is some(part) {
      part.has_real_size()
        and is_tail(runs, part, @last)
        and (@first <= runs.by_id[part.id].first or @is_inside_a_run())
    })
    and every id, run in runs.by_id {
      @earlier?.id == id or @later?.id == id or run.is_within(@first, @last) or @is_far_run(run)
    }
}

// Whether `part` is one of these runs, or its beginning if that run reaches the key.
internal spec fn is_head<K: Key + Ordered + Copy + Owned>(
  runs: RunIndex<K>,
  part: Run<K>,
  key: K,
) -> Bool {
  part.first <= part.last < key
    and runs.get(part.id) is some(run)
    and run.first == part.first
    and (run == part or (key <= run.last and part.size < run.size))
}

// Whether `part` is one of these runs, or its end if that run reaches back to the key.
internal spec fn is_tail<K: Key + Ordered + Copy + Owned>(
  runs: RunIndex<K>,
  part: Run<K>,
  key: K,
) -> Bool {
  key < part.first <= part.last
    and runs.get(part.id) is some(run)
    and run.last == part.last
    and (run == part or (run.first <= key and part.size < run.size))
}

// Whether `run` is what this part of the cut becomes, whatever its identity is.
internal spec fn Cut.becomes<K: Ordered>(self, part: Run<K>?, run: Run<K>) -> Bool {
  if not @closes {
    return part is some(side) and run == Run { ..side, id: run.id }
  }

  @earlier is some(earlier)
    and @later is some(later)
    and run.first == earlier.first
    and run.last == later.last
    and run.size == earlier.size + later.size
    and run.total == earlier.total + later.total
}

// Whether `after` has the far runs of `before`, what the cut's parts become, and no other run.
internal spec fn Cut.is_regrouped<K: Key + Ordered + Copy + Owned>(
  self,
  before: RunIndex<K>,
  after: RunIndex<K>,
) -> Bool {
  after.is_valid()
    and (every _, run in before.by_id {
      if @is_far_run(run) { after.has(run) }
    })
    and (every _, run in after.by_id {
      (@is_far_run(run) and before.has(run)) or @becomes(@earlier, run) or @becomes(@later, run)
    })
    and (@earlier is none or any _, run in after.by_id { @becomes(@earlier, run) })
    and (@later is none or any _, run in after.by_id { @becomes(@later, run) })
}

// Whether, if this is a merge, it's of the cut's parts and the right one won.
internal spec fn Cut.has_right_keeper<K: Ordered>(self, change: Change<K>) -> Bool {
  if change is :merged(whole, gone) {
    @closes
      and @earlier is some(earlier)
      and @later is some(later)
      and (whole.id, gone)
        == if later.size > earlier.size { (later.id, earlier.id) } else { (earlier.id, later.id) }
  }
}
