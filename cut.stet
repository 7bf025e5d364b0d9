// Works out what removing a range of keys does to the runs.

import ./changes { Change }
import ./run_index { Run, RunIndex }

// A range whose entries are about to be removed. `earlier` and `later` are the runs of the entries
// on either side of it, cut short so that they stop at those entries. If the range is inside a run,
// they're its two parts. If the cut `closes`, those two entries join.
internal data Cut<K> { first: K, last: K, earlier: Run<K>?, later: Run<K>?, closes: Bool }

// Handles any cut but one that closes inside a run. The changes are in order of key.
internal fn regroup<K: Key + Ordered + Copy + Owned>(
  edit runs: RunIndex<K>,
  cut: Cut<K>,
) -> List<Change<K>> {
  var report = List<Change<K>>()
  if cut.earlier is some(earlier) and cut.later is some(later) {
    if earlier.id == later.id { return [changes.split(edit runs, earlier, later)] }
    if cut.closes {
      end_runs(edit runs, cut, edit report)
      report.push(changes.merge(edit runs, earlier, later, 0, 0))
      return report
    }
  }

  trim(edit runs, cut.earlier, edit report)
  end_runs(edit runs, cut, edit report)
  trim(edit runs, cut.later, edit report)
  report
}

// Shrinks a run to this part of it, unless that's all of it.
fn trim<K: Key + Ordered + Copy + Owned>(
  edit runs: RunIndex<K>,
  part: Run<K>?,
  edit report: List<Change<K>>,
) {
  if part is some(run) and runs.get(run.id) != run { report.push(changes.shrink(edit runs, run)) }
}

// Ends the runs that lie wholly in the range.
fn end_runs<K: Key + Ordered + Copy + Owned>(
  edit runs: RunIndex<K>,
  cut: Cut<K>,
  edit report: List<Change<K>>,
) {
  while runs.first_within(cut.first, cut.last) is some(run) {
    report.push(changes.end(edit runs, run.id))
  }
}
