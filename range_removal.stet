// Says what the report of removing a range has to mean. It goes only by the entries and the runs
// before and after the edit. It's for proofs, and isn't compiled.

part proofs/range_removal

import sorted { Entry }
import ./changes { Change, wins }
import ./run_index { Run, RunId, RunIndex }
import ./sorted_entries { count_between }

internal spec data RangeRemoval<K: Key + Ordered + Copy + Owned> {
  first: K,
  last: K,
  before: RunIndex<K>,
  after: RunIndex<K>,
}

// Whether the report has just the changes that happened, in order, and no identity has come back.
internal spec fn RangeRemoval.is_told_by(self, report: [Change<K>]) -> Bool {
  opaque
  (every change in report { @made(change) })
    and (every id: RunId { @after.get(id) == @before.get(id) or is_named(report, id) })
    and are_in_order(@before, report)
    and @before.next_number <= @after.next_number
    and every id, _ in @after.by_id { @before.by_id.has(id) or id.number >= @before.next_number }
}

// Whether this change really happened. None is true of a run that's unchanged.
internal spec fn RangeRemoval.made(self, change: Change<K>) -> Bool {
  opaque
  match change {
    :ended(gone) =>
      @before.get(gone) is some(was) and was.is_within(@first, @last) and @after.get(gone) is none
    :shrunk(run) => @after.has(run)
      and @before.get(run.id) is some(was)
      and run.is_within(was.first, was.last)
      and run.size < was.size
    :split(kept, other) => @after.has(kept)
      and @after.has(other)
      and @before.get(other.id) is none
      and @before.get(kept.id) is some(whole)
      and kept.is_within(whole.first, whole.last)
      and other.is_within(whole.first, whole.last)
      and wins(kept.size - other.size, kept.first < other.first)
    // `merges_fairly` says which of the two keeps its identity.
    :merged(whole, gone) => @after.has(whole)
      and @after.get(gone) is none
      and @before.get(whole.id) is some(kept)
      and @before.get(gone) is some(other)
      and kept.is_within(whole.first, whole.last)
      and other.is_within(whole.first, whole.last)
      and not other.is_within(@first, @last)
    :born(_) | :extended(_) | :reweighed(_) => false
  }
}

// Whether, in a merge, the run that has more of the entries that are `left` kept its identity.
internal spec fn merges_fairly<K: Key + Ordered + Copy + Owned, V: Owned>(
  before: RunIndex<K>,
  left: [Entry<K, V>],
  report: [Change<K>],
) -> Bool {
  opaque
  every change in report {
    if change is :merged(whole, gone) {
      before.get(whole.id) is some(kept)
        and before.get(gone) is some(other)
        and wins(
          count_between(left, kept.first, kept.last) - count_between(left, other.first, other.last),
          kept.first < other.first,
        )
    }
  }
}

internal spec fn is_named<K>(report: [Change<K>], id: RunId) -> Bool {
  any change in report { change.names(id) }
}

// Whether the changes are in order of key, and no two name the same run.
internal spec fn are_in_order<K: Key + Ordered + Copy + Owned>(
  before: RunIndex<K>,
  report: [Change<K>],
) -> Bool {
  opaque
  every later in 0..report.size {
    every at in 0..later { comes_before(before, report[at], report[later]) }
  }
}

// A merge spans the runs that ended, and comes after them.
internal spec fn comes_before<K: Key + Ordered + Copy + Owned>(
  before: RunIndex<K>,
  a: Change<K>,
  b: Change<K>,
) -> Bool {
  opaque
  id = match a {
    :ended(gone) => gone
    :shrunk(run) => run.id
    else => return false
  }

  was = before.get(id) else return false
  not b.names(id) and match b {
    :ended(gone) => before.get(gone) is some(next) and was.last < next.first
    :shrunk(run) | :merged(run, _) => was.last < run.last
    else => false
  }
}
