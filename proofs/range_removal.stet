// Lemmas about the report of removing a range.

part of range_removal

internal proof fn joined_reports_are_in_order<K: Key + Ordered + Copy + Owned>(
  before: RunIndex<K>,
  earlier: [Change<K>],
  later: [Change<K>],
) {
  require are_in_order(before, earlier), are_in_order(before, later)
  require every a in earlier {
    every b in later { comes_before(before, a, b) }
  }

  claim are_in_order(before, earlier + later)
}

internal proof fn joined_reports_name_all<K: Key + Ordered + Copy + Owned>(
  earlier: [Change<K>],
  later: [Change<K>],
) {
  claim every id: RunId {
    if is_named(earlier, id) or is_named(later, id) { is_named(earlier + later, id) }
  }
}

internal proof fn RangeRemoval.shrinking_is_told(self, run: Run<K>, rest: Run<K>) {
  require @before.has(run),
    rest.id == run.id,
    rest.is_within(run.first, run.last),
    rest.size < run.size
  require @after.next_number == @before.next_number
  require every id: RunId {
    @after.get(id) == if id == run.id { rest } else { @before.get(id) }
  }

  claim @is_told_by([:shrunk(rest)])
}
