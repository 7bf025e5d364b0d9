// Lemmas about a cut. Comparing keys that have several parts is slow to reason about, so the first
// few do that, and the rest go mostly by identities.

part of cut

// The first inner run that's left comes before the others.
proof fn first_inner_run_comes_first<K: Key + Ordered + Copy + Owned>(
  before: RunIndex<K>,
  now: RunIndex<K>,
  first: K,
  last: K,
  run: Run<K>,
) {
  require now.is_valid(), now.has(run), run.is_within(first, last)
  require every id: RunId { now.get(id) is none or now.get(id) == before.get(id) }
  require every _, other in now.by_id {
    if other.is_within(first, last) { run.first <= other.first }
  }

  claim is_inner(before, run.id, first, last)
  claim every id, other in now.by_id {
    if id != run.id and is_inner(before, id, first, last) {
      comes_before(before, :ended(run.id), :ended(id))
    }
  } by {
    prove before.get(id) == other and before.get(run.id) == run
    prove other.is_within(first, last)
    now.runs_lie_apart(run, other)
    prove run.last < other.first
  }
}

internal proof fn run_spans_the_range<K: Key + Ordered + Copy + Owned>(
  runs: RunIndex<K>,
  head: Run<K>,
  tail: Run<K>,
  first: K,
  last: K,
) {
  require is_head(runs, head, first), is_tail(runs, tail, last), head.id == tail.id, first <= last
  claim runs.get(head.id) is some(run)
    and run.covers(first)
    and run.first < first
    and last < run.last
}

proof fn Cut.sides_are_parts<K: Key + Ordered + Copy + Owned>(self, runs: RunIndex<K>) {
  require @describes(runs)
  claim if @earlier is some(part) {
    runs.has_part(part) and not is_inner(runs, part.id, @first, @last)
  }

  claim if @later is some(part) {
    runs.has_part(part) and not is_inner(runs, part.id, @first, @last)
  }
}

proof fn Cut.other_runs_are_far<K: Key + Ordered + Copy + Owned>(self, runs: RunIndex<K>) {
  require @describes(runs)
  claim every id, run in runs.by_id {
    @is_far_run(run)
      != (@earlier?.id == id or @later?.id == id or is_inner(runs, id, @first, @last))
  } by {
    prove run.first <= run.last
    unfold @is_far_run(run)
    unfold is_inner(runs, id, @first, @last)
  }
}

proof fn Cut.only_the_split_run_is_near<K: Key + Ordered + Copy + Owned>(
  self,
  runs: RunIndex<K>,
  split_id: RunId,
) {
  require @describes(runs), @earlier?.id == split_id, @later?.id == split_id
  claim every id, run in runs.by_id { @is_far_run(run) == (id != split_id) } by {
    runs.runs_lie_apart(runs.by_id[split_id], run)
    unfold @is_far_run(run)
  }
}

proof fn Cut.inner_run_is_between<K: Key + Ordered + Copy + Owned>(
  self,
  runs: RunIndex<K>,
  id: RunId,
) {
  require @describes(runs), is_inner(runs, id, @first, @last)
  claim if @earlier is some(part) { comes_before(runs, :shrunk(part), :ended(id)) }
  claim if @later is some(part) { runs.get(id) is some(run) and run.last < part.last }

  unfold is_inner(runs, id, @first, @last)
  @sides_are_parts(runs)
  if @earlier is some(part) { runs.runs_lie_apart(runs.by_id[part.id], runs.by_id[id]) }
}

proof fn Cut.sides_are_in_order<K: Key + Ordered + Copy + Owned>(self, runs: RunIndex<K>) {
  require @describes(runs), not @is_inside_a_run()
  claim if @earlier is some(earlier) and @later is some(later) {
    comes_before(runs, :shrunk(earlier), :shrunk(later))
      and runs.by_id[earlier.id].is_within(earlier.first, later.last)
      and runs.by_id[later.id].is_within(earlier.first, later.last)
  }
}

proof fn Cut.sides_have_room<K: Key + Ordered + Copy + Owned>(
  self,
  before: RunIndex<K>,
  now: RunIndex<K>,
  earlier: Run<K>,
  later: Run<K>,
) {
  require @describes(before), @earlier == earlier, @later == later
  require every id: RunId { now.get(id) == outer_run(before, id, @first, @last) }
  claim now.has_nothing_between(earlier, later)

  @other_runs_are_far(before)
  prove earlier.first <= later.last
  prove every id, run in now.by_id { id == earlier.id or id == later.id or @is_far_run(run) }
}

// Whether the inner runs are gone, and only the sides' runs have changed otherwise.
spec fn Cut.spares_other_runs<K: Key + Ordered + Copy + Owned>(
  self,
  before: RunIndex<K>,
  after: RunIndex<K>,
) -> Bool {
  after.next_number == before.next_number and every id: RunId {
    @earlier?.id == id or @later?.id == id or after.get(id) == outer_run(before, id, @first, @last)
  }
}

proof fn Cut.sides_regroup_runs<K: Key + Ordered + Copy + Owned>(
  self,
  before: RunIndex<K>,
  after: RunIndex<K>,
) {
  require @describes(before), after.is_valid(), @spares_other_runs(before, after)
  require every id, run in after.by_id {
    if @earlier?.id == id or @later?.id == id { @becomes(@earlier, run) or @becomes(@later, run) }
  }

  require @earlier is none or any _, run in after.by_id { @becomes(@earlier, run) }
  require @later is none or any _, run in after.by_id { @becomes(@later, run) }
  claim @is_regrouped(before, after)

  @other_runs_are_far(before)
}

proof fn Cut.splitting_is_right<K: Key + Ordered + Copy + Owned>(
  self,
  before: RunIndex<K>,
  after: RunIndex<K>,
  earlier: Run<K>,
  later: Run<K>,
  split: Change<K>,
) {
  spec new_id = before.next_id()
  spec told = @removal(before, after)

  require @describes(before), @earlier == earlier, @later == later, earlier.id == later.id
  require after.is_valid(), after.next_number == before.next_number + 1
  require split == changes.split_of(earlier, later, new_id)
  require every id: RunId { after.get(id) == split.replay(id, before.get(id)) }

  claim @is_regrouped(before, after) and told.is_told_by([split])

  prove before.get(new_id) is none
  @only_the_split_run_is_near(before, earlier.id)
  prove split is :split(kept, other) and after.has(kept) and after.has(other)
  prove told.made(split) by {
    prove earlier.first < later.first and earlier.last < later.last
    unfold told.made(split)
  }

  prove are_in_order(before, [split])
  unfold told.is_told_by([split])
}

proof fn Cut.merging_is_told<K: Key + Ordered + Copy + Owned>(
  self,
  before: RunIndex<K>,
  after: RunIndex<K>,
  ended: [Change<K>],
  merge: Change<K>,
) {
  spec report = ended + [merge]
  spec told = @removal(before, after)

  require @describes(before), @spares_other_runs(before, after)
  require ends_inner_runs(before, @first, @last, ended), @has_right_keeper(merge)
  require merge is :merged(whole, gone)
    and @becomes(@earlier, whole)
    and after.has(whole)
    and after.get(gone) is none

  claim told.is_told_by(report)
  claim every change in report { @has_right_keeper(change) }

  unfold ends_inner_runs(before, @first, @last, ended)
  @sides_are_parts(before)
  @endings_are_made(before, after, ended)
  prove told.made(merge) by { @sides_are_in_order(before) }
  prove every change in ended { comes_before(before, change, merge) } by {
    if change is :ended(id) { @inner_run_is_between(before, id) }
  }

  range_removal.joined_reports_are_in_order(before, ended, [merge])
  range_removal.joined_reports_name_all(ended, [merge])
  unfold told.is_told_by(report)
}

proof fn Cut.trimming_is_told<K: Key + Ordered + Copy + Owned>(
  self,
  before: RunIndex<K>,
  after: RunIndex<K>,
  leading: [Change<K>],
  ended: [Change<K>],
  trailing: [Change<K>],
) {
  spec report = leading + ended + trailing
  spec told = @removal(before, after)

  require @describes(before), not @is_inside_a_run(), @spares_other_runs(before, after)
  require ends_inner_runs(before, @first, @last, ended)
  require tells_of_trim(before, @earlier, leading), tells_of_trim(before, @later, trailing)
  require if @earlier is some(part) { after.has(part) }
  require if @later is some(part) { after.has(part) }

  claim told.is_told_by(report)
  claim every change in report { @has_right_keeper(change) }

  unfold ends_inner_runs(before, @first, @last, ended)
  @sides_are_parts(before)
  @endings_are_made(before, after, ended)
  prove every change in leading { told.made(change) }
  prove every change in trailing { told.made(change) }
  @trimming_is_in_order(before, leading, ended, trailing)
  range_removal.joined_reports_name_all(leading, ended)
  range_removal.joined_reports_name_all(leading + ended, trailing)
  unfold told.is_told_by(report)
}

proof fn Cut.trimming_is_in_order<K: Key + Ordered + Copy + Owned>(
  self,
  before: RunIndex<K>,
  leading: [Change<K>],
  ended: [Change<K>],
  trailing: [Change<K>],
) {
  require @describes(before), not @is_inside_a_run(), ends_inner_runs(before, @first, @last, ended)
  require tells_of_trim(before, @earlier, leading), tells_of_trim(before, @later, trailing)
  claim are_in_order(before, leading + ended + trailing)

  unfold ends_inner_runs(before, @first, @last, ended)
  @sides_are_parts(before)
  @sides_are_in_order(before)
  prove every change in ended {
    (every earlier in leading { comes_before(before, earlier, change) })
      and every later in trailing { comes_before(before, change, later) }
  } by {
    if change is :ended(id) { @inner_run_is_between(before, id) }
  }

  range_removal.joined_reports_are_in_order(before, leading, ended)
  range_removal.joined_reports_are_in_order(before, leading + ended, trailing)
}

proof fn Cut.endings_are_made<K: Key + Ordered + Copy + Owned>(
  self,
  before: RunIndex<K>,
  after: RunIndex<K>,
  ended: [Change<K>],
) {
  require @describes(before), @spares_other_runs(before, after)
  require ends_inner_runs(before, @first, @last, ended)
  claim every change in ended { @removal(before, after).made(change) }

  @sides_are_parts(before)
}
