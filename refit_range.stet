// Finds what removing a range of keys touches in the entries and the runs.

part of refit

// Updates the runs for a range that has entries, which are about to be removed.
internal fn for_range_removal<K: Key + Ordered + Copy + Owned, V: Owned>(
  edit runs: RunIndex<K>,
  contents: Contents<K, V>,
  first: K,
  last: K,
) -> List<Change<K>> {
  spec row = contents.row()
  spec edited = Row { ..row, entries: without_between(row.entries, first, last) }
  spec ledger = contents.ledger()
  spec is_ready = contents.has_runs(old runs)
    and contents.has_totals(old runs)
    and first <= last
    and row.start(first) < row.stop(last)
  claim if is_ready { has_bug never called }
  claim JoinTest.passes.calls.size <= 1
  claim before JoinTest<K, V>.passes(_, one, other) {
    if contents.entries.is_valid() {
      identical(row.entry_before(first), some(one))
        and identical(row.entry_after(last), some(other))
    }
  }

  claim if is_ready { runs.is_valid() and edited.has_runs(runs) }
  claim if is_ready { contents.scale.ledger(edited.entries).has_totals(runs) }
  claim if is_ready {
    RangeRemoval { first, last, before: old runs, after: runs }.is_told_by(result)
  }

  claim if is_ready { merges_fairly(old runs, edited.entries, result) }

  proof if is_ready {
    contents.entries.size_counts_entries()
    fresh_pass.range_removal_is_a_cut(row, edited, first, last)
    contents.scale.ledger_follows_range_removal(row.entries, first, last)
  }

  before = entry_before(contents.entries, first)
  after = entry_after(contents.entries, last)
  closes = before is some(a) and after is some(b) and contents.join_test.passes(a, b)
  proof if is_ready { prove closes == edited.is_joined(row.start(first)) }

  if closes and runs.around(first) is some(run) and run.first < first and last < run.last {
    proof if is_ready {
      run_has_its_total(ledger, runs, run)
      run_holds_the_range(row, runs, run, first, last)
    }

    rest = measure_without(run, contents, first, last)
    proof if is_ready { runs.part_has_room(rest) }
    change = changes.shrink(edit runs, rest)
    proof if is_ready {
      shrinking_keeps_runs(row, edited, first, last, run, rest, old runs, runs)
      shrinking_keeps_totals(
        ledger,
        contents.scale.ledger(edited.entries),
        first,
        last,
        run,
        rest,
        old runs,
        runs,
      )
      RangeRemoval { first, last, before: old runs, after: runs }.shrinking_is_told(run, rest)
    }

    return [change]
  }

  earlier = if before is some(entry) {
    some(part_before(runs, contents, entry.key, first))
  } else {
    none
  }

  later = if after is some(entry) {
    some(part_after(runs, contents, entry.key, last))
  } else {
    none
  }

  cut = Cut { first, last, earlier, later, closes }
  proof if is_ready {
    if cut.is_inside_a_run() and cut.earlier is some(head) and cut.later is some(tail) {
      cuts.run_spans_the_range(runs, head, tail, first, last)
    }

    cut_describes_runs(row, runs, cut)
    ledger.sums_are_small()
    prove cut.has_real_totals()
  }

  report = cuts.regroup(edit runs, cut)
  proof if is_ready {
    cutting_keeps_runs(row, edited, cut, old runs, runs)
    cutting_keeps_totals(ledger, contents.scale.ledger(edited.entries), cut, old runs, runs)
    cut_merges_fairly(row, edited, cut, old runs, report)
  }

  report
}
