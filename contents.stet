// Holds what a map's runs are worked out from, so that the code that updates them can be given it
// as one value.

import sorted { SortedMap }
import ./fresh_pass { Row, row_of }
import ./join_test { JoinTest }
import ./ledger { Ledger }
import ./run_index { RunIndex }
import ./sample { Sample }
import ./scale { Scale }
import ./weights { Weights, are_weights_kept }

internal data Contents<K: Key + Ordered + Copy + Owned, V: Owned> {
  join_test: JoinTest<K, V>,
  scale: Scale<K, V>,
  entries: SortedMap<K, V>,
  weights: Weights<K>?,  // This is none if the map has no weights, so that each entry weighs 1.
  sample: Sample<K>,
}

internal spec fn Contents.row(self) -> Row<K, V> { row_of(@entries, @join_test) }

internal spec fn Contents.ledger(self) -> Ledger<K> { @scale.ledger(@entries.entries()) }

// Whether these are the runs of a fresh pass over the entries.
internal spec fn Contents.has_runs(self, runs: RunIndex<K>) -> Bool {
  @entries.is_valid() and @row().is_ordered() and runs.is_valid() and @row().has_runs(runs)
}

// Whether the ledger has the weights of the entries, and the kept weights agree with it.
internal spec fn Contents.is_weighed(self) -> Bool {
  @ledger().is_valid()
    and @ledger().has_keys_of(@entries.entries())
    and are_weights_kept(@ledger(), @weights)
}

// Whether each run also has the total of its entries' weights.
internal spec fn Contents.has_totals(self, runs: RunIndex<K>) -> Bool {
  @is_weighed() and @ledger().has_totals(runs)
}
