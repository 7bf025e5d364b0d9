// Holds the user's function for weights, if they gave one. The function is private to this module,
// so a claim that counts the calls of `weigh` has counted them all.

part proofs/scale

import sorted { Entry }
import ./ledger { Ledger }
import ./sorted_entries { without_between }

internal type Scale<K, V> { weight_of: (fn(Entry<K, V>) -> Int)? }

internal fn Scale.new(take weight_of: (fn(Entry<K, V>) -> Int)?) -> Scale<K, V> {
  claim identical(result.function(), old weight_of)

  Scale { weight_of }
}

internal fn Scale.weigh(self, entry: Entry<K, V>) -> Int {
  claim result == @weight(entry)

  if @weight_of is some(weight_of) { weight_of(entry) } else { 1 }
}

internal spec fn Scale.function(self) -> (fn(Entry<K, V>) -> Int)? { @weight_of }

// What the entry weighs, for claims. It's rebuilt because the prover otherwise can't tell that
// equal entries weigh the same when the values are `()`.
internal spec fn Scale.weight(self, entry: Entry<K, V>) -> Int {
  opaque

  claim Int.min_value() <= result <= Int.max_value()

  if @weight_of is some(weight_of) {
    weight_of(Entry { key: entry.key, value: entry.value })
  } else {
    1
  }
}

internal spec fn Scale.ledger<K: Key + Ordered + Copy + Owned, V: Owned>(
  self,
  entries: [Entry<K, V>],
) -> Ledger<K> {
  opaque
  Ledger { entries: entries.map(entry => Entry<K, Int> { key: entry.key, value: @weight(entry) }) }
}
