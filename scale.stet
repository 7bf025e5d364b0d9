// Holds the user's function for weights, if they gave one. The function is private to this module,
// so a claim that counts the calls of `weigh` has counted them all.

import sorted { Entry }

internal type Scale<K, V> { weight_of: (fn(Entry<K, V>) -> Int)? }

internal fn Scale.new(take weight_of: (fn(Entry<K, V>) -> Int)?) -> Scale<K, V> {
  Scale { weight_of }
}

internal fn Scale.weigh(self, entry: Entry<K, V>) -> Int {
  if @weight_of is some(weight_of) { weight_of(entry) } else { 1 }
}
