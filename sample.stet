// Keeps a random sample of a map's keys, to guess which of two ranges has fewer entries without
// counting either. A wrong guess only costs time.

import random
import sorted { SortedMap }

// About one key in this many is in the sample.
internal const keys_per_pick = 512

// Any seed will do, but a user's own choice of keys shouldn't follow the same numbers.
const seed = 0x72_756e_6d61_70

internal type Sample<K: Key + Ordered + Copy + Owned> { picks: SortedMap<K, ()>, rng: random.Rng }

internal fn Sample.new() -> Sample<K> { Sample { picks: SortedMap.new(), rng: random.new(seed) } }

// Considers a key that's about to be put among the entries. One that's already there has had its
// chance, or else the keys that are often replaced would fill the sample.
internal fn Sample.offer<K: Key + Ordered + Copy + Owned, V: Owned>(
  edit self,
  key: K,
  entries: SortedMap<K, V>,
) {
  if @rng.below(keys_per_pick) == 0 and not entries.has(key) { _ = @picks.put(key, ()) }
}

internal fn Sample.remove(edit self, key: K) { _ = @picks.remove(key) }

internal fn Sample.remove_all(edit self, keys: [K]) {
  for key in keys { @remove(key) }
}

internal fn Sample.count_between(self, first: K, last: K) -> Int {
  @picks.iter().at_least(first).at_most(last).count()
}
