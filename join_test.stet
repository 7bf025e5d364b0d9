// Holds the user's test. The function is private to this module, so that `passes` is the only way
// to call it, and a claim that counts the calls of `passes` has counted them all.

import sorted { Entry }

internal type JoinTest<K, V> { joins: fn(Entry<K, V>, Entry<K, V>) -> Bool }

internal fn JoinTest.new(take joins: fn(Entry<K, V>, Entry<K, V>) -> Bool) -> JoinTest<K, V> {
  claim identical(result.function(), old joins)

  JoinTest { joins }
}

internal fn JoinTest.passes(self, earlier: Entry<K, V>, later: Entry<K, V>) -> Bool {
  claim result == @joins(earlier, later)

  @joins(earlier, later)
}

internal spec fn JoinTest.function(self) -> fn(Entry<K, V>, Entry<K, V>) -> Bool { @joins }
