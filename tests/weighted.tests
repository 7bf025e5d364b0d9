// Builds maps in which two entries join when their keys are consecutive, and an entry's weight is
// its value.

import ./numbers { Numbers, is_next, value_of }

pub fn map_of(pairs: [(Int, Int)]) -> Numbers {
  var map = Numbers.new(is_next, value_of)
  for (key, value) in pairs { _ = map.put(key, value) }
  map
}

// Its runs are 1-2, 4-4 and 6-8.
pub fn three_runs() -> Numbers { map_of([(1, 5), (2, 7), (4, 20), (6, 1), (7, 1), (8, 1)]) }
