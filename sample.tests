test "the sample follows the keys that are in the map, however often they're put" {
  var sample = Sample<Int>.new(), entries = SortedMap<Int, ()>.new()
  half = 40 * keys_per_pick
  for size in [2 * half, half, half, half] {
    for key in 0..size {
      sample.offer(key, entries)
      _ = entries.put(key, ())
    }
  }

  later = sample.count_between(half, 2 * half)
  expect 20 <= sample.count_between(0, half - 1) <= 60 and 20 <= later <= 60

  sample.remove_all(List.filled_by(half, key => key))
  expect sample.count_between(0, 2 * half) == later
}
