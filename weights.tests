import random

test "a total includes both ends, which needn't have weights" {
  var weights = Weights<Int>.new()
  for (key, weight) in [(1, 5), (2, 7), (4, -20)] { weights.put(key, weight) }
  expect weights.total_between(2, 4) == -13 and weights.total_between(0, 3) == 12
  expect weights.total_between(3, 3) == 0 and weights.total_between(4, 1) == 0
  expect weights.at(2) == 7 and weights.at(3) == 0
}

test "totals are exact far beyond 64 bits" {
  (weight, opposite) = each((Int.max_value(), Int.min_value()), (Int.min_value(), Int.max_value()))
  var weights = Weights<Int>.new()
  for key in 0..5000 { weights.put(key, weight) }
  weights.put(2500, opposite)
  weights.remove(100)
  expect weights.total_between(0, 4999) == i128(weight) * 4998 + opposite
}

const key_count = 6000

// Checks the blocks, and some ranges that begin or end near the edge of one.
fn check(weights: Weights<Int>, plain: [Int], edit rng: random.Rng) {
  for end in weights.blocks.keys() {
    expect min_block_size <= weights.block_around(end).count() <= max_block_size
  }

  expect weights.block_around(key_count).count() <= max_block_size

  edges = [0, key_count - 1, rng.below(key_count)] + weights.blocks.keys()
  for _ in 0..20 {
    first = edges[rng.below(edges.size)] + rng.below(3) - 1
    last = edges[rng.below(edges.size)] + rng.below(3) - 1
    var expected: i128 = 0
    for key, weight in plain {
      if first <= key <= last { expected += weight }
    }

    expect weights.total_between(first, last) == expected
  }
}

fn keys_in_some_order(edit rng: random.Rng) -> List<Int> {
  var keys = List.filled_by(key_count, key => key)
  match rng.below(3) {
    0 => keys.reverse()
    1 => rng.shuffle(edit keys)
    else => {}
  }

  keys
}

test "totals agree with a plain list as blocks are halved and joined" (seed: u32) {
  set_time_limit(120s)
  var rng = random.new(seed), weights = Weights<Int>.new(), plain = List.filled(key_count, 0)

  // The map fills up, thins out, fills up again and empties.
  for percent_kept in [100, 20, 90, 0] {
    for at, key in keys_in_some_order(edit rng) {
      if rng.below(100) < percent_kept {
        plain[key] = rng.below(1 << 62) - (1 << 61)
        weights.put(key, plain[key])
      } else {
        plain[key] = 0
        weights.remove(key)
      }

      if at % 1500 == 1499 { check(weights, plain, edit rng) }
    }
  }

  expect weights.blocks.is_empty()
}
