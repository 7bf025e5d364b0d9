// Races ranges against removing their keys one by one, in both directions. It tries values of
// several sizes, with weights and without, and short and long ranges all over the map.

import runmap { Entry, RunMap }
import /tests/numbers { is_next }
import ./helpers/race { Race }

type Place = start | middle | end

fn key_of<V>(entry: Entry<Int, V>) -> Int { entry.key }

fn main() {
  // Each race has a width of range, and a number of such ranges.
  races = [(4, 100), (12, 50), (70, 15), (1300, 1)]
  race_all(0.5, "1 float", 200_000, races)
  race_all([0.5; 32], "32 floats", 50_000, races)
  race_all([0.5; 128], "128 floats", 15_000, races)
  race_all([0.5; 512], "512 floats", 4000, races)

  // In a larger map, longer ranges are still removed a key at a time.
  race_all([0.5; 32], "32 floats", 420_000, [(200, 1), (200, 40)])
}

fn race_all<V: Copy + Owned>(value: V, title: Str, size: Int, races: [(Int, Int)]) {
  for has_weights in [false, true] {
    var map = if has_weights {
      RunMap<Int, V>.new(is_next, key_of)
    } else {
      RunMap<Int, V>.new(is_next)
    }

    for key in 0..size { _ = map.put(key, value) }
    for (width, count) in races {
      for place in Place.all { race_at(place, title, map, width, count) }
    }
  }
}

fn race_at<V: Copy + Owned>(place: Place, title: Str, map: RunMap<Int, V>, width: Int, count: Int) {
  starts = List.filled_by(count, at => match place {
    :start => at * width
    :middle => map.size() / 3 + at * (width + 7)
    :end => map.size() - (at + 1) * width
  })

  // A short range of large values spends nearly all of its time moving the same entries that the
  // better loop moves. That's a tie, so a tenth is allowed for noise.
  race = Race { starts, width, margin_percent: 10, max_tries: 30 }
  race.run("{title} at the {place}", map, left => {
    if left.size() != map.size() - count * width { panic("the wrong entries went") }
  })
}
