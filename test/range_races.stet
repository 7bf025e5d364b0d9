// Races ranges against removing their keys one by one, in both directions. It tries values of
// several sizes, with weights and without, and short and long ranges all over the map.

import runmap { Entry, RunMap }
import /tests/numbers { is_next }

type Place = start | middle | end

type Way = at_once | upward | downward

fn key_of<V>(entry: Entry<Int, V>) -> Int { entry.key }

fn main() {
  // Each race has a width of range, and a number of such ranges.
  races = [(4, 100), (12, 50), (70, 15), (1300, 1)]
  race_all(0.5, "1 float", 200_000, races)
  race_all([0.5; 32], "32 floats", 50_000, races)
  race_all([0.5; 128], "128 floats", 15_000, races)
  race_all([0.5; 512], "512 floats", 4000, races)

  // In a larger map, longer ranges are still removed a key at a time.
  race_all([0.5; 32], "32 floats", 420_000, [(200, 1), (200, 40)])
}

fn race_all<V: Copy + Owned>(value: V, title: Str, size: Int, races: [(Int, Int)]) {
  for has_weights in [false, true] {
    var map = if has_weights {
      RunMap<Int, V>.new(is_next, key_of)
    } else {
      RunMap<Int, V>.new(is_next)
    }

    for key in 0..size { _ = map.put(key, value) }
    for (width, count) in races {
      for place in Place.all {
        times = race(map, place, width, count)
        Console.print("{title}, {count} x {width} keys at the {place}: {times}")
        if is_lost(times) {
          panic("removing a range should be no slower than removing its keys")
        }
      }
    }
  }
}

// A short range of large values spends nearly all of its time moving the same entries that the
// better loop moves. That's a tie, so a tenth is allowed for noise.
fn is_lost(times: [Duration; 3]) -> Bool {
  [at_once, upward, downward] = times
  at_once > min(upward, downward) * 11 / 10
}

// Returns the best time of each way. It tries longer if the range is losing, since the machine may
// be busy.
fn race<V: Copy + Owned>(
  map: RunMap<Int, V>,
  place: Place,
  width: Int,
  count: Int,
) -> [Duration; 3] {
  starts = List.filled_by(count, at => match place {
    :start => at * width
    :middle => map.size() / 3 + at * (width + 7)
    :end => map.size() - (at + 1) * width
  })

  var times = [1h; 3]
  for round in 1..=30 {
    for way in Way.all {
      var trial = copy map
      began = Clock.monotonic()
      for first in starts { remove(edit trial, first, first + width - 1, way) }
      times[Int(way)] = min(times[Int(way)], Clock.monotonic() - began)
      if trial.size() != map.size() - count * width { panic("the wrong entries went") }
    }

    if round >= 3 and not is_lost(times) { break }
  }

  times
}

fn remove<V: Owned>(edit map: RunMap<Int, V>, first: Int, last: Int, way: Way) {
  match way {
    :at_once => _ = map.remove_between(first, last)
    :upward => for key in first..=last { _ = map.remove(key) }
    :downward => for key in reverse first..=last { _ = map.remove(key) }
  }
}
