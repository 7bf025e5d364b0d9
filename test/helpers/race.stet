// Races `remove_between` against removing the same keys one by one.

import runmap { RunMap }

pub table Way | title: Str {
  at_once     | "as ranges"
  upward      | "from first to last"
  downward    | "from last to first"
}

// Removes `width` keys from each of the `starts`. The ranges have to be no slower than any of their
// `rivals`, give or take the margin.
pub data Race {
  starts: List<Int>,
  width: Int,
  rivals: List<Way> = [:upward, :downward],
  margin_percent: Int = 0,
  max_tries: Int = min_tries,
}

// The best of several tries counts, since the machine may be busy. A race only goes on past this
// many, up to its `max_tries`, while the ranges are losing.
const min_tries = 3

// Prints the times, and panics if the ranges lose. Each try edits a copy of the map, which is then
// given to `check`.
pub fn Race.run<V: Copy + Owned>(self, title: Str, map: RunMap<Int, V>, check: fn(RunMap<Int, V>)) {
  ways = [Way.at_once] + @rivals
  var times = Map.of(ways, way => (way, 1h))
  for tries in 1..=@max_tries {
    for way in ways {
      var trial = copy map
      began = Clock.monotonic()
      @remove(edit trial, way)
      time = Clock.monotonic() - began
      times[way] = min(times[way], time)
      check(trial)
    }

    if tries >= min_tries and not @is_lost(times) { break }
  }

  results = times.map((way, time) => "{time} {way.title}").join(", ")
  Console.print("{title}, {@starts.size} x {@width} keys: {results}")
  if @is_lost(times) {
    panic("removing a range should be no slower than removing its keys")
  }
}

pub fn Race.remove<V: Owned>(self, edit map: RunMap<Int, V>, way: Way) {
  for first in @starts {
    last = first + @width - 1
    match way {
      :at_once => _ = map.remove_between(first, last)
      :upward => for key in first..=last { _ = map.remove(key) }
      :downward => for key in reverse first..=last { _ = map.remove(key) }
    }
  }
}

fn Race.is_lost(self, times: Map<Way, Duration>) -> Bool {
  @rivals.any(rival => times[:at_once] > times[rival] * (100 + @margin_percent) / 100)
}
