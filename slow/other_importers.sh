#!/bin/sh
# Tries importers whose claims rely on this package's. Stet then proves ours again for their types,
# so a proof that passes here could fail there. Run it from the top of the project after changing a
# claim or a proof.
set -eu

package=$PWD
program=$(mktemp -d)
trap 'rm -rf "$program"' EXIT
cd "$program"

mkdir src
cp "$package/package.stet" .
stet add "$package" local/runmap

# Each line has a type of key, and a key of that type.
while IFS='|' read -r type key; do
  cat > src/main.stet <<END
import time
import local/runmap { Entry, RunMap }

pub type Day = time.Date
pub data Seat { row: Text, number: Int }
Seat is Ordered

type Place = $type

fn is_alike(a: Entry<Place, Int>, b: Entry<Place, Int>) -> Bool { a.value == b.value }

fn value_of(entry: Entry<Place, Int>) -> Int { entry.value }

fn record(edit readings: RunMap<Place, Int>, place: Place, reading: Int) {
  claim if (old readings).is_valid() {
    readings.get(place) == reading and readings.run_around(place) is not none
  }

  claim if (old readings).is_valid()
      and readings.heaviest_run() returns heaviest
      and readings.run_around(place) returns some(own) {
    heaviest is some(best) and best.total >= own.total
  }

  _ = readings.put(place, reading)
}

fn forget(edit readings: RunMap<Place, Int>, first: Place, last: Place) -> Int {
  claim if (old readings).is_valid() and first <= last { readings.get(last) is none }
  claim if (old readings).is_valid() { result == (old readings).size() - readings.size() }

  readings.remove_between(first, last).count
}

fn main() {
  var readings = RunMap<Place, Int>.new(is_alike, value_of)
  record(edit readings, $key, 7)
  _ = forget(edit readings, $key, $key)
}
END

  echo "Keys of $type"
  stet release < /dev/null
done <<'END'
Day|Day { year: 2028, month: 2, day: 29 }
(Moment, Int)|(Moment.epoch(), 1)
u32|1
Seat|Seat { row: "A", number: 1 }
(Day, Int)|(Day { year: 2028, month: 2, day: 29 }, 1)
END
