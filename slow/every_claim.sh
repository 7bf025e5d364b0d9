#!/bin/sh
# Releases importers that rely on a claim of every public method, with each kind of key that
# README.md promises. Run it from the top of the project after changing any code, claim or proof.
# To try other types, pass it what `relies_on_everything` takes.
set -eu

. slow/common.sh

readers='fn remove_one(edit readings: RunMap<Place, Reading>, place: Place) {
  claim if (old readings).is_valid() { readings.is_valid() and not readings.has(place) }

  _ = readings.remove(place)
}

fn nearby(readings: RunMap<Place, Reading>, place: Place, choice: Int) -> runmap.Run<Place>? {
  claim if readings.is_valid() and result is some(run) { readings.run(run.id) == run }

  match choice {
    0 => readings.run_before(place)
    1 => readings.run_after(place)
    2 => readings.first_run()
    3 => readings.last_run()
    4 => readings.longest_run()
    else => readings.heaviest_runs(2).first()
  }
}

fn count_runs(readings: RunMap<Place, Reading>) -> Int {
  claim if readings.is_valid() { result == readings.run_count() }

  readings.all_runs().size
}

fn total_of(readings: RunMap<Place, Reading>, run: runmap.Run<Place>) -> i128 {
  claim if readings.is_valid() and readings.run(run.id) == run { result == run.total }
  claim if readings.is_valid() {
    readings.iter().is_valid() and readings.entries_in(run).is_valid()
  }

  proof if readings.is_valid() {
    readings.run_has_its_total(run.id)
    if readings.size() > 1 { readings.neighbors_share_a_run_if_they_join(1) }
  }

  readings.total_between(run.first, run.last)
}

fn two(_entry: Entry<Place, Reading>) -> Int { 2 }

fn no_readings() -> RunMap<Place, Reading> {
  claim result.is_valid()

  RunMap<Place, Reading>.new(is_alike, two)
}'

for method in $(sed -n 's/^pub \(proof \)*fn RunMap\.\([a-z_]*\).*/\2/p' runmap.stet); do
  echo "$record $forget $readers" | grep -Fq ".$method(" \
    || { echo "This script should rely on $method too." >&2; exit 1; }
done

# Takes the types of key and value, a key and a value.
relies_on_everything() {
  release "Relying on every method of a map of $1 to $2" <<END
$(preamble "$1" "$2")

$record

$forget

$readers

fn main() {
  var readings = no_readings()
  place: Place = $3
  remove_one(edit readings, place)
  record(edit readings, place, $4)
  if nearby(readings, place, count_runs(readings) + 1) is some(run) { _ = total_of(readings, run) }
  Console.print("{forget(edit readings, place, place)}")
}
END
}

if [ $# -gt 0 ]; then
  relies_on_everything "$@"
else
  day='Day { year: 2028, month: 2, day: 29 }'
  seat='Seat { row: "A", number: 1 }'

  relies_on_everything Int '()' 1 '()'
  relies_on_everything u32 Text 1 '"a"'
  relies_on_everything i128 Bool 1 true
  relies_on_everything Text Int '"a"' 7
  relies_on_everything Day Int "$day" 7
  relies_on_everything Day Seat "$day" "$seat"
  relies_on_everything Seat Text "$seat" '"a"'
  relies_on_everything Seat '()' "$seat" '()'
  relies_on_everything '(Moment, Int)' 'List<Int>' '(Moment.epoch(), 1)' '[7]'
  relies_on_everything '(Day, Int)' Text "($day, 1)" '"a"'
fi

finish
