#!/bin/sh
# Releases importers whose claims rely on this package's. Stet then proves ours again for their
# types, so a proof that passes here could fail there. Run it from the top of the project after
# changing any code, claim or proof.
set -eu

. slow/common.sh

# Takes the types of key and value, a key and a value.
removes_a_range() {
  release "Removing a range from a map of $1 to $2" <<END
$(preamble "$1" "$2")

$forget

fn main() {
  var readings = RunMap<Place, Reading>.new(is_alike)
  _ = readings.put($3, $4)
  count = forget(edit readings, $3, $3)
  Console.print("{count}")
}
END
}

# Takes a type of key, and a key.
puts_with_weights() {
  release "Putting a weight in a map of $1 to Int" <<END
$(preamble "$1" Int)

fn value_of(entry: Entry<Place, Reading>) -> Int { entry.value }

$record

$forget

fn main() {
  var readings = RunMap<Place, Reading>.new(is_alike, value_of)
  record(edit readings, $2, 7)
  count = forget(edit readings, $2, $2)
  Console.print("{count}")
}
END
}

day='Day { year: 2028, month: 2, day: 29 }'
seat='Seat { row: "A", number: 1 }'

removes_a_range Day Int "$day" 7
removes_a_range Day Text "$day" '"a"'
removes_a_range Day '()' "$day" '()'
removes_a_range Seat Int "$seat" 7
removes_a_range Int Int 1 7
removes_a_range u32 Int 1 7
removes_a_range Text Int '"a"' 7
removes_a_range '(Moment, Int)' Int '(Moment.epoch(), 1)' 7
removes_a_range '(Day, Int)' Int "($day, 1)" 7

puts_with_weights Day "$day"
puts_with_weights Seat "$seat"
puts_with_weights u32 1
puts_with_weights '(Moment, Int)' '(Moment.epoch(), 1)'
puts_with_weights '(Day, Int)' "($day, 1)"

finish
