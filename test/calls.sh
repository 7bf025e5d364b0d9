#!/bin/sh
# Lists the calls that the user's functions get. A claim can only count those of JoinTest.passes and
# Scale.weigh, and a stored function can't keep a count, so these trace each call.
set -eu

mkdir -p tmp
cat > tmp/calls.stet <<'END'
import runmap { Entry, RunMap }

fn is_alike(a: Entry<Int, Char>, b: Entry<Int, Char>) -> Bool {
  pair = [a.key, b.key]
  trace(pair)
  a.value == b.value
}

fn weight_of(entry: Entry<Int, Char>) -> Int {
  weighed = [entry.key]
  trace(weighed)
  Int(entry.value)
}

fn edit_and_read(take map: RunMap<Int, Char>) {
  for key in [1, 3, 2] { _ = map.put(key, 'a') }
  _ = map.put(2, 'b')
  for key in [2, 2, 3] { _ = map.remove(key) }
  for key in [2, 3, 4] { _ = map.put(key, 'a') }
  for _ in 0..2 { _ = map.remove_between(2, 3) }
  _ = (map.all_runs(), map.longest_run(), map.run_around(1), map.total_between(0, 9))
  _ = (map.heaviest_run(), map.heaviest_runs(9))
}

fn main() {
  edit_and_read(RunMap<Int, Char>.new(is_alike))
  edit_and_read(RunMap<Int, Char>.new(is_alike, weight_of))
}
END

output=$(stet run tmp/calls.stet 2>&1)
calls=$(printf '%s\n' "$output" | grep -o '\[[0-9][0-9, ]*\]' | tr -d '\n')
without_weights='[1, 3][1, 2][2, 3][1, 2][2, 3][1, 3][1, 2][2, 3][3, 4][1, 4]'
with_weights='[1][3][1, 3][2][1, 2][2, 3][2][1, 2][2, 3][1, 3][2][1, 2][3][2, 3][4][3, 4][1, 4]'
expected=$without_weights$with_weights
if [ "$calls" != "$expected" ]; then
  printf '%s\n' "The calls should be $expected, but the program printed:" "$output" >&2
  exit 1
fi
