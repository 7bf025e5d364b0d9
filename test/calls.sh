#!/bin/sh
# Lists the calls that the user's function gets. A claim can only count those of JoinTest.passes,
# and a stored function can't keep a count, so this one traces each call.
set -eu

mkdir -p tmp
cat > tmp/calls.stet <<'END'
import runmap { Entry, RunMap }

fn is_alike(a: Entry<Int, Char>, b: Entry<Int, Char>) -> Bool {
  pair = [a.key, b.key]
  trace(pair)
  a.value == b.value
}

fn main() {
  var map = RunMap<Int, Char>.new(is_alike)
  for key in [1, 3, 2] { _ = map.put(key, 'a') }
  _ = map.put(2, 'b')
  for key in [2, 2, 3] { _ = map.remove(key) }
  _ = (map.all_runs(), map.longest_run(), map.run_around(1))
}
END

output=$(stet run tmp/calls.stet 2>&1)
calls=$(printf '%s\n' "$output" | grep -o '\[[0-9], [0-9]\]' | tr -d '\n')
expected='[1, 3][1, 2][2, 3][1, 2][2, 3][1, 3]'
if [ "$calls" != "$expected" ]; then
  printf '%s\n' "The calls should be $expected, but the program printed:" "$output" >&2
  exit 1
fi
