#!/bin/sh
# Releases programs whose only claim is on their own type of key or value. That says nothing of the
# map, so they must have nothing of this package's to prove.
#
# A release only counts the program's own claims, and passes even if it tries ours and gives up. But
# ours take long enough that it then saves some in proofs/, or names our files as it works.
set -eu

package=$PWD
program=$(mktemp -d)
trap 'rm -rf "$program"' EXIT
cd "$program"

mkdir src
cp "$package/package.stet" .
stet add "$package" local/runmap > log 2>&1 || { cat log >&2; exit 1; }

# Takes the types of key and value, a key, a value, the map's functions, and the calls to make.
release() {
  cat > src/main.stet <<END
import local/runmap { Entry, RunMap }

pub type Span { low: Int, high: Int }
  claim @low <= @high

Span is Ordered

fn is_alike(a: Entry<$1, $2>, b: Entry<$1, $2>) -> Bool { a.value == b.value }

pub fn two(_entry: Entry<$1, $2>) -> Int { 2 }

fn main() {
  var map = RunMap<$1, $2>.new($5)
  key: $1 = $3
  _ = map.put(key, $4)
  $6
  _ = map.remove(key)
  _ = map.remove_between(key, key)
  Console.print("{map.run_count()}")
}
END

  if ! { stet prove --time-limit 60 && stet release; } > log 2>&1 \
    || [ -e proofs ] || grep -q 'deps/local.runmap' log || ! grep -Eq '^Proved +1 claim' log \
    || [ "$(out/main)" != 0 ]; then
    echo "A map from $1 to $2 should prove one claim and none of ours, and print 0:" >&2
    cat log >&2
    exit 1
  fi
}

with_and_without_weights() {
  release "$@" is_alike ''
  release "$@" 'is_alike, two' '_ = (map.total_between(key, key), map.heaviest_run())'
}

span='Span { low: 1, high: 4 }'
with_and_without_weights '[Int; 3]' Span '[1, 2, 3]' "$span"
with_and_without_weights Int Span 1 "$span"
with_and_without_weights 'List<Text>' Span '["a", "b"]' "$span"
with_and_without_weights Span Int "$span" 1

# Every public method is called here, and the loop below checks that none has been left out.
every_call='_ = (map.size(), map.has(key), map.get(key), map.iter().count(), map.all_runs())
  _ = (map.run_before(key), map.run_around(key), map.run_after(key), map.last_run())
  _ = (map.total_between(key, key), map.longest_run(), map.heaviest_run(), map.heaviest_runs(2))
  if map.first_run() is some(run) { _ = (map.run(run.id), map.entries_in(run).count()) }'

release Span Span "$span" "$span" 'is_alike, two' "$every_call"
release '(Int, Span)' 'List<Span>' "(1, $span)" "[$span]" 'is_alike, two' "$every_call"
release 'List<Span>' '(Text, Span?)' "[$span]" "(\"a\", $span)" is_alike "$every_call"

for method in $(sed -n 's/^pub fn RunMap\.\([a-z_]*\).*/\1/p' "$package/runmap.stet"); do
  grep -Fq ".$method(" src/main.stet || { echo "This test should call $method too." >&2; exit 1; }
done
