#!/bin/sh
# Releases programs whose only claim is on their own type of key or value. That says nothing of the
# map, so they must have nothing of this package's to prove.
#
# A release only counts the program's own claims, and passes even if it tries ours and gives up. But
# ours take long enough that it then saves some in proofs/, or names our files as it works.
set -eu

package=$PWD
program=$(mktemp -d)
trap 'rm -rf "$program"' EXIT
cd "$program"

mkdir src
cp "$package/package.stet" .
stet add "$package" local/runmap > log 2>&1 || { cat log >&2; exit 1; }

# Takes the types of key and value, a key, a value, the map's functions, and the calls to make.
release() {
  cat > src/main.stet <<END
import local/runmap { Entry, RunMap }

pub type Span { low: Int, high: Int }
  claim @low <= @high

Span is Ordered

fn is_alike(a: Entry<$1, $2>, b: Entry<$1, $2>) -> Bool { a.value == b.value }

pub fn two(_entry: Entry<$1, $2>) -> Int { 2 }

fn main() {
  var map = RunMap<$1, $2>.new($5)
  key: $1 = $3
  _ = map.put(key, $4)
  $6
  _ = map.remove(key)
  _ = map.remove_between(key, key)
  Console.print("{map.run_count()}")
}
END

  if ! { stet prove --time-limit 60 && stet release; } > log 2>&1 \
    || [ -e proofs ] || grep -q 'deps/local.runmap' log || ! grep -Eq '^Proved +1 claim' log \
    || [ "$(out/main)" != 0 ]; then
    echo "A map from $1 to $2 should prove one claim and none of ours, and print 0:" >&2
    cat log >&2
    exit 1
  fi
}

with_and_without_weights() {
  release "$@" is_alike ''
  release "$@" 'is_alike, two' '_ = (map.total_between(key, key), map.heaviest_run())'
}

span='Span { low: 1, high: 4 }'
with_and_without_weights '[Int; 3]' Span '[1, 2, 3]' "$span"
with_and_without_weights Int Span 1 "$span"
with_and_without_weights 'List<Text>' Span '["a", "b"]' "$span"
with_and_without_weights Span Int "$span" 1
