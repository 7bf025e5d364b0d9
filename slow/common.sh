# What the scripts that release importers share. They read it with `.`, from the top of the project.

package=$PWD
programs=$(mktemp -d)
trap 'rm -rf "$programs"' EXIT
failures=0

# Takes a title, and reads a program, which has to be released and print 1. Each is a new project
# that uses no cache, since a proof that was found earlier can outlive the prover's way to it.
release() {
  cd "$(mktemp -d "$programs/XXXXXX")"
  mkdir src
  cat > src/main.stet
  cp "$package/package.stet" .

  if { stet add "$package" local/runmap && stet release --fresh; } < /dev/null > log 2>&1 \
    && [ "$(out/main)" = 1 ]; then
    echo "passed: $1"
  else
    echo "FAILED: $1"
    cat log >&2
    failures=$((failures + 1))
  fi
}

finish() {
  [ "$failures" = 0 ] || { echo "$failures weren't released, or didn't print 1." >&2; exit 1; }
}

# Prints the start of a program that has these types of key and value.
preamble() {
  cat <<END
import time
import local/runmap { Entry, RunMap }

pub type Day = time.Date
pub data Seat { row: Text, number: Int }
Seat is Ordered

type Place = $1
type Reading = $2

fn is_alike(a: Entry<Place, Reading>, b: Entry<Place, Reading>) -> Bool { a.value == b.value }
END
}

record='fn record(edit readings: RunMap<Place, Reading>, place: Place, reading: Reading) {
  claim if (old readings).is_valid() {
    readings.get(place) == reading and readings.run_around(place) is not none
  }

  claim if (old readings).is_valid()
      and readings.heaviest_run() returns heaviest
      and readings.run_around(place) returns some(own) {
    heaviest is some(best) and best.total >= own.total
  }

  _ = readings.put(place, reading)
}'

forget='fn forget(edit readings: RunMap<Place, Reading>, first: Place, last: Place) -> Int {
  claim if (old readings).is_valid() and first <= last { readings.get(last) is none }
  claim if (old readings).is_valid() { result == (old readings).size() - readings.size() }

  readings.remove_between(first, last).count
}'
