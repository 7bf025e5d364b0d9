#!/bin/sh
# Adds the package to a new program, as a user would, and checks that the program passes its own
# proofs, can be released, and gives the right answers. Once a program has a claim, Stet proves the
# claims on this package's types again for its keys, so a proof that passes here could fail there.
#
# The program has streaks of dates, and a chat. The argument, if there is one, is an expression for
# an array of three ascending keys, to use for the chat in place of times and numbers.
set -eu

keys=${1:-'[(Moment.epoch(), 1), (Moment.epoch(), 2), (Moment.epoch() + 1s, 0)]'}
package=$PWD
program=$(mktemp -d)
trap 'rm -rf "$program"' EXIT
cd "$program"

# Runs a command, which has to pass and to print a line that matches the pattern.
expect_line() {
  pattern=$1
  shift
  if ! output=$("$@" 2>&1) || ! printf '%s\n' "$output" | grep -Eq "$pattern"; then
    printf '%s\n' "'$*' should pass and print '$pattern', but it printed:" "$output" >&2
    exit 1
  fi
}

mkdir src
cp "$package/package.stet" .
cat > src/main.stet <<END
import time { Date }
import local/runmap { Entry, RunMap }

fn is_next_day(a: Entry<Date, ()>, b: Entry<Date, ()>) -> Bool { a.key.plus_days(1) == b.key }

// Returns the size of the longest streak, if it's at least the goal.
fn best_streak(days: [Date], skipped: Date, goal: Int) -> Int? {
  claim if result is some(size) { size >= goal }

  var streaks = RunMap<Date, ()>.new(is_next_day)
  for day in days { _ = streaks.put(day, ()) }
  _ = streaks.remove(skipped)
  best = try streaks.longest_run()
  if best.size >= goal { best.size } else { none }
}

// The package's claims mustn't make a user prove that their test never panics.
fn has_same_sender<K>(a: Entry<K, Text>, b: Entry<K, Text>) -> Bool {
  if a.value.is_empty() { panic("every message has a sender") }
  a.value == b.value
}

// Has Bo interrupt Ann and then delete his message. Returns the number of runs before and after.
fn run_counts<K: Key + Ordered + Copy + Owned>(keys: [K; 3]) -> List<Int> {
  claim result.size == 2

  var chat = RunMap<K, Text>.new(has_same_sender)
  _ = chat.put(keys[0], "Ann")
  _ = chat.put(keys[2], "Ann")
  _ = chat.put(keys[1], "Bo")
  interrupted = chat.all_runs().size
  _ = chat.remove(keys[1])
  [interrupted, chat.run_count()]
}

pub data Seat { row: Text, number: Int }
Seat is Ordered

fn main() {
  first = Date.of(2028, 2, 25) else panic("that's a date")
  skipped = Date.of(2028, 2, 27) else panic("that's a date")
  last = Date.of(2028, 3, 2) else panic("that's a date")
  streak = best_streak(first.through(last), skipped, 3) else 0
  keys = $keys
  Console.print("{streak} days, and {run_counts(keys)} runs")

  sections: [List<Int>; 3] = [[1], [1, 1], [2]]
  Console.print("{run_counts(sections)} runs of sections")
}
END

expect_line 'added to deps' stet add "$package" local/runmap
expect_line '^prove: passed' stet prove
expect_line '^release: passed' stet release
expect_line '^4 days, and \[3, 1\] runs$' out/main
expect_line '^\[3, 1\] runs of sections$' out/main
