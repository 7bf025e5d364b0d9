#!/bin/sh
# Adds the package to a new program, as a user would, and checks that the program passes its own
# proofs, can be released, and gives the right answers. It has streaks of dates, and a chat for each
# shape of key, whose messages have weights.
#
# The program's claims don't rely on this package's, so it must have none of ours to prove. A proof
# that passes for our keys could fail for its keys, and then it couldn't be released.
set -eu

package=$PWD
program=$(mktemp -d)
trap 'rm -rf "$program"' EXIT
cd "$program"

# Runs a command, which has to pass and to print a line that matches the pattern.
expect_line() {
  pattern=$1
  shift
  if ! output=$("$@" 2>&1) || ! printf '%s\n' "$output" | grep -Eq "$pattern"; then
    printf '%s\n' "'$*' should pass and print '$pattern', but it printed:" "$output" >&2
    exit 1
  fi
}

mkdir src
cp "$package/package.stet" .
cat > src/main.stet <<END
import time { Date }
import local/runmap { Entry, RunMap }

fn is_next_day(a: Entry<Date, ()>, b: Entry<Date, ()>) -> Bool { a.key.plus_days(1) == b.key }

// Returns the size of the longest streak, if it's at least the goal.
fn best_streak(days: [Date], skipped: Date, goal: Int) -> Int? {
  claim if result is some(size) { size >= goal }

  var streaks = RunMap<Date, ()>.new(is_next_day)
  for day in days { _ = streaks.put(day, ()) }
  _ = streaks.remove(skipped)
  best = try streaks.longest_run()
  if best.size >= goal { best.size } else { none }
}

// The package's claims mustn't make a user prove that their test never panics.
fn has_same_sender<K>(a: Entry<K, Text>, b: Entry<K, Text>) -> Bool {
  if a.value.is_empty() { panic("every message has a sender") }
  a.value == b.value
}

// Nor that their function for weights never does.
fn letter_count<K>(message: Entry<K, Text>) -> Int {
  if message.value.is_empty() { panic("every message has a sender") }
  message.value.size
}

// Has Bo interrupt Ann and then delete his message. Returns the number of runs before and after.
fn run_counts<K: Key + Ordered + Copy + Owned>(keys: [K; 3]) -> List<Int> {
  claim result.size == 2

  var chat = RunMap<K, Text>.new(has_same_sender, letter_count)
  _ = chat.put(keys[0], "Ann")
  _ = chat.put(keys[2], "Ann")
  _ = chat.put(keys[1], "Bo")
  interrupted = chat.all_runs().size
  _ = chat.remove(keys[1])
  if chat.heaviest_run()?.total != 6 or chat.total_between(keys[1], keys[2]) != 3 {
    panic("a total is wrong")
  }

  mended = chat.run_count()
  if chat.remove_between(keys[1], keys[2]).count != 1 or chat.first_run()?.last != keys[0] {
    panic("the wrong range was removed")
  }

  [interrupted, mended]
}

pub data Seat { row: Text, number: Int }
Seat is Ordered

fn main() {
  first = Date.of(2028, 2, 25) else panic("that's a date")
  skipped = Date.of(2028, 2, 27) else panic("that's a date")
  last = Date.of(2028, 3, 2) else panic("that's a date")
  streak = best_streak(first.through(last), skipped, 3) else 0
  Console.print("{streak} days")

  sections: [List<Int>; 3] = [[1], [1, 1], [2]]
  paths: [List<Text>; 3] = [["a"], ["a", "b"], ["b"]]
  versions = [[1, 0, 9], [1, 1, 0], [2, 0, 0]]
  seats = [Seat { row: "A", number: 1 }, Seat { row: "A", number: 2 }, Seat { row: "B", number: 1 }]
  counts = [
    run_counts([(Moment.epoch(), 1), (Moment.epoch(), 2), (Moment.epoch() + 1s, 0)]),
    run_counts([u32(0), u32(1), u32(0xffff_ffff)]),
    run_counts([(first, 2), (last, 1), (last, 2)]),
    run_counts([(0, sections[2]), (1, sections[0]), (1, sections[1])]),
    run_counts(sections),
    run_counts(paths),
    run_counts(versions),
    run_counts(seats),
  ]
  Console.print("{counts.count(runs => runs == [3, 1])} of {counts.size} chats are right")
}
END

expect_line 'added to deps' stet add "$package" local/runmap
expect_line '^Proved +2 claims' stet prove
expect_line '^release: passed' stet release
expect_line '^4 days$' out/main
expect_line '^8 of 8 chats are right$' out/main
