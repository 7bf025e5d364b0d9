# runmap
An ordered map that groups neighboring entries into runs, such as chat messages from one sender, streaks of active days or stretches of faulty readings. You give it a test that says whether two adjacent entries join. Each run keeps its identity as entries come and go, and each edit reports what it did to the runs. If you give entries weights, it keeps each run's total, and ranks the runs by those.

Add it to a Stet project with `stet add DIR local/runmap`, where DIR is this folder.

```stet
import local/runmap { Entry, RunMap }

// A key is a day's number, and its value is the steps that were walked on that day.
fn is_next_day(a: Entry<Int, Int>, b: Entry<Int, Int>) -> Bool { a.key + 1 == b.key }

fn steps_on(day: Entry<Int, Int>) -> Int { day.value }

fn main() {
  var days = RunMap<Int, Int>.new(is_next_day, steps_on)
  for day in [1, 3, 4, 9] { _ = days.put(day, 8000) }

  // Day 2 bridges two streaks. This prints "#2 took in #1, and has 4 days".
  for change in days.put(2, 6500).changes {
    if change is :merged(run, gone) {
      Console.print("{run.id} took in {gone}, and has {run.size} days")
    }
  }

  // This prints "the longest is from day 1 to day 4".
  if days.longest_run() is some(run) {
    Console.print("the longest is from day {run.first} to day {run.last}")
  }

  // This prints "the best streak has 30500 steps".
  if days.heaviest_run() is some(run) { Console.print("the best streak has {run.total} steps") }
}
```

The test is a named function, which can have settings, as in `is_within(_, _, 5m)`. It gets the earlier entry first, and needn't be symmetric or transitive. A key can be anything that has `<` and can be a Map's key. Putting a key again replaces its entry, so if two events can share a time, add a number to the key. demo/main.stet is a longer example, which keeps a chat's bubbles up to date.

The second function is optional, and can have settings too. It returns an entry's weight, which is any `Int`, including 0 and negative ones. `put` calls it once for its own entry, and the map remembers the answer. Without it, every entry weighs 1. Totals are `i128`s, so they're always exact.

## Calls
| Call | What it does |
|-|-|
| `put(key, value)` | Adds or replaces an entry, and returns a `Report`. |
| `remove(key)` | Removes an entry if it's there, and returns a `Report`. |
| `remove_between(first, last)` | Removes the entries from one key to another, including both, and returns a `RangeReport`. Neither key has to be in the map. Nothing is removed if `first` is after `last`. |
| `get(key)`, `has(key)`, `size()`, `iter()` | Read the entries. A value can only be changed by `put`, which retests it. |
| `run_around(key)` | Returns the run that has this key, or that has entries on both sides of it. |
| `run_before(key)`, `run_after(key)` | Return the nearest run that's wholly before or after a key. To step, pass a run's `first` or `last`. |
| `first_run()`, `last_run()`, `all_runs()`, `run_count()` | Read the runs in order of key. |
| `run(id)` | Returns the run with this identity, if it's still alive. |
| `longest_run()` | Returns the run with the most entries, and the earliest if several tie. |
| `heaviest_run()` | Returns the run with the greatest total, and the earliest if several tie. |
| `heaviest_runs(count)` | Returns that many runs, or all if there are fewer. The heaviest comes first, and the earlier run wins a tie. |
| `total_between(first, last)` | Returns the total of the entries from one key to another, including both, whatever runs they're in. Neither key has to be in the map. It's 0 if `first` is after `last`. |
| `entries_in(run)` | Returns an iterator over a run's entries. |

A `Run` has an `id`, its `first` and `last` keys, a `size` and the `total` of its entries' weights. It's a snapshot, so keep the `id` to follow a run through later edits. If a run is out of date, `entries_in` gives the entries that now lie between its keys, whatever runs they're in. An `id` only means something to the map that gave it out, since other maps and copies use the same numbers.

**Take care if you keep copies for undo.** A copy keeps the identities that there were when it was made. One that either map gives out later may find an unrelated run in the other. So when you go back to a copy, forget the identities that you got since you made it.

A `Report` has the `previous` value of the key, and up to two `changes`:

| Change | What happened |
|-|-|
| `:born(run)` | The entry is a new run by itself. |
| `:extended(run)` | The run gained the entry, at either end or in the middle. |
| `:shrunk(run)` | The run lost one or more entries, and is still in one piece. |
| `:split(kept, other)` | A run came apart. `kept` has its identity, and `other` has a new one. |
| `:merged(run, gone)` | Two runs became one, and the identity `gone` is retired. |
| `:ended(id)` | All of the run's entries were removed, or its only one now bridges the runs on either side. |
| `:reweighed(run)` | The entry's new value joins the same neighbors as the old one, but has another weight. It's the edit's only change. |

In a split or a merge the part with more entries keeps the identity, whatever they weigh, and the earlier part wins a tie. If a new value joins the same neighbors as the old one and has the same weight, its report has no changes.

A `RangeReport` has the `count` of entries that went, and any number of `changes`, in order of key. A run that loses every entry has `ended`, and one that loses only some has usually `shrunk`. But the entries on either side of the range become neighbors, and are tested as they are when a single key is removed:

- If they were in one run and don't join, that run has `split`.
- If they were in two runs and do join, those have `merged`, even if they lost nothing. They're compared by the entries that they have left, and the merge comes after the runs that ended between them.

## Speed
An edit makes a few searches and updates of sorted maps, and never visits all of a run's entries. A split also counts its smaller part, a block of up to 512 entries at a time. To guess which part that is, the map keeps a random sample of about one key in 512. With a million entries (test/large_map.stet), a put in order took about 0.1 µs, splitting a run of a million in the middle and merging it again about 4 µs, and an edit at random about 3 µs. Removing every tenth key from a run of ten million (slow/large_splits.stet) took about 1.3 s, or 2.2 s with weights.

A map with weights also keeps a copy of each key with its weight, the total of each block of up to 1,024 entries, and an index of the runs by total. A split or a `total_between` adds up the blocks in its range and the entries at its ends, so its time grows slowly with the range. With a million entries (test/large_totals.stet), a put in order took about 0.4 µs, an edit at random 7 to 15 µs, and a total between two keys about 5 µs. Splitting a run of a million, asking for the heaviest, merging it and asking for a total took about 20 µs in all. The 10 heaviest of a million runs took 0.2 µs.

`remove_between` takes time for each entry that it removes, and holds a copy of their keys meanwhile. With two million entries (test/large_ranges.stet), removing the oldest million took about 0.2 s, against 0.5 s one by one, and a range of 8 keys took 1 to 3 µs. With 128 floats in each value (test/large_values.stet), removing 98,000 entries took 2.4 ms, against 44 ms from last to first. A short range of such large values is only about as fast as the better of the two loops, since it moves the same entries. A range that splits a run also counts its smaller part, as any split does. A range of up to three entries may take a little longer than removing its keys.

## What's proved
These rules are proved for any test, and for any weights or none. The proofs use values of `Text` with keys of `Int`, `Text`, `Date` and `(Moment, Int)`, and values of `Int` with keys of `Date`, `(Date, Int)` and a record of a `Text` and an `Int`. Other types run the same code, but are only tested.

- After any edit, the runs are those of a fresh pass over the entries. Two adjacent entries are in the same run exactly when they pass your test.
- `put` calls your test at most twice, on its entry and the neighbor on each side. `remove` and `remove_between` call it at most once, on the two entries that become neighbors. The earlier entry always comes first.
- `put` weighs its own entry once, and no other call weighs anything.
- `put` and `remove` change just their own entry, and return the value that it had.
- After `remove_between`, no entry lies between its keys, and every other entry is as it was. Its count is exactly the number of entries that went. If that's 0, it changes and reports nothing.
- In every split and merge, the part with more entries keeps the identity, and the earlier part wins a tie. Any other run that lives on keeps its own.
- No two runs in a map share an identity, and one that has gone never comes back.
- A report names every run that the edit changed, once, and no other. Each change is of the right kind, so applying them to the old runs gives exactly the new ones. A range's changes are in order of key.
- A run is only reported as `reweighed` when its total is all that changed, and then that's the only change.
- `get`, `has`, `size` and `iter` agree with the entries. `entries_in` gives exactly a current run's entries, in order.
- `all_runs` lists every run in order, and `run_count` is their number. `run`, `run_around`, `run_before`, `run_after`, `first_run`, `last_run` and `longest_run` each return the right run.
- Every total, of a run or from `total_between`, is the exact sum of those entries' weights. Without weights, it's their number.
- `heaviest_runs` gives the right number of runs, with the heaviest first and the earlier first in a tie. It leaves out none that should have come earlier. `heaviest_run` gives the first of that order.
- Every call ends, and none panics unless a map has given out 2^63 identities or holds 2^48 entries.

## Where the proofs stop
- They assume that your test and your function for weights always return an answer, and don't panic or loop forever.
- They rely on the claims of Stet's own maps, and don't cover running out of memory.
- For `iter` and `entries_in`, they show that the iterator holds the right entries. Stepping through it is only tested.
- `stet add` prints that the package has 3 calls of `panic` and a loop that may not terminate. Two of those panics are the limits above. The third is proved never to be reached, and the loop is proved to end.

## What's only tested
- A small part of how often your functions are called. Each is called from a one-line helper (`JoinTest.passes` or `Scale.weigh`), and the proofs count the calls of that helper. That it calls your function just once is only tested.
- That a map without weights gives the same runs, identities and changes as it did before there were weights.
- Speed, and what only affects speed: the sizes of the blocks of weights, and the sample of keys.

| Test | What it checks |
|-|-|
| tests/model.tests | The package against a plain list and a fresh pass, with weights and without, on generated edits, on every small one, on every range of a small map, and on runs of about 1,600 entries, which span several blocks |
| tests/totals.tests | Examples of totals, rankings and `reweighed`, with weights up to the ends of `Int` |
| tests/ranges.tests | Examples of removing a range. Those that split or merge runs are in runmap.tests |
| weights.tests | Totals against a plain list, as the blocks of 6,000 weights are halved and joined |
| tests/keys.tests | Streaks of dates and chats keyed by time and number, and generated edits with those keys |
| test/large_reports.stet | Every report and identity, as a million entries are put and removed |
| test/large_totals.stet | Totals and rankings at a million entries and a million runs, and that 10,000 rounds of splitting, ranking, merging and totaling take under 2 seconds |
| test/large_ranges.stet | The report of removing a million entries from two million, and that this and ranges of 8 keys are no slower than removing them one by one |
| slow/large_splits.stet | That breaking up a run of ten million takes under 5 seconds, and leaves the right runs. Build it and run it by hand on an idle machine |
| test/short_splits.stet | That splitting a part from either end of a run, by any edit, takes not much longer in a run that's 80 times as long |
| test/large_values.stet, test/range_races.stet | Ranges against one by one in both directions, with values of up to 512 floats. The races allow a tenth for noise |
| test/claimed_types.sh | That a program whose keys or values have a claim has none of this package's to prove, whichever calls it makes |
| test/calls.sh | Each call that the user's functions get, through a few edits and reads |
| test/importer.sh | That a program with claims of its own has none of this package's to prove, and can be released, with keys that are dates, numbers, tuples, records, lists and arrays |
| slow/other_importers.sh | That 14 new programs that rely on the claims of `remove_between`, or of `put` and `heaviest_run` too, are each released at the first try. Run it by hand after changing any code, claim or proof |
| slow/every_claim.sh | The same for programs that rely on a claim of every method, with ten pairs of types of key and value. Run it by hand too |

## If your claims rely on these
Most of the package's claims begin with `if map.is_valid()`. That's proved of a new map, and after every edit of a valid one. So a function of yours that's given a map has to ask for it, as in `claim if (old map).is_valid() { map.get(key) == value }`.

Stet then proves the package again for your types, which takes a minute or two the first time. It needs nothing but `stet add` if your keys are numbers, texts or dates, pairs of a `Moment` or a `Date` and an `Int`, or ordered records of a `Text` and an `Int`. The two scripts above try each of those kinds. It fails for `List<Int>` keys, and may for others that hold a list or an array, or that aren't of those kinds. A program whose claims don't rely on the package's has nothing more to prove, whatever its keys and values are, even if their types have claims.
