# runmap
This package is an ordered map that groups neighboring entries into runs, such as chat messages from one sender, streaks of active days or stretches of faulty readings. You give it a test that says whether two adjacent entries join. Each run keeps its identity as entries come and go, and each edit reports what it did to the runs, so you can update a screen or a summary without going through all the entries again. If you give entries weights, the map also keeps each run's total, and can tell you the heaviest runs.

## Getting started
Add the package to a Stet project with `stet add DIR local/runmap`, where DIR is this folder. Then put this program in src/main.stet, and start it with `stet run`. It finds streaks of days on which someone went walking.

```stet
import local/runmap { Entry, RunMap }

// A key is a day's number, and its value is the steps that were walked on that day.
fn is_next_day(a: Entry<Int, Int>, b: Entry<Int, Int>) -> Bool { a.key + 1 == b.key }

fn steps_on(day: Entry<Int, Int>) -> Int { day.value }

fn main() {
  var days = RunMap<Int, Int>.new(is_next_day, steps_on)
  for day in [1, 3, 4, 9] { _ = days.put(day, 8000) }

  // Day 2 bridges two streaks, and the longer one keeps its identity.
  for change in days.put(2, 6500).changes {
    if change is :merged(run, gone) {
      Console.print("{run.id} took in {gone}, and has {run.size} days")
    }
  }

  if days.longest_run() is some(run) {
    Console.print("the longest is from day {run.first} to day {run.last}")
  }

  if days.heaviest_run() is some(run) { Console.print("the best streak has {run.total} steps") }
}
```

It prints this:

```text
#2 took in #1, and has 4 days
the longest is from day 1 to day 4
the best streak has 30500 steps
```

The test is a named function, which can have settings, as in `is_within(_, _, 5m)`. It gets the earlier entry first, and needn't be symmetric or transitive. A key can be anything that has `<` and can be a Map's key. Putting a key again replaces its entry, so if two events can share a time, add a number to the key. demo/main.stet is a longer example, which keeps a chat's bubbles up to date.

The second function is optional, and can have settings too. It returns an entry's weight, which is any `Int`, including 0 and negative ones. `put` calls it once for its own entry, and the map remembers the answer. Without it, every entry weighs 1. Totals are `i128`s, so they're always exact.

## Calls
| Call | What it does |
|-|-|
| `put(key, value)` | Adds or replaces an entry, and returns a `Report`. |
| `remove(key)` | Removes an entry if it's there, and returns a `Report`. |
| `remove_between(first, last)` | Removes the entries from one key to another, including both, in one edit, and returns a `RangeReport`. Neither key has to be in the map. If the range has no entries, as when `first` is after `last`, nothing is changed, tested or reported. |
| `get(key)`, `has(key)`, `size()`, `iter()` | Read the entries. A value can only be changed by `put`, which retests it. |
| `run_around(key)` | Returns the run that has this key, or that has entries on both sides of it. |
| `run_before(key)`, `run_after(key)` | Return the nearest run that's wholly before or after a key. To step, pass a run's `first` or `last`. |
| `first_run()`, `last_run()`, `all_runs()`, `run_count()` | Read the runs in order of key. |
| `run(id)` | Returns the run with this identity, if it's still alive. |
| `longest_run()` | Returns the run with the most entries, and the earliest if several tie. |
| `heaviest_run()` | Returns the run with the greatest total, and the earliest if several tie. |
| `heaviest_runs(count)` | Returns that many runs, or all if there are fewer. The heaviest comes first, and the earlier run wins a tie. |
| `total_between(first, last)` | Returns the total of the entries from one key to another, including both, whatever runs they're in. Neither key has to be in the map. It's 0 if `first` is after `last`. |
| `entries_in(run)` | Returns an iterator over a run's entries. |

A `Run` has an `id`, its `first` and `last` keys, a `size` and the `total` of its entries' weights. It's a snapshot, so keep the `id` to follow a run through later edits. If a run is out of date, `entries_in` gives the entries that now lie between its keys, whatever runs they're in. An `id` only means something to the map that gave it out, since other maps and copies use the same numbers.

**Take care if you keep copies for undo.** A copy keeps the identities that there were when it was made. One that either map gives out later may find an unrelated run in the other. So when you go back to a copy, forget the identities that you got since you made it.

## What an edit reports
A `Report` has the `previous` value of the key, and up to two `changes`:

| Change | What happened |
|-|-|
| `:born(run)` | The entry is a new run by itself. |
| `:extended(run)` | The run gained the entry, at either end or in the middle. |
| `:shrunk(run)` | The run lost one or more entries, and is still in one piece. |
| `:split(kept, other)` | A run came apart. `kept` has its identity, and `other` has a new one. |
| `:merged(run, gone)` | Two runs became one, and the identity `gone` is retired. |
| `:ended(id)` | All of the run's entries were removed, or its only one now bridges the runs on either side. |
| `:reweighed(run)` | The entry's new value joins the same neighbors as the old one, but has another weight. It's the edit's only change. |

In a split or a merge the part with more entries keeps the identity, whatever they weigh, and the earlier part wins a tie. If a new value joins the same neighbors as the old one and has the same weight, its report has no changes.

A `RangeReport` has the `count` of entries that went, and any number of `changes`, in order of key. A run that loses every entry has `ended`, and one that loses only some has usually `shrunk`. But the entries on either side of the range become neighbors, and are tested as they are when a single key is removed:

- If they were in one run and don't join, that run has `split`.
- If they were in two runs and do join, those have `merged`, even if they lost nothing. They're compared by the entries that they have left, and the merge comes after the runs that ended between them.

## Speed
Most calls make a few searches of sorted maps, so their time grows only with the logarithm of the map's size.

| Call | What it costs |
|-|-|
| `get`, `has`, and each call that returns one run | It makes a search or two. |
| `put`, `remove` | It makes a few searches and updates, and never visits all of a run's entries. |
| Any edit that splits a run | It also counts the smaller part, in blocks of up to 512 entries. So splitting off a short part is quick, however long the rest is. |
| `remove_between` | It takes time for each entry that goes, and holds a copy of their keys meanwhile. A short range is quick however large the map is. |
| `total_between` | It goes through the range in blocks, so its time grows slowly with the range. |
| `all_runs`, `heaviest_runs`, `iter`, `entries_in` | It takes time for each run or entry that you get. |

To remove more than three adjacent entries, use `remove_between`. It's no slower than a loop of `remove`, and is usually much faster, though a short range of large values may only tie. For up to three entries, the loop may be a little faster.

Weights make most edits about twice as slow, and the removal of a long range up to ten times as slow. They also take memory, since the map keeps a second copy of each key with its weight, and another index of the runs.

These rough figures are for a map of a million entries, whose keys are whole numbers.

| Job | Without weights | With weights |
|-|-|-|
| Putting an entry after all the others | 0.2 µs | 0.3 µs |
| Putting or removing an entry at random | 4 µs | 7 µs |
| Splitting a run of a million in the middle, and merging it again | 5 µs | 9 µs |
| Removing the first half of a run of a million, as one range | 10 ms | 80 ms |
| Finding the total between two keys | 2 µs | 3 µs |

## What's proved
These rules are proved for any test, and for any weights or none. The proofs use values of `Text` with keys of `Int`, `Text`, `Date` and `(Moment, Int)`, and values of `Int` with keys of `Date`, `(Date, Int)` and a record of a `Text` and an `Int`. Other types run the same code, but are only tested.

- After any edit, the runs are those of a fresh pass over the entries. Two adjacent entries are in the same run exactly when they pass your test.
- `put` calls your test at most twice, on its entry and the neighbor on each side. `remove` and `remove_between` call it at most once, on the two entries that become neighbors. The earlier entry always comes first.
- `put` weighs its own entry once, and no other call weighs anything.
- `put` and `remove` change just their own entry, and return the value that it had.
- After `remove_between`, no entry lies between its keys, and every other entry is as it was. Its count is exactly the number of entries that went. If that's 0, it changes and reports nothing.
- In every split and merge, the part with more entries keeps the identity, and the earlier part wins a tie. Any other run that lives on keeps its own.
- No two runs in a map share an identity, and one that has gone never comes back.
- A report names every run that the edit changed, once, and no other. Each change is of the right kind, so applying them to the old runs gives exactly the new ones. A range's changes are in order of key.
- A run is only reported as `reweighed` when its total is all that changed, and then that's the only change.
- `get`, `has`, `size` and `iter` agree with the entries. `entries_in` gives exactly a current run's entries, in order.
- `all_runs` lists every run in order, and `run_count` is their number. `run`, `run_around`, `run_before`, `run_after`, `first_run`, `last_run` and `longest_run` each return the right run.
- Every total, of a run or from `total_between`, is the exact sum of those entries' weights. Without weights, it's their number.
- `heaviest_runs` gives the right number of runs, with the heaviest first and the earlier first in a tie. It leaves out none that should have come earlier. `heaviest_run` gives the first of that order.
- Every call ends, and none panics unless a map has given out 2^63 identities or holds 2^48 entries.

## Where the proofs stop
- They assume that your test and your function for weights always return an answer, and don't panic or loop forever.
- They rely on the claims of Stet's own maps, and don't cover running out of memory.
- `stet add` prints that the package has 3 calls of `panic` and a loop that may not terminate. Two of those panics are the limits above. The third is proved never to be reached, and the loop is proved to end.

## What's only tested
- Each of your functions is called from a one-line helper (`JoinTest.passes` or `Scale.weigh`), and the proofs count the calls of that helper. That it calls your function just once is only tested.
- The proofs show that the iterators from `iter` and `entries_in` hold the right entries. Stepping through them is only tested.
- Everything about speed is only tested, and so is which programs can import the package and be released.

The tests also compare the package with a plain list and a fresh pass, on generated edits and on every small one, and check its answers on maps of millions of entries.

## If your claims rely on these
Most of the package's claims begin with `if map.is_valid()`. That's proved of a new map, and after every edit of a valid one. So a function of yours that's given a map has to ask for it, as in `claim if (old map).is_valid() { map.get(key) == value }`.

Stet then proves the package again for your types, which takes a minute or two the first time. It needs nothing but `stet add` if your keys are numbers, texts or dates, pairs of a `Moment` or a `Date` and an `Int`, or ordered records of a `Text` and an `Int`. It fails for `List<Int>` keys, and may for others that hold a list or an array, or that aren't of those kinds. A program whose claims don't rely on the package's has nothing more to prove, whatever its keys and values are, even if their types have claims.

## Working on the package
The calls and their claims are in runmap.stet. Read the limits at the top of that file before you change anything. An edit has refit.stet find the runs beside it, and then regroup.stet (for one key) or cut.stet (for a range) decides what happens to them. Each file begins by saying what it's for, and the lemmas are in proofs/.

A change has to pass `stet prove --thorough` and `stet test --thorough --scripts`, which run these tests among others.

| Tests | What they check |
|-|-|
| tests/model.tests, tests/keys.tests | They compare the package with a plain model, with weights and without, and with keys that are numbers, dates and pairs. |
| runmap.tests, tests/totals.tests, tests/ranges.tests | They give examples of the calls, of weights and of removing a range. |
| test/large_map.stet, test/large_reports.stet, test/large_totals.stet | They time the calls on a million entries, and check the reports, totals and rankings. |
| test/large_ranges.stet, test/large_values.stet, test/range_races.stet | They check that a range is no slower than removing its keys one by one. |
| test/short_splits.stet | It checks that splitting off a part takes not much longer in a run that's 80 times as long. |
| test/calls.sh | It lists each call that the user's functions get. |
| test/importer.sh, test/claimed_types.sh | They check that a program whose claims don't rely on the package's has none of those to prove. |
| test/readme.sh | It runs the example above, and compares what it prints. |

The checks in slow/ have to be run by hand. After any change to the code, a claim or a proof, run slow/other_importers.sh and slow/every_claim.sh, which release programs that rely on the claims with each kind of key. After a change that could affect speed, build slow/large_splits.stet and run it on an idle machine.
