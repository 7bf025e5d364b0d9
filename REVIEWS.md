# Reviews

## 2027-01-08, at 7dc49c8
**No bug found.**

### What I tried
- 36,000 random batches of puts and removals, of which 11,909 were ranges, on maps of up to 40,000 keys, with weights and without. Weights included both ends of `Int` and many ties. After each batch I compared the runs, totals and rankings with a fresh pass written for this review, and replayed the reports. I also checked who kept the identity in each split, and in each merge that a range caused.
- Stepping through `entries_in` forward and backward, trying to widen it, and giving it a run whose ends are reversed. Removing the widest range, and asking for the most and fewest heaviest runs that an `Int` allows.
- Keys of odd text, `()`, `Bool`, `Char`, `u64`, `i128`, decimals, durations, lists, `Box` and `Frozen`. Values that are NaN, or can't be copied.
- Ranges against one by one: at 2 million entries with four shapes of run, and at 500,000 with `Text` keys of up to 209 bytes. Ranges of two or more entries were about even or faster.
- 50 million entries, 2 million tied runs put in reverse, and a sliding window over 20 million keys, which didn't slow down.
- README.md's example, the demo, and releasing importers: two that rely on the claims, with `Int` and `Text` keys, and one with `must only panic explicitly` and `List<Int>` keys.

### For the owner to decide
README.md or NOTES.md already names each of these, and I saw each happen.

1. **A range can report `split` or `merged`.** With the keys 1 to 7, `remove_between(3, 4)` reports a split into 5–7 and 1–2. SPEC.md's fresh pass requires that, but a caller who follows the ticket and handles only `ended` and `shrunk` would lose track of its runs. This is NOTES.md's question 1.
2. **An `id` from another map or a copy can find the wrong run, with no warning.** I copied a map, and put 100 in the original and 200 in the copy. Both new runs were #3, so asking the copy for the original's run gave 200–200. This could catch a user who keeps copies for undo.
3. **A short range that splits a long run takes time in proportion to that run,** though the ticket wants it quick however large the map is. Removing 8 keys from the middle of one weighted run took 0.02 ms at 2 million entries, 0.15 ms at 20 million and 0.33 ms at 50 million. README.md says that it counts the parts, but its 2 to 6 µs at 50 million is for a range that splits nothing.
4. **A range of one entry can be slower than `remove`,** by up to 15% in my runs. This is NOTES.md's question 3.

Two other gaps are as documented, and the ticket on weights accepted them. An out-of-date run gives the entries that now lie between its keys, and a program with `List<Int>` keys can't be released if it relies on the package's claims.

## 2027-01-08, at 0a913f3
**Two bugs found.** Both cost time, and neither gave a wrong answer.

### Bug 1: a claim on the user's own key or value type has the package proved again
Add the package to a new program, and run `stet release` on this:

```stet
import local/runmap { Entry, RunMap }

pub type Span { low: Int, high: Int }
  claim @low <= @high

fn same(a: Entry<[Int; 3], Span>, b: Entry<[Int; 3], Span>) -> Bool { a.value == b.value }

fn main() {
  var map = RunMap<[Int; 3], Span>.new(same)
  _ = map.put([1, 2, 3], Span { low: 1, high: 4 })
  _ = map.remove([1, 2, 3])
  _ = map.remove_between([1, 2, 3], [1, 2, 3])
  Console.print("{map.run_count()}")
}
```

- **Right:** it proves only its own claim, in seconds. That claim says nothing of the map, so NOTES.md's rule 8 applies, as does README.md's "has nothing more to prove, whatever its keys are". With `where low <= high` in place of the claim, the release takes a second or two.
- **Seen:** it proved the package's `for_removal` and `for_range_removal` and some 300 functions that they call, and took 20 minutes.
- **Other keys:** `(Int, List<Int>)` took 21 minutes, `List<Text>` 8, `List<Int>` 4 and `Int` 24 seconds. With `Span` as the key, `Int` values and just the `put`, it took 72 seconds. Every release passed in the end. These are first releases, and those over two minutes shared four cores with another. The `List<Int>` and `Int` ones followed similar programs, so may have reused proofs.

### Bug 2: with large values, a range is slower than removing its keys from last to first
In a map without weights, whose consecutive keys join, put each key from 1 to 500,000 that isn't a multiple of 50, with the value `[0.5; 128]`. Call `remove_between(200_001, 300_000)`.

- **Right:** it's no slower than `for key in reverse 200_001..=300_000 { _ = map.remove(key) }`. The ticket and NOTES.md say "no slower than removing the same entries one by one", and name no order or size of value. Question 3 only excepts the shortest ranges.
- **Seen:** the range took 384 ms and that loop 71 ms, as the best of three in a released program.
- **Other sizes:** removing the middle million of two million keys took 2.1 s against 0.95 s with 64 floats, and 1.04 s against 0.84 s with 32. The range was faster with 16 floats, with the floats in a `List` or a `Box`, at the start of the map, and always against a loop from first to last.

### What else I tried
- 148,000 random edits against a new model, through an importer built for Python, and the same calls built for JavaScript and WebAssembly. They had `Text` keys with NULs and emoji, weights at both ends of `Int`, functions with settings, and keys borrowed from the map being edited. Runs, reports, identities, lookups, totals and rankings all agreed.
- Refined and distinct keys, maps as values, and values with a cleanup, each of which ran exactly once. Settings of a million items and neighbors of 10 MB hardly slowed an edit.
- Releasing importers that rely on the claims: on `put` with values of `()`, `Bool`, `F64` and a record that holds a list, and on `remove`, the lookups, `all_runs` and the totals with `Date` keys. All passed.

### For the owner to decide
**Breaking up one long run takes time in proportion to the square of its size.** This follows from the last review's item 3, but with plain `remove`. Removing every tenth key in order took 1.4 s from a run of 2 million and 33 s from one of 10 million, or 2.8 s and 48 s with weights. README.md gives the time of one split, which agrees with that.
