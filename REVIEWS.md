# Reviews

## 2027-01-08, at 7dc49c8
**No bug found.**

### What I tried
- 36,000 random batches of puts and removals, of which 11,909 were ranges, on maps of up to 40,000 keys, with weights and without. Weights included both ends of `Int` and many ties. After each batch I compared the runs, totals and rankings with a fresh pass written for this review, and replayed the reports. I also checked who kept the identity in each split, and in each merge that a range caused.
- Stepping through `entries_in` forward and backward, trying to widen it, and giving it a run whose ends are reversed. Removing the widest range, and asking for the most and fewest heaviest runs that an `Int` allows.
- Keys of odd text, `()`, `Bool`, `Char`, `u64`, `i128`, decimals, durations, lists, `Box` and `Frozen`. Values that are NaN, or can't be copied.
- Ranges against one by one: at 2 million entries with four shapes of run, and at 500,000 with `Text` keys of up to 209 bytes. Ranges of two or more entries were about even or faster.
- 50 million entries, 2 million tied runs put in reverse, and a sliding window over 20 million keys, which didn't slow down.
- README.md's example, the demo, and releasing importers: two that rely on the claims, with `Int` and `Text` keys, and one with `must only panic explicitly` and `List<Int>` keys.

### For the owner to decide
README.md or NOTES.md already names each of these, and I saw each happen.

1. **A range can report `split` or `merged`.** With the keys 1 to 7, `remove_between(3, 4)` reports a split into 5–7 and 1–2. SPEC.md's fresh pass requires that, but a caller who follows the ticket and handles only `ended` and `shrunk` would lose track of its runs. This is NOTES.md's question 1.
2. **An `id` from another map or a copy can find the wrong run, with no warning.** I copied a map, and put 100 in the original and 200 in the copy. Both new runs were #3, so asking the copy for the original's run gave 200–200. This could catch a user who keeps copies for undo.
3. **A short range that splits a long run takes time in proportion to that run,** though the ticket wants it quick however large the map is. Removing 8 keys from the middle of one weighted run took 0.02 ms at 2 million entries, 0.15 ms at 20 million and 0.33 ms at 50 million. README.md says that it counts the parts, but its 2 to 6 µs at 50 million is for a range that splits nothing.
4. **A range of one entry can be slower than `remove`,** by up to 15% in my runs. This is NOTES.md's question 3.

Two other gaps are as documented, and the ticket on weights accepted them. An out-of-date run gives the entries that now lie between its keys, and a program with `List<Int>` keys can't be released if it relies on the package's claims.
