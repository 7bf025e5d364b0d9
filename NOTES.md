# Notes

## Rules that must always hold
1. The runs are the ones that a fresh pass over the entries would find.
2. An edit calls my test at most twice, and only on the neighbors that it affects. A put weighs only its own entry, once, and no other call weighs anything.
3. In a split or a merge, the part with more entries keeps the identity, whatever they weigh, and the earlier part wins a tie.
4. No two runs share an identity, and one that has gone never comes back.
5. An edit reports every run that it changed, and no other.
6. I get back the entries that I put in, in order of key.
7. When I ask for the longest run or the heaviest ones, no run that's left out, or put later, is longer or heavier than one that comes earlier.
8. Every total that I'm given is exactly the sum of those entries' weights, after any edits.
9. After I remove a range, no entry lies between its two keys, every other entry is as it was, and the number that I'm given is exactly the number of entries that went.
10. Splitting a short part from a run is quick, however long the rest of it is.
11. Removing a range of more than three entries is no slower than removing them one by one, in either direction. A short range of large values may tie with the better of those two loops. Where a map's start is trimmed again and again, it's the total time that counts.
12. If my program's claims don't rely on the package's, I have nothing of the package's to prove, even if they're claims about my own keys or values.
13. If my claims follow from the package's, I can release my program at the first try, with only what adding the package gives it. That's with keys that are numbers, texts or dates, pairs of a moment or a date and a whole number, or ordered records of a text and a whole number.

## Other rules
- The parts of a split are measured as they are after the edit, so a new entry counts for the part that it joins. In a merge, an entry that was in one of the two runs counts for that run, unless it was just removed. Any other entry that bridges them counts for neither.
- Putting a key that's already there is one edit, and not a removal followed by an insertion.
  - If the entry leaves the run on one side for the run on the other, the first has shrunk and the second is extended, and both keep their identities.
  - If it comes off a run's end to stand alone, that's a split, and if it stood alone and joins one neighbor, that's a merge.
  - If it leaves the middle of a run to stand alone, the run splits and the entry's own is born. If it stood alone and joins both neighbors, its run ends and theirs merge.
- A run that loses entries to a range and then merges is only reported as `merged`, and not also as `shrunk`.
- Asking for a negative number of the heaviest runs gives none, as asking for 0 does.
