// Lemmas about the ledger of a map's entries.

part of scale

internal proof fn Scale.ledger_follows_put<K: Key + Ordered + Copy + Owned, V: Owned>(
  self,
  entries: [Entry<K, V>],
  entry: Entry<K, V>,
) {
  require sorted.is_ascending(entries)
  claim identical(
    @ledger(sorted.with_entry(entries, entry)).entries,
    sorted.with_entry(@ledger(entries).entries, Entry<K, Int> {
      key: entry.key,
      value: @weight(entry),
    }),
  )

  @ledger(entries).has_same_positions(entries, entry.key)
}

internal proof fn Scale.ledger_follows_key_removal<K: Key + Ordered + Copy + Owned, V: Owned>(
  self,
  entries: [Entry<K, V>],
  key: K,
) {
  require sorted.is_ascending(entries)
  claim identical(
    @ledger(sorted.without_key(entries, key)).entries,
    sorted.without_key(@ledger(entries).entries, key),
  )

  @ledger(entries).has_same_positions(entries, key)
}

internal proof fn Scale.ledger_follows_range_removal<K: Key + Ordered + Copy + Owned, V: Owned>(
  self,
  entries: [Entry<K, V>],
  first: K,
  last: K,
) {
  require sorted.is_ascending(entries), first <= last

  spec edited = @ledger(without_between(entries, first, last))
  claim edited.is_cut_of(@ledger(entries), first, last)

  @ledger(entries).has_same_positions(entries, first)
  @ledger(entries).has_same_positions(entries, last)
  edited.range_removal_is_a_cut(@ledger(entries), first, last)
}
