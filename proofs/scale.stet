// Lemmas about the ledger of a map's entries.

part of scale

internal proof fn Scale.ledger_has_keys<K: Key + Ordered + Copy + Owned, V: Owned>(
  self,
  entries: [Entry<K, V>],
) {
  require sorted.is_ascending(entries)

  spec weights = @ledger(entries)
  claim weights.has_keys_of(entries)
    and weights.entries.size == entries.size
    and sorted.is_ascending(weights.entries)
  claim if @weight_of is none { weights.has_only_ones() }

  unfold @ledger(entries)
}

internal proof fn Scale.ledger_adds_up<K: Key + Ordered + Copy + Owned, V: Owned>(
  self,
  entries: [Entry<K, V>],
  first: K,
  last: K,
) {
  claim entries.sum(entry => if first <= entry.key <= last { @weight(entry) } else { 0 })
    == if first <= last { @ledger(entries).between(first, last) } else { 0 }

  unfold @ledger(entries)
  unfold @ledger(entries).up_to(last)
  unfold @ledger(entries).below(first)
}

internal proof fn Scale.ledger_follows_put<K: Key + Ordered + Copy + Owned, V: Owned>(
  self,
  entries: [Entry<K, V>],
  entry: Entry<K, V>,
) {
  require sorted.is_ascending(entries)
  claim identical(
    @ledger(sorted.with_entry(entries, entry)).entries,
    sorted.with_entry(@ledger(entries).entries, Entry<K, Int> {
      key: entry.key,
      value: @weight(entry),
    }),
  )

  @ledger_has_keys(entries)
  @ledger(entries).has_same_positions(entries, entry.key)
}

internal proof fn Scale.ledger_follows_removal<K: Key + Ordered + Copy + Owned, V: Owned>(
  self,
  entries: [Entry<K, V>],
  key: K,
) {
  require sorted.is_ascending(entries)
  claim identical(
    @ledger(sorted.without_key(entries, key)).entries,
    sorted.without_key(@ledger(entries).entries, key),
  )

  @ledger_has_keys(entries)
  @ledger(entries).has_same_positions(entries, key)
}
