// Lemmas about a whole map.

part of runmap

proof fn RunMap.runs_begin_at_entries(self, key: K) {
  require @is_valid()
  claim @has(key) or every _, run in @runs.by_id { run.first != key }
}

proof fn RunMap.runs_lie_among_entries(self) {
  require @is_valid()

  spec entries = @row().entries
  claim every _, run in @runs.by_id {
    entries.size > 0 and entries[0].key <= run.first and run.last <= entries[entries.size - 1].key
  }

  fresh_pass.keys_follow_positions(@row())
}
