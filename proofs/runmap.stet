// Lemmas about a whole map.

part of runmap

proof fn RunMap.runs_begin_at_entries(self, key: K) {
  claim @has(key) or every _, run in @runs.by_id { run.first != key }
}
