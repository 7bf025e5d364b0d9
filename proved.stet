// A generic function's claims are proved for the types that it's used with. The rest of the project
// only has Int keys, so this file has them proved for other keys too. Users can't import it.

import time { Date }
import ./runmap { Entry, RunMap }

pub type Joins<K> = fn(Entry<K, Text>, Entry<K, Text>) -> Bool

pub fn with_words(take joins: Joins<Text>, key: Text) { make_every_call(joins, key) }

pub fn with_dates(take joins: Joins<Date>, key: Date) { make_every_call(joins, key) }

pub fn with_messages(take joins: Joins<(Moment, Int)>, key: (Moment, Int)) {
  make_every_call(joins, key)
}

fn make_every_call<K: Key + Ordered + Copy + Owned>(take joins: Joins<K>, key: K) {
  var map = RunMap<K, Text>.new(joins)
  _ = map.put(key, "")
  _ = map.remove(key)
  _ = [map.run_before(key), map.run_around(key), map.run_after(key), map.longest_run()]
  _ = [map.first_run(), map.last_run()]
  _ = (map.size(), map.run_count(), map.has(key), map.get(key), map.iter())
  for run in map.all_runs() { _ = (map.run(run.id), map.entries_in(run)) }
}
