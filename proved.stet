// A generic function's claims are proved for the types that it's used with, so this file makes
// every call with several types of key. It also proves that no call panics. Users can't import it.
//
// The claims about panics are here, and not on RunMap's own methods, so that they ask nothing of a
// user's functions. A `must` line about panics would do too, but it can make an importer's release
// fail.

import sorted
import time { Date }
import ./run_index
import ./runmap { Entry, Run, RunMap }
import ./scale { Scale }

pub data Seat { row: Text, number: Int }

Seat is Ordered

pub type Joins<K, V> = fn(Entry<K, V>, Entry<K, V>) -> Bool

pub type WeightOf<K, V> = fn(Entry<K, V>) -> Int

pub type Call<K, V> =
  | new(Joins<K, V>, WeightOf<K, V>?)
  | put(K, V)
  | remove(K)
  | remove_between(K, K)
  | read(K, Run<K>, Int)

pub fn with_numbers(edit map: RunMap<Int, Text>, call: Call<Int, Text>) {
  proved require map.is_valid()

  make(edit map, call)
}

pub fn with_words(edit map: RunMap<Text, Text>, call: Call<Text, Text>) {
  proved require map.is_valid()

  make(edit map, call)
}

pub fn with_dates(edit map: RunMap<Date, Text>, call: Call<Date, Text>) {
  proved require map.is_valid()

  make(edit map, call)
}

pub fn with_messages(edit map: RunMap<(Moment, Int), Text>, call: Call<(Moment, Int), Text>) {
  proved require map.is_valid()

  make(edit map, call)
}

pub fn with_readings(edit map: RunMap<Date, Int>, call: Call<Date, Int>) {
  proved require map.is_valid()

  make(edit map, call)
}

pub fn with_seats(edit map: RunMap<Seat, Int>, call: Call<Seat, Int>) {
  proved require map.is_valid()

  make(edit map, call)
}

pub fn with_shifts(edit map: RunMap<(Date, Int), Int>, call: Call<(Date, Int), Int>) {
  proved require map.is_valid()

  make(edit map, call)
}

fn make<K: Key + Ordered + Copy + Owned, V: Copy + Owned>(
  edit map: RunMap<K, V>,
  call: Call<K, V>,
) {
  proved require map.is_valid()

  // The first two exceptions need 2^63 identities or 2^48 entries, and the next claim rules out the
  // third. The user's functions are taken to return.
  claim never panics except [
    run_index.identities_are_used_up,
    sorted.SortedMap.count_one_more,
    run_index.has_bug,
  ]
  claim run_index.has_bug never called
  claim terminates
  claim if call is not :put(_, _) { Scale.weigh never called }
  claim map.is_valid()

  match call {
    :new(joins, weight_of) => map = RunMap<K, V>.new(joins, weight_of)
    :put(key, value) => _ = map.put(key, value)
    :remove(key) => _ = map.remove(key)
    :remove_between(first, last) => _ = map.remove_between(first, last)
    :read(key, run, count) => read_all(map, key, run, count)
  }
}

fn read_all<K: Key + Ordered + Copy + Owned, V: Copy + Owned>(
  map: RunMap<K, V>,
  key: K,
  run: Run<K>,
  count: Int,
) {
  _ = (map.size(), map.has(key), map.get(key), map.iter(), map.entries_in(run))
  _ = (map.run(run.id), map.run_before(key), map.run_around(key), map.run_after(key))
  _ = (map.first_run(), map.last_run(), map.longest_run(), map.all_runs(), map.run_count())
  _ = (map.total_between(key, run.last), map.heaviest_run(), map.heaviest_runs(count))

  // Citing this law has it proved for these types.
  proof if map.is_valid() and map.size() > 1 { map.neighbors_share_a_run_if_they_join(1) }

  // And likewise this one.
  proof if map.is_valid() { map.run_has_its_total(run.id) }
}
