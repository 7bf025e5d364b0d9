// Compares the package with a model that's written from the spec. The model keeps a plain list of
// entries, and finds its runs by a fresh pass after each edit.

import random
import runmap { Change, Entry, Run, RunId, RunMap }

// An entry's value has a bit for each earlier key that it's willing to follow, and another for each
// later key that may follow it. So a test needn't be symmetric or transitive, and a new value can
// change either of an entry's joins. Keys that are 32 apart share a bit.
data Ties { follows: u32, leads: u32, weight: Int = 0 }

const key_count = 24

type Slot = Int where 0 <= it < key_count
type Step = put(Slot, Ties) | remove(Slot) | remove_between(Slot, Slot)

fn joins(a: Entry<Int, Ties>, b: Entry<Int, Ties>) -> Bool {
  if a.key >= b.key { panic("the earlier entry comes first") }
  ((b.value.follows >> (a.key % 32)) & 1) == 1 and ((a.value.leads >> (b.key % 32)) & 1) == 1
}

fn weight_of(entry: Entry<Int, Ties>) -> Int { entry.value.weight }

fn fresh_pass(entries: [Entry<Int, Ties>]) -> List<List<Int>> {
  var groups = List<List<Int>>()
  for at, entry in entries {
    if at == 0 or not joins(entries[at - 1], entry) { groups.push([]) }
    groups[groups.size - 1].push(entry.key)
  }

  groups
}

data Group { id: RunId, keys: List<Int>, total: i128 }

fn Group.run(self) -> Run<Int> {
  Run { id: @id, first: @keys[0], last: @keys[@keys.size - 1], size: @keys.size, total: @total }
}

fn shared_count(a: Group, b: Group) -> Int {
  a.keys.count(key => b.keys.get(b.keys.partition_point(other => other < key)) == key)
}

// Returns the largest of the groups that share a key with this one, and the earliest if several
// tie.
fn largest_part(group: Group, candidates: [Group], size: fn(Group) -> Int) -> Group? {
  parts = candidates.filter(candidate => shared_count(group, candidate) > 0)
  parts.first_where(part => parts.all(other => size(other) <= size(part)))
}

type Trial {
  has_weights: Bool,
  map: RunMap<Int, Ties>,
  entries: List<Entry<Int, Ties>> = [],
  groups: List<Group> = [],
  used_ids: Set<RunId> = Set(),
}

fn Trial.new(has_weights: Bool) -> Trial {
  map = if has_weights {
    RunMap<Int, Ties>.new(joins, weight_of)
  } else {
    RunMap<Int, Ties>.new(joins)
  }

  Trial { has_weights, map }
}

fn Trial.total(self, first: Int, last: Int) -> i128 {
  var total: i128 = 0
  for entry in @entries {
    if first <= entry.key <= last {
      total += if @has_weights { entry.value.weight } else { 1 }
    }
  }

  total
}

fn Trial.group(self, id: RunId, keys: [Int]) -> Group {
  Group { id, keys, total: @total(keys[0], keys[keys.size - 1]) }
}

fn Trial.play(edit self, step: Step) {
  match step {
    :put(key, value) => @set(key, value)
    :remove(key) => @set(key, none)
    :remove_between(first, last) => @remove_between(first, last)
  }
}

// Puts the key in both the map and the model, or removes it if `ties` is none.
fn Trial.set(edit self, key: Int, ties: Ties?) {
  previous = @entries.first_where(entry => entry.key == key)?.value
  @entries.retain(entry => entry.key != key)
  if ties is some(value) { @entries.push(Entry { key, value }) }
  @entries.sort_by(entry => entry.key)

  report = if ties is some(value) { @map.put(key, value) } else { @map.remove(key) }
  expect report.previous == previous and report.changes.size <= 2

  groups = @checked_groups()
  if changes_sides(@groups, groups, key) {
    check_identities(without(@groups, key), without(groups, key), @used_ids)
  } else {
    check_identities(@groups, groups, @used_ids)
  }

  check_report(@groups, groups, report.changes, keys => Int(keys.has(key)))

  // A run is reweighed exactly when the edit changes a total and nothing else.
  reweighed = if groups.map(group => group.keys) == @groups.map(group => group.keys) {
    groups.filter(group => not @groups.has(group))
  } else {
    []
  }

  expect report.changes.filter(change => change is :reweighed(_))
    == reweighed.map(group => Change<Int>.reweighed(group.run()))

  @used_ids.extend(groups.map(group => group.id))
  @groups = groups
}

fn Trial.remove_between(edit self, first: Int, last: Int) {
  count = @entries.count(entry => first <= entry.key <= last)
  @entries.retain(entry => not (first <= entry.key <= last))
  report = @map.remove_between(first, last)
  expect report.count == count

  groups = @checked_groups()
  check_identities(@groups, groups, @used_ids)
  check_report(@groups, groups, report.changes, keys => keys.count(key => first <= key <= last))

  // A change's place in the order is where the last of the old runs that it names began.
  starts = Map.of(@groups, group => (group.id, group.keys[0]))
  places = report.changes.map(change => match change {
    :ended(id) => starts[id]
    :shrunk(run) | :split(run, _) => starts[run.id]
    :merged(run, gone) => max(starts[run.id], starts[gone])
    :born(_) | :extended(_) | :reweighed(_) => panic("removing a range can't cause {change}")
  })

  expect places.is_sorted()

  @used_ids.extend(groups.map(group => group.id))
  @groups = groups
}

// Checks the map's entries and runs against the model's, and returns those with the map's
// identities.
fn Trial.checked_groups(self) -> List<Group> {
  expect @map.size() == @entries.size
  expect @map.iter().map((k, v) => Entry { key: k, value: v }) == @entries

  runs = @map.all_runs()
  keys = fresh_pass(@entries)
  expect runs.size == keys.size
  groups = List.filled_by(runs.size, at => @group(runs[at].id, keys[at]))
  expect runs == groups.map(group => group.run())
  groups
}

// A run inherits an identity if each of the two runs is the other's largest part. Otherwise its
// identity has never been seen before.
fn check_identities(was: [Group], now: [Group], used_ids: Set<RunId>) {
  expect Set.of(now.map(group => group.id)).size == now.size

  for group in now {
    // A merge's parts are what each old run brings to it, and a split's are the runs that it
    // leaves.
    inherited = largest_part(group, was, part => shared_count(group, part))
    if inherited is some(source) and largest_part(source, now, part => part.keys.size) == group {
      expect group.id == source.id
    } else {
      expect not used_ids.has(group.id)
    }
  }
}

// Whether the key left some entries to join others. NOTES.md says that's neither a split nor a
// merge.
fn changes_sides(before: [Group], after: [Group], key: Int) -> Bool {
  was = before.first_where(group => group.keys.has(key)) else return false
  now = after.first_where(group => group.keys.has(key)) else return false
  was.keys.size > 1 and now.keys.size > 1 and shared_count(was, now) == 1
}

fn without(groups: [Group], key: Int) -> List<Group> {
  groups.map(group => Group { ..group, keys: group.keys.filter(other => other != key) })
}

// Replaying the report on the old runs has to give the new ones, and each change has to be what it
// says it is. `edited_count` says how many of some keys the edit was made to.
fn check_report(
  before: [Group],
  after: [Group],
  changes: [Change<Int>],
  edited_count: fn([Int]) -> Int,
) {
  was = Map.of(before, group => (group.id, group))
  now = Map.of(after, group => (group.id, group))
  var mirror = Map.of(before, group => (group.id, group.run())), named = List<RunId>()
  for change in changes {
    (changed, gone): (List<Run<Int>>, List<RunId>) = match change {
      :born(run) => {
        expect not was.has(run.id) and run.size == 1
        ([run], [])
      }
      :extended(run) => {
        expect run.size == was[run.id].keys.size + 1
        expect shared_count(was[run.id], now[run.id]) == run.size - 1
        ([run], [])
      }
      :shrunk(run) => {
        expect run.size == was[run.id].keys.size - edited_count(was[run.id].keys)
        expect shared_count(was[run.id], now[run.id]) == run.size
        ([run], [])
      }
      :split(kept, other) => {
        expect not was.has(other.id)
        expect [kept, other].all(part => shared_count(was[kept.id], now[part.id]) > 0)
        ([kept, other], [])
      }
      :merged(run, absorbed) => {
        expect [run.id, absorbed].all(part => shared_count(was[part], now[run.id]) > 0)
        ([run], [absorbed])
      }
      :ended(id) => {
        expect was[id].keys.size == edited_count(was[id].keys)
        ([], [id])
      }
      :reweighed(run) => {
        expect was[run.id].keys == now[run.id].keys and changes.size == 1
        ([run], [])
      }
    }

    for run in changed { expect mirror.put(run.id, run) != run }
    for id in gone { _ = mirror.swap_remove(id) }
    named += changed.map(run => run.id) + gone
  }

  expect mirror == Map.of(after, group => (group.id, group.run()))
  expect Set.of(named).size == named.size
}

fn Trial.check_queries(self, low_key: Int = -1, high_key: Int = key_count) {
  runs = @groups.map(group => group.run())
  expect @map.run_count() == runs.size
  expect @map.first_run() == runs.first() and @map.last_run() == runs.last()
  expect @map.longest_run() == runs.first_where(run => runs.all(other => other.size <= run.size))

  // The sort is stable, so the earlier run wins a tie.
  ranking = runs.sorted_by(run => -run.total)
  expect @map.heaviest_run() == ranking.first()
  for count in 0..=runs.size + 1 {
    expect @map.heaviest_runs(count) == ranking.first_items(count)
  }

  for id in @used_ids { expect @map.run(id) == runs.first_where(run => run.id == id) }
  for group in @groups {
    expect @map.entries_in(group.run()).map((key, _) => key) == group.keys
  }

  for key in low_key..=high_key {
    expect @map.run_around(key) == runs.first_where(run => run.first <= key <= run.last)
    expect @map.run_before(key) == runs.last_where(run => run.last < key)
    expect @map.run_after(key) == runs.first_where(run => run.first > key)
    expect @map.get(key) == @entries.first_where(entry => entry.key == key)?.value
    for other in [low_key, key, high_key, 7 * key % key_count] {
      expect @map.total_between(key, other) == @total(key, other)
      expect @map.total_between(other, key) == @total(other, key)
    }
  }
}

test "any edits agree with the model" (steps: List<Step>) {
  var trial = Trial.new(each(false, true))
  for step in steps {
    trial.play(step)
    trial.check_queries()
  }
}

// Generated steps make few long runs, so these ties have seven bits in eight set.
test "many edits of a crowded map agree with the model" (seed: u32) {
  var rng = random.new(seed), trial = Trial.new(each(false, true))
  for _ in 0..150 {
    key = rng.below(key_count)
    ties = dense_ties(edit rng)
    trial.play(if rng.below(3) == 0 { :remove(key) } else { :put(key, ties) })
  }

  trial.check_queries()
}

test "ranges of a crowded map agree with the model" (seed: u32) {
  var rng = random.new(seed), trial = Trial.new(each(false, true))
  for _ in 0..6 {
    for _ in 0..key_count { trial.set(rng.below(key_count), dense_ties(edit rng)) }
    first = rng.below(key_count)
    trial.remove_between(first, first + rng.below(10) - 1)
    trial.check_queries()
  }
}

fn dense_ties(edit rng: random.Rng) -> Ties {
  Ties { follows: dense_bits(edit rng), leads: dense_bits(edit rng), weight: rng.below(5) - 2 }
}

fn dense_bits(edit rng: random.Rng) -> u32 {
  u32(rng.below(1 << key_count) | rng.below(1 << key_count) | rng.below(1 << key_count))
}

// The edited key has a run of up to three entries on each side, and every way of joining them is
// tried before and after, so this reaches every kind of edit with every kind of tie.
test "every small edit agrees with the model" {
  all: u32 = 0xffff_ffff
  var values: List<Ties?> = [none]
  for follows in [0, all] {
    for leads in [0, all] { values.push(Ties { follows, leads }) }
  }

  var trial = Trial.new(each(false, true))
  earlier_size = each(0..=3)
  later_size = each(0..=3)
  for key in 3 - earlier_size..3 {
    // The bit for key 4 says whether the two sides join when nothing is between them.
    leads = if key == 2 { each(all, all - (1 << 4)) } else { all }
    trial.play(:put(key, Ties { follows: all, leads, weight: 1 << key }))
  }

  for key in 4..4 + later_size {
    trial.play(:put(key, Ties { follows: all, leads: all, weight: 1 << key }))
  }

  for weight in [1000, each(1000, -3000)] {
    trial.set(3, values[each(0..5)].map(ties => Ties { ..ties, weight }))
  }

  trial.check_queries()
}

// The entries have odd keys, so a range may begin or end between two. Every way of dividing them
// into runs is tried, and the two that become neighbors may join or not.
test "every range of a small map agrees with the model" {
  all: u32 = 0xffff_ffff
  var trial = Trial.new(each(false, true))
  closes = each(false, true)
  for key in 1..10 by 2 {
    previous: u32 = 1 << max(key - 2, 0)
    follows = (if closes { all - previous } else { 0 })
      + if key > 1 and each(false, true) { previous } else { 0 }
    trial.set(key, Ties { follows, leads: all, weight: 1 << key })
  }

  first = each(0..=10)
  trial.remove_between(first, each(first - 1..=10))
  trial.check_queries(0, 10)
}

// A SortedMap keeps its entries in blocks of up to 512, so this many need at least four.
const long_size = 1601

const joins_both = Ties { follows: 0xffff_ffff, leads: 0xffff_ffff, weight: Int.max_value() }

// Starts with the keys in one run. The order in which they're put decides where the blocks end.
fn Trial.of_one_run(keys: [Int]) -> Trial {
  var trial = Trial.new(each(false, true))
  trial.entries =
    keys.map(key => Entry { key, value: Ties { ..joins_both, weight: Int.max_value() - key } })
  for entry in trial.entries { _ = trial.map.put(entry.key, entry.value) }
  trial.entries.sort_by(entry => entry.key)
  id = RunId { number: 1 }
  trial.groups = [trial.group(id, keys.sorted())]
  trial.used_ids.add(id)
  trial
}

test "a run of several blocks splits and merges at their edges, and around a tie" {
  var trial = Trial.of_one_run(List.filled_by(long_size, key => key))
  key = each(1, 256, 512, long_size / 2, 1024, 1536, long_size - 2) + each(-1, 0, 1)
  breaks: List<Ties?> = [
    none,
    Ties { follows: 0, leads: 0 },
    Ties { ..joins_both, follows: 0 },
    Ties { ..joins_both, leads: 0 },
  ]
  for ties in [breaks[each(0..4)], some(joins_both)] {
    trial.set(key, ties)
    trial.check_queries(key - 1, key + 1)
  }
}

test "many edits of runs that span blocks agree with the model" (seed: u32) {
  set_time_limit(120s)
  var rng = random.new(seed), keys = List.filled_by(2 * long_size, key => key)
  rng.shuffle(edit keys)
  var trial = Trial.of_one_run(keys[..long_size])

  // Editing only a few keys, of which half are in the map, keeps the runs long and has them merge.
  for _ in 0..20 {
    key = keys[long_size - 2 + rng.below(4)]
    ties = Ties {
      follows: u32(rng.below(1 << 32)),
      leads: u32(rng.below(1 << 32)),
      weight: rng.below(3) - 1,
    }

    trial.set(key, if rng.below(4) == 0 { none } else { ties })
    trial.check_queries(key - 1, key + 1)
  }
}

test "a range of a run of several blocks agrees with the model" {
  var trial = Trial.of_one_run(List.filled_by(long_size, key => key))
  (first, last) = each((0, 511), (2, 1024), (512, 513), (300, 1300), (513, long_size))

  // Once this entry follows only its own neighbor, a range inside the run splits it.
  if each(false, true) {
    trial.set(last + 1, Ties { ..joins_both, follows: 1 << (last % 32) })
  }

  trial.remove_between(first, last)
  trial.check_queries(first - 1, first)
}
