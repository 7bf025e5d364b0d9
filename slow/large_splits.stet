// Times the breaking up of one long run, and checks the runs that are left. Its limits are in
// seconds, so build it and run it by hand, with nothing else running.

import /tests/numbers { Numbers, is_next, value_of }

const size = 10_000_000

fn main() {
  split_in_the_middle()
  break_up(Numbers.new(is_next), 1)
  break_up(Numbers.new(is_next, value_of), 2)
}

// Returns a copy of the map after some edits. They get three tries, since the machine may be busy.
fn edited_within(limit: Duration, title: Str, map: Numbers, work: fn(edit Numbers)) -> Numbers {
  for _ in 0..3 {
    var trial = copy map
    start = Clock.monotonic()
    work(edit trial)
    time = Clock.monotonic() - start
    Console.print("{title}: {time}")
    if time < limit { return trial }
  }

  panic("those edits took too long")
}

fn split_in_the_middle() {
  var whole = Numbers.new(is_next, value_of)
  for key in 1..=1_000_000 { _ = whole.put(key, 2) }
  mended = edited_within(500ms, "split and merge in the middle", whole, (edit map) => {
    for _ in 0..10_000 {
      _ = map.remove(500_000)
      _ = map.put(500_000, 2)
    }
  })

  if mended.all_runs() != whole.all_runs()
      or mended.all_runs().map(run => run.total) != [2_000_000] {
    panic("the run should be as it began")
  }
}

fn break_up(take whole: Numbers, weight: Int) {
  for key in 1..=size { _ = whole.put(key, 2) }

  var parts = edited_within(5s, "every tenth key", whole, (edit map) => {
    for key in 10..=size by 10 { _ = map.remove(key) }
  })

  check_parts(whole, parts, 10, 9, weight, 9_999_991)

  parts = edited_within(5s, "from last to first", whole, (edit map) => {
    for at in reverse 1..=size / 10 { _ = map.remove(10 * at) }
  })

  check_parts(whole, parts, 10, 9, weight, 1)

  parts = edited_within(5s, "short ranges", whole, (edit map) => {
    for key in 20..=size by 20 { _ = map.remove_between(key - 7, key) }
  })

  check_parts(whole, parts, 20, 12, weight, 9_999_981)
}

// A part begins every `spacing` keys, and the one at `heir` has the whole run's identity.
fn check_parts(whole: Numbers, map: Numbers, spacing: Int, part_size: Int, weight: Int, heir: Int) {
  if map.run_count() != size / spacing { panic("the number of runs is wrong") }
  for at, run in map.all_runs() {
    if run.first != at * spacing + 1
        or run.last != at * spacing + part_size
        or run.size != part_size
        or run.total != part_size * weight {
      panic("{run} is wrong")
    }
  }

  if map.run_around(heir)?.id != whole.first_run()?.id { panic("the wrong part has the identity") }
}
