// Checks every report and identity as a million days are put and removed, against a plain list that
// has each day's run. large_map.stet times the same kinds of edit.

import random
import runmap { Change, Run, RunId, RunMap }
import /tests/numbers { is_next }

// This is odd so that removing the middle day is a tie.
const day_count = 1_000_001

type Calendar { ids: List<RunId?>, last_number: Int = 0 }

fn Calendar.has(self, day: Int) -> Bool { @ids.get(day) is some(some(_)) }

// Finds the run that has this day by walking to both of its ends.
fn Calendar.run_with(self, day: Int) -> Run<Int>? {
  some(some(id)) = @ids.get(day) else return none
  var first = day, last = day
  while @has(first - 1) { first -= 1 }
  while @has(last + 1) { last += 1 }
  Run { id, first, last, size: last - first + 1, total: last - first + 1 }
}

fn Calendar.new_id(edit self) -> RunId {
  @last_number += 1
  RunId { number: @last_number }
}

fn Calendar.mark(edit self, id: RunId, first: Int, last: Int) -> Run<Int> {
  for day in first..=last { @ids[day] = id }
  Run { id, first, last, size: last - first + 1, total: last - first + 1 }
}

fn Calendar.add(edit self, day: Int) -> Change<Int> {
  match (@run_with(day - 1), @run_with(day + 1)) {
    (none, none) => :born(@mark(@new_id(), day, day))
    (some(earlier), none) => :extended(@mark(earlier.id, earlier.first, day))
    (none, some(later)) => :extended(@mark(later.id, day, later.last))
    (some(earlier), some(later)) => {
      (kept, other) = if later.size > earlier.size { (later, earlier) } else { (earlier, later) }
      :merged(@mark(kept.id, earlier.first, later.last), other.id)
    }
  }
}

fn Calendar.remove(edit self, day: Int) -> Change<Int> {
  id = @ids[day].take() else panic("only a day that's there is removed")
  match (@run_with(day - 1), @run_with(day + 1)) {
    (none, none) => :ended(id)
    (some(rest), none) | (none, some(rest)) => :shrunk(rest)
    (some(earlier), some(later)) => {
      (kept, other) = if later.size > earlier.size { (later, earlier) } else { (earlier, later) }
      :split(kept, @mark(@new_id(), other.first, other.last))
    }
  }
}

// Removes the day if it's there, and otherwise adds it.
fn toggle(edit map: RunMap<Int, ()>, edit calendar: Calendar, day: Int) {
  (report, expected) = if calendar.has(day) {
    (map.remove(day), calendar.remove(day))
  } else {
    (map.put(day, ()), calendar.add(day))
  }

  if report.changes != [expected] {
    panic("day {day}: expected {expected}, and got {report.changes}")
  }
}

fn check_runs(map: RunMap<Int, ()>, calendar: Calendar) {
  var runs = List<Run<Int>>()
  for day in 0..day_count {
    if not calendar.has(day - 1) and calendar.run_with(day) is some(run) { runs.push(run) }
  }

  if map.all_runs() != runs or map.run_count() != runs.size { panic("the runs are wrong") }
  if map.longest_run() != runs.min_by(run => (-run.size, run.first)) {
    panic("the longest run is wrong")
  }

  for at, run in runs {
    is_found = map.run(run.id) == run
      and map.run_around((run.first + run.last) / 2) == run
      and map.run_before(run.first) == runs.get(at - 1)
      and map.run_after(run.last) == runs.get(at + 1)
      and map.entries_in(run).count() == run.size
    if not is_found { panic("a lookup of {run} is wrong") }
  }
}

fn main() {
  var map = RunMap<Int, ()>.new(is_next)
  var calendar = Calendar { ids: List.filled(day_count, none) }
  var days = List.filled_by(day_count, day => day), rng = random.new(1)

  rng.shuffle(edit days)
  toggle_all(edit map, edit calendar, days)

  // Each of these splits the one run, and then mends it.
  middle = day_count / 2
  for day in [1, 512, middle - 1, middle, middle + 1, day_count - 2] {
    toggle_all(edit map, edit calendar, [day, day])
  }

  rng.shuffle(edit days)
  toggle_all(edit map, edit calendar, days)
}

fn toggle_all(edit map: RunMap<Int, ()>, edit calendar: Calendar, days: [Int]) {
  for at, day in days {
    toggle(edit map, edit calendar, day)
    if at % 100_000 == 0 or at == days.size - 1 { check_runs(map, calendar) }
  }
}
