// Builds maps from strings of letters, and puts their changes into words. Adjacent entries join if
// they have the same letter and their keys are close.

import runmap { Change, Entry, Run, RunMap }

pub fn is_alike(a: Entry<Int, Char>, b: Entry<Int, Char>) -> Bool {
  a.value == b.value and b.key - a.key <= 2
}

// Each letter is an entry whose key is its position, and a dot is a key that's left out. The runs
// are numbered from the left, starting at 1.
pub fn map_of(letters: Str) -> RunMap<Int, Char> {
  var map = RunMap<Int, Char>.new(is_alike)
  for key, letter in letters.char_list() {
    if letter != '.' { _ = map.put(key, letter) }
  }

  map
}

pub fn summary(run: Run<Int>) -> Text { "{run.id} {run.first}-{run.last} x{run.size}" }

pub fn described(report: [Change<Int>]) -> Text {
  lines = report.map(change => match change {
    :born(run) => "born {summary(run)}"
    :extended(run) => "extended {summary(run)}"
    :shrunk(run) => "shrunk {summary(run)}"
    :split(kept, other) => "split {summary(kept)} and {summary(other)}"
    :merged(run, gone) => "merged {summary(run)} with {gone}"
    :ended(id) => "ended {id}"
    :reweighed(run) => "reweighed {summary(run)}"
  })

  lines.join(", ")
}
