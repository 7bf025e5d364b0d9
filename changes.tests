test "the larger part of a split keeps the identity, and the earlier part wins a tie" {
  (earlier_size, keeps_earlier) = each((1, false), (2, true), (3, true))
  var runs = RunIndex<Int>.new(has_weights: false)
  whole = runs.start(1, 4, 4, 100)
  earlier = Run { ..whole, last: earlier_size, size: earlier_size, total: each(1, 99) }
  later = Run {
    ..whole,
    first: earlier_size + 1,
    size: 4 - earlier_size,
    total: 100 - earlier.total,
  }

  (kept, other) = if keeps_earlier { (earlier, later) } else { (later, earlier) }
  renamed = Run { ..other, id: RunId { number: 2 } }

  expect split(edit runs, earlier, later) == :split(kept, renamed)
  expect runs.count() == 2
  expect runs.around(kept.first) == kept and runs.around(other.first) == renamed
}

test "the larger run in a merge keeps its identity, and the earlier run wins a tie" {
  (earlier_size, keeps_earlier) = each((1, false), (2, true), (3, true))
  var runs = RunIndex<Int>.new(has_weights: false)
  later = runs.start(5, 6, 2, 50)
  earlier = runs.start(4 - earlier_size, 3, earlier_size, each(1, 99))
  (kept, gone) = if keeps_earlier { (earlier.id, later.id) } else { (later.id, earlier.id) }
  total = earlier.total + 57
  whole = Run { id: kept, first: earlier.first, last: 6, size: earlier_size + 3, total }

  expect merge(edit runs, earlier, later, 1, 7) == :merged(whole, gone)
  expect runs.count() == 1 and runs.around(each(3..=6)) == whole and runs.get(gone) is none
}

test "a run keeps one identity from its birth to its end" {
  var runs = RunIndex<Int>.new(has_weights: false)
  one = Run { id: RunId { number: 1 }, first: 7, last: 7, size: 1, total: 5 }
  two = Run { ..one, first: 6, size: 2, total: 9 }
  lighter = Run { ..two, total: 8 }
  expect start(edit runs, 7, 5) == :born(one) and runs.get(one.id) == one
  expect extend(edit runs, two) == :extended(two) and runs.get(one.id) == two
  expect reweigh(edit runs, lighter) == :reweighed(lighter) and runs.get(one.id) == lighter
  expect shrink(edit runs, one) == :shrunk(one) and runs.get(one.id) == one
  expect end(edit runs, one.id) == :ended(one.id) and runs.count() == 0
}
