test "a run is found by its identity, and by any key from its first to its last" {
  var index = RunIndex<Int>.new(has_weights: false)
  run = index.start(10, 20, 3, 3)
  expect index.get(run.id) == run and index.count() == 1
  expect index.around(each(10, 15, 20)) == run
  expect index.around(each(9, 21)) is none
}

test "a run that has moved isn't found where it was" {
  var index = RunIndex<Int>.new(has_weights: false)
  moved = Run { ..index.start(10, 20, 3, 3), first: 15, size: 2, total: 2 }
  index.update(moved)
  expect index.around(10) is none and index.around(15) == moved and index.longest() == moved
}

test "the longest run has the most entries, and is the earliest of those that tie" {
  var index = RunIndex<Int>.new(has_weights: false)
  expect index.longest() is none
  wide = index.start(0, 90, 2, 2)
  later = index.start(200, 202, 3, 3)
  earlier = index.start(100, 102, 3, 3)
  for run in [earlier, later, wide] {
    expect index.longest() == run
    index.remove(run.id)
  }

  expect index.longest() is none
}

test "a removed run's identity isn't used again" {
  var index = RunIndex<Int>.new(has_weights: false)
  gone = index.start(1, 1, 1, 1).id
  index.remove(gone)
  expect index.start(1, 1, 1, 1).id != gone and index.get(gone) is none
}

test "a run is only within two keys if both of its ends are" {
  var index = RunIndex<Int>.new(has_weights: false)
  earlier = index.start(10, 20, 2, 2)
  later = index.start(30, 40, 2, 2)
  expect index.first_within(each(0, 10), each(20, 40)) == earlier
  expect index.first_within(11, 40) == later
  expect index.first_within(11, 39) is none and index.first_within(40, 10) is none
}
