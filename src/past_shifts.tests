import ./samples { clinic, hour, session_at, shift, worker }

fn ann_works(start: Int, end: Int) -> Roster { clinic([("ann", worker(start, end))]) }

// Loads each roster at its hour. Returns the hours before noon that Ann was then at work for.
fn hours_worked(take roster: Roster, reloads: [(Int, Roster)]) -> List<Int> {
  var past: PastShifts = Map()
  for (at, next) in reloads {
    past = after_reload(past, roster, next, hour(at))
    roster = next
  }

  List.filled_by(12, i => i).filter(start => was_at_work(past, roster, "ann", session_at(start)))
}

test "a change of shifts counts just for the sessions that aren't over" {
  expect hours_worked(ann_works(6, 9), []) == [6, 7, 8]
  expect hours_worked(ann_works(6, 9), [(6, ann_works(7, 8))]) == [7]
  expect hours_worked(ann_works(6, 9), [(8, ann_works(10, 11))]) == [6, 7, 10]
  expect hours_worked(ann_works(9, 10), [(8, ann_works(5, 10))]) == [8, 9]
  expect hours_worked(ann_works(2, 9), [(4, ann_works(6, 9)), (7, ann_works(0, 1))]) == [2, 3, 6]
}

test "a department that moves doesn't take its past shifts with it" {
  var moved = ann_works(6, 9)
  moved.departments["ward"].site = "south"
  expect hours_worked(ann_works(6, 9), [(8, moved)]) == [6, 7]
  expect hours_worked(moved, [(8, ann_works(6, 9))]) == [8]
}

test "someone who's given a leaver's id has the shifts that they're first listed with" {
  reloads = [(7, ann_works(10, 11)), (8, clinic([])), (9, ann_works(2, 4)), (10, ann_works(0, 1))]
  expect hours_worked(ann_works(6, 9), reloads) == [2, 3]
}

test "a shift is kept once, and only if it has begun and is changed" {
  var roster = clinic([("ann", worker(6, 7)), ("bo", worker(6, 7))]), past: PastShifts = Map()
  for day in 1..4 {
    var next = copy roster
    next.employees["ann"].shifts = [shift(24 * day + 6, 24 * day + 7)]
    next.employees["bo"].shifts.push(shift(24 * day + 6, 24 * day + 7))
    past = after_reload(past, roster, next, hour(24 * day))
    roster = next
  }

  expect past.keys() == ["ann"] and past["ann"].map(version => version.stints.size) == [1, 1, 1]
}
