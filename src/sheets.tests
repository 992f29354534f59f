import ./samples { clinic, hour, hours, schedule_of, session_at, worker }
import ./schedule { Session }

test "sheets are due in order of their sessions' ends, and then of their ids" {
  schedule = schedule_of([
    (Session { ..session_at(8), span: hours(8, 12) }, ["ann"]),
    (session_at(11), ["bo"]),
    (session_at(9), ["cy"]),
    (session_at(7), []),
    (session_at(12), ["di"]),
  ])
  expect due(schedule, hour(12)) == [3, 1, 2]
}

test "of two sessions that start together, a walk-in to both has the one with the lower id" {
  roster = clinic([("ann", worker(8, 16))])
  var schedule =
    schedule_of([(Session { ..session_at(9), span: hours(9, 11) }, []), (session_at(9), [])])
  for session in each([1, 2], [2, 1]) {
    record(edit schedule, roster, Map(), session, Set.of(["ann"]), hour(12))
  }

  expect schedule.places["ann"].session == 1
}
