import ./samples { hour, hours, schedule_of, session_at }
import ./schedule { Session }

test "sheets are due in order of their sessions' ends, and then of their ids" {
  schedule = schedule_of([
    (Session { ..session_at(8), span: hours(8, 12) }, ["ann"]),
    (session_at(11), ["bo"]),
    (session_at(9), ["cy"]),
    (session_at(7), []),
    (session_at(12), ["di"]),
  ])
  expect due(schedule, hour(12)) == [3, 1, 2]
}
