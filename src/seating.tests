import ./roster { Room, Roster }
import ./samples { clinic, hour, schedule_of, session_at, worker }
import ./schedule { Schedule, Session }

fn filled(roster: Roster, saved: Schedule, now: Int = 0) -> Schedule {
  var board = Board.open(Frozen.of(roster), saved, hour(now))
  fill(edit board)
  board.schedule()
}

// Cy can only come at 9, when Ann and Bo have both seats. Bo could come at 14.
fn trio() -> Roster {
  clinic([("ann", worker(8, 10)), ("bo", worker(8, 16)), ("cy", worker(8, 10))])
}

fn morning_is_full() -> Schedule {
  schedule_of([(session_at(9), ["ann", "bo"]), (session_at(14), [])])
}

fn all_placed() -> Schedule {
  schedule_of([(session_at(9), ["ann", "cy"]), (session_at(14), ["bo"])])
}

test "those with the fewest options are seated first" {
  expect filled(trio(), schedule_of([(session_at(9), []), (session_at(14), [])])) == all_placed()
}

test "a provisional place is moved to make room for someone's only option" {
  expect filled(trio(), morning_is_full()) == all_placed()
}

test "a confirmed place isn't moved, and nor is one in a closed session" {
  var confirmed = morning_is_full(), roster = trio()
  confirmed.places["bo"].is_confirmed = true
  expect filled(roster, confirmed) == confirmed

  roster.settings.notice_minutes = 120
  expect filled(roster, morning_is_full(), now: 7) == all_placed()
  expect filled(roster, morning_is_full(), now: 8) == morning_is_full()
}

test "a colleague is moved out of another session, if the department can't spare both" {
  var roster = clinic([("bo", worker(8, 16)), ("cy", worker(8, 10, "es"))])
  roster.departments["ward"].max_away = 1
  roster.rooms["elm"] = copy roster.rooms["oak"]
  roster.presenters["sam"] = copy roster.presenters["pat"]
  spanish = Session { ..session_at(9, "es"), room: "elm", presenter: "sam" }
  saved = schedule_of([(session_at(9), ["bo"]), (spanish, []), (session_at(14), [])])
  expect filled(roster, saved)
    == schedule_of([(session_at(9), []), (spanish, ["cy"]), (session_at(14), ["bo"])])
}
