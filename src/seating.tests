import ./carry_over { open_board }
import ./roster { Employee, Period, Presenter, Room, Roster }
import ./samples { clinic, hour, hours, schedule_of, session_at, shift, small_ward, worker }
import ./schedule { Place, Schedule, Session }

fn filled(roster: Roster, saved: Schedule, now: Int = 0) -> Schedule {
  var board = open_board(Frozen.of(roster), saved, hour(now))
  fill(edit board)
  board.schedule()
}

// Cy can only come at 9, when Ann and Bo have both seats. Bo could come at 14.
fn trio() -> Roster {
  clinic([("ann", worker(8, 10)), ("bo", worker(8, 16)), ("cy", worker(8, 10))])
}

fn morning_is_full() -> Schedule {
  schedule_of([(session_at(9), ["ann", "bo"]), (session_at(14), [])])
}

fn all_placed() -> Schedule {
  schedule_of([(session_at(9), ["ann", "cy"]), (session_at(14), ["bo"])])
}

test "those with the fewest options are seated first" {
  expect filled(trio(), schedule_of([(session_at(9), []), (session_at(14), [])])) == all_placed()
}

test "the last seat goes to whoever has the fewest options, even if the others are full" {
  roster = clinic([
    ("ann", worker(8, 16)),
    ("bo", worker(8, 10)),
    ("cy", worker(8, 10)),
    ("di", worker(14, 15)),
    ("ed", worker(14, 15)),
  ])
  saved = schedule_of([(session_at(9), ["cy"]), (session_at(14), ["di", "ed"])])
  expect filled(roster, saved).places.keys() == ["bo", "cy", "di", "ed"]
}

test "of those with as many options, the one with the earliest deadline is seated first" {
  var roster = clinic([("ann", worker(8, 10)), ("bo", worker(8, 10)), ("cy", worker(8, 10))])
  roster.employees["ann"].deadline = hour(73)
  expect filled(roster, schedule_of([(session_at(9), [])])).places.keys() == ["bo", "cy"]
}

test "a provisional place is moved to make room for someone's only option" {
  expect filled(trio(), morning_is_full()) == all_placed()
}

test "a confirmed place isn't moved, and nor is one in a closed session" {
  var confirmed = morning_is_full(), roster = trio()
  confirmed.places["bo"].is_confirmed = true
  expect filled(roster, confirmed) == confirmed

  roster.settings.notice_minutes = 120
  expect filled(roster, morning_is_full(), now: 7) == all_placed()
  expect filled(roster, morning_is_full(), now: 8) == morning_is_full()
}

test "a colleague is moved out of another session, if the department can't spare both" {
  var roster = clinic([("bo", worker(8, 16)), ("cy", worker(8, 10, "es"))])
  roster.departments["ward"].max_away = 1
  roster.rooms["elm"] = copy roster.rooms["oak"]
  roster.presenters["sam"] = copy roster.presenters["pat"]
  spanish = Session { ..session_at(9, "es"), room: "elm", presenter: "sam" }
  saved = schedule_of([(session_at(9), ["bo"]), (spanish, []), (session_at(14), [])])
  expect filled(roster, saved)
    == schedule_of([(session_at(9), []), (spanish, ["cy"]), (session_at(14), ["bo"])])
}

// Bo has the seat at 9:00 in English, which keeps his colleague Cy from the one in Spanish.
fn side_by_side() -> (Roster, Schedule) {
  var roster = clinic([
    ("al", worker(7, 8, "en", "lab")),
    ("bo", worker(8, 16)),
    ("cy", worker(8, 11, "es")),
    ("di", worker(7, 10, "en", "lab")),
  ])
  roster.departments["ward"].max_away = 1
  roster.rooms["oak"].seats = 1
  roster.rooms["elm"] = copy roster.rooms["oak"]
  roster.presenters["sam"] = copy roster.presenters["pat"]
  spanish = Session { ..session_at(9, "es"), room: "elm", presenter: "sam" }
  (
    roster,
    schedule_of([
      (session_at(9), ["bo"]),
      (spanish, []),
      (session_at(14), []),
      (session_at(7), ["di"]),
    ]),
  )
}

test "one move can open the way for another" {
  (roster, saved) = side_by_side()
  after = filled(roster, saved)
  expect ["al", "bo", "cy", "di"].map(id => after.places.get(id)?.session else 0) == [4, 3, 2, 1]
}

test "a colleague isn't moved out of a session that has begun" {
  var (roster, saved) = side_by_side()
  saved.sessions[1].span = hours(8, 10)
  expect filled(roster, saved, now: 8).places.has("cy")
  expect filled(roster, saved, now: 9) == saved
}

fn after_choice(roster: Roster, saved: Schedule, id: Str, session: Int, now: Int = 0) -> Schedule {
  var board = open_board(Frozen.of(roster), saved, hour(now))
  choose(
    edit board,
    roster.employees.position(id) else panic("the test names an employee"),
    session,
  )
  board.schedule()
}

test "a switch is refused if it would take someone's only option" {
  expect after_choice(trio(), all_placed(), "bo", 1) fails :session_full
}

test "a switch can swap with a provisional place, but not with a confirmed one" {
  var roster = clinic([("ann", worker(8, 16)), ("bo", worker(8, 16))])
  roster.rooms["oak"].seats = 1
  swapped =
    after_choice(roster, schedule_of([(session_at(9), ["ann"]), (session_at(14), ["bo"])]), "bo", 1)
  expect swapped.places["bo"] == Place { session: 1, is_confirmed: true }
  expect swapped.places["ann"] == Place { session: 2 }
  expect after_choice(roster, swapped, "ann", 1) fails :session_full
}

test "a seat that a switch frees goes to someone who lacks one" {
  var saved = morning_is_full()
  saved.places["bo"].is_confirmed = true
  expect after_choice(trio(), saved, "bo", 2).places["cy"] == Place { session: 1 }
}

test "a switch is held to a department's minimum and its limit" {
  pair = clinic([("ann", worker(8, 10)), ("bo", worker(8, 16))])
  saved = schedule_of([(session_at(9), ["ann"]), (session_at(14), ["bo"])])
  var limited = copy pair, short = copy pair
  limited.departments["ward"].max_away = 1
  short.departments["ward"].periods = [Period { start: hour(8), end: hour(10), minimum_staff: 1 }]
  expect after_choice(pair, saved, "bo", 1).places["bo"].session == 1
  expect after_choice(limited, saved, "bo", 1) fails :too_many_away
  expect after_choice(short, saved, "bo", 1) fails :minimum_staffing
}

test "a session that has begun can be confirmed or left, but not joined" {
  saved = schedule_of([(session_at(9), ["bo"]), (session_at(14), [])])
  expect after_choice(trio(), saved, "ann", 1, now: 10) fails :closed
  expect after_choice(trio(), saved, "bo", 1, now: 10).places["bo"].is_confirmed
  expect after_choice(trio(), saved, "bo", 2, now: 10).places["bo"].session == 2
}

fn three_sessions(first: List<Text>, second: List<Text> = []) -> Schedule {
  schedule_of([(session_at(9), first), (session_at(14), second), (session_at(20), [])])
}

test "of the moves that would make room, one that leaves a late hire their time is made" {
  var roster = small_ward([
    ("ann", worker(8, 21)),
    ("di", worker(8, 10, "en", "lab")),
    ("eva", worker(14, 15, "es")),
  ])
  expect after_choice(roster, three_sessions(["ann"]), "di", 1).places["ann"].session == 3

  roster.employees["ann"] = worker(8, 16)
  expect after_choice(roster, three_sessions(["ann"]), "di", 1) fails :someones_only_option
}

test "a switch and its move can't take a late hire's two times between them" {
  var roster = small_ward([
    ("ann", worker(8, 16, "en", "lab")),
    ("di", worker(8, 10)),
    ("eva", Employee { ..worker(0, 1, "es"), shifts: [shift(9, 10), shift(14, 15, "lab")] }),
  ])
  roster.departments["lab"].max_away = 1
  expect after_choice(roster, three_sessions(["ann"]), "di", 1) fails :someones_only_option
}

test "a late hire's only time can be taken, if the switch or its move gives them another" {
  roster = small_ward([
    ("ann", worker(8, 16)),
    ("di", worker(8, 10, "en", "lab")),
    ("eva", Employee { ..worker(0, 1, "es"), shifts: [shift(9, 10), shift(14, 15)] }),
  ])
  (chooser, session) = each(("ann", 2), ("di", 1))
  expect after_choice(roster, three_sessions(["ann"]), chooser, session).places["ann"].session == 2
}

test "the time that a switch gives back has to suit each late hire" {
  eva = Employee { ..worker(0, 1, "es"), shifts: [shift(9, 10), shift(14, 15)] }
  var roster = small_ward([("ann", worker(8, 16)), ("eva", eva), ("flo", eva)])
  expect after_choice(roster, three_sessions([], ["ann"]), "ann", 1).places["ann"].session == 1

  match each(0..4) {
    0 => roster.employees["flo"].shifts = [shift(9, 10)]
    1 => roster.employees["flo"].deadline = hour(14)
    2 => {
      roster.employees["flo"].languages = ["vi"]
      roster.presenters["minh"] = Presenter {
        languages: ["vi"],
        sites: ["north"],
        available: [hours(9, 10)],
      }
    }
    else => {
      roster.employees["flo"].shifts[1].department = "lab"
      roster.departments["lab"].max_away = 0
    }
  }

  expect after_choice(roster, three_sessions([], ["ann"]), "ann", 1) fails :someones_only_option
}

test "nobody joins an empty session whose room or presenter is a late hire's only one" {
  var roster = clinic([("ann", worker(8, 16)), ("eva", worker(14, 15, "es", "lab"))])
  expect after_choice(roster, three_sessions(["ann"]), "ann", 2) fails :someones_only_option

  // Pat would need the hour after the session to get to Eva's site.
  roster.departments["lab"].site = "south"
  roster.rooms["elm"] = Room { ..roster.rooms["oak"], site: "south" }
  roster.presenters["pat"].sites.push("south")
  roster.employees["eva"] = worker(15, 16, "es", "lab")
  expect after_choice(roster, three_sessions(["ann"]), "ann", 2) fails :someones_only_option

  roster.settings.travel_minutes = 0
  expect after_choice(roster, three_sessions(["ann"]), "ann", 2).places["ann"].session == 2
}

test "leaving a session that has begun frees no room for a late hire" {
  eva = Employee { ..worker(0, 1, "es"), shifts: [shift(10, 11), shift(14, 15)] }
  var saved = three_sessions(["ann"])
  saved.sessions[1].span = hours(9, 11)
  roster = clinic([("ann", worker(8, 16)), ("eva", eva)])
  expect after_choice(roster, saved, "ann", 2, now: 9).places["ann"].session == 2
  expect after_choice(roster, saved, "ann", 2, now: 10) fails :someones_only_option
}

test "a late hire's only time is kept for them when it runs past midnight" {
  var roster = small_ward([("ann", worker(8, 30)), ("eva", worker(23, 25, "es"))])
  roster.settings.session_minutes = 120
  saved = schedule_of([(session_at(9), ["ann"]), (session_at(24), [])])
  expect after_choice(roster, saved, "ann", 2) fails :someones_only_option
}

test "someone may use their own only time" {
  roster = small_ward([("ann", worker(9, 10))])
  expect after_choice(roster, three_sessions([]), "ann", 1).places["ann"].session == 1
}

test "late hires are judged one at a time, so two may be left needing the same time" {
  eva = worker(13, 15, "es")
  roster = small_ward([("ann", worker(8, 16)), ("eva", eva), ("flo", eva)])
  expect after_choice(roster, three_sessions(["ann"]), "ann", 2).places["ann"].session == 2
}

test "a seat that then goes to someone who had none isn't part of the switch" {
  var roster = small_ward([
    ("ann", worker(8, 16, "en", "lab")),
    ("cy", worker(9, 10)),
    ("eva", worker(9, 10, "es")),
  ])
  expect after_choice(roster, three_sessions(["ann"]), "ann", 2).places["cy"].session == 1

  // Nor does it make up for a time that the switch takes. Here Di would get Ann's seat.
  roster = clinic([("ann", worker(8, 16)), ("cy", worker(9, 10)), ("di", worker(9, 10))])
  roster.employees["di"].shifts.push(shift(14, 15))
  roster.employees["ann"].languages.push("es")
  saved = schedule_of([(session_at(9), ["ann", "cy"]), (session_at(14, "es"), [])])
  expect after_choice(roster, saved, "ann", 2) fails :someones_only_option
}
