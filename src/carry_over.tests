import ./roster { Employee, Room }
import ./samples { clinic, hour, hours, schedule_of, session_at, worker }
import ./schedule { Session }

fn reopened(roster: Roster, saved: Schedule, now: Int = 0) -> Schedule {
  open_board(Frozen.of(roster), saved, hour(now)).schedule()
}

fn pair() -> Roster { clinic([("ann", worker(8, 16)), ("bo", worker(8, 16))]) }

fn together() -> Schedule { schedule_of([(session_at(9), ["ann", "bo"])]) }

test "a schedule that still holds is unchanged" {
  expect reopened(pair(), together()) == together()
}

test "a place is dropped when its holder leaves, or it no longer suits them" {
  for bo in [worker(10, 16), worker(8, 16, "es"), Employee { ..worker(8, 16), deadline: hour(9) }] {
    expect reopened(clinic([("ann", worker(8, 16)), ("bo", bo)]), together()).places.keys()
      == ["ann"]
  }

  expect reopened(clinic([("ann", worker(8, 16))]), together()).places.keys() == ["ann"]
}

test "a confirmed place is the one that's kept when there's room for fewer" {
  var saved = together(), smaller = pair(), stricter = pair()
  saved.places["bo"].is_confirmed = true
  smaller.rooms["oak"].seats = 1
  stricter.departments["ward"].minimum_staff = 1
  for roster in [smaller, stricter] { expect reopened(roster, saved).places.keys() == ["bo"] }
}

test "a session is dropped with its presenter's time, unless it's over" {
  var roster = pair()
  roster.presenters["pat"].available = [hours(12, 20)]
  expect reopened(roster, together(), now: 9) == Schedule { next_session_id: 2 }

  roster.rooms.clear()
  roster.departments["ward"].minimum_staff = 5
  expect reopened(roster, together(), now: 10) == together()
}

test "a place needs its shift until the moment that its session is over" {
  roster = clinic([("ann", worker(30, 38)), ("bo", worker(8, 16))])
  expect reopened(roster, together(), now: 9).places.keys() == ["bo"]
  expect reopened(roster, together(), now: 10) == together()
}

// Pat has just the hour that it takes to get from Ann's session to Bo's.
fn two_sites() -> (Roster, Schedule) {
  var roster = clinic([("ann", worker(8, 16)), ("bo", worker(8, 16, "en", "lab"))])
  roster.departments["lab"].site = "south"
  roster.rooms["elm"] = Room { ..roster.rooms["oak"], site: "south" }
  roster.presenters["pat"].sites.push("south")
  south = Session { ..session_at(11), site: "south", room: "elm" }
  (roster, schedule_of([(session_at(9), ["ann"]), (south, ["bo"])]))
}

test "of two sessions that no longer leave time to travel, the one with the firmer place is kept" {
  var (roster, saved) = two_sites()
  south = copy saved.sessions[2]
  expect reopened(roster, saved) == saved

  roster.settings.travel_minutes = 61
  expect reopened(roster, saved).sessions.keys() == [1]
  expect reopened(roster, schedule_of([(session_at(9), []), (south, ["bo"])])).sessions.keys()
    == [2]

  saved.places["bo"].is_confirmed = true
  expect reopened(roster, saved).places.keys() == ["bo"]
  expect reopened(roster, saved, now: 10).places.keys() == ["ann"]
}

test "a place that no longer holds doesn't win a presenter for its session" {
  var (roster, saved) = two_sites()
  roster.settings.travel_minutes = 61
  saved.places["ann"].is_confirmed = true
  match each(0..3) {
    0 => _ = roster.employees.swap_remove("ann")
    1 => roster.employees["ann"] = worker(22, 30)
    else => roster.departments["ward"].minimum_staff = 1
  }

  expect reopened(roster, saved).places.keys() == ["bo"]
}
