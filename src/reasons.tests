import random
import ./carry_over { open_board }
import ./planner
import ./plans
import ./random_rosters { half_hour, random_roster }
import ./roster { Employee, Roster, Settings }
import ./samples { clinic, hour, hours, schedule_of, session_at, shift, worker }
import ./schedule { Schedule }

// The finding for the last person in the roster.
fn finding(roster: Roster, saved: Schedule = Schedule {}, now: Int = 0) -> Finding {
  explain(open_board(Frozen.of(roster), saved, hour(now))).last()
    else panic("someone lacks a place")
}

fn ann() -> Roster { clinic([("ann", worker(8, 16))]) }

test "reasons that come from the employee" {
  expect finding(ann()).reason == :not_planned
  expect finding(ann(), now: 72).reason == :deadline_passed
  expect finding(ann(), now: 16).reason == :no_shift
  expect finding(clinic([("ann", Employee { ..worker(8, 16), deadline: hour(8) })])).reason
    == :no_shift
  expect finding(clinic([("ann", worker(8, 16, "fr"))])).reason == :no_language
}

test "a room and a presenter have to be available at the same time" {
  var roster = ann()
  roster.rooms["oak"].available = [hours(16, 24)]
  expect finding(roster).reason == :no_room

  roster.rooms["oak"].available = [hours(12, 24)]
  roster.presenters["pat"].available = [hours(0, 12)]
  closest = Closest { department: "ward", start: hour(12), end: hour(13) }
  expect finding(roster) == Finding { person: 0, reason: :no_presenter, closest }
}

test "a presenter who no longer goes to a site isn't counted on for having been there" {
  var roster = ann()
  roster.presenters["pat"].sites = ["south"]
  expect finding(roster, schedule_of([(session_at(2), [])]), now: 4).reason == :no_presenter
}

test "reasons that come from other people's places" {
  var roster = clinic([("a", worker(8, 9)), ("b", worker(8, 9)), ("c", worker(8, 9))])
  full = schedule_of([(session_at(8), ["a", "b"])])
  expect finding(roster, full).reason == :session_full

  roster.employees["c"].languages = ["es"]
  expect finding(roster, full).reason == :all_booked
  expect finding(roster, schedule_of([(session_at(8), [])])).reason == :not_planned
}

test "a time that a colleague's move would open is as close as one that's free" {
  roster = clinic([("a", worker(8, 9)), ("b", worker(8, 12)), ("c", worker(8, each(9, 12)))])
  closest = Closest { department: "ward", start: hour(8), end: hour(9) }
  expect finding(roster, schedule_of([(session_at(8), ["a", "b"])]))
    == Finding { person: 2, reason: :not_planned, closest }
}

test "a full session isn't blamed if the department couldn't spare them anyway" {
  var roster = clinic([("a", worker(8, 9)), ("b", worker(8, 9)), ("c", worker(8, 9))])
  full = schedule_of([(session_at(8), ["a", "b"])])
  roster.departments["ward"].max_away = 2
  expect finding(roster, full).reason == :too_many_away

  roster.departments["ward"].minimum_staff = 1
  expect finding(roster, full).reason == :minimum_staffing
}

test "of times that come equally close, the earliest is given, however the shifts are listed" {
  var roster = ann()
  roster.employees["ann"].shifts = [shift(32, 40), shift(8, 16, "lab")]
  roster.rooms["oak"].available = each([hours(0, 72)], [hours(0, 1)])
  expect finding(roster).closest == Closest { department: "lab", start: hour(8), end: hour(9) }
}

test "a shift isn't blamed when it's the notice that leaves no time" {
  var roster = ann()
  roster.settings.notice_minutes = 1_440
  expect finding(roster).reason == :too_soon
}

// A roster of one person, in which the team has taken away every obstacle that it can.
fn ideal_for(roster: Roster, person: Int) -> Roster {
  var ideal = clinic([("me", roster.employees.value_at(person))])
  ideal.settings = Settings { ..roster.settings, notice_minutes: 0 }
  ideal.presenters["pat"].languages = copy ideal.employees["me"].languages
  for edit shift in ideal.employees["me"].shifts { shift.department = "ward" }
  ideal
}

test "someone's shifts or deadline are blamed just when nothing else could help" (seed: u32) {
  var rng = random.new(seed)
  var roster = random_roster(edit rng)
  roster.settings.notice_minutes = rng.below(240)
  now = half_hour(0) + 1m * rng.below(360)
  for Finding { person, reason, .. } in explain(open_board(Frozen.of(roster), Schedule {}, now)) {
    var board = open_board(Frozen.of(ideal_for(roster, person)), Schedule {}, now)
    plans.adopt(edit board, planner.propose(board))
    expect (reason is :no_shift | :deadline_passed) == (board.seats[0] is none)
  }
}
