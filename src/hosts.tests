import ./roster { Presenter, Room }
import ./samples { clinic, hours, session_at }

test "the smallest room that's large enough is chosen, or else the largest" {
  var roster = clinic([])
  roster.rooms["hall"] = Room { site: "north", seats: 50, available: [hours(8, 12)] }
  roster.rooms["elm"] = Room { site: "north", seats: 10, available: [hours(8, 12)] }
  var hosts = Hosts.of(Frozen.of(roster))
  for (people, room) in [(2, "oak"), (3, "elm"), (11, "hall"), (99, "hall")] {
    expect hosts.room_for("north", hours(9, 10), people)?.id == room
  }

  expect hosts.room_for("north", hours(11, 13), 99)?.id == "oak"
  expect hosts.room_for("south", hours(9, 10), 1) is none
  hosts.book(session_at(9))
  expect hosts.room_for("north", hours(9, 10), 1)?.id == "elm"
  expect not hosts.can_hold(session_at(9)) and hosts.can_hold(session_at(10))
}

test "a presenter with two languages is kept free, and needs time to travel" {
  var roster = clinic([])
  roster.presenters["sam"] = Presenter {
    languages: ["en"],
    sites: ["north", "south"],
    available: [hours(0, 72)],
  }

  var hosts = Hosts.of(Frozen.of(roster))
  expect hosts.presenter_for("north", "en", hours(9, 10)) == "sam"
  expect hosts.presenter_for("north", "es", hours(9, 10)) == "pat"
  expect hosts.presenter_for("south", "es", hours(9, 10)) is none

  hosts.book(Session { ..session_at(9), presenter: "sam" })
  expect hosts.presenter_for("north", "en", hours(10, 11)) == "sam"
  for start in [8, 9, 10] {
    expect hosts.presenter_for("south", "en", hours(start, start + 1)) is none
  }

  for start in [7, 11] {
    expect hosts.presenter_for("south", "en", hours(start, start + 1)) == "sam"
  }
}
