import ./carry_over { open_board }
import ./plans { adopt }
import ./roster { Room, Roster, Settings }
import ./samples { clinic, hour, hours, schedule_of, session_at, small_ward, worker }
import ./schedule { Schedule, Session }

fn planned(roster: Roster, saved: Schedule = Schedule {}, now: Int = 0) -> Schedule {
  var board = open_board(Frozen.of(roster), saved, hour(now))
  adopt(edit board, propose(board))
  board.schedule()
}

test "the session that reaches the most people is picked first" {
  roster = clinic([("early", worker(2, 6)), ("day", worker(8, 16)), ("late", worker(15, 23))])
  expect planned(roster)
    == schedule_of([(session_at(15), ["day", "late"]), (session_at(2), ["early"])])
}

test "a night shift is reached across midnight, and nothing is planned in the past" {
  var roster = clinic([("night", worker(22, 30))])
  roster.presenters["pat"].available = [hours(0, 20), hours(25, 28)]
  expect planned(roster) == schedule_of([(session_at(25), ["night"])])
  expect planned(roster, now: 26) == schedule_of([(session_at(26), ["night"])])
  expect planned(roster, now: 28) == Schedule {}
}

test "a department that can spare one person sends them in turn" {
  var roster = clinic([("a", worker(8, 10)), ("b", worker(8, 10))])
  roster.departments["ward"].minimum_staff = 1
  expect planned(roster) == schedule_of([(session_at(8), ["a"]), (session_at(9), ["b"])])
}

test "a large session gives way when it would take the only time that suits someone" {
  roster = clinic([("a", worker(8, 16)), ("b", worker(8, 16)), ("eva", worker(8, 9, "es"))])
  expect planned(roster)
    == schedule_of([(session_at(8, "es"), ["eva"]), (session_at(9), ["a", "b"])])
}

test "planning again keeps places, and cancels a session that nobody is in" {
  roster = clinic([("a", worker(8, 16)), ("eva", worker(8, 9, "es"))])
  after = planned(roster, schedule_of([(session_at(12), ["a"]), (session_at(8), [])]))
  expect after.sessions.keys() == [1, 3] and after.places["a"].session == 1
  expect after.session_of("eva") == session_at(8, "es")
  expect planned(roster, after) == after
}

test "proposals that have gone stale are left out" {
  roster = clinic([("a", worker(8, 16))])
  var board = open_board(Frozen.of(roster), Schedule {}, hour(0))
  proposals = propose(board)
  for _ in 0..2 { adopt(edit board, proposals) }
  expect board.schedule() == schedule_of([(session_at(8), ["a"])])

  for (changed, now) in [(clinic([("a", worker(9, 16))]), 0), (clinic([]), 0), (roster, 9)] {
    board = open_board(Frozen.of(changed), Schedule {}, hour(now))
    adopt(edit board, proposals)
    expect board.sittings.is_empty()
  }
}

test "a session is added for someone who could leave a seat to a late hire" {
  roster = clinic([("a", worker(8, 9)), ("b", worker(8, 16)), ("hire", worker(8, 9))])
  var saved = schedule_of([(session_at(8), ["a", "b"])])
  expect planned(roster, saved)
    == schedule_of([(session_at(8), ["a", "hire"]), (session_at(9), ["b"])])

  saved.places["b"].is_confirmed = true
  expect planned(roster, saved) == saved
}

test "a plan that was made for other settings adds no session of the old length or times" {
  var roster = clinic([("a", worker(8, 16))])
  roster.settings = each(
    Settings { session_minutes: 45, start_every_minutes: 60 },
    Settings { session_minutes: 60, start_every_minutes: 15 },
  )
  roster.employees["a"].shifts[0].start += 15m
  proposals = propose(open_board(Frozen.of(roster), Schedule {}, hour(0)))

  var board = open_board(Frozen.of(clinic([("a", worker(8, 16))])), Schedule {}, hour(0))
  adopt(edit board, proposals)
  expect board.sittings.is_empty()
}

test "an empty session is kept for someone whom a colleague's move lets into it" {
  roster = small_ward([("bo", worker(8, 11)), ("eva", worker(8, 9, "es"))])
  spanish = Session { ..session_at(8, "es"), room: "elm", presenter: "rosa" }
  after = planned(roster, schedule_of([(session_at(8), ["bo"]), (spanish, [])]))
  expect after.sessions.keys() == [2, 3]
  expect after.places["eva"].session == 2 and after.session_of("bo") == session_at(9)

  // Without it, she'd need both a move and a session of her own.
  saved = schedule_of([(session_at(8), ["bo"])])
  expect planned(roster, saved) == saved
}

test "the colleague who's moved is one who can be, and not just the one with the most time" {
  var roster = clinic([("al", worker(0, 9)), ("bo", worker(8, 10)), ("eva", worker(8, 9))])
  roster.rooms["oak"].available = [hours(8, 10)]
  expect planned(roster, schedule_of([(session_at(8), ["al", "bo"])]))
    == schedule_of([(session_at(8), ["al", "eva"]), (session_at(9), ["bo"])])
}

test "colleagues who make room are planned for together, so they share a session" {
  var roster = clinic([
    ("al", worker(8, 12)),
    ("bo", worker(8, 12)),
    ("cy", worker(8, 9)),
    ("di", worker(8, 9)),
  ])
  roster.rooms["booth"] = Room { ..roster.rooms["oak"], seats: 1 }
  expect planned(roster, schedule_of([(session_at(8), ["al", "bo"])]))
    == schedule_of([(session_at(8), ["cy", "di"]), (session_at(9), ["al", "bo"])])
}
