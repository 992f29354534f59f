import random
import ./random_rosters { day_length, half_hour, random_roster, roomy_roster }
import ./roster { Roster, Settings }
import ./samples { clinic, hour, hours, schedule_of, session_at, small_ward, worker }
import ./schedule { Schedule, Session }

fn planned(roster: Roster, saved: Schedule = Schedule {}, now: Int = 0) -> Schedule {
  var board = Board.open(Frozen.of(roster), saved, hour(now))
  adopt(edit board, propose(board))
  board.schedule()
}

test "the session that reaches the most people is picked first" {
  roster = clinic([("early", worker(2, 6)), ("day", worker(8, 16)), ("late", worker(15, 23))])
  expect planned(roster)
    == schedule_of([(session_at(15), ["day", "late"]), (session_at(2), ["early"])])
}

test "a night shift is reached across midnight, and nothing is planned in the past" {
  var roster = clinic([("night", worker(22, 30))])
  roster.presenters["pat"].available = [hours(0, 20), hours(25, 28)]
  expect planned(roster) == schedule_of([(session_at(25), ["night"])])
  expect planned(roster, now: 26) == schedule_of([(session_at(26), ["night"])])
  expect planned(roster, now: 28) == Schedule {}
}

test "a department that can spare one person sends them in turn" {
  var roster = clinic([("a", worker(8, 10)), ("b", worker(8, 10))])
  roster.departments["ward"].minimum_staff = 1
  expect planned(roster) == schedule_of([(session_at(8), ["a"]), (session_at(9), ["b"])])
}

test "a large session gives way when it would take the only time that suits someone" {
  roster = clinic([("a", worker(8, 16)), ("b", worker(8, 16)), ("eva", worker(8, 9, "es"))])
  expect planned(roster)
    == schedule_of([(session_at(8, "es"), ["eva"]), (session_at(9), ["a", "b"])])
}

test "planning again keeps places, and cancels a session that nobody is in" {
  roster = clinic([("a", worker(8, 16)), ("eva", worker(8, 9, "es"))])
  after = planned(roster, schedule_of([(session_at(12), ["a"]), (session_at(8), [])]))
  expect after.sessions.keys() == [1, 3] and after.places["a"].session == 1
  expect after.session_of("eva") == session_at(8, "es")
  expect planned(roster, after) == after
}

test "proposals that have gone stale are left out" {
  roster = clinic([("a", worker(8, 16))])
  var board = Board.open(Frozen.of(roster), Schedule {}, hour(0))
  proposals = propose(board)
  for _ in 0..2 { adopt(edit board, proposals) }
  expect board.schedule() == schedule_of([(session_at(8), ["a"])])

  for (changed, now) in [(clinic([("a", worker(9, 16))]), 0), (clinic([]), 0), (roster, 9)] {
    board = Board.open(Frozen.of(changed), Schedule {}, hour(now))
    adopt(edit board, proposals)
    expect board.sittings.is_empty()
  }
}

test "a session is added for someone who could leave a seat to a late hire" {
  roster = clinic([("a", worker(8, 9)), ("b", worker(8, 16)), ("hire", worker(8, 9))])
  var saved = schedule_of([(session_at(8), ["a", "b"])])
  expect planned(roster, saved)
    == schedule_of([(session_at(8), ["a", "hire"]), (session_at(9), ["b"])])

  saved.places["b"].is_confirmed = true
  expect planned(roster, saved) == saved
}

test "a plan that was made for other settings adds no session of the old length or times" {
  var roster = clinic([("a", worker(8, 16))])
  roster.settings = each(
    Settings { session_minutes: 45, start_every_minutes: 60 },
    Settings { session_minutes: 60, start_every_minutes: 15 },
  )
  roster.employees["a"].shifts[0].start += 15m
  proposals = propose(Board.open(Frozen.of(roster), Schedule {}, hour(0)))

  var board = Board.open(Frozen.of(clinic([("a", worker(8, 16))])), Schedule {}, hour(0))
  adopt(edit board, proposals)
  expect board.sittings.is_empty()
}

// The session that would reach the most people next, by trying each audience at each time.
fn best_of_all(pass: Pass, board: Board, survey: Survey) -> (Audience, Span, Int)? {
  var best: (Audience, Span, Int)? = none
  for span in board.roster.settings.slots(Span { start: hour(0), end: half_hour(day_length) }) {
    for audience in survey.audiences {
      if not pass.free.hosts.can_add(audience.site, audience.language, span) { continue }
      people = pass.who_can_leave(pass.free_during(audience, span), span).size
      reach = min(people, pass.free.hosts.room_for(audience.site, span, people)?.seats else 0)
      if reach > (best?.2 else 0) { best = (audience, span, reach) }
    }
  }

  best
}

test "weighing runs of starts picks the same sessions as trying every start" (seed: u32) {
  var rng = random.new(seed)
  var roster = if rng.below(2) == 0 { random_roster(edit rng) } else { roomy_roster(edit rng) }
  roster.settings.start_every_minutes = 5
  board = Board.open(Frozen.of(roster), Schedule {}, half_hour(-1))
  found = survey(board)
  var pass = Pass.start(board, found), plain = Pass.start(board, found)
  pass.add_sessions(board, found, List.filled(board.seats.size, true))
  for Proposal { session, people } in pass.proposals {
    (audience, span, reach) = best_of_all(plain, board, found) else panic("one is left")
    expect (session.site, session.language, session.span, people.size)
      == (audience.site, audience.language, span, reach)

    // Those who got no seat still count when the room is chosen.
    ranked = plain.free_during(audience, span)
      .sorted_by(opening => not people.has(roster.employees.key_at(opening.person)))
    plain.book(board, audience, span, ranked)
    expect plain.proposals.last()?.session == session
  }

  expect best_of_all(plain, board, found) is none
}

test "an empty session is kept for someone whom a colleague's move lets into it" {
  roster = small_ward([("bo", worker(8, 11)), ("eva", worker(8, 9, "es"))])
  spanish = Session { ..session_at(8, "es"), room: "elm", presenter: "rosa" }
  after = planned(roster, schedule_of([(session_at(8), ["bo"]), (spanish, [])]))
  expect after.sessions.keys() == [2, 3]
  expect after.places["eva"].session == 2 and after.session_of("bo") == session_at(9)

  // Without it, she'd need both a move and a session of her own.
  saved = schedule_of([(session_at(8), ["bo"])])
  expect planned(roster, saved) == saved
}

test "the colleague who's moved is one who can be, and not just the one with the most time" {
  var roster = clinic([("al", worker(0, 9)), ("bo", worker(8, 10)), ("eva", worker(8, 9))])
  roster.rooms["oak"].available = [hours(8, 10)]
  expect planned(roster, schedule_of([(session_at(8), ["al", "bo"])]))
    == schedule_of([(session_at(8), ["al", "eva"]), (session_at(9), ["bo"])])
}
