import ./samples { clinic, hour, session_at, schedule_of, worker }

test "a place has to be in its holder's shift, site and language, and by their deadline" {
  roster = clinic([("ann", Employee { ..worker(8, 16), deadline: hour(12) })])
  for start in [8, 11] {
    expect places_suit(roster, schedule_of([(session_at(start), ["ann"])]), hour(0))
  }

  for session in [
    session_at(7),
    session_at(12),
    session_at(9, "es"),
    Session { ..session_at(9), site: "south" },
  ] {
    expect not places_suit(roster, schedule_of([(session, ["ann"])]), hour(0))
  }

  expect not places_suit(roster, schedule_of([(session_at(9), ["stranger"])]), hour(0))
}

test "once its session is over, a place needs no shift, but still its language and deadline" {
  roster = clinic([("ann", Employee { ..worker(30, 38), deadline: hour(12) })])
  past = schedule_of([(session_at(11), ["ann"])])
  expect places_suit(roster, past, hour(12)) and not places_suit(roster, past, hour(12) - 1ms)
  for session in [session_at(12), session_at(9, "es")] {
    expect not places_suit(roster, schedule_of([(session, ["ann"])]), hour(20))
  }
}

test "a session needs its room, its presenter and enough seats, until it's over" {
  roster = clinic([])
  expect sessions_are_real(roster, schedule_of([(session_at(9), ["a", "b"])]), hour(0))
  crowded = schedule_of([(session_at(9), ["a", "b", "c"])])
  expect not sessions_are_real(roster, crowded, hour(9))
  expect sessions_are_real(roster, crowded, hour(10))
  for session in [session_at(72), session_at(9, "fr"), Session { ..session_at(9), room: "elm" }] {
    expect not sessions_are_real(roster, schedule_of([(session, [])]), hour(0))
  }
}

fn can_follow(session: Session) -> Bool {
  nothing_clashes(clinic([]), schedule_of([(session_at(9), []), (session, [])]), hour(0))
}

test "a room or a presenter has one session at a time, and travel takes an hour" {
  expect can_follow(session_at(10))
  expect can_follow(Session { ..session_at(9), room: "elm", presenter: "sam" })
  expect not can_follow(Session { ..session_at(9), room: "elm" })
  expect not can_follow(Session { ..session_at(9), presenter: "sam" })
  expect not can_follow(Session { ..session_at(10), site: "south", room: "elm" })
  expect can_follow(Session { ..session_at(11), site: "south", room: "elm" })
}

test "only a department's own people count toward its minimum" {
  var roster =
    clinic([("a", worker(8, 16)), ("b", worker(8, 16)), ("c", worker(8, 16, "en", "lab"))])
  roster.departments["ward"].minimum_staff = 1
  expect departments_are_staffed(roster, schedule_of([(session_at(9), ["a", "c"])]), hour(0))
  expect not departments_are_staffed(roster, schedule_of([(session_at(9), ["a", "b"])]), hour(0))
}

test "a presenter still has to travel from a session that has just ended" {
  elsewhere = Session { ..session_at(10), site: "south", room: "elm" }
  schedule = schedule_of([(session_at(9), []), (elsewhere, [])])
  expect not nothing_clashes(clinic([]), schedule, hour(10))
  expect nothing_clashes(clinic([]), schedule, hour(11))
}
