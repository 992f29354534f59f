import random { Rng }
import ./audit
import ./random_rosters { day_length, half_hour, random_roster }
import ./roster { Roster }

// Every session that the proved audit would allow beside those that are booked, earliest first.
fn addable(roster: Roster, booked: [Session]) -> List<Session> {
  var found = List<Session>()
  travel = 1m * roster.settings.travel_minutes
  for span in roster.settings.slots(Span { start: half_hour(0), end: half_hour(day_length) }) {
    for room, details in roster.rooms {
      for presenter, speaker in roster.presenters {
        for language in speaker.languages {
          session = Session { site: details.site, room, presenter, language, span }
          is_clear = not booked.any(other => audit.clash(session, other, travel))
          if is_clear and audit.can_host(roster, session, 0) { found.push(session) }
        }
      }
    }
  }

  found
}

fn expect_first_times(edit free: FreeTimes, booked: [Session], edit rng: Rng) {
  (settings, sessions) = (free.hosts.roster.settings, addable(free.hosts.roster.value, booked))
  for _ in 0..20 {
    site: Id = if rng.below(2) == 0 { "north" } else { "south" }
    language: Language = if rng.below(2) == 0 { "en" } else { "es" }
    start = half_hour(0) + 5m * rng.below(60)
    within = Span { start, end: start + 5m * (1 + rng.below(60)) }
    times = sessions
      .filter(
        each => each.site == site and each.language == language and within.contains(each.span)
      )
      .map(each => each.span)
    expect free.first_slot(site, [language], [within])?.0 == times.first()

    run = free.first_run(site, language, settings.starts(within) else continue) else continue
    for slot in settings.slots(within.widened(2h)) {
      expect times.has(slot) or not run.has(slot.start)
    }
  }
}

test "the first free time is the first that the audit allows, as bookings come and go" (seed: u32) {
  var rng = random.new(seed)
  roster = random_roster(edit rng)
  var free = FreeTimes.of(Hosts.of(Frozen.of(roster))), booked = List<Session>()
  loop {
    expect_first_times(edit free, booked, edit rng)
    session = copy (rng.choice(addable(roster, booked)) else break)
    free.try_out(session, is_booked: true)
    expect_first_times(edit free, booked + [session], edit rng)
    free.undo_trial()
    expect_first_times(edit free, booked, edit rng)

    free.book(session)
    booked.push(session)
    rng.shuffle(edit booked)
    free.try_out(booked[0], is_booked: false)
    expect_first_times(edit free, booked[1..], edit rng)
    free.undo_trial()
  }
}
