import random
import ./audiences { Audience }
import ./carry_over { open_board }
import ./random_rosters { day_length, half_hour, random_roster, roomy_roster }
import ./samples { hour }
import ./schedule { Schedule }

// The session that would reach the most people next, by trying each audience at each time.
fn best_of_all(draft: Draft, board: Board, survey: Survey) -> (Audience, Span, Int)? {
  var best: (Audience, Span, Int)? = none
  for span in board.roster.settings.slots(Span { start: hour(0), end: half_hour(day_length) }) {
    for audience in survey.audiences {
      if not draft.free.hosts.can_add(audience.site, audience.language, span) { continue }
      people = draft.who_can_leave(draft.free_during(audience, span), span).size
      reach = min(people, draft.free.hosts.room_for(audience.site, span, people)?.seats else 0)
      if reach > (best?.2 else 0) { best = (audience, span, reach) }
    }
  }

  best
}

test "weighing runs of starts picks the same sessions as trying every start" (seed: u32) {
  var rng = random.new(seed)
  var roster = if rng.below(2) == 0 { random_roster(edit rng) } else { roomy_roster(edit rng) }
  roster.settings.start_every_minutes = 5
  board = open_board(Frozen.of(roster), Schedule {}, half_hour(-1))
  found = Survey.of(board)
  var draft = copy found.blank, plain = copy found.blank
  add_sessions(edit draft, board, found, List.filled(board.seats.size, true))
  for Proposal { session, people } in draft.proposals {
    (audience, span, reach) = best_of_all(plain, board, found) else panic("one is left")
    expect (session.site, session.language, session.span, people.size)
      == (audience.site, audience.language, span, reach)

    // Those who got no seat still count when the room is chosen.
    ranked = plain.free_during(audience, span)
      .sorted_by(opening => not people.has(roster.employees.key_at(opening.person)))
    plain.book(board, audience, span, ranked)
    expect plain.proposals.last()?.session == session
  }

  expect best_of_all(plain, board, found) is none
}
