// The sessions that a plan has picked so far, and the people, rooms and presenters that are left.
import ./audiences { Audience, Opening }
import ./board { Board }
import ./free_times { FreeTimes }
import ./plans { Proposal }
import ./roster { Id }
import ./schedule { Session }
import ./span { Span }
import ./spare { Spare }

pub type Draft {
  pub readonly free: FreeTimes,
  spare: List<Spare>,                    // By department
  pub readonly lacks_place: List<Bool>,  // By person
  pub readonly proposals: List<Proposal> = [],
}

// Starts with no session picked.
pub fn Draft.of(board: Board) -> Draft {
  Draft {
    free: FreeTimes.of(board.hosts()),
    spare: board.spare,
    lacks_place: board.seats.map(seat => seat is none),
  }
}

// The first run of `starts` that has a room and a presenter for an audience.
pub fn Draft.first_run(edit self, audience: Audience, starts: Span) -> Span? {
  @free.first_run(audience.site, audience.language, starts)
}

// How many people a session would reach at the first of `starts`, which has a room and a presenter.
// Also returns the next of them at which it could reach more, or else their end.
pub fn Draft.reach(self, audience: Audience, starts: Span, counts: [Bool]) -> (Int, Moment) {
  settings = @free.hosts.roster.settings
  span = settings.first_slot(starts.start)
  present = @free_during(audience, span).filter(opening => counts[opening.person])
  able = @who_can_leave(present, span)
  room = @free.hosts.room_for(audience.site, span, able.size) else panic("it has a room")
  if room.seats < able.size {
    larger = @free.hosts.first_room(audience.site, starts, seats: room.seats + 1)
    return (room.seats, larger?.start else starts.end)
  }

  // Someone else has to arrive, or a department has to be able to spare more.
  var rises = starts.end
  for opening in audience.starting_after(span.start) {
    if opening.span.start >= rises { break }
    if counts[opening.person] and @lacks_place[opening.person] { rises = opening.span.start }
  }

  if able.size < present.size {
    for opening in present {
      rises = min(rises, @spare[opening.department].next_change(span.start))
    }
  }

  (able.size, settings.first_slot(rises).start)
}

// Those who still lack a place, and could come at this time.
pub fn Draft.free_during(self, audience: Audience, span: Span) -> List<Opening> {
  audience.open_during(span, opening => @lacks_place[opening.person])
}

// From each department, keeps as many of the first as it can spare.
pub fn Draft.who_can_leave(self, openings: [Opening], span: Span) -> List<Opening> {
  var allowances = Map<Int, Int>()
  openings.filter(opening => {
    edit left = allowances.get_or_insert_by(
      opening.department,
      () => @spare[opening.department].during(span).people(),
    )
    left -= 1
    left >= 0
  })
}

// Picks a session, and seats as many as it can in the order given.
pub fn Draft.book(edit self, board: Board, audience: Audience, span: Span, ranked: [Opening]) {
  Audience { site, language, .. } = audience
  able = @who_can_leave(ranked, span)
  room = @free.hosts.room_for(site, span, able.size) else panic("a candidate with reach has a room")
  presenter = @free.hosts.presenter_for(site, language, span) else panic("it has a presenter too")
  session = Session { site, room: room.id, presenter, language, span }
  @free.book(session)

  var people = List<Id>()
  for Opening { person, department, .. } in able.first_items(room.seats) {
    @lacks_place[person] = false
    @spare[department].add_away(span, 1)
    people.push(board.roster.employees.key_at(person))
  }

  @proposals.push(Proposal { session, people })
}
