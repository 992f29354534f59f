// A slow model of what's possible, for tests. It tries every possibility, and only asks the proved
// audit what's allowed, so it shares nothing with the board or the planner.
import random { Rng }
import ./audit
import ./roster {
  Department, Employee, Id, Languages, Period, Presenter, Room, Roster, Settings, Shift,
}
import ./samples { hour }
import ./schedule { Place, Schedule, Session }
import ./span { Span }

pub data World { roster: Roster, schedule: Schedule, now: Moment }

pub fn World.allows(self, schedule: Schedule) -> Bool {
  audit.places_suit(@roster, schedule)
    and audit.sessions_are_real(@roster, schedule, @now)
    and audit.nothing_clashes(@roster, schedule, @now)
    and audit.departments_are_staffed(@roster, schedule, @now)
}

pub fn World.is_open(self, session: Session) -> Bool {
  session.span.start - @now >= 1m * @roster.settings.notice_minutes
}

pub fn World.open_sessions(self) -> List<Int> {
  @schedule.sessions.keys().filter(id => @is_open(@schedule.sessions[id]))
}

// Whether someone could join an open session, if one provisional place may move between open ones.
pub fn World.can_join(self, id: Str, session: Int) -> Bool {
  open = @open_sessions()
  if not open.has(session) { return false }
  var joined = copy @schedule
  joined.places[id] = Place { session }
  if @allows(joined) { return true }
  if not audit.places_suit(@roster, joined) { return false }
  @schedule.places.any((other, place) => {
    other != id and not place.is_confirmed and open.has(place.session) and open.any(elsewhere => {
      var moved = copy joined
      moved.places[other].session = elsewhere
      @allows(moved)
    })
  })
}

// Every session that could be added, once those that nobody is in are canceled.
pub fn World.additions(self) -> List<Schedule> {
  var base = copy @schedule, found = List<Schedule>()
  base.sessions.retain(
    (id, session) => not @is_open(session)
      or @schedule.places.any((_, place) => place.session == id)
  )
  for start in 0..day_length {
    span = Span {
      start: half_hour(start),
      end: half_hour(start) + 1m * @roster.settings.session_minutes,
    }

    for room_id, room in @roster.rooms {
      for presenter_id, presenter in @roster.presenters {
        for language in presenter.languages {
          session = Session {
            site: room.site,
            room: room_id,
            presenter: presenter_id,
            language,
            span,
          }

          var added = copy base
          added.sessions[new_session] = session
          if @is_open(session) and @allows(added) { found.push(added) }
        }
      }
    }
  }

  found
}

// Those of `people` who fit in an addition's new session, taken in order.
pub fn World.attendance(self, take addition: Schedule, people: [Text]) -> Int {
  people.count(id => {
    addition.places[id] = Place { session: new_session }
    fits = @allows(addition)
    if not fits { addition.places.swap_remove(id) }
    fits
  })
}

const new_session = 0
const day_length = 12  // in half hours

pub fn half_hour(n: Int) -> Moment { hour(0) + 30m * n }

// A small and crowded roster, in which every limit is often reached.
pub fn random_roster(edit rng: Rng) -> Roster {
  var roster = Roster {
    settings: Settings {
      session_minutes: [30, 45, 60][rng.below(3)],
      start_every_minutes: 30,
      travel_minutes: 30 * rng.below(3),
      notice_minutes: 30 * rng.below(2),
    },
  }

  for i, site in ["north", "north", "south"] {
    Span { start, end } = random_span(edit rng)
    roster.departments["d{i}"] = Department {
      site,
      minimum_staff: rng.below(2),
      max_away: 1 + rng.below(2),
      periods: [Period { start, end, minimum_staff: rng.below(3) }],
    }

    roster.rooms["r{i}"] = Room {
      site,
      seats: 1 + rng.below(3),
      available: [random_span(edit rng), random_span(edit rng)],
    }
  }

  for i in 0..3 {
    sites: List<Id> = if i == 0 { ["north"] } else { ["north", "south"] }
    roster.presenters["p{i}"] = Presenter {
      languages: random_languages(edit rng),
      sites,
      available: [random_span(edit rng), random_span(edit rng)],
    }
  }

  for i in 0..16 { roster.employees["e{i}"] = random_employee(edit rng) }
  roster
}

pub fn random_employee(edit rng: Rng) -> Employee {
  Span { start, end } = random_span(edit rng)
  var shifts: List<Shift> = [Shift { department: "d{rng.below(3)}", start, end }]
  if rng.below(3) == 0 {
    shifts.push(Shift { department: "d{rng.below(3)}", start: end, end: end + 1h })
  }

  Employee {
    name: "A. Worker",
    languages: random_languages(edit rng),
    deadline: half_hour(6 + rng.below(day_length)),
    shifts,
  }
}

fn random_languages(edit rng: Rng) -> Languages {
  match rng.below(4) {
    0 => ["es"]
    1 => ["en", "es"]
    else => ["en"]
  }
}

fn random_span(edit rng: Rng) -> Span {
  start = rng.below(day_length / 2)
  Span { start: half_hour(start), end: half_hour(start + 1 + rng.below(day_length - start)) }
}
