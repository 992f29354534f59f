// A slow model of what's possible, for tests. It tries every possibility, and only asks the proved
// audit what's allowed, so it shares nothing with the board or the planner.
import ./audit
import ./past_shifts { PastShifts }
import ./random_rosters { day_length, half_hour }
import ./roster { Id, Roster }
import ./schedule { Mark, Place, Schedule, Session }
import ./span { Span }

// `marks` has the model's own sheets, by session and employee, and `at_work` has who was on shift
// for each finished session. It never reads the schedule's sheets, or `past`.
pub data World {
  roster: Roster,
  schedule: Schedule,
  now: Moment,
  past: PastShifts = Map(),
  marks: Map<(Int, Id), Mark> = Map(),
  walk_ins: Set<(Int, Id)> = Set(),  // These are in `marks` too, as present.
  at_work: Map<(Int, Id), Bool> = Map(),
}

// Each sheet is written out at the moment when its session ends.
pub fn World.wait_until(edit self, later: Moment) {
  for id, place in @schedule.places {
    if @now < @schedule.sessions[place.session].span.end <= later {
      @marks[(place.session, id)] = :unrecorded
    }
  }

  @now = later
  @note_who_was_at_work()
}

// This is settled once, as soon as a session is over and a person is on the roster.
pub fn World.note_who_was_at_work(edit self) {
  for session_id, session in @schedule.sessions {
    if session.span.end > @now { continue }
    for id in @roster.employees.keys() {
      if @at_work.has((session_id, id)) { continue }
      @at_work[(session_id, id)] = @department_during(id, session.span) is some(department)
        and @roster.departments[department].site == session.site
    }
  }
}

pub fn World.is_briefed(self, id: Id) -> Bool {
  @schedule.places.get(id) is some(place) and @marks.get((place.session, id)) == Mark.present
}

pub fn World.allows(self, schedule: Schedule) -> Bool {
  audit.places_suit(@roster, schedule, @now)
    and audit.sessions_are_real(@roster, schedule, @now)
    and audit.nothing_clashes(@roster, schedule, @now)
    and audit.departments_are_staffed(@roster, schedule, @now)
}

pub fn World.is_open(self, session: Session) -> Bool {
  session.span.start - @now >= 1m * @roster.settings.notice_minutes
}

// Returns none unless the span lies within one of the employee's shifts.
pub fn World.department_during(self, id: Str, span: Span) -> Id? {
  for shift in (try @roster.employees.get(id)).shifts {
    if shift.start <= span.start and span.end <= shift.end { return shift.department }
  }

  none
}

pub fn World.open_sessions(self) -> List<Int> {
  @schedule.sessions.keys().filter(id => @is_open(@schedule.sessions[id]))
}

// Every schedule in which someone has joined an open session. If there's no room for them, one
// provisional place may move between open sessions.
pub fn World.ways_to_join(self, id: Str, session: Int) -> List<Schedule> {
  open = @open_sessions()
  if not open.has(session) or @is_briefed(id) { return [] }
  var joined = copy @schedule, ways = List<Schedule>()
  joined.places[id] = Place { session, is_confirmed: true }
  if @allows(joined) { return [joined] }
  if not audit.places_suit(@roster, joined, @now) { return [] }
  for other, place in @schedule.places {
    if other == id or place.is_confirmed or not open.has(place.session) { continue }
    for elsewhere in open {
      var moved = copy joined
      moved.places[other].session = elsewhere
      if @allows(moved) { ways.push(moved) }
    }
  }

  ways
}

// Whether someone lacks a place, and a session could be added for them.
pub fn World.could_plan_for(self, id: Str) -> Bool {
  not @schedule.places.has(id)
    and @additions(suiting: id).any(addition => @attendance(addition, [id]) == 1)
}

// Whether someone lacks a place, and an open session would take them once one provisional place had
// moved to a session that could be added.
pub fn World.could_make_room(self, id: Str, session: Int) -> Bool {
  open = @open_sessions()
  var joined = copy @schedule
  joined.places[id] = Place { session }
  if @schedule.places.has(id) or not open.has(session) { return false }
  if not audit.places_suit(@roster, joined, @now) { return false }
  for other, place in @schedule.places {
    if place.is_confirmed or not open.has(place.session) { continue }
    var without = copy joined
    without.places.swap_remove(other)
    if not @allows(without) { continue }
    for addition in @additions(suiting: other) {
      var moved = Schedule { ..addition, places: joined.places }
      moved.sessions[session] = @schedule.sessions[session]  // It may have been empty.
      moved.places[other].session = new_session
      if @allows(moved) { return true }
    }
  }

  false
}

pub fn World.could_make_room_for(self, id: Str) -> Bool {
  @open_sessions().any(session => @could_make_room(id, session))
}

pub fn World.has_way_in(self, id: Str) -> Bool {
  @could_plan_for(id)
    or @open_sessions().any(session => not @ways_to_join(id, session).is_empty())
    or @could_make_room_for(id)
}

// Every time that the settings allow a session to have, until the last shift has ended.
pub fn World.times(self) -> List<Span> {
  step = @roster.settings.start_every_minutes
  List.filled_by(30 * (day_length + 4) / step, i => {
    start = half_hour(0) + 1m * step * i
    Span { start, end: start + 1m * @roster.settings.session_minutes }
  })
}

// Every session that could be added, once those that nobody is in are canceled, or just those that
// would suit one person.
pub fn World.additions(self, suiting: Str? = none) -> List<Schedule> {
  var base = copy @schedule, found = List<Schedule>()
  base.sessions.retain(
    (id, session) => not @is_open(session)
      or @schedule.places.any((_, place) => place.session == id)
  )
  for span in @times().filter(span => span.end <= half_hour(day_length)) {
    for room_id, room in @roster.rooms {
      for presenter_id, presenter in @roster.presenters {
        for language in presenter.languages {
          session = Session {
            site: room.site,
            room: room_id,
            presenter: presenter_id,
            language,
            span,
          }

          if suiting is some(id)
              and not audit.can_attend(@roster, @roster.employees[id], session, @now) {
            continue
          }

          var added = copy base
          added.sessions[new_session] = session
          if @is_open(session) and @allows(added) { found.push(added) }
        }
      }
    }
  }

  found
}

// Those of `people` who fit in an addition's new session, taken in order.
pub fn World.attendance(self, take addition: Schedule, people: [Text]) -> Int {
  people.count(id => {
    addition.places[id] = Place { session: new_session }
    fits = @allows(addition)
    if not fits { addition.places.swap_remove(id) }
    fits
  })
}

pub const new_session = 0
