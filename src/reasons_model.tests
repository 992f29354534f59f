// Why someone is unreached, worked out from README.md's table by trying every time and counting
// heads.
import ./model { World }
import ./reasons { Closest, Reason }
import ./schedule { Session }
import ./span { Span }

// This is written out, so that reordering the cases of `Reason` fails a test.
const closest_first: List<Reason> = [
  :not_planned,
  :session_full,
  :all_booked,
  :too_many_away,
  :minimum_staffing,
  :no_presenter,
  :no_room,
]

// `addable` has every session that could be added.
pub fn why_unreached(world: World, id: Str, addable: [Session]) -> (Reason, Closest?) {
  employee = world.roster.employees[id]
  if employee.deadline <= world.now { return (:deadline_passed, none) }

  tries = try_new_sessions(world, id, addable) + try_saved_sessions(world, id)
  (reason, closest) = tries.min_by(
    ((reason, time)) => (closest_first.find(reason) else panic("it's listed"), time.start)
  ) else return (if could_come_without_notice(world, id) { :too_soon } else { :no_shift }, none)
  is_spoken = employee.languages.any(
    language => world.roster.presenters.any((_, presenter) => presenter.languages.has(language))
  )
  if is_spoken { (reason, closest) } else { (:no_language, none) }
}

fn could_come_without_notice(take world: World, id: Str) -> Bool {
  world.roster.settings.notice_minutes = 0
  world.times().any(span => visit(world, id, span) is not none)
}

// Returns none unless the employee could come at this time.
fn visit(world: World, id: Str, span: Span) -> Closest? {
  if span.start < world.now + 1m * world.roster.settings.notice_minutes { return none }
  if span.end > world.roster.employees[id].deadline { return none }
  Closest { department: try world.department_during(id, span), start: span.start, end: span.end }
}

fn covers(available: [Span], span: Span) -> Bool {
  available.any(free => free.start <= span.start and span.end <= free.end)
}

fn try_new_sessions(world: World, id: Str, addable: [Session]) -> List<(Reason, Closest)> {
  languages = world.roster.employees[id].languages
  world.times().filter_map(span => {
    time = try visit(world, id, span)
    site = world.roster.departments[time.department].site
    if not world.roster.rooms.any((_, room) => room.site == site and covers(room.available, span)) {
      return (Reason.no_room, time)
    }

    has_presenter = world.roster.presenters.any((_, presenter) => {
      presenter.sites.has(site)
        and covers(presenter.available, span)
        and languages.any(each => presenter.languages.has(each))
    })

    if not has_presenter { return (Reason.no_presenter, time) }
    if shortage(world, time) is some(reason) { return (reason, time) }
    is_free = addable.any(
      session => session.span == span and session.site == site and languages.has(session.language)
    )
    (if is_free { Reason.not_planned } else { Reason.all_booked }, time)
  })
}

fn try_saved_sessions(world: World, id: Str) -> List<(Reason, Closest)> {
  world.schedule.sessions.filter_map((session_id, session) => {
    time = try visit(world, id, session.span)
    if world.roster.departments[time.department].site != session.site { return none }
    if not world.roster.employees[id].languages.has(session.language) { return none }
    if world.could_make_room(id, session_id) { return (Reason.not_planned, time) }
    if shortage(world, time) is some(reason) { return (reason, time) }

    people = world.schedule.places.count((_, place) => place.session == session_id)
    expect people == world.roster.rooms[session.room].seats
    (Reason.session_full, time)
  })
}

// The rule that one more person's leaving would break. Every time in a random roster, and so in its
// schedule, is a multiple of five minutes.
fn shortage(world: World, time: Closest) -> Reason? {
  department = world.roster.departments[time.department]
  var staff = List<(Span, Span?)>()  // Each shift, and its worker's briefing
  for id, employee in world.roster.employees {
    for shift in employee.shifts {
      if shift.department == time.department {
        staff.push((shift.span(), world.schedule.session_of(id)?.span))
      }
    }
  }

  var found: Reason? = none, at = time.start
  while at < time.end {
    on_shift = staff.count(((shift, _)) => shift.has(at))
    away = 1 + staff.count(
      ((shift, briefing)) => shift.has(at) and briefing is some(span) and span.has(at)
    )
    minimums =
      department.periods.filter(period => period.has(at)).map(period => period.minimum_staff)
    if on_shift - away < (minimums.max() else department.minimum_staff) { return :minimum_staffing }
    if away > department.max_away { found = :too_many_away }
    at += 5m
  }

  found
}
