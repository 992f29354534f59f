// The checks that a schedule has to pass before it's saved. They share no logic with the code that
// builds schedules, so a mistake there is refused here.
//
// A session that's over can't be undone, so its room, presenter and staffing aren't checked again,
// nor the shifts of those who had a place in it. The checks in continuity.stet keep anyone else
// from being added to it, except as a walk-in.
part vacancies

import ./past_shifts { PastShifts, versions_of, worked }
import ./roster { Employee, Id, Roster, Shift }
import ./schedule { Place, Schedule, Session }
import ./span { Span }
import ./staffing { can_spare_another, find_shortage, may_be_away }
import ./tally { Tally, people_at }

// Every place is one that its holder can attend, or could at the time.
pub fn places_suit(roster: Roster, schedule: Schedule, now: Moment) -> Bool {
  claim result == every id, place in schedule.places {
    roster.employees.get(id) is some(employee)
      and schedule.sessions.get(place.session) is some(session)
      and is_reachable(roster, employee, session, now)
  }

  for id, place in schedule.places {
    employee = roster.employees.get(id) else return false
    session = schedule.sessions.get(place.session) else return false
    if not can_attend(roster, employee, session, now) { return false }
  }

  true
}

pub spec fn is_reachable(
  roster: Roster,
  employee: Employee,
  session: Session,
  now: Moment,
) -> Bool {
  employee.languages.has(session.language)
    and session.span.end <= employee.deadline
    and (session.span.end <= now or any shift in employee.shifts {
      shift.start <= session.span.start
        and session.span.end <= shift.end
        and roster.departments.get(shift.department) is some(department)
        and department.site == session.site
    })
}

pub fn can_attend(roster: Roster, employee: Employee, session: Session, now: Moment) -> Bool {
  claim result == is_reachable(roster, employee, session, now)

  if session.span.end > employee.deadline or not employee.languages.has(session.language) {
    return false
  }

  session.span.end <= now or employee.shifts.any(shift => {
    shift.span().contains(session.span)
      and roster.departments.get(shift.department)?.site == session.site
  })
}

// Nobody's place is in a session that they're marked as having missed.
pub fn no_place_was_missed(schedule: Schedule) -> Bool {
  every id, place in schedule.places {
    not (schedule.sheets.get(place.session) is some(sheet) and sheet.marks.get(id) is some(:absent))
  }
}

// A walk-in has a place in their session only if it was during their shift, at that shift's site.
pub fn walk_ins_were_at_work(roster: Roster, past: PastShifts, schedule: Schedule) -> Bool {
  claim result == every id, place in schedule.places {
    if schedule.sheets.get(place.session) is some(sheet)
        and sheet.marks.get(id) is some(:walked_in) {
      schedule.sessions.get(place.session) is some(session)
        and worked(versions_of(past, id), roster, id, session)
    }
  }

  every id, place in schedule.places {
    not (schedule.sheets.get(place.session) is some(sheet)
        and sheet.marks.get(id) is some(:walked_in))
      or (schedule.sessions.get(place.session) is some(session)
        and was_on_shift(roster, past, id, session))
  }
}

// By the roster that was in force when the session ended, or else the first to list this person.
pub fn was_on_shift(roster: Roster, past: PastShifts, id: Id, session: Session) -> Bool {
  claim result == worked(versions_of(past, id), roster, id, session)

  if past.get(id) is some(versions) {
    for version in versions {
      if version.until < session.span.end { continue }
      return version.stints.any(stint => {
        stint.site == session.site and stint.span.contains(session.span)
      })
    }
  }

  roster.employees.get(id) is some(employee) and employee.shifts.any(shift => {
    shift.span().contains(session.span)
      and roster.departments.get(shift.department)?.site == session.site
  })
}

// No sheet has lost its session, as one could while the clock is set back.
pub fn sheets_have_sessions(schedule: Schedule) -> Bool {
  every session, _ in schedule.sheets { schedule.sessions.has(session) }
}

// Every session has its room and its presenter, and a seat for each of its places.
pub fn sessions_are_real(roster: Roster, schedule: Schedule, now: Moment) -> Bool {
  claim result == every id, session in schedule.sessions {
    if session.span.end > now {
      is_hosted(roster, session, schedule.places.values().count(place => place.session == id))
    }
  }

  seats_taken = seats_taken(schedule)
  for id, session in schedule.sessions {
    if session.span.end <= now { continue }
    if not can_host(roster, session, seats_taken.get(id) else 0) { return false }
  }

  true
}

fn seats_taken(schedule: Schedule) -> Map<Int, Int> {
  claim every id: Int {
    (result.get(id) else 0) == schedule.places.values().count(place => place.session == id)
  }

  var taken = Map<Int, Int>()
  for place in schedule.places.values() { taken.increment(place.session) }
  taken
}

pub spec fn is_hosted(roster: Roster, session: Session, people: Int) -> Bool {
  room = roster.rooms.get(session.room) else return false
  presenter = roster.presenters.get(session.presenter) else return false
  room.site == session.site
    and people <= room.seats
    and (any free in room.available {
      free.start <= session.span.start and session.span.end <= free.end
    })
    and presenter.sites.has(session.site)
    and presenter.languages.has(session.language)
    and (any free in presenter.available {
      free.start <= session.span.start and session.span.end <= free.end
    })
}

pub fn can_host(roster: Roster, session: Session, people: Int) -> Bool {
  claim result == is_hosted(roster, session, people)

  room = roster.rooms.get(session.room) else return false
  presenter = roster.presenters.get(session.presenter) else return false
  if room.site != session.site or not presenter.sites.has(session.site) { return false }
  people <= room.seats
    and presenter.languages.has(session.language)
    and room.available.any(free => free.contains(session.span))
    and presenter.available.any(free => free.contains(session.span))
}

// No room or presenter is booked twice, and presenters have time to travel between sites, even
// from a session that's over.
pub fn nothing_clashes(roster: Roster, schedule: Schedule, now: Moment) -> Bool {
  claim result == every a_id, a in schedule.sessions {
    every b_id, b in schedule.sessions {
      if a_id != b_id and (a.span.end > now or b.span.end > now) {
        can_both_happen(a, b, 1m * roster.settings.travel_minutes)
      }
    }
  }

  travel = 1m * roster.settings.travel_minutes
  for a_id, a in schedule.sessions {
    for b_id, b in schedule.sessions {
      if a_id != b_id and (a.span.end > now or b.span.end > now) and clash(a, b, travel) {
        return false
      }
    }
  }

  true
}

pub fn clash(a: Session, b: Session, travel: Duration) -> Bool {
  proved require travel >= 0s
  claim result != can_both_happen(a, b, travel)

  if a.span.end + travel <= b.span.start or b.span.end + travel <= a.span.start { return false }
  if a.presenter == b.presenter and a.site != b.site { return true }
  a.span.overlaps(b.span) and (a.room == b.room or a.presenter == b.presenter)
}

pub spec fn can_both_happen(a: Session, b: Session, travel: Duration) -> Bool {
  are_apart = a.span.end <= b.span.start or b.span.end <= a.span.start
  has_travel_time = a.span.end + travel <= b.span.start or b.span.end + travel <= a.span.start
  (are_apart or (a.room != b.room and a.presenter != b.presenter))
    and (has_travel_time or a.presenter != b.presenter or a.site == b.site)
}

// From `now` on, no briefing takes a department below its minimum or over its limit.
pub fn departments_are_staffed(roster: Roster, schedule: Schedule, now: Moment) -> Bool {
  claim result == every id, department in roster.departments {
    every at: Moment {
      if at >= now {
        may_be_away(department, at, on_shift(roster, id, at), away(roster, schedule, id, at))
      }
    }
  }

  (shifts, absences) = (shifts_by_department(roster), absences_by_department(roster, schedule))
  for id, department in roster.departments {
    if find_shortage(department, spans_in(shifts, id), spans_in(absences, id), now) is not none {
      return false
    }
  }

  true
}

// The check above counts shifts. In a valid roster, that's the same as counting people.
pub proof fn enough_people_stay_at_work(
  roster: Roster,
  schedule: Schedule,
  now: Moment,
  id: Id,
  at: Moment,
) {
  require roster.is_valid(), departments_are_staffed(roster, schedule, now), at >= now
  claim if roster.departments.get(id) is some(department) {
    staff = roster.employees.entry_list()
    gone =
      staff.count(each => works_in(each.value, id, at) and is_at_briefing(schedule, each.key, at))
    may_be_away(department, at, staff.count(each => works_in(each.value, id, at)), gone)
  }

  shifts_are_people(roster.employees.entry_list(), schedule, id, at)
}

proof fn shifts_are_people(
  staff: [MapEntry<Id, Employee>],
  schedule: Schedule,
  id: Id,
  at: Moment,
) {
  require every each in staff { each.value.works_one_shift_at_a_time() }
  claim staff.sum(each => missed_at(schedule, each.key, each.value.shifts, id, at))
    == staff.count(each => works_in(each.value, id, at) and is_at_briefing(schedule, each.key, at))
  claim staff.sum(each => shifts_at(each.value.shifts, id, at))
    == staff.count(each => works_in(each.value, id, at))

  prove every each in staff {
    shifts_at(each.value.shifts, id, at) == Int(works_in(each.value, id, at))
  }
}

spec fn works_in(employee: Employee, department: Str, at: Moment) -> Bool {
  any shift in employee.shifts {
    shift.department == department and shift.start <= at < shift.end
  }
}

spec fn is_at_briefing(schedule: Schedule, employee: Str, at: Moment) -> Bool {
  schedule.places.get(employee) is some(place)
    and schedule.sessions.get(place.session) is some(session)
    and session.span.start <= at < session.span.end
}

spec fn shifts_at(shifts: [Shift], department: Str, at: Moment) -> Int {
  shifts.count(shift => shift.department == department and shift.start <= at < shift.end)
}

spec fn on_shift(roster: Roster, department: Str, at: Moment) -> Int {
  roster.employees.entry_list().sum(entry => shifts_at(entry.value.shifts, department, at))
}

// The same, but zero unless the employee is at a briefing.
spec fn missed_at(
  schedule: Schedule,
  id: Str,
  shifts: [Shift],
  department: Str,
  at: Moment,
) -> Int {
  if is_at_briefing(schedule, id, at) { shifts_at(shifts, department, at) } else { 0 }
}

spec fn away(roster: Roster, schedule: Schedule, department: Str, at: Moment) -> Int {
  roster.employees.entry_list()
    .sum(entry => missed_at(schedule, entry.key, entry.value.shifts, department, at))
}

type Groups = Map<Id, List<Span>>

fn spans_in(groups: Groups, department: Str) -> [Span] { groups.get(department) else [] }

fn shifts_by_department(roster: Roster) -> Groups {
  claim every department: Id, at: Moment {
    people_at(spans_in(result, department), at) == on_shift(roster, department, at)
  }

  var groups: Groups = Map()
  for done in 0..roster.employees.size {
    invariant every department: Id, at: Moment {
      people_at(spans_in(groups, department), at) == roster.employees.entry_list()[..done]
        .sum(entry => shifts_at(entry.value.shifts, department, at))
    }

    add_shifts(edit groups, roster.employees.value_at(done).shifts, none)
  }

  groups
}

fn absences_by_department(roster: Roster, schedule: Schedule) -> Groups {
  claim every department: Id, at: Moment {
    people_at(spans_in(result, department), at) == away(roster, schedule, department, at)
  }

  var groups: Groups = Map()
  for done in 0..roster.employees.size {
    invariant every department: Id, at: Moment {
      people_at(spans_in(groups, department), at) == roster.employees.entry_list()[..done]
        .sum(entry => missed_at(schedule, entry.key, entry.value.shifts, department, at))
    }

    (id, employee) = (roster.employees.key_at(done), roster.employees.value_at(done))
    if schedule.session_of(id) is some(session) {
      add_shifts(edit groups, employee.shifts, session.span)
    }
  }

  groups
}

// Adds each shift to its department's group, or just the part of it that's `during` a span.
fn add_shifts(edit groups: Groups, shifts: [Shift], during: Span?) {
  claim every department: Id, at: Moment {
    people_at(spans_in(groups, department), at)
      == people_at(spans_in(old groups, department), at)
        + if during is some(span) and not span.has(at) {
          0
        } else {
          shifts_at(shifts, department, at)
        }
  }

  for shift in shifts {
    limit = during else shift.span()
    (start, end) = (max(shift.start, limit.start), min(shift.end, limit.end))
    if start < end {
      groups.get_or_insert(shift.department, []).push(Span { start, end })
    }
  }
}
