// Says whether a schedule has room for one more place, without auditing all of it for each one.
part of audit

pub spec fn has_room(
  roster: Roster,
  schedule: Schedule,
  id: Str,
  session_id: Int,
  now: Moment,
) -> Bool {
  employee = roster.employees.get(id) else return false
  session = schedule.sessions.get(session_id) else return false
  if not is_reachable(roster, employee, session, now) { return false }
  if session.span.end <= now { return true }
  is_hosted(
    roster,
    session,
    schedule.places.values().count(place => place.session == session_id) + 1,
  )
    and every shift in employee.shifts {
      if shift.span().contains(session.span) {
        may_leave(roster, schedule, shift.department, session.span, now)
      }
    }
}

spec fn may_leave(roster: Roster, schedule: Schedule, id: Str, span: Span, now: Moment) -> Bool {
  roster.departments.get(id) is some(department) and every at: Moment {
    if max(span.start, now) <= at < span.end {
      may_be_away(department, at, on_shift(roster, id, at), away(roster, schedule, id, at) + 1)
    }
  }
}

data Headcounts { on_shift: Tally, away: Tally }

spec fn Headcounts.describe(self, roster: Roster, schedule: Schedule, department: Str) -> Bool {
  @on_shift.is_in_order() and @away.is_in_order() and every at: Moment {
    @on_shift.count_at(at) == on_shift(roster, department, at)
      and @away.count_at(at) == away(roster, schedule, department, at)
      and @away.count_at(at) >= 0
  }
}

type HeadcountsByDepartment = Map<Id, Headcounts>

spec fn describe_all(
  headcounts: HeadcountsByDepartment,
  roster: Roster,
  schedule: Schedule,
) -> Bool {
  every id, _ in roster.departments {
    headcounts.get(id) is some(each) and each.describe(roster, schedule, id)
  }
}

// Whether any one of the wanted places could be added to the schedule.
pub fn has_room_for_any(
  roster: Roster,
  schedule: Schedule,
  wanted: Map<Id, Place>,
  now: Moment,
) -> Bool {
  claim result == any id, place in wanted { has_room(roster, schedule, id, place.session, now) }

  headcounts = headcounts(roster, schedule)
  seats_taken = seats_taken(schedule)
  for id, place in wanted {
    employee = roster.employees.get(id) else continue
    session = schedule.sessions.get(place.session) else continue
    if not can_attend(roster, employee, session, now) { continue }
    if session.span.end <= now { return true }
    if not can_host(roster, session, (seats_taken.get(place.session) else 0) + 1) { continue }
    if can_leave(roster, schedule, headcounts, employee, session.span, now) { return true }
  }

  false
}

fn can_leave(
  roster: Roster,
  schedule: Schedule,
  headcounts: HeadcountsByDepartment,
  employee: Employee,
  span: Span,
  now: Moment,
) -> Bool {
  proved require describe_all(headcounts, roster, schedule)
  claim result == every shift in employee.shifts {
    if shift.span().contains(span) { may_leave(roster, schedule, shift.department, span, now) }
  }

  for shift in employee.shifts {
    if not shift.span().contains(span) { continue }
    department = roster.departments.get(shift.department) else return false
    counts = headcounts[shift.department]
    if not can_spare_another(
      department,
      counts.on_shift,
      counts.away,
      max(span.start, now),
      span.end,
    ) {
      return false
    }
  }

  true
}

fn headcounts(roster: Roster, schedule: Schedule) -> HeadcountsByDepartment {
  claim describe_all(result, roster, schedule)

  (shifts, absences) = (shifts_by_department(roster), absences_by_department(roster, schedule))
  var found: HeadcountsByDepartment = Map()
  for id, _ in roster.departments {
    invariant every done, each in found { each.describe(roster, schedule, done) }
    invariant every done, _ in roster.departments { _rest.has(done) or found.has(done) }

    found[id] = Headcounts {
      on_shift: Tally.of(spans_in(shifts, id)),
      away: Tally.of(spans_in(absences, id)),
    }
  }

  found
}
