// Where and when people were at work, as the roster had it at the time.
//
// A later roster may leave out or alter past shifts, but they still decide whether a session can
// cover someone who walked into it. So what a change of roster overwrites is kept here.
import ./roster { Employee, Id, Roster }
import ./schedule { Session }
import ./span { Span }

// A shift, with the site that its department had.
pub data Stint { site: Id, span: Span }

// Someone's shifts, for the sessions that ended by `until` and that no earlier version is for.
pub data Version { until: Moment, stints: List<Stint> }

// By employee, oldest first. The roster itself answers for the sessions that no version is for.
pub type PastShifts = Map<Id, List<Version>>

// Whether a session was within a shift at its site, for someone who's on the roster.
pub fn was_at_work(past: PastShifts, roster: Roster, id: Id, session: Session) -> Bool {
  if past.get(id) is some(versions)
      and versions.first_where(each => session.span.end <= each.until) is some(version) {
    return version.stints.any(
      stint => stint.site == session.site and stint.span.contains(session.span)
    )
  }

  roster.employees[id].shifts.any(shift => {
    shift.span().contains(session.span)
      and roster.departments[shift.department].site == session.site
  })
}

// What to keep when `roster` replaces `previous`. A leaver's shifts go with them, and a newcomer's
// are taken as they're first given.
pub fn after_reload(past: PastShifts, previous: Roster, roster: Roster, now: Moment) -> PastShifts {
  var kept: PastShifts = Map()
  for id, employee in roster.employees {
    earlier = previous.employees.get(id) else continue
    var versions = copy (past.get(id) else [])
    since = versions.last()?.until
    stints = stints_between(previous, earlier, since, now)
    if stints != stints_between(roster, employee, since, now) {
      versions.push(Version { until: now, stints })
    }

    if not versions.is_empty() { kept[id] = versions }
  }

  kept
}

// The shifts that could hold a session which ended after `since` and by `now`.
fn stints_between(roster: Roster, employee: Employee, since: Moment?, now: Moment) -> List<Stint> {
  employee.shifts.filter_map(shift => {
    if shift.start >= now or (since is some(time) and shift.end <= time) { return none }
    Stint { site: roster.departments[shift.department].site, span: shift.span() }
  })
}
