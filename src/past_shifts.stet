// Where and when people were at work, as the roster had it at the time.
//
// A later roster may leave out or alter past shifts, but they still decide whether a session can
// cover someone who walked into it. So what a change of roster overwrites is kept here.
import ./roster { Id, Roster }
import ./schedule { Session }
import ./span { Span }

// A shift, with the site that its department had.
pub data Stint { site: Id, span: Span }

// Someone's shifts, for the sessions that ended by `until` and that no earlier version is for.
pub data Version { until: Moment, stints: List<Stint> }

// By employee, oldest first. The roster itself answers for the sessions that no version is for.
pub type PastShifts = Map<Id, List<Version>>

pub fn versions_of(past: PastShifts, id: Id) -> [Version] { past.get(id) else [] }

pub spec fn worked(versions: [Version], roster: Roster, id: Id, session: Session) -> Bool {
  index = versions.find_where(each => session.span.end <= each.until)
    else return is_in_a_shift(roster, id, session)
  is_in_a_stint(versions[index].stints, session)
}

spec fn is_in_a_stint(stints: [Stint], session: Session) -> Bool {
  any stint in stints {
    stint.site == session.site
      and stint.span.start <= session.span.start
      and session.span.end <= stint.span.end
  }
}

spec fn is_in_a_shift(roster: Roster, id: Id, session: Session) -> Bool {
  roster.employees.get(id) is some(employee) and any shift in employee.shifts {
    shift.start <= session.span.start
      and session.span.end <= shift.end
      and roster.departments.get(shift.department)?.site == session.site
  }
}

// Whether a session was within a shift at its site, for someone who's on the roster.
pub fn was_at_work(past: PastShifts, roster: Roster, id: Id, session: Session) -> Bool {
  claim result == worked(versions_of(past, id), roster, id, session)

  if past.get(id) is some(versions)
      and versions.first_where(each => session.span.end <= each.until) is some(version) {
    return version.stints.any(
      stint => stint.site == session.site and stint.span.contains(session.span)
    )
  }

  roster.employees[id].shifts.any(shift => {
    shift.span().contains(session.span)
      and roster.departments[shift.department].site == session.site
  })
}

// What to keep when `roster` replaces `previous`. A leaver's shifts go with them, and a newcomer's
// are taken as they're first given.
pub fn after_reload(past: PastShifts, previous: Roster, roster: Roster, now: Moment) -> PastShifts {
  // No change of roster alters whether someone was at work for a session that's over.
  claim every id: Id, session: Session {
    if previous.employees.has(id) and roster.employees.has(id) and session.span.end <= now {
      worked(versions_of(result, id), roster, id, session)
        == worked(versions_of(past, id), previous, id, session)
    }
  }

  var kept: PastShifts = Map()
  for id, _ in roster.employees {
    invariant every done, _ in kept { not _rest.has(done) }
    invariant every done: Id, session: Session {
      if previous.employees.has(done)
          and roster.employees.has(done)
          and not _rest.has(done)
          and session.span.end <= now {
        worked(versions_of(kept, done), roster, done, session)
          == worked(versions_of(past, done), previous, done, session)
      }
    }

    if not previous.employees.has(id) { continue }
    versions = updated(versions_of(past, id), previous, roster, id, now)
    if not versions.is_empty() { kept[id] = versions }
  }

  kept
}

// Adds a version if the rosters differ about someone's time since their last.
fn updated(
  versions: [Version],
  previous: Roster,
  roster: Roster,
  id: Id,
  now: Moment,
) -> List<Version> {
  claim every session: Session {
    if session.span.end <= now {
      worked(result, roster, id, session) == worked(versions, previous, id, session)
    }
  }

  since = versions.last()?.until
  stints = stints_between(previous, id, since, now)
  var kept = copy versions
  if stints != stints_between(roster, id, since, now) { kept.push(Version { until: now, stints }) }
  kept
}

// The shifts that could hold a session which ended after `since` and by `now`.
fn stints_between(roster: Roster, id: Id, since: Moment?, now: Moment) -> List<Stint> {
  claim every session: Session {
    if session.span.end <= now and not (since is some(time) and session.span.end <= time) {
      is_in_a_stint(result, session) == is_in_a_shift(roster, id, session)
    }
  }

  roster.employees[id].shifts.filter_map(shift => {
    if shift.start >= now or (since is some(time) and shift.end <= time) { return none }
    Stint { site: roster.departments[shift.department].site, span: shift.span() }
  })
}
