// The check that briefings leave a department with enough people, at every moment.
import ./roster { Department, Period }
import ./span { Span }
import ./tally { Tally, end_of_time, people_at }

// The rule, for one moment. A department that's short with nobody away isn't the briefings' doing.
pub spec fn may_be_away(department: Department, at: Moment, on_shift: Int, away: Int) -> Bool {
  if away == 0 { return true }
  is_usual_time = every period in department.periods { not period.has(at) }
  away <= department.max_away
    and (not is_usual_time or on_shift - away >= department.minimum_staff)
    and every period in department.periods {
      if period.has(at) { on_shift - away >= period.minimum_staff }
    }
}

// `shifts` has a span for each shift in the department, and `absences` has one for each person who
// leaves it for a briefing.
pub spec fn is_staffed_at(
  department: Department,
  shifts: [Span],
  absences: [Span],
  at: Moment,
) -> Bool {
  may_be_away(department, at, people_at(shifts, at), people_at(absences, at))
}

// Returns a moment from `now` on at which the rule is broken, or none if there's no such moment. It
// steps from one change of the numbers to the next.
pub fn find_shortage(
  department: Department,
  shifts: [Span],
  absences: [Span],
  now: Moment,
) -> Moment? {
  claim if result is some(at) {
    at >= now and not is_staffed_at(department, shifts, absences, at)
  }

  claim if result is none {
    every at: Moment {
      if at >= now { is_staffed_at(department, shifts, absences, at) }
    }
  }

  (on_shift, away) = (Tally.of(shifts), Tally.of(absences))
  var at = now
  while at < end_of_time {
    invariant every earlier: Moment {
      if now <= earlier < at { is_staffed_at(department, shifts, absences, earlier) }
    }

    absent = away.read(at)
    if absent.count == 0 {
      at = absent.until
      continue
    }

    working = on_shift.read(at)
    if absent.count > department.max_away { return at }
    if working.count - absent.count < minimum_at(department, at) { return at }
    at = min(min(absent.until, working.until), next_change(department.periods, at))
  }

  none
}

// Whether one more person could be away for the whole time from `start` to `end`.
pub fn can_spare_another(
  department: Department,
  on_shift: Tally,
  away: Tally,
  start: Moment,
  end: Moment,
) -> Bool {
  proved require on_shift.is_in_order() and away.is_in_order()
  proved require every at: Moment { away.count_at(at) >= 0 }
  claim result == every at: Moment {
    if start <= at < end {
      may_be_away(department, at, on_shift.count_at(at), away.count_at(at) + 1)
    }
  }

  var at = start
  while at < end {
    invariant at >= start

    // Nothing changes between two steps, so one reading stands for every moment up to the next.
    invariant every earlier: Moment {
      if start <= earlier < at {
        may_be_away(department, earlier, on_shift.count_at(earlier), away.count_at(earlier) + 1)
      }
    }

    (working, absent) = (on_shift.read(at), away.read(at))
    if absent.count >= department.max_away { return false }
    if working.count - absent.count <= minimum_at(department, at) { return false }
    at = min(min(absent.until, working.until), next_change(department.periods, at))
  }

  true
}

fn minimum_at(department: Department, at: Moment) -> Int {
  var highest: Int? = none
  for done, period in department.periods {
    invariant every earlier in department.periods[..done] {
      if earlier.has(at) {
        highest is some(minimum) and minimum >= earlier.minimum_staff
      }
    }

    invariant if highest is some(minimum) {
      any earlier in department.periods[..done] {
        earlier.has(at) and earlier.minimum_staff == minimum
      }
    }

    if period.has(at) { highest = max(highest else 0, period.minimum_staff) }
  }

  highest else department.minimum_staff
}

// The next time after `at` that a period starts or ends.
fn next_change(periods: [Period], at: Moment) -> Moment {
  claim every period in periods {
    not at < period.start < result and not at < period.end < result
  }

  var next = end_of_time
  for period in periods {
    if period.start > at { next = min(next, period.start) }
    if period.end > at { next = min(next, period.end) }
  }

  next
}
