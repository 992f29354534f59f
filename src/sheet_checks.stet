// The checks on how the sign-in sheets may change, and what recording one may do to places.
part of continuity

// The session whose sheet a save records. If it records several, `keeps_the_sheets` refuses any
// change to the others.
pub fn find_recorded(before: Schedule, after: Schedule) -> Int? {
  for session, sheet in after.sheets {
    if sheet.times_recorded != (before.sheets.get(session)?.times_recorded else 0) {
      return session
    }
  }

  none
}

// None unless the person is on the session's sheet.
fn Change.mark(self, schedule: Schedule, session_id: Int, id: Id) -> Mark? {
  if schedule.sheets.get(session_id) is some(sheet) and sheet.marks.get(id) is some(mark) {
    return mark
  }

  is_still_in_it = schedule.places.get(id)?.session == session_id
    and schedule.sessions.get(session_id) is some(session)
    and session.span.end <= @now
  if is_still_in_it { Mark.unrecorded } else { none }
}

// On the old sheet or the new one.
fn Change.is_on_recorded_sheet(self, id: Id) -> Bool {
  @recorded is some(session)
    and (@mark(@before.value, session, id) is not none
      or @mark(@after.value, session, id) is not none)
}

fn Change.is_briefed(self, schedule: Schedule, id: Id) -> Bool {
  schedule.places.get(id) is some(place)
    and @mark(schedule, place.session, id) is some(:present | :walked_in)
}

fn Change.keeps_line(self, session: Int, id: Id) -> Bool {
  (earlier, saved) = (@mark(@before.value, session, id), @mark(@after.value, session, id))
  if not @roster.employees.has(id) { return saved is none }
  if @recorded != session { return saved == earlier }
  had_a_place = earlier is some(:unrecorded | :present | :absent)
  if had_a_place {
    saved is some(:present | :absent)
  } else {
    saved is none or saved is some(:walked_in)
  }
}

// Whoever leaves the roster leaves every sheet. Otherwise only the sheet that's recorded changes:
// those who had a place are each marked present or absent, and anyone else on it is a walk-in.
pub fn Change.keeps_the_sheets(self) -> Bool {
  claim result == every session: Int, id: Id { @keeps_line(session, id) }

  @keeps_lines_in(@before.value) and @keeps_lines_in(@after.value)
}

fn Change.keeps_lines_in(self, schedule: Schedule) -> Bool {
  claim result == every session: Int, id: Id {
    if schedule.places.get(id)?.session == session
        or (schedule.sheets.get(session) is some(sheet) and sheet.marks.has(id)) {
      @keeps_line(session, id)
    }
  }

  (every id, place in schedule.places { @keeps_line(place.session, id) })
    and every session, sheet in schedule.sheets {
      every id, _ in sheet.marks { @keeps_line(session, id) }
    }
}

// If I'm a walk-in on the recorded sheet, or was one, I've missed just the sessions that I had
// before.
pub proof fn a_walk_in_misses_nothing(change: Change, session: Int, me: Id) {
  require change.recorded == session, change.keeps_the_sheets(), change.roster.employees.has(me)
  require has_mark(change.before.value, session, me, :walked_in)
    or has_mark(change.after.value, session, me, :walked_in)
  claim every other: Int {
    has_mark(change.after.value, other, me, :absent)
      == has_mark(change.before.value, other, me, :absent)
  }
}

spec fn has_mark(schedule: Schedule, session: Int, id: Id, mark: Mark) -> Bool {
  schedule.sheets.get(session) is some(sheet) and sheet.marks.get(id) == mark
}

// Someone who's briefed keeps their session, unless a sheet that they're on is recorded, or the
// roster no longer lets it count for them.
pub fn Change.keeps_the_briefed(self) -> Bool {
  every id, place in @before.places {
    not @is_briefed(@before.value, id)
      or @after.places.get(id)?.session == place.session
      or @is_on_recorded_sheet(id)
      or not @could_count(id, place.session)
  }
}

// Whatever a plan, a switch or someone else's sheet does, I'm still briefed in the same session.
pub proof fn the_briefed_are_not_booked_again(change: Change, me: Id) {
  require change.keeps_the_record(), change.keeps_the_sheets(), change.keeps_the_briefed()
  require not change.is_on_recorded_sheet(me)
  claim if change.before.places.get(me) is some(place)
      and change.before.sheets.get(place.session) is some(sheet)
      and sheet.marks.get(me) is some(:present | :walked_in)
      and change.before.session_of(me) is some(session)
      and change.roster.employees.get(me) is some(employee)
      and employee.languages.has(session.language)
      and session.span.end <= employee.deadline {
    change.after.places.get(me)?.session == place.session
      and change.after.sheets.get(place.session) is some(saved)
      and saved.marks.get(me) == sheet.marks.get(me)
  }
}

// Whether a finished session suits someone's languages and deadline.
fn Change.could_count(self, id: Id, session_id: Int) -> Bool {
  @roster.employees.get(id) is some(employee)
    and @before.sessions.get(session_id) is some(session)
    and employee.languages.has(session.language)
    and session.span.end <= employee.deadline
}

pub fn Change.records_a_finished_session(self) -> Bool {
  @recorded is some(id) and @before.sessions.get(id) is some(session) and session.span.end <= @now
}

// A recording changes no place but a provisional one in an open session, unless its holder is on
// the sheet, and either didn't come to that very session or is now briefed in another.
pub fn Change.takes_only_the_places_it_should(self) -> Bool {
  every id, place in @before.places {
    @is_kept(id, place)
      or (@recorded == place.session
        and @mark(@after.value, place.session, id) is none | some(:absent))
      or (@is_on_recorded_sheet(id)
        and @is_briefed(@after.value, id)
        and @after.places.get(id)?.session != place.session)
  }
}

// If I had no place in the recorded session and am on neither its old sheet nor its new one, I
// still have a place. If I've confirmed it, or its session has closed, it's the same one.
pub proof fn a_recording_disturbs_nobody_else(change: Change, session: Int, me: Id) {
  require change.recorded == session, change.takes_only_the_places_it_should()
  require not (change.before.sheets.get(session) is some(sheet) and sheet.marks.has(me))
  require not (change.after.sheets.get(session) is some(sheet) and sheet.marks.has(me))
  claim if change.before.places.get(me) is some(place)
      and place.session != session
      and change.before.session_of(me) is some(held) {
    has_closed = held.span.start - change.now < 1m * change.roster.settings.notice_minutes
    change.after.places.has(me)
      and if place.is_confirmed or has_closed { change.after.places.get(me) == place }
  }
}

// Those on the recorded sheet are briefed, and no later than any session where they're marked
// present and that suits them.
pub fn Change.places_those_who_came(self) -> Bool {
  every session_id, sheet in @after.sheets {
    every id, mark in sheet.marks {
      not @is_on_recorded_sheet(id)
        or not @came_on_shift(id, session_id, mark)
        or not @could_count(id, session_id)
        or @is_briefed_by(id, session_id)
    }
  }
}

fn Change.came_on_shift(self, id: Id, session_id: Int, mark: Mark) -> Bool {
  mark is :present
    or (mark is :walked_in
      and @before.sessions.get(session_id) is some(session)
      and audit.was_on_shift(@roster.value, @past.value, id, session))
}

fn Change.is_briefed_by(self, id: Id, session_id: Int) -> Bool {
  @is_briefed(@after.value, id)
    and @before.sessions.get(session_id) is some(session)
    and @after.session_of(id) is some(held)
    and held.span.start <= session.span.start
}
