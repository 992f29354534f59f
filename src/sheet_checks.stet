// The checks on how the sign-in sheets may change.
part of continuity

// None unless the person is on the session's sheet.
fn Change.mark(self, schedule: Schedule, session_id: Int, id: Str) -> Mark? {
  if schedule.sheets.get(session_id) is some(sheet) and sheet.marks.get(id) is some(mark) {
    return mark
  }

  is_still_in_it = schedule.places.get(id)?.session == session_id
    and schedule.sessions.get(session_id) is some(session)
    and session.span.end <= @now
  if is_still_in_it { Mark.unrecorded } else { none }
}

fn Change.keeps_line(self, session: Int, id: Str) -> Bool {
  (earlier, saved) = (@mark(@before.value, session, id), @mark(@after.value, session, id))
  if @roster.employees.has(id) { saved == earlier } else { saved is none }
}

// Nobody is added to a sheet, and nobody is taken off one unless they leave the roster.
pub fn Change.keeps_the_sheets(self) -> Bool {
  claim result == every session: Int, id: Id { @keeps_line(session, id) }

  @keeps_lines_in(@before.value) and @keeps_lines_in(@after.value)
}

fn Change.keeps_lines_in(self, schedule: Schedule) -> Bool {
  (every id, place in schedule.places { @keeps_line(place.session, id) })
    and every session, sheet in schedule.sheets {
      every id, _ in sheet.marks { @keeps_line(session, id) }
    }
}
