// The sign-in sheets of the sessions that are over.
//
// Nothing is saved at the moment when a session ends. So a schedule's `sheets` leave out those who
// are unmarked and still in the session, and each change starts from the sheets in full.
import ./roster { Id }
import ./schedule { Place, Schedule, Sheet }

pub type Sheets = Map<Int, Sheet>

// A session that nobody was in may have no entry.
pub fn in_full(schedule: Schedule, now: Moment) -> Sheets {
  var sheets = copy schedule.sheets
  for id, place in schedule.places {
    if schedule.sessions.get(place.session) is some(session) and session.span.end <= now {
      _ = sheets.get_or_insert(place.session, Sheet {}).marks.get_or_insert(id, :unrecorded)
    }
  }

  sheets
}

// Leaves out what `in_full` can tell from these places.
pub fn to_save(take sheets: Sheets, places: Map<Id, Place>) -> Sheets {
  for session in sheets.keys() {
    sheets[session].marks.retain(
      (id, mark) => mark is not :unrecorded or places.get(id)?.session != session
    )
  }

  sheets.retain((_, sheet) => sheet != Sheet {})
  sheets
}

// The sessions with someone on the sheet and nothing recorded, earliest end first.
pub fn due(schedule: Schedule, now: Moment) -> List<Int> {
  sheets = in_full(schedule, now)
  sheets.keys()
    .filter(session => sheets[session].marks.any((_, mark) => mark is :unrecorded))
    .sorted_by(session => (schedule.sessions[session].span.end, session))
}
