// The sign-in sheets of the sessions that are over.
//
// Nothing is saved at the moment when a session ends. So a schedule's `sheets` leave out those who
// are unmarked and still in the session, and each change starts from the sheets in full.
import ./roster { Id, Roster }
import ./schedule { Mark, Place, Schedule, Sheet }

pub type Sheets = Map<Int, Sheet>

// A session that nobody was in may have no entry.
pub fn in_full(schedule: Schedule, now: Moment) -> Sheets {
  var sheets = copy schedule.sheets
  for id, place in schedule.places {
    if schedule.sessions.get(place.session) is some(session) and session.span.end <= now {
      _ = sheets.get_or_insert(place.session, Sheet {}).marks.get_or_insert(id, :unrecorded)
    }
  }

  sheets
}

// Leaves out what `in_full` can tell from these places.
pub fn to_save(take sheets: Sheets, places: Map<Id, Place>) -> Sheets {
  for session in sheets.keys() {
    sheets[session].marks.retain(
      (id, mark) => mark is not :unrecorded or places.get(id)?.session != session
    )
  }

  sheets.retain((_, sheet) => sheet != Sheet {})
  sheets
}

// The sessions with someone on the sheet and nothing recorded, earliest end first.
pub fn due(schedule: Schedule, now: Moment) -> List<Int> {
  sheets = in_full(schedule, now)
  sheets.keys()
    .filter(session => sheets[session].marks.any((_, mark) => mark is :unrecorded))
    .sorted_by(session => (schedule.sessions[session].span.end, session))
}

// For each person who has this mark anywhere, the sessions where they do, earliest first.
pub fn sessions_marked(schedule: Schedule, wanted: Mark) -> Map<Id, List<Int>> {
  var found = Map<Id, List<Int>>()
  for session in schedule.sheets.keys().sorted_by(id => schedule.sessions[id].span.start) {
    for id, mark in schedule.sheets[session].marks {
      if mark == wanted { found.get_or_insert(id, []).push(session) }
    }
  }

  found
}

// Marks everyone on a finished session's sheet, and has their places follow their marks.
pub fn record(
  edit schedule: Schedule,
  roster: Roster,
  session: Int,
  present: Set<Id>,
  now: Moment,
) {
  schedule.sheets = in_full(schedule, now)
  edit sheet = schedule.sheets.get_or_insert(session, Sheet {})
  people = sheet.marks.keys()
  for id in people {
    sheet.marks[id] = if present.has(id) { :present } else { :absent }
  }

  sheet.times_recorded += 1

  schedule.places.retain((id, place) => place.session != session or present.has(id))
  attended = sessions_marked(schedule, :present)
  for id in people {
    earliest = (attended.get(id) else continue).first_where(
      each => schedule.sessions[each].counts_for(roster.employees[id])
    ) else continue
    if schedule.places.get(id)?.session != earliest {
      schedule.places[id] = Place { session: earliest }
    }
  }
}
