// The sign-in sheets of the sessions that are over.
//
// Nothing is saved at the moment when a session ends. So a schedule's `sheets` leave out those who
// are unmarked and still in the session, and each change starts from the sheets in full.
import ./past_shifts { PastShifts }
import ./roster { Id, Roster }
import ./schedule { Mark, Place, Schedule, Sheet }

pub type Sheets = Map<Int, Sheet>

// A session that nobody was in may have no entry.
pub fn in_full(schedule: Schedule, now: Moment) -> Sheets {
  var sheets = copy schedule.sheets
  for id, place in schedule.places {
    if schedule.sessions.get(place.session) is some(session) and session.span.end <= now {
      _ = sheets.get_or_insert(place.session, Sheet {}).marks.get_or_insert(id, :unrecorded)
    }
  }

  sheets
}

// Leaves out what `in_full` can tell from these places.
pub fn to_save(take sheets: Sheets, places: Map<Id, Place>) -> Sheets {
  for session in sheets.keys() {
    sheets[session].marks.retain(
      (id, mark) => mark is not :unrecorded or places.get(id)?.session != session
    )
  }

  sheets.retain((_, sheet) => sheet != Sheet {})
  sheets
}

// The sessions with someone on the sheet and nothing recorded, earliest end first.
pub fn due(schedule: Schedule, now: Moment) -> List<Int> {
  sheets = in_full(schedule, now)
  sheets.keys()
    .filter(session => sheets[session].marks.any((_, mark) => mark is :unrecorded))
    .sorted_by(session => (schedule.sessions[session].span.end, session))
}

// For each person who has one of these marks anywhere, the sessions where they do, earliest first.
pub fn sessions_marked(schedule: Schedule, wanted: [Mark]) -> Map<Id, List<Int>> {
  var found = Map<Id, List<Int>>()
  for session in schedule.sheets.keys().sorted_by(id => (schedule.sessions[id].span.start, id)) {
    for id, mark in schedule.sheets[session].marks {
      if wanted.has(mark) { found.get_or_insert(id, []).push(session) }
    }
  }

  found
}

// Marks everyone on a finished session's sheet, and has their places follow their marks. Those who
// came without having had a place are its walk-ins, and replace any that it had.
pub fn record(
  edit schedule: Schedule,
  roster: Roster,
  past: PastShifts,
  session: Int,
  came: Set<Id>,
  now: Moment,
) {
  schedule.sheets = in_full(schedule, now)
  edit sheet = schedule.sheets.get_or_insert(session, Sheet {})
  people = Set.of(sheet.marks.keys()).union(came)
  sheet.marks.retain((_, mark) => mark is not :walked_in)
  for id in sheet.marks.keys() {
    sheet.marks[id] = if came.has(id) { :present } else { :absent }
  }

  for id in came { _ = sheet.marks.get_or_insert(id, :walked_in) }
  sheet.times_recorded += 1

  schedule.places.retain((id, place) => place.session != session or came.has(id))
  attended = sessions_marked(schedule, [:present, :walked_in])
  for id in people {
    earliest = (attended.get(id) else continue).first_where(
      each => can_cover(schedule, roster, past, each, id)
    ) else continue
    if schedule.places.get(id)?.session != earliest {
      schedule.places[id] = Place { session: earliest }
    }
  }
}

// Whether a session that someone came to counts for them. If they had a place in it, their shift
// was checked at the time.
fn can_cover(schedule: Schedule, roster: Roster, past: PastShifts, session: Int, id: Id) -> Bool {
  held = schedule.sessions[session]
  held.counts_for(roster.employees[id])
    and (schedule.sheets[session].marks[id] is :present
      or past_shifts.was_at_work(past, roster, id, held))
}
