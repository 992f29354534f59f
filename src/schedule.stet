// A campaign's sessions, who has a place in each, and who came.
import json { Json }
import ./roster { Employee, Id, Language }
import ./span { Span }

pub data Session { site: Id, room: Id, presenter: Id, language: Language, span: Span }

// Whether a place in this session can cover someone once it's over, when shifts no longer matter.
pub fn Session.counts_for(self, employee: Employee) -> Bool {
  employee.languages.has(@language) and @span.end <= employee.deadline
}

// A place is provisional until it's confirmed. The service may move a provisional one.
pub data Place { session: Int, is_confirmed: Bool = false }

// A walk-in was present without having had a place, so they can't be unrecorded or absent.
pub type Mark = unrecorded | present | absent | walked_in
pub Mark is Json

// Those who had a place in a session when it ended, and its walk-ins. `times_recorded` tells the
// checks on a save which sheet it records, since sending the same marks again can still bring a
// place back.
pub data Sheet { marks: Map<Id, Mark> = Map(), times_recorded: Int = 0 }

pub data Schedule {
  sessions: Map<Int, Session> = Map(),
  places: Map<Id, Place> = Map(),  // The key is an employee's id, so nobody has two places.
  next_session_id: Int = 1,
  sheets: Map<Int, Sheet> = Map(),  // By session. sheets.stet says who is left out of them.
}

pub fn Schedule.session_of(self, employee: Str) -> read Session? {
  @sessions.get((try @places.get(employee)).session)
}
