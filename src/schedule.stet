// A campaign's sessions, who has a place in each, and who came.
import json { Json }
import ./roster { Id, Language }
import ./span { Span }

pub data Session { site: Id, room: Id, presenter: Id, language: Language, span: Span }

// A place is provisional until it's confirmed. The service may move a provisional one.
pub data Place { session: Int, is_confirmed: Bool = false }

pub type Mark = unrecorded | present | absent
pub Mark is Json

// Those who had a place in a session when it ended.
pub data Sheet { marks: Map<Id, Mark> = Map() }

pub data Schedule {
  sessions: Map<Int, Session> = Map(),
  places: Map<Id, Place> = Map(),  // The key is an employee's id, so nobody has two places.
  next_session_id: Int = 1,
  sheets: Map<Int, Sheet> = Map(),  // By session. sheets.stet says who is left out of them.
}

pub fn Schedule.session_of(self, employee: Str) -> read Session? {
  @sessions.get((try @places.get(employee)).session)
}
