// A campaign's sessions, and who has a place in each.
import ./roster { Id, Language }
import ./span { Span }

pub data Session { site: Id, room: Id, presenter: Id, language: Language, span: Span }

// A place is provisional until it's confirmed. The service may move a provisional one.
pub data Place { session: Int, is_confirmed: Bool = false }

pub data Schedule {
  sessions: Map<Int, Session> = Map(),
  places: Map<Id, Place> = Map(),  // The key is an employee's id, so nobody has two places.
  next_session_id: Int = 1,
}

pub fn Schedule.session_of(self, employee: Str) -> read Session? {
  @sessions.get((try @places.get(employee)).session)
}
