// The parts of replies that several routes share.
import ./schedule { Session }

pub data SessionView {
  id: Int,
  site: Text,
  room: Text,
  presenter: Text,
  language: Text,
  start: Moment,
  end: Moment,
}

pub fn SessionView.of(id: Int, session: Session) -> SessionView {
  Session { site, room, presenter, language, span } = session
  SessionView { id, site, room, presenter, language, start: span.start, end: span.end }
}
