// Some of a campaign's sessions, to be found by site and time.
import ./roster { Id }
import ./schedule { Session }
import ./span { Span }

// Each site has its sessions' times and ids, in order of their starts and then their ids.
pub type Timetable { by_site: Map<Id, List<(Span, Int)>> = Map() }

pub fn Timetable.empty() -> Timetable { Timetable {} }

pub fn Timetable.add(edit self, id: Int, session: Session) {
  edit at_site = @by_site.get_or_insert(session.site, [])
  at_site.insert(position(at_site, id, session), (session.span, id))
}

// Does nothing if the session isn't in it.
pub fn Timetable.remove(edit self, id: Int, session: Session) {
  edit at_site = @by_site.get(session.site) else return
  index = position(at_site, id, session)
  if at_site.get(index) == (session.span, id) { _ = at_site.remove(index) }
}

fn position(at_site: [(Span, Int)], id: Int, session: Session) -> Int {
  at_site.partition_point(((span, other)) => (span.start, other) < (session.span.start, id))
}

pub fn Timetable.retain(edit self, is_kept: fn(Int) -> Bool) {
  for site in @by_site.keys() { @by_site[site].retain(((_, id)) => is_kept(id)) }
}

// The times and ids of the sessions that start at a site during a span.
pub fn Timetable.starting_in(self, site: Str, during: Span) -> [(Span, Int)] {
  sessions = @by_site.get(site) else return []
  first = sessions.partition_point(((span, _)) => span.start < during.start)
  sessions[first..sessions.partition_point(((span, _)) => span.start < during.end)]
}
