// Which rooms and presenters are free to hold a session.
import ./diary { Diary }
import ./roster { Id, Language, Roster }
import ./schedule { Session }
import ./span { Span }

pub data FreeRoom { id: Id, seats: Int }

// Rooms and presenters are numbered by their positions in the roster.
pub type Hosts {
  pub readonly roster: Frozen<Roster>,
  pub readonly spoken: Set<Language>,
  rooms: List<Diary>,
  presenters: List<Diary>,
  rooms_by_site: Map<Id, List<Int>>,       // The smallest come first.
  presenters_by_site: Map<Id, List<Int>>,  // Those with the fewest languages come first.
  visitors: Map<Id, List<Int>> = Map(),    // Of those, the ones who have been booked at the site
}

// Starts with nothing booked.
pub fn Hosts.of(roster: Frozen<Roster>) -> Hosts {
  (rooms, presenters) = (roster.rooms.values(), roster.presenters.values())
  by_size = List.filled_by(rooms.size, i => i).sorted_by(i => rooms[i].seats)
  var presenters_by_site = Map<Id, List<Int>>(), spoken = Set<Language>()
  for i in List.filled_by(presenters.size, i => i).sorted_by(i => presenters[i].languages.size) {
    for site in presenters[i].sites { presenters_by_site.get_or_insert(site, []).push(i) }
    spoken.extend(presenters[i].languages)
  }

  travel = 1m * roster.settings.travel_minutes
  Hosts {
    roster,
    spoken,
    rooms: rooms.map(room => Diary.of(room.available, 0s)),
    presenters: presenters.map(presenter => Diary.of(presenter.available, travel)),
    rooms_by_site: by_size.group_by(i => rooms[i].site),
    presenters_by_site,
  }
}

// The smallest free room that seats everyone, or else the largest that's free.
pub fn Hosts.room_for(self, site: Str, span: Span, people: Int) -> FreeRoom? {
  var best: FreeRoom? = none
  for i in try @rooms_by_site.get(site) {
    if not @rooms[i].is_free(site, span) { continue }
    seats = @roster.rooms.value_at(i).seats
    best = FreeRoom { id: @roster.rooms.key_at(i), seats }
    if seats >= people { break }
  }

  best
}

// Of those who are free, this picks the one with the fewest languages, to leave the others for
// sessions that only they can give.
pub fn Hosts.presenter_for(self, site: Str, language: Language, span: Span) -> Id? {
  found =
    (try @presenters_by_site.get(site)).first_where(i => @can_present(i, site, language, span))
  @roster.presenters.key_at(try found)
}

fn Hosts.can_present(self, presenter: Int, site: Str, language: Language, span: Span) -> Bool {
  @speaks(presenter, language) and @presenters[presenter].is_free(site, span)
}

fn Hosts.can_go(self, presenter: Int, site: Str) -> Bool {
  (@presenters_by_site.get(site) else return false).has(presenter)
}

fn Hosts.speaks(self, presenter: Int, language: Language) -> Bool {
  @roster.presenters.value_at(presenter).languages.has(language)
}

pub fn Hosts.can_add(self, site: Str, language: Language, span: Span) -> Bool {
  @room_for(site, span, 1) is not none and @presenter_for(site, language, span) is not none
}

pub fn Hosts.can_hold(self, session: Session) -> Bool {
  room = @roster.rooms.position(session.room) else return false
  presenter = @roster.presenters.position(session.presenter) else return false
  @roster.rooms.value_at(room).site == session.site
    and @rooms[room].is_free(session.site, session.span)
    and @can_go(presenter, session.site)
    and @can_present(presenter, session.site, session.language, session.span)
}

// Those of someone's languages that any presenter speaks.
pub fn Hosts.spoken_of(self, languages: [Language]) -> List<Language> {
  languages.filter(language => @spoken.has(language))
}

// The presenters who speak a language, and can go to a site.
pub fn Hosts.crew(self, site: Str, language: Language) -> List<Int> {
  (@presenters_by_site.get(site) else return []).filter(i => @speaks(i, language))
}

// Like the two below, this returns the first run of `starts` for which one of them is free.
pub fn Hosts.first_room(self, site: Str, starts: Span, seats: Int = 1) -> Span? {
  rooms = try @rooms_by_site.get(site)
  too_small = rooms.partition_point(i => @roster.rooms.value_at(i).seats < seats)
  @first_free(@rooms, rooms[too_small..], site, starts)
}

// With no site, the presenter has to be free to go anywhere.
pub fn Hosts.first_presenter(self, crew: [Int], site: Str?, starts: Span) -> Span? {
  @first_free(@presenters, crew, site, starts)
}

// Only a presenter who's booked at a site can be free for it without being free to go anywhere.
pub fn Hosts.first_visitor(self, site: Str, language: Language, starts: Span) -> Span? {
  @first_presenter((try @visitors.get(site)).filter(i => @speaks(i, language)), site, starts)
}

fn Hosts.first_free(self, diaries: [Diary], among: [Int], site: Str?, starts: Span) -> Span? {
  var first: Span? = none, earlier = starts
  for i in among {
    run = diaries[i].first_free(site, @roster.settings, earlier) else continue
    first = run.intersection(starts)
    earlier = Span.between(starts.start, run.start) else break
  }

  first
}

// The room or the presenter of a session that's over may have left the roster, or its site.
pub fn Hosts.book(edit self, session: Session) {
  Session { site, room, presenter, span, .. } = session
  if @roster.rooms.position(room) is some(i) { @rooms[i].book(site, span) }
  if @roster.presenters.position(presenter) is some(i) {
    @presenters[i].book(site, span)
    if @can_go(i, site) { @visitors.get_or_insert(site, []).push_unique(i) }
  }
}

// Undoes `book`, for a session that isn't over.
pub fn Hosts.cancel(edit self, session: Session) {
  room = @roster.rooms.position(session.room) else panic("it has its room")
  presenter = @roster.presenters.position(session.presenter) else panic("it has its presenter")
  @rooms[room].cancel(session.site, session.span)
  @presenters[presenter].cancel(session.site, session.span)
}
