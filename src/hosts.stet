// Which rooms and presenters are free to hold a session.
import ./roster { Id, Language, Roster }
import ./schedule { Session }
import ./span { Span }

data Booking { site: Id, span: Span }

// A room's or a presenter's time.
type Diary { available: List<Span>, bookings: List<Booking> = [] }

fn Diary.is_free(self, site: Str, span: Span, travel: Duration) -> Bool {
  with_travel = Span { start: span.start - travel, end: span.end + travel }
  @available.any(window => window.contains(span))
    and not @bookings.any(
      booking => booking.span.overlaps(with_travel)
        and (booking.site != site or booking.span.overlaps(span))
    )
}

pub data FreeRoom { id: Id, seats: Int }

// Rooms and presenters are numbered by their positions in the roster.
pub type Hosts {
  roster: Frozen<Roster>,
  rooms: List<Diary>,
  presenters: List<Diary>,
  rooms_by_site: Map<Id, List<Int>>,       // The smallest come first.
  presenters_by_site: Map<Id, List<Int>>,  // Those with the fewest languages come first.
}

// Starts with nothing booked.
pub fn Hosts.of(roster: Frozen<Roster>) -> Hosts {
  (rooms, presenters) = (roster.rooms.values(), roster.presenters.values())
  by_size = List.filled_by(rooms.size, i => i).sorted_by(i => rooms[i].seats)
  var presenters_by_site = Map<Id, List<Int>>()
  for i in List.filled_by(presenters.size, i => i).sorted_by(i => presenters[i].languages.size) {
    for site in presenters[i].sites { presenters_by_site.get_or_insert(site, []).push(i) }
  }

  Hosts {
    roster,
    rooms: rooms.map(room => Diary { available: room.available }),
    presenters: presenters.map(presenter => Diary { available: presenter.available }),
    rooms_by_site: by_size.group_by(i => rooms[i].site),
    presenters_by_site,
  }
}

// The smallest free room that seats everyone, or else the largest that's free.
pub fn Hosts.room_for(self, site: Str, span: Span, people: Int) -> FreeRoom? {
  var best: FreeRoom? = none
  for i in try @rooms_by_site.get(site) {
    if not @rooms[i].is_free(site, span, 0s) { continue }
    seats = @roster.rooms.value_at(i).seats
    best = FreeRoom { id: @roster.rooms.key_at(i), seats }
    if seats >= people { break }
  }

  best
}

// Of those who are free, this picks the one with the fewest languages, to leave the others for
// sessions that only they can give.
pub fn Hosts.presenter_for(self, site: Str, language: Language, span: Span) -> Id? {
  found =
    (try @presenters_by_site.get(site)).first_where(i => @can_present(i, site, language, span))
  @roster.presenters.key_at(try found)
}

fn Hosts.can_present(self, presenter: Int, site: Str, language: Language, span: Span) -> Bool {
  @roster.presenters.value_at(presenter).languages.has(language)
    and @presenters[presenter].is_free(site, span, 1m * @roster.settings.travel_minutes)
}

pub fn Hosts.can_add(self, site: Str, language: Language, span: Span) -> Bool {
  @room_for(site, span, 1) is not none and @presenter_for(site, language, span) is not none
}

pub fn Hosts.can_hold(self, session: Session) -> Bool {
  room = @roster.rooms.position(session.room) else return false
  presenter = @roster.presenters.position(session.presenter) else return false
  @roster.rooms.value_at(room).site == session.site
    and @rooms[room].is_free(session.site, session.span, 0s)
    and @roster.presenters.value_at(presenter).sites.has(session.site)
    and @can_present(presenter, session.site, session.language, session.span)
}

// The room or the presenter of a session that's over may have left the roster.
pub fn Hosts.book(edit self, session: Session) {
  booking = Booking { site: session.site, span: session.span }
  if @roster.rooms.position(session.room) is some(i) { @rooms[i].bookings.push(booking) }
  if @roster.presenters.position(session.presenter) is some(i) {
    @presenters[i].bookings.push(booking)
  }
}

// Undoes `book`, for a session that isn't over.
pub fn Hosts.cancel(edit self, session: Session) {
  room = @roster.rooms.position(session.room) else panic("it has its room")
  presenter = @roster.presenters.position(session.presenter) else panic("it has its presenter")
  @rooms[room].bookings.retain(booking => booking.span != session.span)
  @presenters[presenter].bookings.retain(booking => booking.span != session.span)
}
