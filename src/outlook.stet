// The ways in that people who lack a place have, as a board stands or after a change to its places.
import ./board { Board, Option, Seat, Window }
import ./free_times { FreeTimes }
import ./leads { Leads }
import ./making_room { Move }
import ./schedule { Session }
import ./span { Span }

// A session that could be added for someone. `language` is a position in `Hosts.spoken`.
pub data Chance { department: Int, language: Int, span: Span }

// Somewhere that a person could go.
pub type Spot = existing(Option) | new(Chance)

pub fn Spot.department(self) -> Int {
  match self {
    :existing(option) =>
      option.department else panic("an open session takes them from a department")
    :new(chance) => chance.department
  }
}

// A spot, and whose provisional place has to move where, if it isn't free as it stands.
pub data WayIn { spot: Spot, move: Move<Spot>? = none }

// A person gives up any place that they have, and gets this one.
pub data PlaceChange { person: Int, seat: Seat? }

// What it takes to undo a change that's being tried.
data Trial { undo: List<PlaceChange> = [], reserved_in: Int? = none, bookings: Int = 0 }

pub type Outlook {
  pub readonly board: Board,
  free: FreeTimes,
  leads: Leads? = none,  // For the board as it is now
  trials: List<Trial> = [],
}

pub fn Outlook.of(board: Board) -> Outlook { Outlook { board, free: FreeTimes.of(board.hosts()) } }

pub fn Outlook.span_of(self, spot: Spot) -> Span {
  match spot {
    :existing(option) => @board.sittings[option.session].session.span
    :new(chance) => chance.span
  }
}

// This contains every chance that a place in the session could take or give back.
pub fn Outlook.near(self, session: Int) -> Span {
  free_times.near(@board.roster.settings, @board.sittings[session].session.span)
}

// Tries a change, until `undo`. Whoever is first in an open session takes its room and presenter,
// which a plan would otherwise free, and whoever is last to leave gives them back.
pub fn Outlook.make(edit self, changes: [PlaceChange]) {
  var was_empty = Map<Int, Bool>(), trial = Trial {}
  for PlaceChange { person, seat } in changes {
    for place in [@board.seats[person], seat] {
      id = (place else continue).option.session
      _ = was_empty.get_or_insert(id, @board.sittings[id].is_empty())
    }

    trial.undo.push(PlaceChange { person, seat: @board.unseat(person) })
    if seat is some(given) { @board.seat(person, given) }
  }

  for id, is_booked in was_empty {
    sitting = @board.sittings[id]
    if sitting.is_empty() == is_booked or not @board.is_open(id) { continue }
    @free.try_out(sitting.session, is_booked)
    trial.bookings += 1
  }

  @trials.push(trial)
  @leads = none
}

// Tries taking a seat in an open session for nobody in particular, until `undo`.
pub fn Outlook.reserve_seat(edit self, session: Int) {
  was_empty = @board.sittings[session].is_empty()
  if was_empty {
    @free.try_out(@board.sittings[session].session, is_booked: true)
  }

  @board.reserve(session)
  @trials.push(Trial { reserved_in: session, bookings: Int(was_empty) })
  @leads = none
}

// Undoes the latest change.
pub fn Outlook.undo(edit self) {
  trial = @trials.pop() else panic("there's a change to undo")
  for _ in 0..trial.bookings { @free.undo_trial() }
  if trial.reserved_in is some(session) { @board.release(session) }
  for _, PlaceChange { person, seat } in reverse trial.undo {
    _ = @board.unseat(person)
    if seat is some(given) { @board.seat(person, given) }
  }

  @leads = none
}

// Whether there may be a seat or a room to be had at the same time as a session.
pub fn Outlook.has_space_during(self, id: Int) -> Bool {
  Session { site, span, .. } = @board.sittings[id].session
  starts = Span { ..span, start: span.start - 1m * @board.roster.settings.session_minutes }
  @board.has_vacancy(site, span) or @free.hosts.first_room(site, starts) is not none
}

// A person's earliest chance.
pub fn Outlook.find_chance(edit self, person: Int, during: Span? = none) -> Chance? {
  first_chance(@board, edit @free, person, during)
}

fn first_chance(board: Board, edit free: FreeTimes, person: Int, during: Span? = none) -> Chance? {
  spoken = free.hosts.spoken_of(board.employee(person).languages)
  for Window { site, department, span } in board.windows(person) {
    parts = board.spare[department].spare_times(span.intersection(during else span) else continue)
    (slot, index) = free.first_slot(site, spoken, parts) else continue
    language = free.hosts.spoken.position(spoken[index]) else panic("it's spoken")
    return Chance { department, language, span: slot }
  }

  none
}

fn find_spot(board: Board, edit free: FreeTimes, person: Int, except: Option? = none) -> Spot? {
  if board.first_free(person, except) is some(option) { return :existing(option) }
  :new(try first_chance(board, edit free, person))
}

pub fn Outlook.find_way_in(edit self, person: Int) -> WayIn? {
  WayIn { spot: find_spot(@board, edit @free, person) else return @find_way_by_move(person) }
}

// The earliest open session that would take a person once one provisional place had moved.
pub fn Outlook.find_way_by_move(edit self, person: Int, starts: Span? = none) -> WayIn? {
  var leads = @leads.take() else Leads.start(@board)
  way = @follow(edit leads, person, starts)
  @leads = leads
  way
}

fn Outlook.follow(edit self, edit leads: Leads, person: Int, starts: Span?) -> WayIn? {
  for window in @board.windows(person) {
    wanted = window.span.intersection(starts else window.span) else continue
    for option in leads.options(@board, person, window) {
      if not wanted.has(@span_of(:existing(option)).start) { continue }
      movers = leads.movers(edit @board, option, (board, other, held) => {
        find_spot(board, edit @free, other, except: held) is not none
      })

      was_empty = @board.sittings[option.session].is_empty()
      move = leads.first_move(edit @board, person, option, movers, (board, other) => {
        beside(board, edit @free, option, was_empty, free => find_spot(board, edit free, other))
      })

      if move is not none { return WayIn { spot: :existing(option), move } }
    }
  }

  none
}

// Whether one particular person's move would let another in.
pub fn Outlook.could_give_way(edit self, other: Int, person: Int) -> Bool {
  held = @span_of(:existing((@board.seats[other] else return false).option))
  for window in @board.windows(person).filter(window => window.span.overlaps(held)) {
    starts = [Span.between(window.span.start, held.end) else continue]
    for option in @board.options_in(@board.timetable, person, window, starts) {
      if not @span_of(:existing(option)).overlaps(held) { continue }
      if not @board.in_the_way(option).has(other) { continue }
      to = @if_displaced(other, person, option, (board, free) => find_spot(board, edit free, other))
      if to is not none { return true }
    }
  }

  false
}

// `making_room.if_displaced`, for a mover who may go to a new session.
fn Outlook.if_displaced(
  edit self,
  other: Int,
  person: Int,
  option: Option,
  find: fn(Board, edit FreeTimes) -> Spot?,
) -> Spot? {
  was_empty = @board.sittings[option.session].is_empty()
  making_room.if_displaced(edit @board, other, person, option, board => {
    beside(board, edit @free, option, was_empty, free => find(board, edit free))
  })
}

// A mover's new session has to fit beside the one that they make room in, so that one is booked for
// the search if it was empty. It has to fit beside the one that they leave too, which stays booked.
fn beside(
  board: Board,
  edit free: FreeTimes,
  joined: Option,
  was_empty: Bool,
  find: fn(edit FreeTimes) -> Spot?,
) -> Spot? {
  if was_empty {
    free.try_out(board.sittings[joined.session].session, is_booked: true)
  }

  found = find(edit free)
  if was_empty { free.undo_trial() }
  found
}

// Gives a person their way in for good, and returns any session that it adds.
pub fn Outlook.take_way(edit self, person: Int, way: WayIn) -> Session? {
  Move { person: other, to } = way.move else return @settle(person, way.spot)
  _ = @board.unseat(other)
  _ = @settle(person, way.spot)
  @settle(other, to)
}

fn Outlook.settle(edit self, person: Int, spot: Spot) -> Session? {
  option = match spot {
    :existing(existing) => existing
    :new(chance) => Option {
      session: @board.add_session(@session_for(chance)),
      department: chance.department,
    }
  }

  session = copy @board.sittings[option.session].session
  if @board.sittings[option.session].is_empty() { @free.book(session) }
  @board.seat(person, Seat { option })
  if spot is :new(_) { session } else { none }
}

fn Outlook.session_for(self, chance: Chance) -> Session {
  (hosts, span) = (@free.hosts, chance.span)
  site = @board.roster.departments.value_at(chance.department).site
  language = hosts.spoken.key_at(chance.language)
  room = hosts.room_for(site, span, 1) else panic("a chance has a room")
  presenter = hosts.presenter_for(site, language, span) else panic("it has a presenter too")
  Session { site, room: room.id, presenter, language, span }
}

// Whether a way that was found for a person is still there.
pub fn Outlook.is_still_there(edit self, person: Int, way: WayIn) -> Bool {
  Move { person: other, to } = way.move else return is_free(@board, @free, way.spot)
  :existing(option) = way.spot else panic("only an open session has anyone in the way")
  @board.seats[other]?.is_confirmed == false
    and @if_displaced(other, person, option, (board, free) => {
      if is_free(board, free, to) { to } else { none }
    }) is not none
}

fn is_free(board: Board, free: FreeTimes, spot: Spot) -> Bool {
  match spot {
    :existing(option) => board.obstacle(option) is none
    :new(Chance { department, language, span }) => {
      site = board.roster.departments.value_at(department).site
      board.spare[department].during(span).people() > 0
        and free.hosts.can_add(site, free.hosts.spoken.key_at(language), span)
    }
  }
}

// Whether a spot that was found for someone else would do for this person too.
pub fn Outlook.suits(self, person: Int, spot: Spot) -> Bool {
  match spot {
    :existing(option) => @board.option(person, option.session) == option
    :new(Chance { department, language, span }) => {
      (employee, id) = (@board.employee(person), @board.roster.departments.key_at(department))
      employee.languages.has(@free.hosts.spoken.key_at(language))
        and span.end <= employee.deadline
        and employee.shifts.any(shift => shift.span().contains(span) and shift.department == id)
    }
  }
}
