// Gives out places in sessions that exist. To make room, it may move one provisional place to
// another session, but it never takes a place away.
import ./board { Board, Move, Obstacle, Option, Seat }
import ./roster
import ./span { Span }
import ./timetable { Timetable }
import ./unplanned { Unplanned }

// All that may happen to a place without its holder's choice. Either it's the same, or it's now a
// provisional one in an open session, and any that they had before was too.
spec fn is_kept(board: Board, before: Seat?, after: Seat?) -> Bool {
  after == before or (is_movable(board, after) and (before is none or is_movable(board, before)))
}

pub spec fn is_movable(board: Board, place: Seat?) -> Bool {
  place is some(seat) and not seat.is_confirmed and board.has_open(seat.option.session)
}

spec fn all_are_kept(before: Board, after: Board) -> Bool {
  after.has_sessions_of(before)
    and after.seats.size == before.seats.size
    and every person in 0..before.seats.size {
      is_kept(before, before.seats[person], after.seats[person])
    }
}

spec fn others_are_kept(before: Board, after: Board, person: Int) -> Bool {
  after.has_sessions_of(before)
    and after.seats.size == before.seats.size
    and every other in 0..before.seats.size {
      other == person or is_kept(before, before.seats[other], after.seats[other])
    }
}

spec fn is_unchanged(before: Board, after: Board) -> Bool {
  after.has_sessions_of(before) and after.seats == before.seats
}

// Gives a provisional place to everyone who can have one, starting with those who have the fewest
// options. Every change ends with this, so a seat that's left free is of no use to anyone waiting.
pub fn fill(edit board: Board) {
  claim all_are_kept(old board, board)

  loop {
    hopeful = could_be_seated(edit board)
    if hopeful.is_empty() { return }
    var search = Search.start(board)
    for person in in_order_of_need(board, hopeful) { search.take_any(edit board, person) }
  }
}

// Those without a place for whom there's a seat, though perhaps not for all of them at once.
fn could_be_seated(edit board: Board) -> List<Int> {
  claim is_unchanged(old board, board)

  var search = Search.start(board), people = List<Int>()
  for person in board.waiting() {
    if search.can_seat(edit board, person) { people.push(person) }
  }

  people
}

fn in_order_of_need(board: Board, people: [Int]) -> List<Int> {
  people
    .map(person => (board.options(person).size, board.employee(person).deadline, person))
    .sorted()
    .map(entry => entry.2)
}

pub type Refusal = no_such_session | unsuitable | closed | blocked(Obstacle)

// Gives a person a confirmed place in a session, which may be the one that they're already in. If
// it's refused, no place has changed.
pub fn choose(edit board: Board, person: Int, session: Int) {
  claim if fails { is_unchanged(old board, board) }
  claim if succeeds {
    board.seats[person] is some(seat) and seat.option.session == session and seat.is_confirmed
  }

  claim if succeeds {
    (old board).has_open(session) or (old board.seats)[person]?.option.session == session
  }

  claim if (old board).has_briefed(person) and succeeds {
    (old board.seats)[person]?.option.session == session
  }

  claim others_are_kept(old board, board, person)

  if board.seats[person]?.option is some(held) and held.session == session {
    _ = board.unseat(person)
    return board.seat(person, Seat { option: held, is_confirmed: true })
  }

  if not board.sittings.has(session) { fail Refusal.no_such_session }
  if board.is_briefed(person) { fail Refusal.blocked(:already_briefed) }
  option = board.option(person, session) else fail Refusal.unsuitable
  if not board.is_open(session) { fail Refusal.closed }

  // Their own seat is given up first, so that someone who's in the way can have it.
  var unplanned = Unplanned.of(board, person), search = Search.start(board)
  previous = board.unseat(person)
  chosen = Seat { option, is_confirmed: true }
  match search.find_way(edit board, edit unplanned, person, option) {
    :free => board.seat(person, chosen)
    :after(move) => make_room(edit board, person, chosen, move)
    :blocked(obstacle) => {
      if previous is some(seat) { board.seat(person, seat) }
      fail Refusal.blocked(obstacle)
    }
  }

  fill(edit board)
}

// Each of a person's options, with the obstacle that `choose` would refuse it for.
pub fn choices(take board: Board, person: Int) -> List<(Option, Obstacle?)> {
  if board.is_briefed(person) {
    return board.options(person).map(option => (option, some(Obstacle.already_briefed)))
  }

  var unplanned = Unplanned.of(board, person), search = Search.start(board)
  _ = board.unseat(person)
  board.options(person).map(option => {
    way = search.find_way(edit board, edit unplanned, person, option)
    (option, if way is :blocked(obstacle) { obstacle } else { none })
  })
}

// What a round knows, which keeps it from trying the same sessions and moves for each person. A
// move can make this stale, so `fill` only stops when a new search finds nobody to seat.
type Search {
  worth_trying: Timetable,  // All but the full sessions that nobody was found able to leave
  hopeless: Set<Option> = Set(),
  has_other_option: Map<Int, Bool> = Map(),
}

fn Search.start(board: Board) -> Search { Search { worth_trying: board.timetable } }

fn Search.can_seat(edit self, edit board: Board, person: Int) -> Bool {
  claim is_unchanged(old board, board)

  if board.first_free(person) is not none { return true }
  options = board.options_in(@worth_trying, person)
  for option in options {
    if @find_move(edit board, person, option, _ => true) is not none { return true }
  }

  false
}

// Seats a person in the first of their options that's free, or else where room can be made.
fn Search.take_any(edit self, edit board: Board, person: Int) {
  claim all_are_kept(old board, board)

  if board.first_free(person) is some(option) { return board.seat(person, Seat { option }) }
  options = board.options_in(@worth_trying, person)
  for option in options {
    invariant is_unchanged(old board, board)

    move = @find_move(edit board, person, option, _ => true) else continue
    return make_room(edit board, person, Seat { option }, move)
  }
}

type Way = free | after(Move) | blocked(Obstacle)

// How someone who has given up their seat could switch to an option.
fn Search.find_way(
  edit self,
  edit board: Board,
  edit unplanned: Unplanned,
  person: Int,
  option: Option,
) -> Way {
  claim is_unchanged(old board, board)
  claim if result is :after(move) { may_be_made(board, move) }

  var obstacle = board.obstacle(option)
    else return if unplanned.allow(option) { :free } else { :blocked(:someones_only_option) }
  found = @find_move(edit board, person, option, move => {
    obstacle = :someones_only_option  // This move would do, so nothing else is in the way.
    unplanned.allow_with(option, move)
  })

  if found is some(move) { :after(move) } else { :blocked(obstacle) }
}

// Seats a person by moving someone who's in the way.
fn make_room(edit board: Board, person: Int, seat: Seat, move: Move) {
  proved require may_be_made(board, move)
  require board.seats[person] is none
  claim others_are_kept(old board, board, person)
  claim board.seats[person] == seat

  _ = board.unseat(move.person)
  board.seat(person, seat)
  board.seat(move.person, Seat { option: move.to })
}

spec fn may_be_made(board: Board, move: Move) -> Bool {
  may_be_moved(board, move.person) and board.has_open(move.to.session)
}

// The first move that would make room and is accepted. This tries moves on the board, and undoes
// each of them.
fn Search.find_move(
  edit self,
  edit board: Board,
  person: Int,
  option: Option,
  accepts: fn(Move) -> Bool,
) -> Move? {
  require board.seats[person] is none
  claim is_unchanged(old board, board)
  claim if result is some(move) { may_be_made(board, move) }

  if @hopeless.has(option) { return none }
  var could_anyone_leave = false
  for other in in_the_way(board, option) {
    invariant is_unchanged(old board, board)

    could_leave =
      @has_other_option.get_or_insert_by(other, () => has_other_option(edit board, other))
    if not could_leave { continue }
    could_anyone_leave = true

    var found: Option? = none
    vacated = board.unseat(other) else panic("whoever is in the way has a seat")
    if board.obstacle(option) is none {
      board.seat(person, Seat { option })
      found = board.first_free_where(other, to => accepts(Move { person: other, to }))
      _ = board.unseat(person)
    }

    board.seat(other, vacated)
    if found is some(to) { return Move { person: other, to } }
  }

  sitting = board.sittings[option.session]
  if sitting.is_full() and not could_anyone_leave {
    @worth_trying.remove(option.session, sitting.session)
  } else {
    @hopeless.add(option)
  }

  none
}

pub spec fn may_be_moved(board: Board, person: Int) -> Bool {
  0 <= person < board.seats.size and is_movable(board, board.seats[person])
}

// Those who may be moved, and who hold a seat in the option's session if that's full, or else are
// away from its department at the same time.
pub fn in_the_way(board: Board, option: Option) -> List<Int> {
  claim every person in result { may_be_moved(board, person) }

  sitting = board.sittings[option.session]
  if sitting.is_full() {
    return sitting.people.filter(person => {
      board.seats[person] is some(seat)
        and not seat.is_confirmed
        and board.is_open(seat.option.session)
    })
  }

  span = sitting.session.span
  nearby = Span { start: span.start - 1m * roster.max_session_minutes, end: span.end }
  var people = List<Int>()
  for (other_span, session) in board.timetable.starting_in(sitting.session.site, nearby) {
    if not other_span.overlaps(span) or not board.is_open(session) { continue }
    provisional = Seat { option: Option { session, department: option.department } }
    people.extend(
      board.sittings[session].people.filter(person => board.seats[person] == provisional)
    )
  }

  people
}

// This only edits the board for a moment.
fn has_other_option(edit board: Board, person: Int) -> Bool {
  claim is_unchanged(old board, board)

  seat = board.unseat(person) else panic("whoever is in the way has a seat")
  found = board.first_free(person, except: seat.option) is not none
  board.seat(person, seat)
  found
}
