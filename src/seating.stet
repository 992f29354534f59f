// Gives out places in sessions that exist. To make room, it may move one provisional place to
// another session, but it never takes a place away.
import json { Json }
import ./board { Board, Obstacle, Option, Seat }
import ./leads { Leads }
import ./making_room { Move }
import ./unplanned { Unplanned }

// All that may happen to a place without its holder's choice. Either it's the same, or it's now a
// provisional one in an open session, and any that they had before was too.
spec fn is_kept(board: Board, before: Seat?, after: Seat?) -> Bool {
  after == before or (board.is_movable(after) and (before is none or board.is_movable(before)))
}

spec fn all_are_kept(before: Board, after: Board) -> Bool {
  after.has_sessions_of(before)
    and after.seats.size == before.seats.size
    and every person in 0..before.seats.size {
      is_kept(before, before.seats[person], after.seats[person])
    }
}

spec fn others_are_kept(before: Board, after: Board, person: Int) -> Bool {
  after.has_sessions_of(before)
    and after.seats.size == before.seats.size
    and every other in 0..before.seats.size {
      other == person or is_kept(before, before.seats[other], after.seats[other])
    }
}

// Gives a provisional place to everyone who can have one, starting with those who have the fewest
// options. Every change ends with this, so a seat that's left free is of no use to anyone waiting.
pub fn fill(edit board: Board) {
  claim all_are_kept(old board, board)

  // A move can make leads stale, so this only stops when new ones find nobody to seat.
  loop {
    hopeful = could_be_seated(edit board)
    if hopeful.is_empty() { return }
    var leads = Leads.start(board)
    for person in in_order_of_need(board, hopeful) { take_any(edit board, edit leads, person) }
  }
}

// Those without a place for whom there's a seat, though perhaps not for all of them at once.
fn could_be_seated(edit board: Board) -> List<Int> {
  claim board.is_same_as(old board)

  var leads = Leads.start(board), people = List<Int>()
  for person in board.waiting() {
    if can_seat(edit board, edit leads, person) { people.push(person) }
  }

  people
}

pub fn in_order_of_need(board: Board, people: [Int]) -> List<Int> {
  people
    .map(person => (board.options(person).size, board.employee(person).deadline, person))
    .sorted()
    .map(entry => entry.2)
}

// Why a switch is refused.
pub type Refusal =
  | no_such_session
  | already_briefed
  | unsuitable
  | closed
  | minimum_staffing
  | too_many_away
  | session_full
  | someones_only_option

pub Refusal is Json

table refusal_for(obstacle: Obstacle) -> Refusal {
  :minimum_staffing => :minimum_staffing
  :too_many_away    => :too_many_away
  :session_full     => :session_full
}

// Gives a person a confirmed place in a session, which may be the one that they're already in. If
// it's refused, no place has changed.
pub fn choose(edit board: Board, person: Int, session: Int) {
  claim if fails { board.is_same_as(old board) }
  claim if succeeds {
    board.seats[person] is some(seat) and seat.option.session == session and seat.is_confirmed
  }

  claim if succeeds {
    (old board).has_open(session) or (old board.seats)[person]?.option.session == session
  }

  claim if (old board).has_briefed(person) and succeeds {
    (old board.seats)[person]?.option.session == session
  }

  claim others_are_kept(old board, board, person)

  if board.seats[person]?.option is some(held) and held.session == session {
    _ = board.unseat(person)
    return board.seat(person, Seat { option: held, is_confirmed: true })
  }

  if not board.sittings.has(session) { fail Refusal.no_such_session }
  if board.is_briefed(person) { fail Refusal.already_briefed }
  option = board.option(person, session) else fail Refusal.unsuitable
  if not board.is_open(session) { fail Refusal.closed }

  // Their own seat is given up first, so that someone who's in the way can have it.
  var unplanned = Unplanned.of(board, person), leads = Leads.start(board)
  previous = board.unseat(person)
  chosen = Seat { option, is_confirmed: true }
  match judge_switch(edit board, edit leads, edit unplanned, person, option) {
    :free => board.seat(person, chosen)
    :after(move) => make_room(edit board, person, chosen, move)
    :refused(refusal) => {
      if previous is some(seat) { board.seat(person, seat) }
      fail refusal
    }
  }

  fill(edit board)
}

// Each of a person's options, with any refusal that `choose` would give.
pub fn choices(take board: Board, person: Int) -> List<(Option, Refusal?)> {
  if board.is_briefed(person) {
    return board.options(person).map(option => (option, some(Refusal.already_briefed)))
  }

  var unplanned = Unplanned.of(board, person), leads = Leads.start(board)
  held = board.unseat(person)?.option
  board.options(person).map(option => {
    if held == option { return (option, none) }  // Confirming always works.
    verdict = judge_switch(edit board, edit leads, edit unplanned, person, option)
    (option, if verdict is :refused(refusal) { refusal } else { none })
  })
}

fn can_seat(edit board: Board, edit leads: Leads, person: Int) -> Bool {
  claim board.is_same_as(old board)

  if board.first_free(person) is not none { return true }
  find_room(edit board, edit leads, person) is not none
}

// Seats a person in the first of their options that's free, or else where room can be made.
fn take_any(edit board: Board, edit leads: Leads, person: Int) {
  claim all_are_kept(old board, board)

  if board.first_free(person) is some(option) { return board.seat(person, Seat { option }) }
  (option, move) = find_room(edit board, edit leads, person) else return
  make_room(edit board, person, Seat { option }, move)
}

// The first of a person's options in which a move would make room.
fn find_room(edit board: Board, edit leads: Leads, person: Int) -> (Option, Move<Option>)? {
  claim board.is_same_as(old board)
  claim if result is some((option, move)) {
    board.has_open(option.session) and may_be_made(board, move)
  }

  windows = board.windows(person)
  for window in windows {
    options = leads.options(board, person, window)
    for option in options {
      move = find_move(edit board, edit leads, person, option, _ => true) else continue
      return (option, move)
    }
  }

  none
}

type Verdict = free | after(Move<Option>) | refused(Refusal)

// Whether someone who has given up their seat could switch to an option, and by what move.
fn judge_switch(
  edit board: Board,
  edit leads: Leads,
  edit unplanned: Unplanned,
  person: Int,
  option: Option,
) -> Verdict {
  claim board.is_same_as(old board)
  claim if result is :after(move) { may_be_made(board, move) }

  obstacle = board.obstacle(option)
    else return if unplanned.allow(option) { :free } else { :refused(:someones_only_option) }
  var refusal = refusal_for(obstacle)
  found = find_move(edit board, edit leads, person, option, move => {
    refusal = :someones_only_option  // This move would do, so nothing else is in the way.
    unplanned.allow_with(option, move)
  })

  if found is some(move) { :after(move) } else { :refused(refusal) }
}

// Seats a person by moving someone who's in the way.
fn make_room(edit board: Board, person: Int, seat: Seat, move: Move<Option>) {
  proved require may_be_made(board, move)
  require board.seats[person] is none
  claim others_are_kept(old board, board, person)
  claim board.seats[person] == seat

  _ = board.unseat(move.person)
  board.seat(person, seat)
  board.seat(move.person, Seat { option: move.to })
}

spec fn may_be_made(board: Board, move: Move<Option>) -> Bool {
  board.may_move(move.person) and board.has_open(move.to.session)
}

// The first move to a session that exists which would make room, and is accepted.
fn find_move(
  edit board: Board,
  edit leads: Leads,
  person: Int,
  option: Option,
  accepts: fn(Move<Option>) -> Bool,
) -> Move<Option>? {
  require board.seats[person] is none
  claim board.is_same_as(old board)
  claim if result is some(move) { may_be_made(board, move) }

  movers = leads.movers(edit board, option, (trial, other, held) => {
    trial.first_free(other, except: held) is not none
  })

  leads.first_move(edit board, person, option, movers, (trial, other) => {
    trial.first_free_where(other, to => accepts(Move { person: other, to }))
  })
}
