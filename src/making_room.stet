// To make room for a person, someone who is in the way gives up a provisional place. The callers
// differ only in where that someone may go:
// - In seating.stet it's a session that exists, since a switch or a free seat can't add one.
// - In outlook.stet it may also be a session that a plan could add.
// - In planner.stet it's nowhere yet, and the planner then looks for a session for them.
import ./board { Board, Option, Seat }

// Someone who's in the way, and where they could go instead.
pub data Move<T> { person: Int, to: T }

// Gives a person a seat in place of `other`, who is left with none, and returns the one that
// `other` had. If there would still be an obstacle, this changes no place and returns none.
pub fn displace(edit board: Board, other: Int, person: Int, seat: Seat) -> Seat? {
  require board.seats[person] is none
  claim board.has_sessions_of(old board)
  claim if result is none { board.seats == old board.seats }
  claim if result is some(vacated) {
    (old board.seats)[other] == vacated
      and board.seats == (old board.seats).with_item_at(other, none).with_item_at(person, seat)
  }

  vacated = board.unseat(other) else panic("whoever is in the way has a seat")
  if board.obstacle(seat.option) is not none {
    board.seat(other, vacated)
    return none
  }

  board.seat(person, seat)
  vacated
}

// Asks where `other` could go if a person displaced them, and then puts both back. Returns none
// without asking if that wouldn't make room.
pub fn if_displaced<T: Owned>(
  edit board: Board,
  other: Int,
  person: Int,
  option: Option,
  find_place: fn(Board) -> T?,
) -> T? {
  require board.seats[person] is none
  claim board.is_same_as(old board)

  vacated = try displace(edit board, other, person, Seat { option })
  found = find_place(board)
  _ = board.unseat(person)
  board.seat(other, vacated)
  found
}
