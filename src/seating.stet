// Gives out places in sessions that exist. To make room, it may move one provisional place to
// another session, but it never takes a place away.
import ./board { Board, Option, Seat }
import ./roster
import ./span { Span }

// Gives a provisional place to everyone who can have one, starting with those who have the fewest
// options. Every change ends with this, so a seat that's left free is of no use to anyone waiting.
pub fn fill(edit board: Board) {
  var waiting = board.waiting().map(person => (person, board.options(person)))
  waiting.sort_by(((person, options)) => (options.size, board.employee(person).deadline))
  loop {
    count = waiting.size
    var search = Search {}
    waiting.retain(((person, options)) => {
      not take_first_free(edit board, person, options)
        and not options.any(option => search.make_room(edit board, person, Seat { option }))
    })

    if waiting.size == count { return }
  }
}

fn take_first_free(edit board: Board, person: Int, options: [Option]) -> Bool {
  option = options.first_where(option => board.obstacle(option) is none) else return false
  board.seat(person, Seat { option })
  true
}

// What a round has learned, which keeps it from trying the same moves for each person. A move can
// make this stale, so `fill` only stops after a round in which nothing moved.
type Search { hopeless: Set<Option> = Set(), has_other_option: Map<Int, Bool> = Map() }

// Seats a person by moving someone who's in the way. If it returns false, no place has changed.
fn Search.make_room(edit self, edit board: Board, person: Int, seat: Seat) -> Bool {
  if @hopeless.has(seat.option) { return false }
  for other in in_the_way(board, seat.option) {
    if not @has_other_option.get_or_insert_by(other, () => has_other_option(edit board, other)) {
      continue
    }

    vacated = board.unseat(other) else panic("whoever is in the way has a seat")
    if board.obstacle(seat.option) is none {
      board.seat(person, seat)
      if take_first_free(edit board, other, board.options(other)) { return true }
      _ = board.unseat(person)
    }

    board.seat(other, vacated)
  }

  @hopeless.add(seat.option)
  false
}

// Those who may be moved, and who hold a seat in the option's session if that's full, or else are
// away from its department at the same time.
fn in_the_way(board: Board, option: Option) -> List<Int> {
  sitting = board.sittings[option.session]
  if board.obstacle(option) is :session_full {
    return sitting.people.filter(person => board.seats[person]?.is_confirmed == false)
  }

  span = sitting.session.span
  nearby = Span { start: span.start - 1m * roster.max_session_minutes, end: span.end }
  var people = List<Int>()
  for (other_span, session) in board.starting_in(sitting.session.site, nearby) {
    if not other_span.overlaps(span) or not board.is_open(session) { continue }
    provisional = Seat { option: Option { session, department: option.department } }
    people.extend(
      board.sittings[session].people.filter(person => board.seats[person] == provisional)
    )
  }

  people
}

// This only edits the board for a moment.
fn has_other_option(edit board: Board, person: Int) -> Bool {
  seat = board.unseat(person) else panic("whoever is in the way has a seat")
  found =
    board.options(person).any(option => option != seat.option and board.obstacle(option) is none)
  board.seat(person, seat)
  found
}
