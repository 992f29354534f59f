// The search for a move that makes room. Thousands of people can be waiting at once, so what's
// learned for one of them about where it's worth looking is kept for the rest.
import ./board { Board, Option, Window }
import ./making_room { Move, if_displaced }
import ./span { Span }
import ./timetable { Timetable }

pub type Leads {
  worth_trying: Timetable,  // All but the full sessions that nobody was found able to leave
  hopeless: Set<Option> = Set(),
  can_leave: List<Bool?>,  // By person, whether they were found to have somewhere else to go
}

pub fn Leads.start(board: Board) -> Leads {
  Leads { worth_trying: board.timetable, can_leave: List.filled(board.seats.size, none) }
}

// Those of a person's options in a window that a move might open. Where their department can't
// spare them, it takes a colleague's.
pub fn Leads.options(self, board: Board, person: Int, window: Window) -> List<Option> {
  proved require window.span.start >= board.opens
  claim every option in result { board.has_open(option.session) }

  if @worth_trying.starting_in(window.site, window.span).is_empty() { return [] }
  parts: List<Span> = if @has_colleague(board, window) {
    [window.span]
  } else {
    board.spare[window.department].spare_times(window.span)
  }

  board.options_in(@worth_trying, person, window, parts)
}

fn Leads.has_colleague(self, board: Board, window: Window) -> Bool {
  board.any_away(window.department, window.span, other => {
    @can_leave[other] != false and board.seats[other]?.is_confirmed == false
  })
}

// Those who are in the way of an option, and may have somewhere else to go. `has_place` is asked
// whether someone who has given up an option could have another.
pub fn Leads.movers(
  edit self,
  edit board: Board,
  option: Option,
  has_place: fn(Board, Int, Option) -> Bool,
) -> List<Int> {
  claim board.is_same_as(old board)
  claim every person in result { board.may_move(person) }

  if @hopeless.has(option) { return [] }
  needs_colleague = board.obstacle(option) is some(:minimum_staffing | :too_many_away)
  var people = List<Int>()
  for other in board.in_the_way(option) {
    if needs_colleague and board.seats[other]?.option.department != option.department { continue }
    if @could_leave(edit board, other, has_place) { people.push(other) }
  }

  sitting = board.sittings[option.session]
  if people.is_empty() and not needs_colleague and sitting.is_full() {
    @worth_trying.remove(option.session, sitting.session)
  }

  people
}

// This only edits the board for a moment.
fn Leads.could_leave(
  edit self,
  edit board: Board,
  person: Int,
  has_place: fn(Board, Int, Option) -> Bool,
) -> Bool {
  claim board.is_same_as(old board)

  if @can_leave[person] is some(known) { return known }
  seat = board.unseat(person) else panic("whoever is in the way has a seat")
  found = has_place(board, person, seat.option)
  board.seat(person, seat)
  @can_leave[person] = found
  found
}

// The first of an option's movers who could go somewhere once a person had displaced them.
// `find_place` is asked where.
pub fn Leads.first_move<T: Copy + Owned>(
  edit self,
  edit board: Board,
  person: Int,
  option: Option,
  movers: [Int],
  find_place: fn(Board, Int) -> T?,
) -> Move<T>? {
  require board.seats[person] is none
  claim board.is_same_as(old board)
  claim if result is some(move) { movers.has(move.person) }

  for other in movers {
    found = if_displaced(edit board, other, person, option, trial => find_place(trial, other))
    if found is some(to) { return Move { person: other, to } }
  }

  // The seats that they had in view may have been taken since, so they'll be asked again.
  if not movers.is_empty() { @hopeless.add(option) }
  for other in movers { @can_leave[other] = none }
  none
}
