// Decides which of a campaign's saved sessions and places still hold, and who keeps a place when a
// change of roster leaves too few. Every request gets its board from here.
import ./board { Board, Option, Seat, Sitting }
import ./hosts { Hosts }
import ./roster { Roster }
import ./schedule { Schedule }
import ./sheets { Sheets }

// Keeps whatever in `saved` still holds with this roster, and drops the rest. `previous` is the
// roster that it's replacing, if there is one.
pub fn open_board(
  roster: Frozen<Roster>,
  saved: Schedule,
  now: Moment,
  previous: Frozen<Roster>? = none,
) -> Board {
  kept_sheets = without_leavers(sheets.in_full(saved, now), roster)
  var board = Board.empty(roster, now, saved.next_session_id, kept_sheets)
  unbooked = Hosts.of(roster)
  for entry in saved.sessions.entry_list().sorted_by(entry => entry.value.span.start) {
    if entry.value.span.end <= now or unbooked.can_hold(entry.value) {
      board.insert_session(entry.key, entry.value)
    }
  }

  // Sessions compete if a presenter no longer has time to travel between them. Those that are over
  // come first, then each as its first place is kept, and last those that are left empty.
  var kept = Bookings { hosts: unbooked }
  for _, sitting in board.sittings {
    if sitting.session.span.end <= now { kept.add(sitting) }
  }

  for (person, seat) in ranked_places(board, saved, previous) {
    if board.obstacle(seat.option) is none and kept.try_add(board.sittings[seat.option.session]) {
      board.seat(person, seat)
    }
  }

  for _, sitting in board.sittings { _ = kept.try_add(sitting) }
  board.keep_sessions(kept.sessions)
  board
}

fn without_leavers(take all: Sheets, roster: Roster) -> Sheets {
  for session in all.keys() {
    all[session].marks.retain((id, _) => roster.employees.has(id))
  }

  all
}

// The sessions that have been given their rooms and presenters.
type Bookings { hosts: Hosts, sessions: Set<Int> = Set() }

fn Bookings.add(edit self, sitting: Sitting) {
  @hosts.book(sitting.session)
  @sessions.add(sitting.id)
}

// Returns false if another session is in the way.
fn Bookings.try_add(edit self, sitting: Sitting) -> Bool {
  if @sessions.has(sitting.id) { return true }
  if not @hosts.can_hold(sitting.session) { return false }
  @add(sitting)
  true
}

// The saved places that still suit their holders. Those in closed sessions come first, then those
// that are confirmed, then those whose holders were in the same department in the `previous`
// roster, and then the earliest.
fn ranked_places(board: Board, saved: Schedule, previous: Frozen<Roster>?) -> List<(Int, Seat)> {
  var places = List<(Int, Seat)>()
  for id, place in saved.places {
    person = board.roster.employees.position(id) else continue
    option = held_option(board, person, place.session) else continue
    places.push((person, Seat { option, is_confirmed: place.is_confirmed }))
  }

  places.sort_by(((person, seat)) => {
    is_transfer =
      previous is some(earlier) and has_transferred(board, earlier.value, person, seat.option)
    start = board.sittings[seat.option.session].session.span.start
    (start >= board.opens, not seat.is_confirmed, is_transfer, start)
  })

  places
}

// Like `Board.option`, for a place that the person has already. Once its session is over, shifts
// have no bearing on it.
fn held_option(board: Board, person: Int, session_id: Int) -> Option? {
  (employee, session) = (board.employee(person), (try board.sittings.get(session_id)).session)
  if session.span.end > board.now { return board.option(person, session_id) }
  if session.counts_for(employee) { Option { session: session_id, department: none } } else { none }
}

// Whether this option takes a person from another department than it did in an earlier roster.
fn has_transferred(board: Board, earlier: Roster, person: Int, option: Option) -> Bool {
  employee = earlier.employees.get(board.roster.employees.key_at(person)) else return true
  department = board.roster.departments.key_at(option.department else return false)
  span = board.sittings[option.session].session.span
  not employee.shifts.any(shift => shift.span().contains(span) and shift.department == department)
}
