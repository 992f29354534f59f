// Why someone has no place. It looks at every time that they could come, and reports the one that
// came closest, or the earliest of those that tie.
import json { Json }
import ./board { Board, Window }
import ./free_times { FreeTimes }
import ./hosts { Hosts }
import ./outlook { Outlook, Spot }
import ./roster { Id, Language }
import ./span { Span }

// Each reason is closer to a place than those above it.
pub table Reason   | message: Str {
  deadline_passed  | "Their deadline has passed."
  no_shift         | "No shift has time for a session between now and their deadline."
  too_soon         | "Their only times are so soon that a session would already be closed."
  no_language      | "No presenter speaks a language that they understand."
  no_room          | "No room at their site is available when they could come."
  no_presenter     | "No presenter of their language is available when a room is."
  minimum_staffing | "Their department would drop below its minimum staffing."
  too_many_away    | "Their department would have too many people away at once."
  all_booked       | "The rooms or presenters that they could have are booked for other sessions."
  session_full     | "A session suits them, but it's full, and no one move would free a seat."
  not_planned      | "A session could be added for them. Run the plan."
}

pub Reason is Json

pub data Closest { department: Id, start: Moment, end: Moment }
pub data Finding { person: Int, reason: Reason, closest: Closest? = none }

// Has a finding for each person who lacks a place.
pub fn explain(board: Board) -> List<Finding> {
  claim result.map(finding => finding.person) == board.waiting()

  var inquiry = Inquiry {
    unbooked: FreeTimes.of(Hosts.of(board.roster)),
    outlook: Outlook.of(board),
  }

  board.waiting().map(person => inquiry.explain(person))
}

// The outlook has the board. `unbooked` has its rooms and presenters as if it had no sessions.
type Inquiry { unbooked: FreeTimes, outlook: Outlook }

fn Inquiry.explain(edit self, person: Int) -> Finding {
  claim result.person == person

  if @outlook.board.employee(person).deadline <= @outlook.board.now {
    return Finding { person, reason: :deadline_passed }
  }

  if @first_to_plan(person) is some(closest) {
    return Finding { person, reason: :not_planned, closest }
  }

  spoken = @unbooked.hosts.spoken_of(@outlook.board.employee(person).languages)
  var finding = @try_new_sessions(person, spoken)
  board = @outlook.board
  for option in board.options(person) {
    finding.consider(
      board,
      option.department else panic("an open session takes them from a department"),
      board.sittings[option.session].session.span,
    )

    if finding.reason is :session_full { break }
  }

  if finding.reason is :no_shift {
    return if has_time_left(board, person) {
      Finding { person, reason: :too_soon }
    } else {
      finding
    }
  }

  if spoken.is_empty() { Finding { person, reason: :no_language } } else { finding }
}

// The earliest time at which a person could come if a session were added, for them or for someone
// who's in their way.
fn Inquiry.first_to_plan(edit self, person: Int) -> Closest? {
  chance = @outlook.find_chance(person)
  latest = chance?.span.start else @outlook.board.employee(person).deadline
  earlier = Span.between(@outlook.board.opens, latest)
  way = if earlier is none { none } else { @outlook.find_way_by_move(person, starts: earlier) }
  spot = way?.spot else Spot.new(try chance)
  closest_at(@outlook.board, spot.department(), @outlook.span_of(spot))
}

// What can keep a session from being added for someone. The closest comes first, so a time that
// gets as far as one gets no further.
table Hurdle       | reason: Reason {
  all_booked       | :all_booked
  too_many_away    | :too_many_away
  minimum_staffing | :minimum_staffing
  no_presenter     | :no_presenter
  no_room          | :no_room
}

fn Inquiry.try_new_sessions(edit self, person: Int, spoken: [Language]) -> Finding {
  claim result.person == person

  windows = @outlook.board.windows(person)
  for hurdle in Hurdle.all {
    for window in windows {
      span = @first_as_close(window, spoken, hurdle) else continue
      closest = closest_at(@outlook.board, window.department, span)
      return Finding { person, reason: hurdle.reason, closest }
    }
  }

  Finding { person, reason: :no_shift }
}

// The earliest time in a window at which a new session would get at least as far as a hurdle.
fn Inquiry.first_as_close(edit self, window: Window, spoken: [Language], hurdle: Hurdle) -> Span? {
  (Window { site, department, span }, settings) = (window, @outlook.board.roster.settings)
  spare = @outlook.board.spare[department]
  match hurdle {
    :all_booked => @unbooked.first_slot(site, spoken, spare.spare_times(span))?.0
    :too_many_away => @unbooked.first_slot(site, spoken, spare.above_minimum(span))?.0
    :minimum_staffing => @unbooked.first_slot(site, spoken, [span])?.0
    :no_presenter =>
      settings.first_slot((try @unbooked.hosts.first_room(site, try settings.starts(span))).start)
    :no_room => settings.first_slot((try settings.starts(span)).start)
  }
}

// Whether a shift would have time for a session, if no notice were needed.
fn has_time_left(board: Board, person: Int) -> Bool {
  employee = board.employee(person)
  employee.shifts.any(shift => {
    (start, end) = (max(shift.start, board.now), min(shift.end, employee.deadline))
    start < end and not board.roster.settings.slots(Span { start, end }).is_empty()
  })
}

// Keeps an open session's time if it's the closest yet.
fn Finding.consider(edit self, board: Board, department: Int, span: Span) {
  allowance = board.spare[department].during(span)
  reason: Reason = if allowance.people() > 0 {
    :session_full
  } else if allowance.by_minimum < 1 {
    :minimum_staffing
  } else {
    :too_many_away
  }

  if not @is_beaten_by(reason, span) { return }
  @reason = reason
  @closest = closest_at(board, department, span)
}

fn closest_at(board: Board, department: Int, span: Span) -> Closest {
  Closest {
    department: board.roster.departments.key_at(department),
    start: span.start,
    end: span.end,
  }
}

fn Finding.is_beaten_by(self, reason: Reason, span: Span) -> Bool {
  is_closer(reason, @reason)
    or (reason == @reason and @closest is some(earlier) and span.start < earlier.start)
}

fn is_closer(a: Reason, b: Reason) -> Bool { Int(a) > Int(b) }
