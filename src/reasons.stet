// Why someone has no place. It looks at every time that they could come, and reports the one that
// came closest, or the earliest of those that tie.
import json { Json }
import ./board { Board }
import ./hosts { Hosts }
import ./roster { Id, Languages }
import ./span { Span }

// Each reason is closer to a place than those above it.
pub table Reason   | message: Str {
  deadline_passed  | "Their deadline has passed."
  no_shift         | "No shift has time for a session between now and their deadline."
  too_soon         | "Their only times are so soon that a session would already be closed."
  no_language      | "No presenter speaks a language that they understand."
  no_room          | "No room at their site is available when they could come."
  no_presenter     | "No presenter of their language is available when a room is."
  minimum_staffing | "Their department would drop below its minimum staffing."
  too_many_away    | "Their department would have too many people away at once."
  all_booked       | "The rooms or presenters that they could have are booked for other sessions."
  session_full     | "A session suits them, but it's full, and no one move would free a seat."
  not_planned      | "A session could be added for them. Run the plan."
}

pub Reason is Json

pub data Closest { department: Id, start: Moment, end: Moment }
pub data Finding { person: Int, reason: Reason, closest: Closest? = none }

// Has a finding for each person who lacks a place.
pub fn explain(board: Board) -> List<Finding> {
  claim result.map(finding => finding.person) == board.waiting()

  var inquiry = Inquiry { unbooked: Hosts.of(board.roster), booked: board.hosts() }
  board.waiting().map(person => inquiry.explain(board, person))
}

// `known` keeps `hosting`'s answers, since many people share a site, languages and times.
type Inquiry {
  unbooked: Hosts,
  booked: Hosts,
  known: Map<(Id, Languages), Map<Moment, Reason>> = Map(),
}

fn Inquiry.explain(edit self, board: Board, person: Int) -> Finding {
  claim result.person == person

  employee = board.employee(person)
  if employee.deadline <= board.now { return Finding { person, reason: :deadline_passed } }

  var finding = Finding { person, reason: :no_shift }
  for window in board.windows(person).sorted_by(window => window.span.start) {
    edit known = @known.get_or_insert((window.site, employee.languages), Map())
    for slot in board.roster.settings.slots(window.span) {
      reason = known.get_or_insert_by(
        slot.start,
        () => hosting(@unbooked, @booked, window.site, employee.languages, slot),
      )
      finding.consider(board, window.department, slot, reason)
      if finding.reason is :not_planned { return finding }
    }
  }

  for option in board.options(person) {
    finding.consider(
      board,
      option.department else panic("an open session takes them from a department"),
      board.sittings[option.session].session.span,
      :session_full,
    )
  }

  if finding.reason is :no_shift {
    return if has_time_left(board, person) {
      Finding { person, reason: :too_soon }
    } else {
      finding
    }
  }

  is_spoken = board.roster.presenters.any(
    (_, presenter) => presenter.languages.any(each => employee.languages.has(each))
  )
  if is_spoken { finding } else { Finding { person, reason: :no_language } }
}

// Whether a shift would have time for a session, if no notice were needed.
fn has_time_left(board: Board, person: Int) -> Bool {
  employee = board.employee(person)
  employee.shifts.any(shift => {
    (start, end) = (max(shift.start, board.now), min(shift.end, employee.deadline))
    start < end and not board.roster.settings.slots(Span { start, end }).is_empty()
  })
}

// How close rooms and presenters alone come to a new session at this time.
fn hosting(unbooked: Hosts, booked: Hosts, site: Str, languages: Languages, slot: Span) -> Reason {
  if unbooked.room_for(site, slot, 1) is none { return :no_room }
  if languages.all(each => unbooked.presenter_for(site, each, slot) is none) {
    return :no_presenter
  }

  if booked.room_for(site, slot, 1) is none { return :all_booked }
  if languages.all(each => booked.presenter_for(site, each, slot) is none) { return :all_booked }
  :not_planned
}

// Keeps this time if it's the closest yet. `best` is its reason if the department can spare
// someone.
fn Finding.consider(edit self, board: Board, department: Int, span: Span, best: Reason) {
  if not @is_beaten_by(best, span) { return }
  allowance = board.spare[department].during(span)
  reason: Reason = if is_closer(:minimum_staffing, best) or allowance.people() > 0 {
    best
  } else if allowance.by_minimum < 1 {
    :minimum_staffing
  } else {
    :too_many_away
  }

  if not @is_beaten_by(reason, span) { return }
  @reason = reason
  @closest = Closest {
    department: board.roster.departments.key_at(department),
    start: span.start,
    end: span.end,
  }
}

fn Finding.is_beaten_by(self, reason: Reason, span: Span) -> Bool {
  is_closer(reason, @reason)
    or (reason == @reason and @closest is some(closest) and span.start < closest.start)
}

fn is_closer(a: Reason, b: Reason) -> Bool { Int(a) > Int(b) }
