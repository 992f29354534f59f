// What the benefits team loads for one campaign: who works when, and which rooms and presenters are
// available.
import error
import json { Json }
import ./span { Span }
import ./tally

const max_employees = 10_000
const max_shifts = 250_000
const longest_shift = 168h
pub const max_session_minutes = 480

const id_bytes = ascii_set_where(c => c is 'a'..='z' | 'A'..='Z' | '0'..='9' | '-' | '_')

// The team's own name for a campaign, site, room, presenter, department or employee.
pub type Id = Text
  where 1 <= it.size <= 64 and it.bytes.all(c => id_bytes.has(c)),
    "has to be 1 to 64 letters, digits, hyphens or underscores"

// Upper case is refused, so that "ES" can't silently fail to match "es".
pub type Language = Id where it == it.lower_ascii(), "has to be in lower case"

pub type Languages = List<Language> where 1 <= it.size <= 50, "has to list 1 to 50 languages"
pub type Name = Text where 1 <= it.size <= 200
pub type Headcount = Int where 0 <= it <= 1_000_000
pub type Seats = Int where 1 <= it <= 1_000_000
pub type SessionMinutes = Int where 5 <= it <= max_session_minutes
pub type WaitMinutes = Int where 0 <= it <= 43_200

pub type StepMinutes = Int
  where 5 <= it <= 60 and 60 % it == 0, "has to be 5 or more, and divide 60"

pub data Settings {
  session_minutes: SessionMinutes = 45,
  start_every_minutes: StepMinutes = 15,
  travel_minutes: WaitMinutes = 60,     // A presenter needs this long between two sites.
  notice_minutes: WaitMinutes = 1_440,  // Places in a session are fixed this long before it starts.
}

// Every time that a session could take within a span, in order.
pub fn Settings.slots(self, within: Span) -> List<Span> {
  (step, length) = (1m * @start_every_minutes, 1m * @session_minutes)
  var slots = List<Span>(), start = within.start.round_up(step)
  while start + length <= within.end {
    slots.push(Span { start, end: start + length })
    start += step
  }

  slots
}

// The first time that a session could take from a moment on.
pub fn Settings.first_slot(self, from: Moment) -> Span {
  start = from.round_up(1m * @start_every_minutes)
  Span { start, end: start + 1m * @session_minutes }
}

// When a session would have to start to lie within a span. A search by such a run of starts doesn't
// have to try each of them.
pub fn Settings.starts(self, within: Span) -> Span? {
  Span.between(@first_slot(within.start).start, within.end - 1m * @session_minutes + 1us)
}

pub fn Settings.count_starts(self, run: Span) -> Int {
  (@first_slot(run.end).start - @first_slot(run.start).start).seconds()
    / (60 * @start_every_minutes)
}

// A different minimum for part of the campaign, such as a night or a weekend.
pub data Period { start: Moment, end: Moment, minimum_staff: Headcount }
  where start < end, "has to end after it starts"

pub fn Period.has(self, at: Moment) -> Bool { @start <= at < @end }

pub data Department {
  site: Id,
  minimum_staff: Headcount,
  max_away: Headcount,  // The most people who may be at briefings at once.
  periods: List<Period> = [],
}

pub data Room { site: Id, seats: Seats, available: List<Span> }

pub data Presenter { languages: Languages, sites: List<Id>, available: List<Span> }

pub data Shift { department: Id, start: Moment, end: Moment }
  where start < end, "has to end after it starts"

pub fn Shift.span(self) -> Span { Span { start: @start, end: @end } }

pub data Employee { name: Name, languages: Languages, deadline: Moment, shifts: List<Shift> }
pub Employee is Json

pub spec fn Employee.works_one_shift_at_a_time(self) -> Bool {
  every at: Moment { @shifts.count(shift => shift.start <= at < shift.end) <= 1 }
}

// The lists have no defaults, since one that was left out by mistake would cancel every place.
pub data Roster {
  settings: Settings = Settings {},
  departments: Map<Id, Department>,
  rooms: Map<Id, Room>,
  presenters: Map<Id, Presenter>,
  employees: Map<Id, Employee>,
}

pub Roster is Json

pub fn Roster.empty(settings: Settings = Settings {}) -> Roster {
  Roster { settings, departments: Map(), rooms: Map(), presenters: Map(), employees: Map() }
}

pub spec fn Roster.is_valid(self) -> Bool {
  @employees.size <= 10_000
    and @employees.values().sum(employee => employee.shifts.size) <= 250_000
    and every _, employee in @employees { @has_valid_shifts(employee) }
}

pub spec fn Roster.has_valid_shifts(self, employee: Employee) -> Bool {
  employee.works_one_shift_at_a_time() and every shift in employee.shifts {
    @departments.has(shift.department) and shift.end - shift.start <= 24h * 7
  }
}

// Fails with 400, and names the field, if the roster is too large or its shifts make no sense.
pub fn Roster.validate(self) {
  claim succeeds == @is_valid()

  if @employees.size > max_employees {
    fail error.with_field(error.bad_request("a roster has at most 10,000 employees"), "employees")
  }

  var shift_count = 0
  for id, employee in @employees {
    @validate_shifts(employee) catch e { fail error.with_field(e, "employees.{id}.shifts") }

    shift_count += employee.shifts.size
  }

  if shift_count > max_shifts {
    fail error.with_field(error.bad_request("a roster has at most 250,000 shifts"), "employees")
  }
}

fn Roster.validate_shifts(self, employee: Employee) {
  claim succeeds == @has_valid_shifts(employee)

  for shift in employee.shifts {
    error.check(@departments.has(shift.department), "a shift's department isn't in the roster")
    error.check(shift.end - shift.start <= longest_shift, "a shift lasts at most a week")
  }

  // Staffing is counted in shifts, so two at once would count one person twice.
  spans = employee.shifts.map(shift => shift.span())
  prove every at: Moment {
    tally.people_at(spans, at) == employee.shifts.count(shift => shift.start <= at < shift.end)
  }

  error.check(tally.find_overlap(spans) is none, "an employee's shifts can't overlap")
}
