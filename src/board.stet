// A working copy of a campaign's schedule, with the indexes that make it quick to ask who can go
// where. Here a person is an employee's position in the roster, and likewise for a department.
import ./hosts { Hosts }
import ./roster { Employee, Id, Roster }
import ./schedule { Mark, Place, Schedule, Session }
import ./sheets { Sheets }
import ./span { Span }
import ./spare { Spare }
import ./timetable { Timetable }

// A session that suits someone's shift, language and deadline, and the department that they'd
// leave. A place in a session that's over has none, since its shift may have left the roster.
pub data Option { session: Int, department: Int? }

pub data Seat { option: Option, is_confirmed: Bool = false }

// Why an option has no place for one more.
pub type Obstacle = minimum_staffing | too_many_away | session_full

// A seat that's `reserved` is taken by nobody in particular, while a change is being tried.
pub data Sitting {
  id: Int,
  session: Session,
  seats: Int,
  people: List<Int> = [],
  reserved: Int = 0,
}

fn Sitting.taken(self) -> Int { @people.size + @reserved }

pub fn Sitting.is_full(self) -> Bool { @taken() >= @seats }

pub fn Sitting.is_empty(self) -> Bool { @taken() == 0 }

// Those of one department who are in a session.
data Party { session: Int, span: Span, people: List<Int> = [] }

pub type Board {
  pub readonly roster: Frozen<Roster>,
  pub readonly now: Moment,
  // A session that starts before this is closed: nobody joins it, or is moved out to make room.
  pub readonly opens: Moment,
  pub readonly sittings: Map<Int, Sitting> = Map(),
  pub readonly seats: List<Seat?>,  // By person
  pub readonly spare: List<Spare>,  // By department
  pub readonly timetable: Timetable = Timetable.empty(),
  vacant: Timetable = Timetable.empty(),  // The sessions that aren't full
  away: List<List<Party>>,  // By department, in order of their sessions' starts and then ids
  next_session_id: Int,
  sheets: Frozen<Sheets>,  // In full, so that they don't change with the seats
}

// A board with no sessions or places yet. carry_over.stet decides which of the saved ones it gets.
pub fn Board.empty(
  roster: Frozen<Roster>,
  now: Moment,
  next_session_id: Int,
  take sheets: Sheets,
) -> Board {
  Board {
    roster,
    now,
    opens: now + 1m * roster.settings.notice_minutes,
    seats: List.filled(roster.employees.size, none),
    spare: spare_by_department(roster),
    away: List.filled(roster.departments.size, List<Party>()),
    next_session_id,
    sheets: Frozen.of(sheets),
  }
}

fn spare_by_department(roster: Roster) -> List<Spare> {
  var shifts = List.filled(roster.departments.size, List<Span>())
  for _, employee in roster.employees {
    for shift in employee.shifts {
      shifts[department_index(roster, shift.department)].push(shift.span())
    }
  }

  List.filled_by(shifts.size, i => Spare.of(roster.departments.value_at(i), shifts[i]))
}

fn department_index(roster: Roster, id: Str) -> Int {
  roster.departments.position(id) else panic("a loaded roster has every shift's department")
}

pub fn Board.schedule(self) -> Schedule {
  var schedule = Schedule { next_session_id: @next_session_id }
  for id, sitting in @sittings { schedule.sessions[id] = sitting.session }
  for person, seat in @seats {
    Seat { option, is_confirmed } = seat else continue
    schedule.places[@roster.employees.key_at(person)] = Place {
      session: option.session,
      is_confirmed,
    }
  }

  schedule.sheets = sheets.to_save(@sheets.value, schedule.places)
  schedule
}

pub fn Board.employee(self, person: Int) -> read Employee { @roster.employees.value_at(person) }

// Whether a person's place is in a session where they're marked present.
pub fn Board.is_briefed(self, person: Int) -> Bool {
  claim result == @has_briefed(person)

  @seats[person] is some(seat)
    and @sheets.get(seat.option.session) is some(sheet)
    and sheet.marks.get(@roster.employees.key_at(person)) is some(:present | :walked_in)
}

pub spec fn Board.has_briefed(self, person: Int) -> Bool {
  if not (0 <= person < @seats.size and person < @roster.employees.size) { return false }
  seat = @seats[person] else return false
  sheet = @sheets.get(seat.option.session) else return false
  sheet.marks.get(@roster.employees.key_at(person)) is some(:present | :walked_in)
}

pub fn Board.is_open(self, session: Int) -> Bool { @sittings[session].session.span.start >= @opens }

pub spec fn Board.has_open(self, session: Int) -> Bool {
  @sittings.get(session) is some(sitting) and sitting.session.span.start >= @opens
}

pub spec fn Board.has_sessions_of(self, other: Board) -> Bool {
  @opens == other.opens and every id: Int {
    @sittings.get(id)?.session == other.sittings.get(id)?.session
  }
}

pub spec fn Board.is_same_as(self, other: Board) -> Bool {
  @has_sessions_of(other) and @seats == other.seats
}

pub spec fn Board.is_movable(self, place: Seat?) -> Bool {
  place is some(seat) and not seat.is_confirmed and @has_open(seat.option.session)
}

pub spec fn Board.may_move(self, person: Int) -> Bool {
  0 <= person < @seats.size and @is_movable(@seats[person])
}

// Everyone who has no place, in the roster's order.
pub fn Board.waiting(self) -> List<Int> {
  claim every person: Int {
    result.has(person) == (0 <= person < @seats.size and @seats[person] is none)
  }

  List.filled_by(@seats.size, person => person).filter(person => @seats[person] is none)
}

// The part of a shift that a session could use: it's past the notice, and before the deadline.
pub data Window { site: Id, department: Int, span: Span }

// These are in order.
pub fn Board.windows(self, person: Int) -> List<Window> {
  claim every window in result { window.span.start >= @opens }

  employee = @employee(person)
  windows = employee.shifts.filter_map(shift => {
    (start, end) = (max(shift.start, @opens), min(shift.end, employee.deadline))
    if start >= end { return none }
    department = department_index(@roster, shift.department)
    Window {
      site: @roster.departments.value_at(department).site,
      department,
      span: Span { start, end },
    }
  })

  windows.sorted_by(window => window.span.start)
}

// The open sessions that suit a person, earliest first, whether or not they have a place free.
pub fn Board.options(self, person: Int) -> List<Option> {
  claim every option in result { @has_open(option.session) }

  var options = List<Option>()
  for window in @windows(person) {
    options.append(@options_in(@timetable, person, window, [window.span]))
  }

  options
}

// The same, among just some of the board's sessions, and those that start in some parts of a
// window.
pub fn Board.options_in(
  self,
  timetable: Timetable,
  person: Int,
  window: Window,
  parts: [Span],
) -> List<Option> {
  proved require window.span.start >= @opens
  claim every option in result { @has_open(option.session) }

  var options = List<Option>()
  for starts in parts {
    for (_, id) in timetable.starting_in(window.site, starts) {
      if @suits(person, window, id) {
        options.push(Option { session: id, department: window.department })
      }
    }
  }

  options
}

// The first of a person's options that has no obstacle. This is asked for thousands of people at a
// time, so it doesn't look at full sessions, or at times when their department can't spare them.
pub fn Board.first_free(self, person: Int, except: Option? = none) -> Option? {
  claim if result is some(option) { @has_open(option.session) }

  @first_free_where(person, option => except != option)
}

// The same, among those that are accepted. It only asks about options that have no obstacle.
pub fn Board.first_free_where(self, person: Int, accepts: fn(Option) -> Bool) -> Option? {
  claim if result is some(option) { @has_open(option.session) }

  for window in @windows(person) {
    if @vacant.starting_in(window.site, window.span).is_empty() { continue }
    for starts in @spare[window.department].spare_times(window.span) {
      for (_, id) in @vacant.starting_in(window.site, starts) {
        option = Option { session: id, department: window.department }
        if @suits(person, window, id) and @obstacle(option) is none and accepts(option) {
          return option
        }
      }
    }
  }

  none
}

// Whether a session that overlaps a span has a free seat.
pub fn Board.has_vacancy(self, site: Str, span: Span) -> Bool {
  starts = Span { ..span, start: span.start - 1m * roster.max_session_minutes }
  @vacant.starting_in(site, starts).any(((other, _)) => other.overlaps(span))
}

fn Board.suits(self, person: Int, window: Window, session_id: Int) -> Bool {
  session = @sittings[session_id].session
  window.span.contains(session.span) and @employee(person).languages.has(session.language)
}

// Returns none unless the session exists and suits the person. It may be closed.
pub fn Board.option(self, person: Int, session_id: Int) -> Option? {
  (employee, session) = (@employee(person), (try @sittings.get(session_id)).session)
  shift = try employee.shifts.first_where(shift => shift.span().contains(session.span))
  department = department_index(@roster, shift.department)
  suits = @roster.departments.value_at(department).site == session.site
    and employee.languages.has(session.language)
    and session.span.end <= employee.deadline
  if suits { Option { session: session_id, department } } else { none }
}

// Returns none if one more person could take this option.
pub fn Board.obstacle(self, option: Option) -> Obstacle? {
  sitting = @sittings[option.session]
  (department, span) = @absence(option) else return none
  allowance = @spare[department].during(span)
  if allowance.by_minimum < 1 { return :minimum_staffing }
  if allowance.by_limit < 1 { return :too_many_away }
  if sitting.is_full() { :session_full } else { none }
}

// Those who may be moved, and who hold a seat in the option's session if that's full, or else are
// away from its department at the same time.
pub fn Board.in_the_way(self, option: Option) -> List<Int> {
  claim every person in result { @may_move(person) }

  sitting = @sittings[option.session]
  var people = List<Int>()
  if sitting.is_full() {
    people.extend(sitting.people)
  } else if option.department is some(department) {
    for party in @parties_near(department, sitting.session.span) {
      if party.span.overlaps(sitting.session.span) { people.extend(party.people) }
    }
  }

  people.filter(person => {
    @seats[person] is some(seat) and not seat.is_confirmed and @is_open(seat.option.session)
  })
}

// Whether any of a department's people who are away during a span is accepted.
pub fn Board.any_away(self, department: Int, span: Span, accepts: fn(Int) -> Bool) -> Bool {
  @parties_near(department, span)
    .any(party => party.span.overlaps(span) and party.people.any(accepts))
}

// These include all that overlap the span.
fn Board.parties_near(self, department: Int, span: Span) -> [Party] {
  (all, earliest) = (@away[department], span.start - 1m * roster.max_session_minutes)
  first = all.partition_point(party => party.span.start < earliest)
  all[first..all.partition_point(party => party.span.start < span.end)]
}

// The department that an option takes someone from, and when. What's past can't be changed, so it
// isn't held to the limits on seats and staffing.
fn Board.absence(self, option: Option) -> (Int, Span)? {
  span = @sittings[option.session].session.span
  if span.end <= @now { return none }
  (try option.department, Span { start: max(span.start, @now), end: span.end })
}

// The caller has to have found that the option has no obstacle.
pub fn Board.seat(edit self, person: Int, seat: Seat) {
  require @seats[person] is none
  claim @seats == (old @seats).with_item_at(person, seat)
  claim @has_sessions_of(old self)

  @seats[person] = seat
  edit sitting = @sittings[seat.option.session]
  sitting.people.push(person)
  if sitting.is_full() { @vacant.remove(sitting.id, sitting.session) }
  @add_away(person, seat.option)
}

// Returns the seat that the person had.
pub fn Board.unseat(edit self, person: Int) -> Seat? {
  claim result == (old @seats)[person]
  claim @seats == (old @seats).with_item_at(person, none)
  claim @has_sessions_of(old self)

  seat = try @seats[person].take()
  edit sitting = @sittings[seat.option.session]
  sitting.people.retain(other => other != person)
  if sitting.taken() == sitting.seats - 1 { @vacant.add(sitting.id, sitting.session) }
  @remove_away(person, seat.option)
  seat
}

// Takes a seat in a session until `release`, without taking anyone from a department.
pub fn Board.reserve(edit self, session: Int) {
  edit sitting = @sittings[session]
  sitting.reserved += 1
  if sitting.is_full() { @vacant.remove(sitting.id, sitting.session) }
}

pub fn Board.release(edit self, session: Int) {
  edit sitting = @sittings[session]
  sitting.reserved -= 1
  if sitting.taken() == sitting.seats - 1 { @vacant.add(sitting.id, sitting.session) }
}

fn Board.add_away(edit self, person: Int, option: Option) {
  (department, span) = @absence(option) else return
  @spare[department].add_away(span, 1)
  party_for(edit @away[department], option.session, span).people.push(person)
}

fn Board.remove_away(edit self, person: Int, option: Option) {
  (department, span) = @absence(option) else return
  @spare[department].add_away(span, -1)
  party_for(edit @away[department], option.session, span).people.retain(other => other != person)
}

// A party stays once it's empty, since places are often given up just for a moment.
fn party_for(edit parties: List<Party>, session: Int, span: Span) -> edit Party {
  index =
    parties.partition_point(party => (party.span.start, party.session) < (span.start, session))
  if parties.get(index)?.session != session { parties.insert(index, Party { session, span }) }
  parties[index]
}

// The rooms and presenters that new sessions can have, once the unused ones are canceled.
pub fn Board.hosts(self) -> Hosts {
  var hosts = Hosts.of(@roster)
  for id, sitting in @sittings {
    if not @is_unused(id) { hosts.book(sitting.session) }
  }

  hosts
}

fn Board.is_unused(self, session: Int) -> Bool {
  @is_open(session) and @sittings[session].is_empty()
}

pub fn Board.cancel_unused_sessions(edit self, which: fn(Sitting) -> Bool) {
  @keep_sessions(
    Set.of(@sittings.keys().filter(id => not (@is_unused(id) and which(@sittings[id]))))
  )
}

// Cancels the others, which have to be empty.
pub fn Board.keep_sessions(edit self, kept: Set<Int>) {
  @sittings.retain((id, _) => kept.has(id))
  @timetable.retain(id => kept.has(id))
  @vacant.retain(id => kept.has(id))
}

// Returns the session's id. The caller has to have found that its room and presenter are free.
pub fn Board.add_session(edit self, session: Session) -> Int {
  id = @next_session_id
  @next_session_id += 1
  @insert_session(id, session)
  id
}

// Like `add_session`, for one that has its id already.
pub fn Board.insert_session(edit self, id: Int, session: Session) {
  // Only a session that's over can have lost its room.
  seats = if session.span.end <= @now { 0 } else { @roster.rooms[session.room].seats }
  @sittings[id] = Sitting { id, session, seats }
  @timetable.add(id, session)
  if seats > 0 { @vacant.add(id, session) }
}
