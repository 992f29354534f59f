// Small rosters for tests. Times are hours after the start of a Tuesday, the day after a simulated
// server starts.
import ./roster { Department, Employee, Presenter, Room, Roster, Settings, Shift }
import ./schedule { Place, Schedule, Session }
import ./span { Span }

pub fn hour(n: Int) -> Moment { Moment.from_seconds(1_803_945_600) + 1h * n }

pub fn hours(start: Int, end: Int) -> Span { Span { start: hour(start), end: hour(end) } }

pub fn shift(start: Int, end: Int, department: Str = "ward") -> Shift {
  Shift { department, start: hour(start), end: hour(end) }
}

pub fn worker(start: Int, end: Int, language: Str = "en", department: Str = "ward") -> Employee {
  Employee {
    name: "A. Worker",
    languages: [language],
    deadline: hour(72),
    shifts: [shift(start, end, department)],
  }
}

// One site, with two departments, a room of two seats and a presenter who speaks English and
// Spanish. Sessions last an hour, start on the hour and need no notice.
pub fn clinic(employees: [(Str, Employee)]) -> Roster {
  var roster =
    Roster.empty(Settings { session_minutes: 60, start_every_minutes: 60, notice_minutes: 0 })
  for id in ["ward", "lab"] {
    roster.departments[id] = Department { site: "north", minimum_staff: 0, max_away: 10 }
  }

  roster.rooms["oak"] = Room { site: "north", seats: 2, available: [hours(0, 72)] }
  roster.presenters["pat"] = Presenter {
    languages: ["en", "es"],
    sites: ["north"],
    available: [hours(0, 72)],
  }

  for (id, employee) in employees { roster.employees[id] = employee }
  roster
}

// The ward spares one person. With two rooms of one seat, and a presenter for each language, only
// that keeps a late hire who speaks Spanish from a time.
pub fn small_ward(employees: [(Str, Employee)]) -> Roster {
  var roster = clinic(employees)
  roster.departments["ward"].max_away = 1
  roster.rooms["oak"].seats = 1
  roster.rooms["elm"] = copy roster.rooms["oak"]
  roster.presenters["rosa"] = Presenter { ..roster.presenters["pat"], languages: ["es"] }
  roster
}

// Someone whose deadline is the end of the first day.
pub fn day_worker(
  start: Int,
  end: Int,
  language: Str = "en",
  department: Str = "ward",
) -> Employee {
  Employee { ..worker(start, end, language, department), deadline: hour(24) }
}

// The clinic for just its first day. The ward spares one person, the room has ten seats, and Pat
// speaks only English.
pub fn one_day(employees: [(Str, Employee)]) -> Roster {
  var roster = clinic(employees)
  roster.departments["ward"].max_away = 1
  roster.rooms["oak"] = Room { site: "north", seats: 10, available: [hours(0, 24)] }
  roster.presenters["pat"] = Presenter {
    languages: ["en"],
    sites: ["north"],
    available: [hours(0, 24)],
  }

  roster
}

pub fn session_at(start: Int, language: Str = "en") -> Session {
  Session { site: "north", room: "oak", presenter: "pat", language, span: hours(start, start + 1) }
}

// Numbers the sessions from 1, and gives each of their people a provisional place.
pub fn schedule_of(sessions: [(Session, List<Text>)]) -> Schedule {
  var schedule = Schedule { next_session_id: sessions.size + 1 }
  for index, (session, people) in sessions {
    schedule.sessions[index + 1] = session
    for id in people { schedule.places[id] = Place { session: index + 1 } }
  }

  schedule
}
