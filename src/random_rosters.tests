// Random rosters, and random changes to them.
import random { Rng }
import ./roster {
  Department, Employee, Id, Languages, Period, Presenter, Room, Roster, Settings, Shift,
}
import ./samples { hour }
import ./span { Span }

// In half hours. No room is available after this, but a second shift may last two hours longer.
pub const day_length = 12

pub fn half_hour(n: Int) -> Moment { hour(0) + 30m * n }

// A small and crowded roster, in which every limit is often reached.
pub fn random_roster(edit rng: Rng) -> Roster {
  var roster = Roster.empty(Settings {
    session_minutes: [30, 45, 60][rng.below(3)],
    start_every_minutes: [20, 30, 30, 60][rng.below(4)],
    travel_minutes: 30 * rng.below(3),
    notice_minutes: 30 * rng.below(2),
  })

  for i, site in ["north", "north", "south"] {
    Span { start, end } = random_span(edit rng)
    roster.departments["d{i}"] = Department {
      site,
      minimum_staff: rng.below(2),
      max_away: 1 + rng.below(2),
      periods: [Period { start, end, minimum_staff: rng.below(3) }],
    }

    roster.rooms["r{i}"] = Room {
      site,
      seats: 1 + rng.below(3),
      available: [random_span(edit rng), random_span(edit rng)],
    }
  }

  for i in 0..3 {
    sites: List<Id> = if i == 0 { ["north"] } else { ["north", "south"] }
    roster.presenters["p{i}"] = Presenter {
      languages: random_languages(edit rng),
      sites,
      available: [random_span(edit rng), random_span(edit rng)],
    }
  }

  for i in 0..16 { roster.employees["e{i}"] = random_employee(edit rng) }
  roster
}

fn random_employee(edit rng: Rng) -> Employee {
  Span { start, end } = random_span(edit rng)
  late = if rng.below(4) == 0 { 10m } else { 0m }
  var shifts: List<Shift> = [Shift { department: "d{rng.below(3)}", start: start + late, end }]
  if rng.below(3) == 0 {
    back = end + 30m * rng.below(2)
    shifts.push(Shift { department: "d{rng.below(3)}", start: back, end: back + 1h })
    rng.shuffle(edit shifts)
  }

  Employee {
    name: "A. Worker",
    languages: if rng.below(20) == 0 { ["fr"] } else { random_languages(edit rng) },
    deadline: half_hour(6 + rng.below(day_length)),
    shifts,
  }
}

// A roster with time for many sessions, and whose presenters can be asked for Vietnamese.
pub fn roomy_roster(edit rng: Rng) -> Roster {
  var roster = random_roster(edit rng)
  for i in 0..3 {
    day = Span { start: half_hour(0), end: half_hour(day_length) }
    roster.rooms["r{i}"].available.push(day)
    roster.presenters["p{i}"].available.push(day)
    if i == 2 or rng.below(2) == 0 { roster.presenters["p{i}"].languages.push("vi") }
  }

  roster
}

// Someone who speaks Vietnamese, or seldom English, and has up to three short shifts.
pub fn random_hire(edit rng: Rng) -> Employee {
  var shifts = List<Shift>(), start = rng.below(day_length / 2)
  for _ in 0..1 + rng.below(3) {
    end = start + 1 + rng.below(3)
    shifts.push(Shift {
      department: "d{rng.below(3)}",
      start: half_hour(start),
      end: half_hour(end),
    })

    start = end + rng.below(3)
  }

  Employee {
    ..random_employee(edit rng),
    languages: [if rng.below(4) == 0 { "en" } else { "vi" }],
    shifts,
  }
}

fn random_languages(edit rng: Rng) -> Languages {
  match rng.below(4) {
    0 => ["es"]
    1 => ["en", "es"]
    else => ["en"]
  }
}

fn random_span(edit rng: Rng) -> Span {
  start = rng.below(day_length / 2)
  Span { start: half_hour(start), end: half_hour(start + 1 + rng.below(day_length - start)) }
}

// The part of a roster that a change was made to.
pub type Part = employee(Text) | room(Text) | presenter(Text) | department(Text) | several

pub fn change_at_random(edit roster: Roster, edit rng: Rng) -> Part {
  other = random_roster(edit rng)
  match rng.below(16) {
    0 | 1 => roster.settings = other.settings
    2 => roster.departments = other.departments
    3 => roster.rooms = other.rooms
    4 => roster.presenters = other.presenters
    5 | 6 => return :room(replace_or_remove(edit roster.rooms, other.rooms, edit rng))
    7 => return :presenter(replace_or_remove(edit roster.presenters, other.presenters, edit rng))
    8 => {
      id = "d{rng.below(3)}"
      roster.departments[id] = other.departments["d{rng.below(3)}"]  // It may change its site.
      return :department(id)
    }
    9 => {
      id = "r{rng.below(3)}"
      if edit roster.rooms.get(id) is some(room) { room.seats = 1 }
      return :room(id)
    }
    10 | 11 => {
      id = "e{rng.below(16)}"
      if edit roster.employees.get(id) is some(employee) {
        for edit shift in employee.shifts { shift.department = "d{rng.below(2)}" }
      }

      return :employee(id)
    }
    else => return :employee(replace_or_remove(edit roster.employees, other.employees, edit rng))
  }

  :several
}

// Returns the entry's id.
fn replace_or_remove<T: Copy + Owned>(
  edit entries: Map<Id, T>,
  others: Map<Id, T>,
  edit rng: Rng,
) -> Text {
  id = others.key_at(rng.below(others.size))
  if rng.below(4) == 0 {
    entries.swap_remove(id)
  } else {
    entries[id] = others.value_at(rng.below(others.size))
  }

  id
}
