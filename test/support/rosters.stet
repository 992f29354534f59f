// Rosters of the largest size, with 10,000 employees and 250,000 shifts, that several scripts use.
import random
import /src/roster { Department, Employee, Presenter, Room, Roster, Settings, Shift }
import /src/span { Span }

const site_count = 20
pub const days = 35
const languages: List<Text> = ["en", "es", "tl", "vi", "zh"]

// A midnight that's far enough ahead that no session closes while a script runs.
pub fn day_to_start() -> Moment { Clock.now().round_up(24h) + 48h }

// Each day has three shifts of eight hours.
pub fn shift_time(first_day: Moment, day: Int, shift: Int) -> Span {
  start = first_day + 24h * day + 8h * shift
  Span { start, end: start + 8h }
}

// Twenty sites over five weeks. Nobody presents in the first employee's language.
pub fn largest_roster(first_day: Moment) -> Roster {
  var roster = Roster.empty(), rng = random.new(1)
  whole = Span { start: first_day, end: first_day + 24h * days }
  for i in 0..200 {
    roster.departments["d{i}"] = Department {
      site: "s{i % site_count}",
      minimum_staff: 3,
      max_away: 3,
    }
  }

  for i in 0..60 {
    roster.rooms["r{i}"] = Room { site: "s{i % site_count}", seats: 15 + i / 3, available: [whole] }
  }

  for i in 0..15 {
    roster.presenters["p{i}"] = Presenter {
      languages: ["en", languages[i % 5]],
      sites: List.filled_by(site_count, site => "s{site}"),
      available: List.filled_by(days, day => shift_time(first_day, day, i % 3)),
    }
  }

  for i in 0..10_000 {
    var workdays = List.filled_by(days, day => day)
    rng.shuffle(edit workdays)
    language = if i == 0 {
      "fr"
    } else if rng.below(3) == 0 {
      languages[rng.below(5)][..]
    } else {
      "en"
    }

    roster.employees["e{i}"] = Employee {
      name: "Person {i}",
      languages: [language],
      deadline: first_day + 168h * (3 + rng.below(3)),
      shifts: workdays[..25].map(day => {
        Span { start, end } = shift_time(first_day, day, i % 3)
        Shift { department: "d{i % 200}", start, end }
      }),
    }
  }

  roster
}

// As large, but everyone works the same hours at one site, so every session suits everyone. Each
// room has time for 400 sessions.
fn one_site(first_day: Moment, departments: Int, max_away: Int, rooms: Int, seats: Int) -> Roster {
  var roster = Roster.empty(Settings { session_minutes: 30 })
  available = List.filled_by(25, day => shift_time(first_day, day, 1))
  for i in 0..departments {
    roster.departments["d{i}"] = Department { site: "s", minimum_staff: 3, max_away }
  }

  for i in 0..rooms {
    roster.rooms["r{i}"] = Room { site: "s", seats, available }
    roster.presenters["p{i}"] = Presenter { languages: ["en"], sites: ["s"], available }
  }

  for i in 0..10_000 {
    roster.employees["e{i}"] = Employee {
      name: "Person {i}",
      languages: ["en"],
      deadline: first_day + 24h * days,
      shifts: available.map(span => Shift {
        department: "d{i % departments}",
        start: span.start,
        end: span.end,
      }),
    }
  }

  roster
}

pub type Shortage = seats | max_away | minimum_staff

// Each of these leaves 2,000 people out.
pub fn crowded(first_day: Moment, shortage: Shortage) -> Roster {
  match shortage {
    :seats => one_site(first_day, departments: 200, max_away: 5, rooms: 20, seats: 1)
    :max_away => one_site(first_day, departments: 20, max_away: 1, rooms: 10, seats: 2)
    :minimum_staff => {
      var roster = one_site(first_day, departments: 200, max_away: 5, rooms: 5, seats: 4)
      for i in 160..200 { roster.departments["d{i}"].minimum_staff = 50 }
      roster
    }
  }
}
