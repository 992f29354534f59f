// Draws rosters of the largest size in many shapes, and runs each through the built server.
// Whatever the shape, the team can plan, change the roster and see who is unreached, and a switch
// that's offered works.
import random { Rng }
import /src/roster { Department, Employee, Language, Presenter, Room, Roster, Settings, Shift }
import /src/span { Span }
import ./requests { check_unreached, load, plan, plan_afresh, switch_promptly, unreached }
import ./rosters { day_to_start }
import ./server { Server, with_server }

data Shape {
  sites: Int,
  departments: Int,  // At least one for each site
  rooms: Int,        // The same
  seats: Int,
  presenters: Int,
  languages: Int,
  minimum_staff: Int,
  max_away: Int,
  shift_hours: Int,
  spread_minutes: Int,  // How much later than their colleagues someone may start
  settings: Settings,
}

fn one_of(edit rng: Rng, choices: [Int]) -> Int { choices[rng.below(choices.size)] }

fn random_shape(edit rng: Rng) -> Shape {
  sites = one_of(edit rng, [1, 1, 20, 300, 2_000, 10_000])
  Shape {
    sites,
    departments: max(sites, one_of(edit rng, [1, 20, 200, 2_000])),
    rooms: max(sites, one_of(edit rng, [1, 3, 40])),
    seats: one_of(edit rng, [1, 4, 20, 200]),
    presenters: one_of(edit rng, [2, 6, 15, 60]),
    languages: one_of(edit rng, [1, 3, 12]),
    minimum_staff: if sites == 10_000 { 0 } else { rng.below(3) },
    max_away: one_of(edit rng, [1, 3, 100]),
    shift_hours: one_of(edit rng, [2, 8, 12, 24]),
    spread_minutes: one_of(edit rng, [1, 1, 240]),
    settings: Settings {
      session_minutes: one_of(edit rng, [20, 45, 120]),
      start_every_minutes: one_of(edit rng, [5, 15, 60]),
      travel_minutes: one_of(edit rng, [0, 60, 600]),
    },
  }
}

fn Shape.some_languages(self, edit rng: Rng) -> List<Language> {
  // allow(slow-guard): each language is checked once.
  List.filled_by(1 + rng.below(3), _ => Language("l{rng.below(@languages)}"))
}

fn Shape.roster(self, first_day: Moment, edit rng: Rng) -> Roster {
  var roster = Roster.empty(@settings), days = List.filled_by(35, day => first_day + 24h * day)
  whole = Span { start: first_day, end: first_day + 24h * 37 }
  for i in 0..@departments {
    roster.departments["d{i}"] = Department {
      site: "s{i % @sites}",
      minimum_staff: @minimum_staff,
      max_away: @max_away,
    }
  }

  for i in 0..@rooms {
    roster.rooms["r{i}"] = Room { site: "s{i % @sites}", seats: @seats + i % 2, available: [whole] }
  }

  for i in 0..@presenters {
    roster.presenters["p{i}"] = Presenter {
      languages: @some_languages(edit rng),
      sites: List.filled_by(@sites, site => "s{site}"),
      available: days.map(day => Span { start: day + 8h * (i % 3), end: day + 8h * (i % 3 + 1) }),
    }
  }

  for i in 0..10_000 {
    rng.shuffle(edit days)
    offset = 8h * (i % 3) + 1m * rng.below(@spread_minutes)
    roster.employees["e{i}"] = Employee {
      name: "Person {i}",
      languages: @some_languages(edit rng),
      deadline: whole.end,
      shifts: days[..25].map(day => Shift {
        department: "d{i % @departments}",
        start: day + offset,
        end: day + offset + 1h * @shift_hours,
      }),
    }
  }

  roster
}

// Some places stop holding, some seats open up, and some people can now only come on one day.
fn shake_up(edit roster: Roster, edit rng: Rng) {
  for id in roster.departments.keys() { roster.departments[id].minimum_staff += rng.below(2) }
  for id in roster.rooms.keys() { roster.rooms[id].seats += Int(rng.below(4) == 0) }
  roster.presenters["p0"].available.remove_range(0, 3)
  for id in roster.employees.keys() {
    if rng.below(10) == 0 { roster.employees[id].shifts.truncate(1) }
  }
}

fn check_shape(server: Server, seed: Int) {
  team = server.team
  var rng = random.new(seed)
  shape = random_shape(edit rng)
  Console.print("shape {seed}: {shape}")
  var roster = shape.roster(day_to_start(), edit rng)
  check_unreached(team, plan_afresh(team, roster))
  _ = switch_promptly(server, "e0")

  shake_up(edit roster, edit rng)
  load(team, roster)
  _ = unreached(team)
  for id in ["e1", "e2"] { _ = switch_promptly(server, id) }
  check_unreached(team, plan(team).covered)
}

pub fn check_shapes(seeds: [Int]) {
  with_server(timeout: 60s, checks: server => {
    for seed in seeds { check_shape(server, seed) }
  })
}
