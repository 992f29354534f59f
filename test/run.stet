// Runs the largest roster through the built server: 10,000 employees with 250,000 shifts, at 20
// sites over five weeks. Tests of behavior, races and failures are in src/.
import exec
import json { Json }
import random
import settings
import tasks
import web
import /src/roster { Department, Employee, Presenter, Room, Roster, Settings, Shift }
import /src/span { Span }

pub const token: Literal = "a-long-token-for-the-team"
const site_count = 20
const days = 35
const languages: List<Text> = ["en", "es", "tl", "vi", "zh"]

// Each day has three shifts of eight hours.
fn shift_time(first_day: Moment, day: Int, shift: Int) -> Span {
  start = first_day + 24h * day + 8h * shift
  Span { start, end: start + 8h }
}

pub fn largest_roster(first_day: Moment) -> Roster {
  var roster = Roster.empty(), rng = random.new(1)
  whole = Span { start: first_day, end: first_day + 24h * days }
  for i in 0..200 {
    roster.departments["d{i}"] = Department {
      site: "s{i % site_count}",
      minimum_staff: 3,
      max_away: 3,
    }
  }

  for i in 0..60 {
    roster.rooms["r{i}"] = Room { site: "s{i % site_count}", seats: 15 + i / 3, available: [whole] }
  }

  for i in 0..15 {
    roster.presenters["p{i}"] = Presenter {
      languages: ["en", languages[i % 5]],
      sites: List.filled_by(site_count, site => "s{site}"),
      available: List.filled_by(days, day => shift_time(first_day, day, i % 3)),
    }
  }

  for i in 0..10_000 {
    var workdays = List.filled_by(days, day => day)
    rng.shuffle(edit workdays)
    language = if i == 0 {
      "fr"
    } else if rng.below(3) == 0 {
      languages[rng.below(5)][..]
    } else {
      "en"
    }

    roster.employees["e{i}"] = Employee {
      name: "Person {i}",
      languages: [language],
      deadline: first_day + 168h * (3 + rng.below(3)),
      shifts: workdays[..25].map(day => {
        Span { start, end } = shift_time(first_day, day, i % 3)
        Shift { department: "d{i % 200}", start, end }
      }),
    }
  }

  roster
}

// As large, but everyone works the same hours at one site, so every session suits everyone. Each
// room has time for 400 sessions.
fn office(first_day: Moment, departments: Int, max_away: Int, rooms: Int, seats: Int) -> Roster {
  var roster = Roster.empty(Settings { session_minutes: 30 })
  available = List.filled_by(25, day => shift_time(first_day, day, 1))
  for i in 0..departments {
    roster.departments["d{i}"] = Department { site: "s", minimum_staff: 3, max_away }
  }

  for i in 0..rooms {
    roster.rooms["r{i}"] = Room { site: "s", seats, available }
    roster.presenters["p{i}"] = Presenter { languages: ["en"], sites: ["s"], available }
  }

  for i in 0..10_000 {
    roster.employees["e{i}"] = Employee {
      name: "Person {i}",
      languages: ["en"],
      deadline: first_day + 24h * days,
      shifts: available.map(span => Shift {
        department: "d{i % departments}",
        start: span.start,
        end: span.end,
      }),
    }
  }

  roster
}

// Starts the server, and waits until it says that it's ready.
pub fn start() -> exec.Child {
  program = settings.program("PROGRAM") else panic("PROGRAM isn't set")
  options = exec.Start {
    output: :pipe,
    error: :inherit,
    settings: [exec.EnvVar { name: "TEAM_TOKENS", value: "hr:{token}" }],
    overrides: exec.any_environment(),
  }

  :started(server) = exec.start(program, options) else panic("the server didn't start")
  if Exec.stream(server, :output)?.next() is none { panic("the server didn't start") }
  server
}

data Counts is Json { covered: Int, unreached: Int }
pub data Listed { id: Int }
pub data Option { session: Listed, obstacle: Text? }
pub data Place is Json { session: Listed, confirmed: Bool }
pub data Overview is Json { place: Place?, options: List<Option> }
data Issued is Json { key: Text }
pub data Attendee { employee: Text }
pub data Sitting { session: Span, places: List<Attendee> }
pub data Sittings is Json { sessions: List<Sitting> }
pub data Reasons is Json { reasons: Map<Text, Int> }

pub fn put(client: web.Client, path: Url, body: Str) {
  _ = client.request(path, web.Request { method: "PUT", body: :bytes("application/json", body) })
}

// A client with a new key for an employee.
pub fn sign_in(team: web.Client, url: Url, employee: Str) -> web.Client {
  key = team.post_json<Issued>("/campaigns/fall/employees/{employee}/key", "\{}").key
  web.Client { site: web.site(url), auth: web.bearer_from_secret(key, url) }
}

// An employee takes the last session that's offered to them. Returns a client with their key, and
// that session.
fn switch(team: web.Client, url: Url, employee: Str) -> (web.Client, Listed) {
  client = sign_in(team, url, employee)
  options = client.get_json<Overview>("/me/place").options
  last = options.last_where(option => option.obstacle is none) else panic("nothing is offered")
  put(client, "/me/place", json.object().put("session", last.session.id).finish())
  (client, last.session)
}

fn check_switches(switched: [(web.Client, Listed)]) {
  for (client, session) in switched {
    if client.get_json<Overview>("/me/place").place != Place { session, confirmed: true } {
      panic("a switch is lost")
    }
  }
}

pub type Shortage = seats | max_away | minimum_staff

// Each of these leaves 2,000 people out.
pub fn crowded(first_day: Moment, shortage: Shortage) -> Roster {
  match shortage {
    :seats => office(first_day, departments: 200, max_away: 5, rooms: 20, seats: 1)
    :max_away => office(first_day, departments: 20, max_away: 1, rooms: 10, seats: 2)
    :minimum_staff => {
      var roster = office(first_day, departments: 200, max_away: 5, rooms: 5, seats: 4)
      for i in 160..200 { roster.departments["d{i}"].minimum_staff = 50 }
      roster
    }
  }
}

// Whatever keeps people out, each change that looks for seats for them stays within its limits.
fn check_crowded(team: web.Client, url: Url, take roster: Roster) {
  _ = team.request("/campaigns/fall", web.Request { method: "DELETE" })
  put(team, "/campaigns/fall", json.encode(roster))
  if team.post_json<Counts>("/campaigns/fall/plan", "\{}").covered != 8_000 {
    panic("the plan left seats empty")
  }

  first = switch(team, url, "e0")
  _ = team.request("/campaigns/fall/employees/e1", web.Request { method: "DELETE" })
  for id in roster.rooms.keys() { roster.rooms[id].seats += 1 }
  put(team, "/campaigns/fall", json.encode(roster))
  check_switches([first, switch(team, url, "e2")])
}

// 4,000 people keep their places, and 6,000 late hires wait for a plan. Of those, 4,000 can each
// only come at a time that a leaver has freed, so that every free seat is someone's only option.
fn check_late_hires(team: web.Client, url: Url, first_day: Moment) {
  var roster = crowded(first_day, :max_away)
  roster.rooms["extra"] = copy roster.rooms["r0"]
  rosa_leaves = shift_time(first_day, 13, 1).start
  roster.presenters["rosa"] = Presenter {
    languages: ["es"],
    sites: ["s"],
    available: [Span { start: first_day, end: rosa_leaves }],
  }

  _ = team.request("/campaigns/fall", web.Request { method: "DELETE" })
  put(team, "/campaigns/fall", json.encode(roster))
  _ = team.post_json<Counts>("/campaigns/fall/plan", "\{}")

  var places = List<(Text, Span)>()  // in order of time
  for sitting in team.get_json<Sittings>("/campaigns/fall/sessions").sessions {
    for attendee in sitting.places { places.push((attendee.employee, sitting.session)) }
  }

  for (id, Span { start, end }) in places[..4_000] {
    edit hire = roster.employees[id]
    only_time = Shift { ..hire.shifts[0], start, end }
    hire.shifts = [only_time] + hire.shifts.filter(shift => shift.start >= rosa_leaves)
  }

  stays = Set.of(places[4_000..].map(place => place.0))
  for id in roster.employees.keys() {
    if not stays.has(id) { roster.employees[id].languages = ["es"] }
  }

  put(team, "/campaigns/fall", json.encode(roster))
  last = places[places.size - 1].0
  options = team.get_json<Overview>("/campaigns/fall/employees/{last}/place").options
  if options.count(option => option.obstacle == "someones_only_option") < 2_000 {
    panic("a late hire's only time is on offer")
  }

  check_switches([switch(team, url, last)])
  if team.get_json<Reasons>("/campaigns/fall/unreached").reasons["not_planned"] != 6_000 {
    panic("a late hire has no time left")
  }
}

// Every shift is over, and the next roster has none of them, so they all have to be kept.
fn check_past_shifts(team: web.Client, first_day: Moment) {
  _ = team.request("/campaigns/fall", web.Request { method: "DELETE" })
  for day in [first_day - 24h * (days + 3), first_day] {
    put(team, "/campaigns/fall", json.encode(largest_roster(day)))
  }

  _ = team.request("/campaigns/fall/employees/e0", web.Request { method: "DELETE" })
  if team.post_json<Counts>("/campaigns/fall/plan", "\{}").covered != 9_999 {
    panic("the plan left people out")
  }
}

fn main() {
  url = settings.url("URL") else panic("URL isn't set")
  var server = start()
  team = web.Client { site: web.site(url), auth: web.bearer_from_secret(token, url), timeout: 120s }
  first_day = Clock.now().round_up(24h) + 48h  // so that no session closes while this runs
  var roster = largest_roster(first_day)
  put(team, "/campaigns/fall", json.encode(roster))

  // Nobody presents in the first employee's language.
  expected = Counts { covered: 9_999, unreached: 1 }
  if team.post_json<Counts>("/campaigns/fall/plan", "\{}") != expected {
    panic("the plan left people out")
  }

  // These work at different sites, so they can't want the same seat.
  switched = tasks.map_index(10, i => switch(team, url, "e{i + 1}"))

  // It's all really on the disk.
  _ = exec.stop(server, :kill, 0s)
  server = start()
  if team.get_json<Counts>("/campaigns/fall/unreached") != expected { panic("a place is lost") }
  check_switches(switched)

  // Now most places are dropped, and the save checks each of them. The confirmed ones stay.
  for id in roster.rooms.keys() { roster.rooms[id].seats = 1 }
  put(team, "/campaigns/fall", json.encode(roster))
  check_switches(switched)

  for shortage in Shortage.all { check_crowded(team, url, crowded(first_day, shortage)) }
  check_late_hires(team, url, first_day)
  check_past_shifts(team, first_day)

  if exec.stop(server, :term, 10s) is not :exited(0) { panic("the server didn't stop cleanly") }
}
