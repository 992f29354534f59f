// Raises the minimum staffing in an office of 2,000 teams, on the built server, while a presenter
// takes a day off. Thousands of people then need another seat at once.
import exec
import json { Json }
import random
import settings
import web
import /src/audit
import /src/roster { Department, Employee, Id, Presenter, Room, Roster, Shift }
import /src/schedule { Place, Schedule, Session }
import /src/span { Span }
import /src/views { SessionView }
import ./run { start, token }
import ./shops { Report, plan }

fn office(first_day: Moment) -> Roster {
  var roster = Roster.empty(), rng = random.new(1)
  var days = List.filled_by(35, day => {
    Span { start: first_day + 24h * day + 9h, end: first_day + 24h * day + 17h }
  })

  for i in 0..2_000 {
    roster.departments["d{i}"] = Department { site: "hq", minimum_staff: 1, max_away: 2 }
  }

  for i in 0..2 {
    roster.rooms["r{i}"] = Room { site: "hq", seats: 200, available: days }
    roster.presenters["p{i}"] = Presenter { languages: ["en"], sites: ["hq"], available: days }
  }

  for i in 0..10_000 {
    rng.shuffle(edit days)
    roster.employees["e{i}"] = Employee {
      name: "Person {i}",
      languages: ["en"],
      deadline: first_day + 24h * 35,
      shifts: days[..25].map(day => Shift {
        department: "d{i / 5}",
        start: day.start,
        end: day.end,
      }),
    }
  }

  roster
}

data Attendee { employee: Id }
data Sitting { session: SessionView, places: List<Attendee> }
data Sittings is Json { sessions: List<Sitting> }
data Changes is Json { moved: List<Id>, lost_place: List<Id> }

fn listed_schedule(team: web.Client) -> Schedule {
  var schedule = Schedule {}
  for Sitting { session, places } in team.get_json<Sittings>("/campaigns/fall/sessions").sessions {
    SessionView { id, site, room, presenter, language, .. } = session
    span = Span { start: session.start, end: session.end }
    schedule.sessions[id] = Session { site, room, presenter, language, span }
    for attendee in places { schedule.places[attendee.employee] = Place { session: id } }
  }

  schedule
}

fn main() {
  url = settings.url("URL") else panic("URL isn't set")
  var server = start()
  team = web.Client { site: web.site(url), auth: web.bearer_from_secret(token, url), timeout: 30s }
  first_day = Clock.now().round_up(24h) + 48h
  var roster = office(first_day)
  if plan(team, roster) != 10_000 { panic("the plan left people out") }
  before = listed_schedule(team)

  for id in roster.departments.keys() { roster.departments[id].minimum_staff = 2 }
  _ = roster.presenters["p0"].available.remove(0)
  request = web.Request { method: "PUT", body: :bytes("application/json", json.encode(roster)) }
  changes = json.decode<Changes>(team.request("/campaigns/fall", request).body)
  saved = team.request("/campaigns/fall", web.Request { max_body: 48 << 20 }).body
  if json.decode<Roster>(saved) != roster { panic("the old roster is in force") }

  after = listed_schedule(team)
  if not audit.departments_are_staffed(roster, after, first_day) { panic("a team is short") }
  lost = before.places.keys().filter(id => not after.places.has(id))
  moved = after.places.keys().filter(id => after.places[id] != before.places[id])
  unreached =
    team.get_json<Report>("/campaigns/fall/unreached").employees.map(row => copy row.employee)
  if Set.of(changes.moved) != Set.of(moved) { panic("the reply doesn't say who was moved") }
  if Set.of(changes.lost_place) != Set.of(lost) or Set.of(unreached) != Set.of(lost) {
    panic("the team isn't told who lost a place")
  }

  if exec.stop(server, :term, 10s) is not :exited(0) { panic("the server didn't stop cleanly") }
}
