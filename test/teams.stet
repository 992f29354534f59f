// Raises the minimum staffing in an office of 2,000 teams, on the built server, while a presenter
// takes a day off. Thousands of people then need another seat at once.
import json { Json }
import random
import web
import /src/audit
import /src/roster { Department, Employee, Id, Presenter, Room, Roster, Shift }
import /src/span { Span }
import ./support/requests { listed_schedule, plan_afresh, unreached }
import ./support/rosters { day_to_start }
import ./support/server { with_server }

fn office_of_teams(first_day: Moment) -> Roster {
  var roster = Roster.empty(), rng = random.new(1)
  var days = List.filled_by(35, day => {
    Span { start: first_day + 24h * day + 9h, end: first_day + 24h * day + 17h }
  })

  for i in 0..2_000 {
    roster.departments["d{i}"] = Department { site: "hq", minimum_staff: 1, max_away: 2 }
  }

  for i in 0..2 {
    roster.rooms["r{i}"] = Room { site: "hq", seats: 200, available: days }
    roster.presenters["p{i}"] = Presenter { languages: ["en"], sites: ["hq"], available: days }
  }

  for i in 0..10_000 {
    rng.shuffle(edit days)
    roster.employees["e{i}"] = Employee {
      name: "Person {i}",
      languages: ["en"],
      deadline: first_day + 24h * 35,
      shifts: days[..25].map(day => Shift {
        department: "d{i / 5}",
        start: day.start,
        end: day.end,
      }),
    }
  }

  roster
}

data Changes is Json { moved: List<Id>, lost_place: List<Id> }

fn main() {
  with_server(timeout: 30s, checks: server => {
    team = server.team
    first_day = day_to_start()
    var roster = office_of_teams(first_day)
    if plan_afresh(team, roster) != 10_000 { panic("the plan left people out") }
    before = listed_schedule(team)

    for id in roster.departments.keys() { roster.departments[id].minimum_staff = 2 }
    _ = roster.presenters["p0"].available.remove(0)
    request = web.Request { method: "PUT", body: :bytes("application/json", json.encode(roster)) }
    changes = json.decode<Changes>(team.request("/campaigns/fall", request).body)
    saved = team.request("/campaigns/fall", web.Request { max_body: 48 << 20 }).body
    if json.decode<Roster>(saved) != roster { panic("the old roster is in force") }

    after = listed_schedule(team)
    if not audit.departments_are_staffed(roster, after, first_day) { panic("a team is short") }
    lost = before.places.keys().filter(id => not after.places.has(id))
    moved = after.places.keys().filter(id => after.places[id] != before.places[id])
    listed = unreached(team).employees.map(row => copy row.employee)
    if Set.of(changes.moved) != Set.of(moved) { panic("the reply doesn't say who was moved") }
    if Set.of(changes.lost_place) != Set.of(lost) or Set.of(listed) != Set.of(lost) {
      panic("the team isn't told who lost a place")
    }
  })
}
