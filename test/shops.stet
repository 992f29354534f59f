// Runs a chain of shops through the built server. It has 10,000 people at hundreds of sites, and
// too few presenters to reach them all.
import exec
import json { Json }
import settings
import web
import /src/roster { Department, Employee, Id, Presenter, Room, Roster, Shift }
import /src/span { Span }
import ./run { Overview, Place, put, sign_in, start, token }

fn shift_on(first_day: Moment, day: Int, worker: Int) -> Span {
  start = first_day + 24h * day + 8h * (worker % 3)
  Span { start, end: start + 8h }
}

fn chain(first_day: Moment, shops: Int, presenters: Int) -> Roster {
  var roster = Roster.empty()
  (days, end) = (List.filled_by(35, day => day), first_day + 24h * 35)
  for i in 0..shops {
    roster.departments["s{i}"] = Department { site: "s{i}", minimum_staff: 1, max_away: 3 }
    roster.rooms["s{i}"] = Room {
      site: "s{i}",
      seats: 20,
      available: [Span { start: first_day, end }],
    }
  }

  for i in 0..presenters {
    roster.presenters["p{i}"] = Presenter {
      languages: ["en"],
      sites: roster.departments.keys(),
      available: days.map(day => shift_on(first_day, day, i)),
    }
  }

  for i in 0..10_000 {
    roster.employees["e{i}"] = Employee {
      name: "Person {i}",
      languages: ["en"],
      deadline: end,
      shifts: days.filter(day => (day + i / shops) % 7 < 5).map(day => {
        span = shift_on(first_day, day, i)
        Shift { department: "s{i % shops}", start: span.start, end: span.end }
      }),
    }
  }

  roster
}

pub data Counts is Json { covered: Int }
pub data Row { employee: Id, reason: Text }
pub data Report is Json { covered: Int, employees: List<Row> }

// Starts a campaign afresh, and returns how many people its plan covers.
pub fn plan(team: web.Client, roster: Roster) -> Int {
  _ = team.send("/campaigns/fall", web.Request { method: "DELETE" })
  put(team, "/campaigns/fall", json.encode(roster))
  team.post_json<Counts>("/campaigns/fall/plan", "\{}").covered
}

pub fn check_unreached(team: web.Client, covered: Int) {
  report = team.get_json<Report>("/campaigns/fall/unreached")
  listed = Set.of(report.employees.map(row => copy row.employee))
  if report.covered != covered or listed.size != 10_000 - covered { panic("someone isn't listed") }
  if report.employees.any(row => row.reason == "not_planned") { panic("the plan left work undone") }
}

fn check_second_languages(team: web.Client, edit server: exec.Child, first_day: Moment) {
  var roster = chain(first_day, shops: 200, presenters: 3)

  // allow(slow-guard): each language is checked once.
  for i in 0..10_000 { roster.employees["e{i}"].languages.push("l{i / 200 % 20}") }
  covered = plan(team, roster)
  if covered < 2_114 { panic("the plan covers too few") }
  check_unreached(team, covered)

  _ = exec.stop(server, :kill, 0s)
  server = start()
  check_unreached(team, covered)
}

fn check_plans(team: web.Client, first_day: Moment) {
  var roster = chain(first_day, shops: 1_000, presenters: 15)
  roster.settings.start_every_minutes = 5
  check_unreached(team, plan(team, roster))
  if plan(team, chain(first_day, shops: 200, presenters: 15)) < 9_695 {
    panic("the plan covers too few")
  }
}

// An employee takes the first other session that's offered to them. Returns false if there's none.
pub fn switch(team: web.Client, url: Url, employee: Str) -> Bool {
  // This and the list each take under a second, unless the machine is slow or busy.
  client = web.Client { ..sign_in(team, url, employee), timeout: 5s }
  Overview { place, options } = client.get_json<Overview>("/me/place")
  session = (options.first_where(each => each.obstacle is none and place?.session != each.session)
    else return false).session
  put(client, "/me/place", json.object().put("session", session.id).finish())
  if client.get_json<Overview>("/me/place").place != Place { session, confirmed: true } {
    panic("a switch is lost")
  }

  true
}

fn check_switches(team: web.Client, url: Url, first_day: Moment) {
  if plan(team, chain(first_day, shops: 800, presenters: 15)) < 6_625 {
    panic("the plan covers too few")
  }

  if ["e9", "e10", "e509"].count(id => switch(team, url, id)) == 0 { panic("nothing is offered") }
}

fn main() {
  url = settings.url("URL") else panic("URL isn't set")
  var server = start()

  // Each request takes a few seconds at most. This leaves time for a slow or busy machine.
  team = web.Client { site: web.site(url), auth: web.bearer_from_secret(token, url), timeout: 30s }
  first_day = Clock.now().round_up(24h) + 48h
  check_second_languages(team, edit server, first_day)
  check_plans(team, first_day)
  check_switches(team, url, first_day)

  if exec.stop(server, :term, 10s) is not :exited(0) { panic("the server didn't stop cleanly") }
}
