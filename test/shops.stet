// Runs a chain of shops through the built server. It has 10,000 people at hundreds of sites, and
// too few presenters to reach them all.
import web
import /src/roster { Department, Employee, Presenter, Room, Roster, Shift }
import /src/span { Span }
import ./support/requests { check_unreached, plan_afresh, switch_promptly }
import ./support/rosters { day_to_start, shift_time }
import ./support/server { Server, with_server }

fn chain(first_day: Moment, shops: Int, presenters: Int) -> Roster {
  var roster = Roster.empty()
  (days, end) = (List.filled_by(35, day => day), first_day + 24h * 35)
  for i in 0..shops {
    roster.departments["s{i}"] = Department { site: "s{i}", minimum_staff: 1, max_away: 3 }
    roster.rooms["s{i}"] = Room {
      site: "s{i}",
      seats: 20,
      available: [Span { start: first_day, end }],
    }
  }

  for i in 0..presenters {
    roster.presenters["p{i}"] = Presenter {
      languages: ["en"],
      sites: roster.departments.keys(),
      available: days.map(day => shift_time(first_day, day, i % 3)),
    }
  }

  for i in 0..10_000 {
    roster.employees["e{i}"] = Employee {
      name: "Person {i}",
      languages: ["en"],
      deadline: end,
      shifts: days.filter(day => (day + i / shops) % 7 < 5).map(day => {
        span = shift_time(first_day, day, i % 3)
        Shift { department: "s{i % shops}", start: span.start, end: span.end }
      }),
    }
  }

  roster
}

fn check_second_languages(edit server: Server, first_day: Moment) {
  var roster = chain(first_day, shops: 200, presenters: 3)

  // allow(slow-guard): each language is checked once.
  for i in 0..10_000 { roster.employees["e{i}"].languages.push("l{i / 200 % 20}") }
  covered = plan_afresh(server.team, roster)
  if covered < 2_114 { panic("the plan covers too few") }
  check_unreached(server.team, covered)

  server.kill_and_restart()
  check_unreached(server.team, covered)
}

fn check_plans(team: web.Client, first_day: Moment) {
  var roster = chain(first_day, shops: 1_000, presenters: 15)
  roster.settings.start_every_minutes = 5
  check_unreached(team, plan_afresh(team, roster))
  if plan_afresh(team, chain(first_day, shops: 200, presenters: 15)) < 9_695 {
    panic("the plan covers too few")
  }
}

fn check_switches(server: Server, first_day: Moment) {
  if plan_afresh(server.team, chain(first_day, shops: 800, presenters: 15)) < 6_625 {
    panic("the plan covers too few")
  }

  if ["e9", "e10", "e509"].count(id => switch_promptly(server, id)) == 0 {
    panic("nothing is offered")
  }
}

fn main() {
  // Each request takes a few seconds at most. This leaves time for a slow or busy machine.
  with_server(timeout: 30s, checks: server => {
    first_day = day_to_start()
    check_second_languages(edit server, first_day)
    check_plans(server.team, first_day)
    check_switches(server, first_day)
  })
}
