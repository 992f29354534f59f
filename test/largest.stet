// Runs the largest rosters through the built server. It checks that:
// - One of 20 sites is planned, and its switches survive a kill and a change to every room.
// - One of a single site is planned and changed, whichever shortage keeps 2,000 people out.
// - A switch leaves each of 6,000 late hires a time.
// - A roster can follow one whose shifts are all past.
//
// Tests of behavior, races and failures are in src/.
import tasks
import web
import /src/roster { Presenter, Roster, Shift }
import /src/span { Span }
import ./support/requests {
  Counts, delete, listed_schedule, load, overview_of, plan, take_last_offer, unreached,
}
import ./support/rosters { Shortage, crowded, day_to_start, days, largest_roster, shift_time }
import ./support/server { Server, with_server }

fn check_many_sites(edit server: Server, first_day: Moment) {
  var roster = largest_roster(first_day)
  load(server.team, roster)
  expected = Counts { covered: 9_999, unreached: 1 }
  if plan(server.team) != expected { panic("the plan left people out") }

  // These work at different sites, so they can't want the same seat.
  switches = tasks.map_index(10, i => take_last_offer(server, "e{i + 1}"))

  server.kill_and_restart()
  report = unreached(server.team)
  if (Counts { covered: report.covered, unreached: report.unreached }) != expected {
    panic("a place is lost")
  }

  for switch in switches { switch.check_is_kept() }

  // Now most places are dropped, and the save checks each of them. The confirmed ones stay.
  for id in roster.rooms.keys() { roster.rooms[id].seats = 1 }
  load(server.team, roster)
  for switch in switches { switch.check_is_kept() }
}

// Whatever keeps people out, each change that looks for seats for them stays within its limits.
fn check_crowded(server: Server, take roster: Roster) {
  team = server.team
  delete(team, "/campaigns/fall")
  load(team, roster)
  if plan(team).covered != 8_000 { panic("the plan left seats empty") }

  first = take_last_offer(server, "e0")
  delete(team, "/campaigns/fall/employees/e1")
  for id in roster.rooms.keys() { roster.rooms[id].seats += 1 }
  load(team, roster)
  second = take_last_offer(server, "e2")
  first.check_is_kept()
  second.check_is_kept()
}

// 4,000 people keep their places, and 6,000 late hires wait for a plan. Of those, 4,000 can each
// only come at a time that a leaver has freed, so that every free seat is someone's only option.
fn check_late_hires(server: Server, first_day: Moment) {
  team = server.team
  var roster = crowded(first_day, :max_away)
  roster.rooms["extra"] = copy roster.rooms["r0"]
  rosa_leaves = shift_time(first_day, 13, 1).start
  roster.presenters["rosa"] = Presenter {
    languages: ["es"],
    sites: ["s"],
    available: [Span { start: first_day, end: rosa_leaves }],
  }

  delete(team, "/campaigns/fall")
  load(team, roster)
  _ = plan(team)

  planned = listed_schedule(team)
  places = planned.places.map((id, place) => (copy id, planned.sessions[place.session].span))
  for (id, Span { start, end }) in places[..4_000] {
    edit hire = roster.employees[id]
    only_time = Shift { ..hire.shifts[0], start, end }
    hire.shifts = [only_time] + hire.shifts.filter(shift => shift.start >= rosa_leaves)
  }

  stays = Set.of(places[4_000..].map(place => place.0))
  for id in roster.employees.keys() {
    if not stays.has(id) { roster.employees[id].languages = ["es"] }
  }

  load(team, roster)
  last = places[places.size - 1].0
  options = overview_of(team, last).options
  if options.count(option => option.obstacle == "someones_only_option") < 2_000 {
    panic("a late hire's only time is on offer")
  }

  take_last_offer(server, last).check_is_kept()
  if unreached(team).reasons["not_planned"] != 6_000 { panic("a late hire has no time left") }
}

// Every shift is over, and the next roster has none of them, so they all have to be kept.
fn check_past_shifts(team: web.Client, first_day: Moment) {
  delete(team, "/campaigns/fall")
  for day in [first_day - 24h * (days + 3), first_day] { load(team, largest_roster(day)) }

  delete(team, "/campaigns/fall/employees/e0")
  if plan(team).covered != 9_999 { panic("the plan left people out") }
}

fn main() {
  with_server(timeout: 120s, checks: server => {
    first_day = day_to_start()
    check_many_sites(edit server, first_day)
    for shortage in Shortage.all { check_crowded(server, crowded(first_day, shortage)) }
    check_late_hires(server, first_day)
    check_past_shifts(server.team, first_day)
  })
}
