// Runs a crowded office through the built server, in which 2,000 people can only get in if a
// colleague moves to an evening session that hasn't been planned yet.
import web
import /src/roster { Id, Roster }
import ./support/requests {
  listed_schedule, load, overview_of, plan, plan_afresh, switch_promptly, unreached,
}
import ./support/rosters { crowded, day_to_start }
import ./support/server { with_server }

// Rooms, presenters and some people stay for two more hours each day.
fn with_evenings(take roster: Roster, people: [Id]) -> Roster {
  for id in roster.departments.keys() { roster.departments[id].minimum_staff = 0 }
  for id in roster.rooms.keys() {
    for edit span in roster.rooms[id].available { span.end += 2h }
  }

  for id in roster.presenters.keys() {
    for edit span in roster.presenters[id].available { span.end += 2h }
  }

  for id in people {
    for edit shift in roster.employees[id].shifts { shift.end += 2h }
  }

  roster
}

fn not_planned(team: web.Client) -> Int { unreached(team).reasons["not_planned"] }

fn main() {
  with_server(timeout: 60s, checks: server => {
    team = server.team
    roster = crowded(day_to_start(), :max_away)
    _ = plan_afresh(team, roster)
    placed = listed_schedule(team).places.keys()

    // Only one person could move, so every switch of theirs would strand their department's 100.
    load(team, with_evenings(roster, placed[..1]))
    if not_planned(team) != 100 { panic("a way in is missed") }
    options = overview_of(team, placed[0]).options
    if options.count(option => option.obstacle is none) != 1 { panic("a way in is on offer") }

    load(team, with_evenings(roster, placed))
    if not_planned(team) != 2_000 { panic("a way in is missed") }
    if not switch_promptly(server, placed[0]) { panic("nothing is offered") }
    if plan(team).covered != 10_000 { panic("the plan left people out") }
  })
}
