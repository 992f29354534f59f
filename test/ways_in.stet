// Runs a crowded office through the built server, in which 2,000 people can only get in if a
// colleague moves to an evening session that hasn't been planned yet.
import exec
import json
import settings
import web
import /src/roster { Roster }
import ./run { Overview, Reasons, Sittings, crowded, put, start, token }
import ./shops { Counts, plan, switch }

// Rooms, presenters and some people stay for two more hours each day.
fn with_evenings(take roster: Roster, people: [Text]) -> Roster {
  for id in roster.departments.keys() { roster.departments[id].minimum_staff = 0 }
  for id in roster.rooms.keys() {
    for edit span in roster.rooms[id].available { span.end += 2h }
  }

  for id in roster.presenters.keys() {
    for edit span in roster.presenters[id].available { span.end += 2h }
  }

  for id in people {
    for edit shift in roster.employees[id].shifts { shift.end += 2h }
  }

  roster
}

fn not_planned(team: web.Client) -> Int {
  team.get_json<Reasons>("/campaigns/fall/unreached").reasons["not_planned"]
}

fn main() {
  url = settings.url("URL") else panic("URL isn't set")
  var server = start()
  team = web.Client { site: web.site(url), auth: web.bearer_from_secret(token, url), timeout: 60s }
  roster = crowded(Clock.now().round_up(24h) + 48h, :max_away)
  _ = plan(team, roster)
  placed = team.get_json<Sittings>("/campaigns/fall/sessions").sessions
    .flat_map(sitting => sitting.places.map(attendee => copy attendee.employee))

  // Only one person could move, so every switch of theirs would strand their department's 100.
  put(team, "/campaigns/fall", json.encode(with_evenings(roster, placed[..1])))
  if not_planned(team) != 100 { panic("a way in is missed") }
  options = team.get_json<Overview>("/campaigns/fall/employees/{placed[0]}/place").options
  if options.count(option => option.obstacle is none) != 1 { panic("a way in is on offer") }

  put(team, "/campaigns/fall", json.encode(with_evenings(roster, placed)))
  if not_planned(team) != 2_000 { panic("a way in is missed") }
  if not switch(team, url, placed[0]) { panic("nothing is offered") }
  if team.post_json<Counts>("/campaigns/fall/plan", "\{}").covered != 10_000 {
    panic("the plan left people out")
  }

  if exec.stop(server, :term, 10s) is not :exited(0) { panic("the server didn't stop cleanly") }
}
