// The team's routes for loading a campaign.
import server/http { Request, Response }
import server/verbs { Verbs }
import ./access { Team }
import ./roster { Id, Roster }
import ./state { database }

pub fn add_routes(edit router: http.Router<Text>) {
  router.with(http.Options { max_body: 48 << 20, memory: 1 << 30, cpu: 10s }, group => {
    // allow(mass-assignment): a roster holds only what the team loads.
    group.write("PUT /campaigns/:campaign", load)
    group.read("GET /campaigns/:campaign", show)
  })
}

fn load(team: Team, request: Request, campaign: Id, take roster: Roster) -> Response {
  roster.validate()
  loaded = Frozen.of(roster)
  database.write(request, team, (state, _) => {
    state.rosters.put(campaign, loaded)
    http.empty(204)
  })
}

fn show(_: Team, request: Request, campaign: Id) -> Response {
  database.read(request, state => http.json_of(200, state.roster(campaign).value))
}
