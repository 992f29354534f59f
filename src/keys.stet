// The team's routes for issuing and revoking employees' keys.
import codec
import error
import server/auth
import server/http { Request, Response }
import server/verbs { Verbs }
import ./access { Team }
import ./roster { Id }
import ./state { database, Key }

pub fn add_routes(edit router: http.Router<Text>) {
  router.write("POST /campaigns/:campaign/employees/:employee/key", issue)
  router.write("DELETE /campaigns/:campaign/employees/:employee/key", revoke)
}

// A new key replaces the employee's last one. Only its hash is saved.
fn issue(team: Team, request: Request, campaign: Id, employee: Id) -> Response {
  token = auth.new_token()
  response = database.write(request, team, (state, tx) => {
    if not state.roster(campaign).employees.has(employee) { fail error.not_found() }
    tenure = state.keys.get((campaign, employee))?.tenure else tx.new_id()
    state.keys.put((campaign, employee), Key { hash: codec.hex(token.hash), tenure })
    http.json(201, "\{}")
  })

  response.with_token("key", token)
}

fn revoke(team: Team, request: Request, campaign: Id, employee: Id) -> Response {
  database.write(request, team, (state, _) => {
    if state.keys.get((campaign, employee))?.hash is none { fail error.not_found() }
    _ = state.keys.update((campaign, employee), key => { key.hash = none })
    http.empty(204)
  })
}
