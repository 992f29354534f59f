// Who may call. The benefits team signs in with the tokens in TEAM_TOKENS, and an employee with a
// key that the team has issued for one campaign.
import codec
import error
import server/auth
import server/config
import server/http
import ./state { database, State }

pub const team_role = 1
const employee_role = 0

pub type Team = http.Staff<Text>

pub fn sign_in(team_tokens: config.Tokens, request: http.SignInRequest) -> auth.SignIn<Text> {
  if auth.verify_token(request.bearer(), team_tokens) is some(proof) {
    return auth.by_proof(proof, team_role)
  }

  auth.by_hash(request.bearer(), hash => {
    id = database.state().key_holder(codec.hex(hash)) else return :unknown
    :found(id, employee_role)
  })
}

// The store keeps its replies to repeated requests by this id, so no two people may ever share one.
// Its parts have no colons, so they can be taken apart again.
pub fn caller_id(campaign: Str, employee: Str, tenure: Str) -> Text {
  "employee:{campaign}:{employee}:{tenure}"
}

pub fn is_caller(id: Str, campaign: Str, employee: Str) -> Bool {
  id.starts_with(caller_id(campaign, employee, ""))
}

// The employee whose key signed a request in.
pub check KeyHolder { pub readonly campaign: Text, pub readonly employee: Text, tenure: Text }

// Fails with 403 for the team, who have no place of their own.
pub fn key_holder(caller: http.SignedIn<Text>) -> KeyHolder {
  if caller.role != employee_role { fail error.forbidden("this needs an employee's key") }
  [_, campaign, employee, tenure] = caller.id.split(':').list() else panic("sign_in made this id")
  KeyHolder { campaign, employee, tenure }
}

// Fails with 401 if they've left the roster since their request began, as their id may now be
// someone else's. A write needn't call this, since `State.check_caller` covers it.
pub fn KeyHolder.check_still_here(self, state: State) {
  if state.keys.get((@campaign, @employee))?.tenure != @tenure {
    fail error.new(401, code: "key_revoked")
  }
}
