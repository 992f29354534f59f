// Who may call. The benefits team signs in with the tokens in TEAM_TOKENS.
import server/auth
import server/config
import server/http

pub const team_role = 1

pub type Team = http.Staff<Text>

pub fn sign_in(team_tokens: config.Tokens, request: http.SignInRequest) -> auth.SignIn<Text> {
  auth.by_proof(auth.verify_token(request.bearer(), team_tokens), team_role)
}
