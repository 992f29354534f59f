// Starts and stops the built server, for the scripts in test/ and slow/.
import exec
import settings
import web

const token: Literal = "a-long-token-for-the-team"

pub type Server { pub readonly url: Url, pub readonly team: web.Client, process: exec.Child }

// Runs some checks on a new server, which then has to stop cleanly. `timeout` is for each of the
// team's requests.
pub fn with_server<E>(timeout: Duration, checks: fn(edit Server) fails E) {
  url = settings.url("URL") else panic("URL isn't set")
  team = web.Client { site: web.site(url), auth: web.bearer_from_secret(token, url), timeout }
  var server = Server { url, team, process: start() }
  checks(edit server)
  if exec.stop(server.process, :term, 10s) is not :exited(0) {
    panic("the server didn't stop cleanly")
  }
}

// Only what's really on the disk survives this.
pub fn Server.kill_and_restart(edit self) {
  _ = exec.stop(@process, :kill, 0s)
  @process = start()
}

// Waits until the server says that it's ready.
fn start() -> exec.Child {
  program = settings.program("PROGRAM") else panic("PROGRAM isn't set")
  options = exec.Start {
    output: :pipe,
    error: :inherit,
    settings: [exec.EnvVar { name: "TEAM_TOKENS", value: "hr:{token}" }],
    overrides: exec.any_environment(),
  }

  :started(process) = exec.start(program, options) else panic("the server didn't start")
  if Exec.stream(process, :output)?.next() is none { panic("the server didn't start") }
  process
}
