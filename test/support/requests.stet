// The requests that the scripts send, and the parts of the replies that they read. A request fails
// unless it gets a 2xx status, and is for the campaign "fall" unless it names another.
import json { Json }
import web
import /src/roster { Id, Roster }
import /src/schedule { Place, Schedule, Session }
import /src/span { Span }
import /src/views { SessionView }
import ./server { Server }

pub fn put(client: web.Client, path: Url, body: Str) {
  _ = client.request(path, web.Request { method: "PUT", body: :bytes("application/json", body) })
}

pub fn delete(team: web.Client, path: Url) {
  _ = team.request(path, web.Request { method: "DELETE" })
}

pub fn load(team: web.Client, roster: Roster, campaign: Str = "fall") {
  put(team, "/campaigns/{campaign}", json.encode(roster))
}

pub data Counts is Json { covered: Int, unreached: Int }

pub fn plan(team: web.Client, campaign: Str = "fall") -> Counts {
  team.post_json<Counts>("/campaigns/{campaign}/plan", "\{}")
}

// Deletes the campaign if there is one, and returns how many people a new one's plan covers.
pub fn plan_afresh(team: web.Client, roster: Roster) -> Int {
  _ = team.send("/campaigns/fall", web.Request { method: "DELETE" })
  load(team, roster)
  plan(team).covered
}

pub data Row { employee: Id, reason: Text }

pub data Report is Json {
  covered: Int,
  briefed: Int,
  unreached: Int,
  sheets_due: List<Int>,
  reasons: Map<Text, Int>,
  employees: List<Row>,
}

pub fn unreached(team: web.Client, campaign: Str = "fall") -> Report {
  team.get_json<Report>("/campaigns/{campaign}/unreached")
}

// After a plan for 10,000 people, everyone whom it left out is listed, and nobody is `not_planned`.
pub fn check_unreached(team: web.Client, covered: Int) {
  report = unreached(team)
  listed = Set.of(report.employees.map(row => copy row.employee))
  if report.covered != covered or listed.size != 10_000 - covered { panic("someone isn't listed") }
  if report.employees.any(row => row.reason == "not_planned") { panic("the plan left work undone") }
}

data Attendee { employee: Id }
data Sitting { session: SessionView, places: List<Attendee> }
data Sittings is Json { sessions: List<Sitting> }

// Its places are in order of time, and don't say whether they're confirmed.
pub fn listed_schedule(team: web.Client) -> Schedule {
  var schedule = Schedule {}
  for Sitting { session, places } in team.get_json<Sittings>("/campaigns/fall/sessions").sessions {
    SessionView { id, site, room, presenter, language, .. } = session
    span = Span { start: session.start, end: session.end }
    schedule.sessions[id] = Session { site, room, presenter, language, span }
    for attendee in places { schedule.places[attendee.employee] = Place { session: id } }
  }

  schedule
}

pub data Listed { id: Int }
pub data Option { session: Listed, obstacle: Text? }
pub data Held { session: Listed, confirmed: Bool }
pub data Overview is Json { place: Held?, briefed: Bool, options: List<Option> }

pub fn overview_of(team: web.Client, employee: Str, campaign: Str = "fall") -> Overview {
  team.get_json<Overview>("/campaigns/{campaign}/employees/{employee}/place")
}

data Issued is Json { key: Text }

// A client with a new key for an employee.
fn sign_in(server: Server, employee: Str) -> web.Client {
  key = server.team.post_json<Issued>("/campaigns/fall/employees/{employee}/key", "\{}").key
  web.Client { site: web.site(server.url), auth: web.bearer_from_secret(key, server.url) }
}

// A switch that an employee has made with their own key.
pub type Switch { client: web.Client, session: Listed }

fn switch(take client: web.Client, session: Listed) -> Switch {
  put(client, "/me/place", json.object().put("session", session.id).finish())
  Switch { client, session }
}

pub fn Switch.check_is_kept(self) {
  if @client.get_json<Overview>("/me/place").place != Held { session: @session, confirmed: true } {
    panic("a switch is lost")
  }
}

// An employee takes the last session that's offered to them, which may be their own.
pub fn take_last_offer(server: Server, employee: Str) -> Switch {
  client = sign_in(server, employee)
  options = client.get_json<Overview>("/me/place").options
  last = options.last_where(option => option.obstacle is none) else panic("nothing is offered")
  switch(client, last.session)
}

// An employee takes the first other session that's offered to them, and has it at once. Returns
// false if there's none.
pub fn switch_promptly(server: Server, employee: Str) -> Bool {
  // On the scripts' rosters, each request takes under a second unless the machine is slow or busy.
  client = web.Client { ..sign_in(server, employee), timeout: 5s }
  Overview { place, options, .. } = client.get_json<Overview>("/me/place")
  other = options.first_where(each => each.obstacle is none and place?.session != each.session)
  switch(client, (other else return false).session).check_is_kept()
  true
}
