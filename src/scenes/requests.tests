// The requests that scenes send, all for the campaign "fall", and ways to read the replies.
import json
import server/scenarios { Reply, TestClient, as_user, wait }
import /src/main { team_token }
import /src/reasons { Reason }
import /src/roster { Employee, Roster }
import /src/schedule { Place, Schedule, Session }
import /src/span { Span }
import /src/views { SessionView }

pub fn team() -> TestClient {
  as_user("hr").with_header("authorization", "Bearer {team_token}")
}

pub fn key_of(employee: Str) -> Text { "/campaigns/fall/employees/{employee}/key" }

pub fn signed_in(employee: Str) -> TestClient {
  key = team().post(key_of(employee), "").text_at("key")
  as_user(employee).with_header("authorization", "Bearer {key}")
}

pub fn load(roster: Roster) -> Reply { team().put("/campaigns/fall", json.encode(roster)) }

pub fn hire(id: Str, employee: Employee) -> Reply {
  team().put("/campaigns/fall/employees/{id}", json.encode(employee))
}

pub fn plan() -> Reply { team().post("/campaigns/fall/plan", "") }

pub fn sessions() -> Reply { team().get("/campaigns/fall/sessions") }

pub fn unreached() -> Reply { team().get("/campaigns/fall/unreached") }

pub fn place_of(employee: Str) -> Text { "/campaigns/fall/employees/{employee}/place" }

pub fn choice(session: Int) -> Text { json.object().put("session", session).finish() }

pub fn sheet_path(session: Int) -> Text { "/campaigns/fall/sessions/{session}/attendance" }

// The request has no list of walk-ins unless one is given.
pub fn record(session: Int, present: [Str], walk_ins: [Str]? = none) -> Reply {
  var body = json.object().put("present", present)
  if walk_ins is some(ids) { body = body.put("walk_ins", ids) }
  team().put(sheet_path(session), body.finish())
}

// The server's clock may be a fraction of a second behind the test's.
pub fn wait_until(at: Moment) { wait(at + 1s - Clock.now()) }

pub fn is_refused(reply: Reply, code: Str) -> Bool {
  reply.status() == 409 and reply.text_at("error") == code
}

data ListedPlace { employee: Text, confirmed: Bool }
data ListedSession { session: SessionView, places: List<ListedPlace> }
data SessionList is json.Json { sessions: List<ListedSession> }

pub fn listed_schedule() -> Schedule {
  var listed = Schedule {}
  for ListedSession { session, places: attendees } in json.decode<SessionList>(
    sessions().body
  ).sessions {
    SessionView { id, site, room, presenter, language, .. } = session
    span = Span { start: session.start, end: session.end }
    listed.sessions[id] = Session { site, room, presenter, language, span }
    for attendee in attendees {
      listed.places[attendee.employee] = Place { session: id, is_confirmed: attendee.confirmed }
    }
  }

  listed
}

pub fn held_by(employee: Str) -> Place? { listed_schedule().places.get(employee) }

pub fn start_of(employee: Str) -> Moment {
  (listed_schedule().session_of(employee) else panic("the test expects a place")).span.start
}

pub fn starts_of(employees: [Str]) -> List<Moment> { employees.map(id => start_of(id)) }

pub fn missed(employee: Str) -> Text { team().get(place_of(employee)).json_at("missed") }

pub fn is_briefed(employee: Str) -> Bool {
  team().get(place_of(employee)).json_at("briefed") == "true"
}

data SheetLine { employee: Text, attendance: Text?, walk_in: Bool }
data SheetLines is json.Json { people: List<SheetLine> }

// Such as "al present, ann absent, di present walk-in".
pub fn sheet(session: Int) -> Text {
  json.decode<SheetLines>(team().get(sheet_path(session)).body).people
    .map(
      line => "{line.employee} {line.attendance else "null"}{if line.walk_in { " walk-in" } else { "" }}"
    )
    .join(", ")
}

// One person is unreached, for this reason.
pub fn expect_unreached(employee: Str, reason: Reason) {
  report = unreached()
  expect report.int_at("unreached") == 1 and report.text_at("employees.0.employee") == employee
  expect report.text_at("employees.0.reason") == reason.name
}

pub fn expect_plan_changes_nothing() {
  before = sessions().body
  expect plan().json_at("sessions_added") == "[]" and sessions().body == before
}
