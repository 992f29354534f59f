// These tests run the real server on a simulated network, disk and clock.
import json
import random
import tasks
import server/access_test { Customer }
import server/request_search
import server/scenarios { Reply, TestClient, anonymous, as_user, kill, start, wait }
import server/two_worlds
import ./model { World, new_session }
import ./random_rosters { change_at_random, half_hour, random_roster }
import ./reasons { Closest, Reason }
import ./reasons_model { why_unreached }
import ./roster { Department, Employee, Presenter, Roster, Shift }
import ./samples { clinic, day_worker, hour, hours, one_day, session_at, shift, small_ward, worker }
import ./schedule { Place, Schedule, Session }
import ./span { Span }
import ./views { SessionView }

const team_token = "a-long-token-for-the-team"

fn with_server(scene: fn()) {
  scenarios.run(main, settings: ["TEAM_TOKENS=hr:{team_token}"], scene)
}

fn team() -> TestClient {
  as_user("hr").with_header("authorization", "Bearer {team_token}")
}

fn load(roster: Roster) -> Reply { team().put("/campaigns/fall", json.encode(roster)) }

test "a roster survives a crash, and only the team can read or replace it" with scenarios {
  with_server(() => {
    roster = clinic([("ann", worker(8, 16))])
    expect team().get("/campaigns/fall").status() == 404
    expect load(roster).status() == 200
    expect anonymous().put("/campaigns/fall", "\{}").status() == 401
    expect anonymous().get("/campaigns/fall").status() == 401

    kill()
    start([])
    expect json.decode<Roster>(team().get("/campaigns/fall").body) == roster
  })
}

test "a bad roster is refused with the field that's at fault" with scenarios {
  with_server(() => {
    good = json.encode(clinic([("ann", worker(8, 16))]))
    for (right, wrong, field) in [
      (`"department":"ward"`, `"department":"kitchen"`, "employees.ann.shifts"),
      ("T16:00", "T08:00", "employees.ann.shifts[0]"),
      (`["en"]`, `["EN"]`, "employees.ann.languages[0]"),
      (`"seats":2`, `"seats":0`, "rooms.oak.seats"),
    ] {
      reply = team().put("/campaigns/fall", good.replace(right, wrong))
      expect reply.status() == 400 and reply.text_at("field") == field
    }

    twice = good.replace(`"lab":`, `"ward":`)
    expect team().put("/campaigns/fall", twice).status() == 400
    expect team().get("/campaigns/fall").status() == 404
  })
}

test "overlapping shifts are refused in a whole roster, and for one employee" with scenarios {
  with_server(() => {
    doubled = Employee { ..worker(8, 16), shifts: [shift(8, 16), shift(15, 20, "lab")] }
    _ = load(clinic([]))
    for reply in [
      load(clinic([("ann", doubled)])),
      team().put("/campaigns/fall/employees/ann", json.encode(doubled)),
    ] {
      expect reply.status() == 400 and reply.text_at("field") == "employees.ann.shifts"
    }
  })
}

fn plan() -> Reply { team().post("/campaigns/fall/plan", "") }

fn sessions() -> Reply { team().get("/campaigns/fall/sessions") }

test "a plan reserves a provisional place on each shift" with scenarios {
  with_server(() => {
    expect plan().status() == 404
    _ = load(clinic([("ann", worker(8, 16)), ("bo", worker(22, 30, "es"))]))
    expect plan().body
      == `{"covered":2,"unreached":0,"sessions_added":[1,2],"sessions_canceled":[],"placed":["ann","bo"],"moved":[],"lost_place":[]}`
    expect sessions().json_at("sessions.1.session")
      == `{"id":2,"site":"north","room":"oak","presenter":"pat","language":"es","start":"2027-03-02T22:00:00.000Z","end":"2027-03-02T23:00:00.000Z"}`
    expect sessions().json_at("sessions.1.places")
      == `[{"employee":"bo","name":"A. Worker","confirmed":false}]`
  })
}

test "a new roster says who was placed, who was moved and who lost a place" with scenarios {
  with_server(() => {
    _ = load(clinic([("ann", worker(8, 16)), ("bo", worker(22, 30)), ("cy", worker(40, 48))]))
    _ = plan()
    var roster = clinic([
      ("ann", worker(22, 30)),
      ("bo", worker(22, 30)),
      ("cy", worker(40, 48)),
      ("di", worker(8, 16)),
    ])
    roster.presenters["pat"].available = [hours(0, 30)]
    expect load(roster).body
      == `{"covered":3,"unreached":1,"sessions_added":[],"sessions_canceled":[3],"placed":["di"],"moved":["ann"],"lost_place":["cy"]}`
  })
}

test "a roster with only its settings is refused, and cancels nothing" with scenarios {
  with_server(() => {
    _ = load(clinic([("ann", worker(8, 16))]))
    _ = plan()
    expect team().put("/campaigns/fall", `{"settings":{"notice_minutes":60}}`).status() == 400
    expect sessions().int_at("sessions.0.places.size") == 1
  })
}

test "two plans and a new roster at once leave a schedule that suits that roster" with scenarios {
  with_server(() => {
    _ = load(clinic([("ann", worker(8, 16)), ("bo", worker(22, 30))]))
    changed = clinic([("ann", worker(8, 16)), ("bo", worker(40, 48))])
    replies =
      simulate(only: [], () => tasks.map_index(3, i => if i == 2 { load(changed) } else { plan() }))
    expect replies.all(reply => reply.status() == 200)
    expect plan().int_at("covered") == 2
    expect sessions().int_at("sessions.size") == 2
    expect sessions().text_at("sessions.1.session.start") == "2027-03-03T16:00:00.000Z"
  })
}

fn place_of(employee: Str) -> Text { "/campaigns/fall/employees/{employee}/place" }

fn choice(session: Int) -> Text { json.object().put("session", session).finish() }

// Session 1 is at 8:00, and is full with Ann and Bo, who have no other option. Session 2 is at
// 14:00 with Cy and Di, and session 3 is at 20:00 with Ed. Cy and Di could come to any of them.
fn plan_a_day() {
  _ = load(clinic([
    ("ann", worker(8, 9)),
    ("bo", worker(8, 9)),
    ("cy", worker(14, 15)),
    ("di", worker(14, 15)),
    ("ed", worker(20, 21)),
  ]))
  _ = plan()
  _ = load(clinic([
    ("ann", worker(8, 9)),
    ("bo", worker(8, 9)),
    ("cy", worker(8, 21)),
    ("di", worker(8, 21)),
    ("ed", worker(20, 21)),
  ]))
}

test "the team sees an employee's options, and switches for them" with scenarios {
  with_server(() => {
    plan_a_day()
    before = team().get(place_of("cy"))
    expect before.int_at("place.session.id") == 2 and before.json_at("place.confirmed") == "false"
    expect before.text_at("options.0.obstacle") == "session_full"
      and before.json_at("options.2.obstacle") == "null"

    expect team().put(place_of("cy"), choice(1)).text_at("error") == "session_full"
    expect team().put(place_of("ann"), choice(3)).text_at("error") == "unsuitable"
    expect team().put(place_of("cy"), choice(9)).status() == 404
    expect team().put(place_of("nobody"), choice(3)).status() == 404
    expect team().get(place_of("cy")).body == before.body

    expect team().put(place_of("cy"), choice(3)).json_at("confirmed") == "true"
    expect team().get(place_of("cy")).int_at("place.session.id") == 3
  })
}

test "when two people want the last seat at once, one gets it and the other keeps their place"
    with scenarios {
  with_server(() => {
    plan_a_day()
    people = ["cy", "di"]
    statuses = simulate(
      only: [],
      () => tasks.map_index(2, i => team().put(place_of(people[i]), choice(3)).status()),
    )
    expect statuses.sorted() == [200, 409]
    for i, person in people {
      expect team().get(place_of(person)).int_at("place.session.id")
        == if statuses[i] == 200 { 3 } else { 2 }
    }
  })
}

fn key_of(employee: Str) -> Text { "/campaigns/fall/employees/{employee}/key" }

fn signed_in(employee: Str) -> TestClient {
  key = team().post(key_of(employee), "").text_at("key")
  as_user(employee).with_header("authorization", "Bearer {key}")
}

test "an employee sees and switches their own place, and nobody else's" with scenarios {
  with_server(() => {
    plan_a_day()
    cy = signed_in("cy")
    expect cy.get("/me/place").body == team().get(place_of("cy")).body
    expect cy.put("/me/place", choice(3)).int_at("session.id") == 3
    expect team().get(place_of("cy")).json_at("place.confirmed") == "true"

    expect cy.get(place_of("di")).status() == 403
    expect cy.put(place_of("di"), choice(2)).status() == 403
    expect cy.post(key_of("di"), "").status() == 403
    expect team().get("/me/place").status() == 403
    expect team().post(key_of("nobody"), "").status() == 404
  })
}

test "a key ends when it's replaced or revoked, or its holder leaves the roster" with scenarios {
  with_server(() => {
    plan_a_day()
    (replaced, ann, bo, cy) = (signed_in("ann"), signed_in("ann"), signed_in("bo"), signed_in("cy"))
    for status in [204, 404] { expect team().delete(key_of("bo")).status() == status }
    _ = load(clinic([("ann", worker(8, 9)), ("bo", worker(8, 9))]))
    _ = load(clinic([("ann", worker(8, 9)), ("bo", worker(8, 9)), ("cy", worker(8, 9))]))
    expect ann.get("/me/place").status() == 200
    for client in [replaced, bo, cy] { expect client.get("/me/place").status() == 401 }
  })
}

// This is for `State.check_caller`. After a much slower body, the library refuses it first,
// with 503.
test "a switch that's still being sent when its key is revoked changes nothing" with scenarios {
  with_server(() => {
    plan_a_day()
    cy = signed_in("cy").with_slow_body(2s)
    statuses = tasks.map_index(2, i => {
      if i == 0 { return cy.put("/me/place", choice(3)).status() }
      wait(1s)
      team().delete(key_of("cy")).status()
    })

    expect statuses == [401, 204]
    expect team().get(place_of("cy")).int_at("place.session.id") == 2
  })
}

// This runs many times, with a crash, a power loss or a disk fault at each write in turn.
test "whatever fails, an acknowledged switch is kept and nobody loses a place" with scenarios {
  with_server(() => {
    plan_a_day()
    clients = [signed_in("cy"), signed_in("di")]
    replies = simulate(() => tasks.map_index(2, i => clients[i].put("/me/place", choice(3))))
    for i, reply in replies {
      if reply.end is :status(200) {
        expect clients[i].get("/me/place").int_at("place.session.id") == 3
      }
    }

    for id in ["ann", "bo", "cy", "di", "ed"] {
      expect team().get(place_of(id)).json_at("place") != "null"
    }

    expect sessions().int_at("sessions.2.places.size") <= 2
  })
}

fn unreached() -> Reply { team().get("/campaigns/fall/unreached") }

test "the team sees who is unreached and why, as the plan is made and time passes" with scenarios {
  with_server(() => {
    _ = load(clinic([("ann", worker(8, 16)), ("luc", worker(8, 16, "fr"))]))
    expect unreached().json_at("reasons") == `{"not_planned":1,"no_language":1}`
    expect unreached().text_at("employees.0.closest.start") == "2027-03-02T08:00:00.000Z"

    _ = plan()
    expect unreached().int_at("covered") == 1 and unreached().int_at("unreached") == 1
    expect unreached().json_at("employees")
      == `[{"employee":"luc","name":"A. Worker","languages":["fr"],"deadline":"2027-03-05T00:00:00.000Z","reason":"no_language","message":"No presenter speaks a language that they understand.","missed":[]}]`

    wait(96h)
    expect unreached().int_at("covered") == 1
      and unreached().json_at("reasons") == `{"deadline_passed":1}`
  })
}

data Attendee { employee: Text, confirmed: Bool }
data ListedSession { session: SessionView, places: List<Attendee> }
data SessionList is json.Json { sessions: List<ListedSession> }

fn listed_schedule() -> Schedule {
  var listed = Schedule {}
  for ListedSession { session, places: attendees } in json.decode<SessionList>(
    sessions().body
  ).sessions {
    SessionView { id, site, room, presenter, language, .. } = session
    span = Span { start: session.start, end: session.end }
    listed.sessions[id] = Session { site, room, presenter, language, span }
    for attendee in attendees {
      listed.places[attendee.employee] = Place { session: id, is_confirmed: attendee.confirmed }
    }
  }

  listed
}

data ReportRow { employee: Text, reason: Reason, closest: Closest? }

data Report is json.Json {
  covered: Int,
  unreached: Int,
  reasons: Map<Text, Int>,
  employees: List<ReportRow>,
}

fn expected_report(world: World) -> Report {
  employees = world.roster.employees
  lacking = employees.keys().filter(id => not world.schedule.places.has(id))
  addable = world.additions().map(addition => addition.sessions[new_session])
  var report = Report {
    covered: world.schedule.places.size,
    unreached: lacking.size,
    reasons: Map(),
    employees: [],
  }

  for employee in lacking.sorted_by(id => employees[id].deadline) {
    (reason, closest) = why_unreached(world, employee, addable)
    report.reasons.increment(reason.name)
    report.employees.push(ReportRow { employee, reason, closest })
  }

  report
}

test "the listed sessions pass the audit, and the report matches the model" (seed: u32)
    with scenarios {
  with_server(() => {
    var rng = random.new(seed)
    var roster = random_roster(edit rng)
    _ = load(roster)
    _ = plan()
    for round in 0..5 {
      // No session closes within a minute of this, so the time that requests take doesn't matter.
      now = half_hour(2 * round) - 2m
      wait(now - Clock.now())
      _ = change_at_random(edit roster, edit rng)
      expect load(roster).status() == 200

      world = World { roster, schedule: listed_schedule(), now }
      expect world.allows(world.schedule)
      expect json.decode<Report>(unreached().body) == expected_report(world)
    }
  })
}

test "a late hire gets a free seat, and a leaver's seat is passed on" with scenarios {
  with_server(() => {
    plan_a_day()
    path = "/campaigns/fall/employees"
    expect team().put("{path}/flo", json.encode(worker(20, 22))).json_at("placed") == `["flo"]`
    expect team().put("{path}/gus", json.encode(worker(8, 9))).int_at("unreached") == 1
    expect team().put("{path}/hal", json.encode(worker(8, 9, "en", "kitchen"))).status() == 400

    left = team().delete("{path}/ann")
    expect left.json_at("placed") == `["gus"]` and left.json_at("lost_place") == `["ann"]`
    expect team().delete("{path}/ann").status() == 404
  })
}

test "someone who changes department doesn't take a new colleague's confirmed place"
    with scenarios {
  with_server(() => {
    var roster = clinic([("ann", worker(8, 9, "en", "lab")), ("bo", worker(8, 9))])
    roster.departments["ward"].max_away = 1
    _ = load(roster)
    _ = plan()
    for id in ["ann", "bo"] { expect team().put(place_of(id), choice(1)).status() == 200 }

    reply = team().put("/campaigns/fall/employees/ann", json.encode(worker(8, 9)))
    expect reply.json_at("lost_place") == `["ann"]`
    expect team().get(place_of("bo")).json_at("place.confirmed") == "true"
  })
}

test "deleting a campaign ends its sessions and keys, and leaves the others" with scenarios {
  with_server(() => {
    plan_a_day()
    ann = signed_in("ann")
    _ = team().put("/campaigns/fall2", json.encode(Roster.empty()))
    expect team().get("/campaigns").body == `{"campaigns":["fall","fall2"]}`
    expect team().delete("/campaigns/fall").status() == 204
    expect team().get("/campaigns").body == `{"campaigns":["fall2"]}`

    _ = load(clinic([("ann", worker(8, 9))]))
    expect sessions().int_at("sessions.size") == 0 and ann.get("/me/place").status() == 401
  })
}

fn hire(id: Str, employee: Employee) -> Reply {
  team().put("/campaigns/fall/employees/{id}", json.encode(employee))
}

// The ward spares one person. Ann and Al are in session 1 at 9:00, and Bo is in session 2 at 11:00.
fn plan_a_morning() -> Roster {
  var roster = clinic([
    ("ann", worker(9, 12)),
    ("al", worker(9, 10, "en", "desk")),
    ("bo", worker(11, 12, "en", "desk")),
  ])
  roster.departments["desk"] = Department { ..roster.departments["ward"], max_away: 5 }
  roster.departments["ward"].max_away = 1
  roster.rooms["elm"] = copy roster.rooms["oak"]
  roster.presenters["pat"].languages = ["en"]
  roster.presenters["rosa"] = Presenter { ..roster.presenters["pat"], languages: ["es"] }
  _ = load(roster)
  _ = plan()
  expect ["ann", "al", "bo"].map(id => start_of(id)) == [hour(9), hour(9), hour(11)]
  roster
}

fn start_of(employee: Str) -> Moment {
  (listed_schedule().session_of(employee) else panic("the test expects a place")).span.start
}

fn is_refused(reply: Reply, code: Str) -> Bool {
  reply.status() == 409 and reply.text_at("error") == code
}

test "a switch can't take the only time at which a late hire could be planned for" with scenarios {
  with_server(() => {
    _ = plan_a_morning()
    _ = hire("eva", worker(11, 12, "es"))
    expect unreached().json_at("reasons") == `{"not_planned":1}`

    (ann, before) = (signed_in("ann"), sessions().body)
    for reply in [ann.put("/me/place", choice(2)), team().put(place_of("ann"), choice(2))] {
      expect is_refused(reply, "someones_only_option") and not reply.body.contains("eva")
    }

    expect sessions().body == before
    expect ann.get("/me/place").json_at("options.0.obstacle") == "null"
    expect ann.get("/me/place").text_at("options.1.obstacle") == "someones_only_option"
    expect ann.put("/me/place", choice(1)).status() == 200

    _ = plan()
    expect start_of("eva") == hour(11)
    expect is_refused(ann.put("/me/place", choice(2)), "too_many_away")
  })
}

test "a switch can take one of a late hire's times, if they have another" with scenarios {
  with_server(() => {
    _ = plan_a_morning()
    _ = hire("eva", worker(10, 12, "es"))
    expect signed_in("ann").put("/me/place", choice(2)).status() == 200
    _ = plan()
    expect start_of("eva") == hour(10)
  })
}

test "no time is kept for someone whom no plan could reach" with scenarios {
  with_server(() => {
    _ = plan_a_morning()
    _ = hire("eva", worker(11, 12, "vi"))
    expect unreached().json_at("reasons") == `{"no_language":1}`
    expect signed_in("ann").put("/me/place", choice(2)).status() == 200
  })
}

test "a switch can't move a colleague into a late hire's only time" with scenarios {
  with_server(() => {
    _ = plan_a_morning()
    _ = hire("di", worker(9, 12, "en", "desk"))
    expect start_of("di") == hour(11)
    _ = hire("eva", worker(11, 12, "es"))

    before = sessions().body
    expect is_refused(signed_in("di").put("/me/place", choice(1)), "someones_only_option")
    expect sessions().body == before
  })
}

test "when two switches at once would take a late hire's last two times, one is refused"
    with scenarios {
  with_server(() => {
    var roster = small_ward([("ann", worker(8, 9)), ("bo", worker(9, 10))])
    for (id, start) in [("cy", 14), ("di", 15)] {
      roster.employees[id] = worker(start, start + 1, "en", "lab")
    }

    for id in ["oak", "elm"] { roster.rooms[id].seats = 2 }
    _ = load(roster)
    _ = plan()
    people = ["ann", "bo"]
    for id in people { roster.employees[id] = worker(8, 16) }
    roster.employees["eva"] = worker(14, 16, "es")
    _ = load(roster)
    statuses = simulate(
      only: [],
      () => tasks.map_index(2, i => team().put(place_of(people[i]), choice(3 + i)).status()),
    )
    expect statuses.sorted() == [200, 409]
    expect plan().json_at("placed") == `["eva"]`
  })
}

type Bottleneck = max_away | seats

// Bo is in session 1 at 9:00, and Cy is in session 2 at 10:00. Only one person can come at a time.
fn plan_for_bo_and_cy(shifts_end: Int = 12, bottleneck: Bottleneck = :max_away) {
  var roster = clinic([("bo", worker(9, shifts_end)), ("cy", worker(9, shifts_end))])
  roster.departments["ward"].max_away = if bottleneck is :max_away { 1 } else { 5 }
  roster.rooms["oak"].seats = if bottleneck is :seats { 1 } else { 10 }
  _ = load(roster)
  _ = plan()
  expect starts_of(["bo", "cy"]) == [hour(9), hour(10)]
}

fn starts_of(employees: [Str]) -> List<Moment> { employees.map(id => start_of(id)) }

test "a switch can't take a late hire's only option, if a colleague could move to a new session"
    with scenarios {
  bottleneck = each(Bottleneck.all)
  with_server(() => {
    plan_for_bo_and_cy(bottleneck: bottleneck)
    _ = hire("eva", worker(9, 10))
    expect unreached().json_at("reasons") == `{"not_planned":1}`
    expect unreached().text_at("employees.0.closest.start") == "2027-03-02T09:00:00.000Z"

    (cy, before) = (signed_in("cy"), sessions().body)
    expect cy.get("/me/place").text_at("options.0.obstacle") == "someones_only_option"
    for reply in [cy.put("/me/place", choice(1)), team().put(place_of("cy"), choice(1))] {
      expect is_refused(reply, "someones_only_option")
    }

    expect sessions().body == before
    expect plan().body
      == `{"covered":3,"unreached":0,"sessions_added":[3],"sessions_canceled":[],"placed":["eva"],"moved":["bo"],"lost_place":[]}`
    expect start_of("bo") == hour(11) and held_by("eva") == Place { session: 1 }
  })
}

test "a switch is allowed if the colleague whom it moves can move again for a late hire"
    with scenarios {
  with_server(() => {
    plan_for_bo_and_cy()
    _ = hire("eva", worker(9, 11))
    expect unreached().json_at("reasons") == `{"not_planned":1}`
    expect signed_in("cy").put("/me/place", choice(1)).status() == 200
    expect held_by("bo") == Place { session: 2 }
    expect unreached().json_at("reasons") == `{"not_planned":1}`

    _ = plan()
    expect held_by("eva") == Place { session: 2 } and start_of("bo") == hour(11)
  })
}

test "the colleague who could make room can switch, if whoever takes their place could too"
    with scenarios {
  with_server(() => {
    plan_for_bo_and_cy()
    _ = hire("eva", worker(9, 10))
    expect signed_in("bo").put("/me/place", choice(2)).status() == 200
    expect held_by("cy") == Place { session: 1 }

    _ = plan()
    expect held_by("eva") == Place { session: 1 } and start_of("cy") == hour(11)
  })
}

test "confirming works even when it takes a late hire's way in" with scenarios {
  with_server(() => {
    plan_for_bo_and_cy()
    _ = hire("eva", worker(9, 10))
    bo = signed_in("bo")
    expect bo.get("/me/place").json_at("options.0.obstacle") == "null"
    expect bo.put("/me/place", choice(1)).status() == 200
    expect unreached().json_at("reasons") == `{"too_many_away":1}`
  })
}

test "nothing is kept for a late hire if no colleague has a time to move to" with scenarios {
  with_server(() => {
    plan_for_bo_and_cy(shifts_end: 11)
    _ = hire("eva", worker(9, 10))
    expect unreached().json_at("reasons") == `{"too_many_away":1}`
    expect signed_in("cy").put("/me/place", choice(1)).status() == 200
  })
}

// Ann and Bo were in session 1 at 9:00, which is over. The roster is then loaded with only the
// shifts that are still to come.
fn load_after_briefing() -> Reply {
  _ = load(clinic([("ann", worker(9, 10)), ("bo", worker(9, 10))]))
  _ = plan()
  wait(hour(11) - Clock.now())
  load(clinic([("ann", worker(57, 65)), ("bo", Employee { ..worker(9, 10), shifts: [] })]))
}

test "those who have been briefed stay covered when a roster leaves out past shifts"
    with scenarios {
  with_server(() => {
    reply = load_after_briefing()
    expect reply.int_at("covered") == 2 and reply.json_at("lost_place") == "[]"

    kill()
    start([])
    expect listed_schedule().places.keys() == ["ann", "bo"]
    expect unreached().int_at("unreached") == 0
    expect plan().json_at("sessions_added") == "[]"
  })
}

test "a past place goes with its language, or with a deadline before its end" with scenarios {
  with_server(() => {
    _ = load_after_briefing()
    expect hire("ann", worker(57, 65, "es")).json_at("lost_place") == `["ann"]`

    bo = Employee { ..worker(9, 10), shifts: [], deadline: hour(10) }
    expect hire("bo", bo).json_at("lost_place") == "[]"
    expect hire("bo", Employee { ..bo, deadline: hour(10) - 1m }).json_at("lost_place") == `["bo"]`
  })
}

test "a past place without its shift can be confirmed, or given up for a later one" with scenarios {
  with_server(() => {
    _ = load_after_briefing()
    _ = hire("cy", worker(57, 58))
    _ = plan()
    ann = signed_in("ann")
    expect ann.get("/me/place").int_at("place.session.id") == 1
    expect ann.put("/me/place", choice(1)).json_at("confirmed") == "true"
    expect is_refused(team().put(place_of("cy"), choice(1)), "unsuitable")
    expect ann.put("/me/place", choice(2)).int_at("session.id") == 2
  })
}

fn switch_once(client: TestClient, idempotency_key: Str, session: Int) -> Reply {
  client.with_header("idempotency-key", idempotency_key).put("/me/place", choice(session))
}

test "someone who's given a leaver's id doesn't get the leaver's reply" with scenarios {
  with_server(() => {
    _ = plan_a_morning()
    expect switch_once(signed_in("ann"), "switch-1", 2).status() == 200
    if each(true, false) {
      _ = team().delete("/campaigns/fall/employees/ann")
    } else {
      _ = team().delete("/campaigns/fall")
      _ = plan_a_morning()
    }

    _ = hire("ann", worker(9, 10))
    newcomer = signed_in("ann")
    expect is_refused(switch_once(newcomer, "switch-1", 2), "unsuitable")
    expect switch_once(newcomer, "switch-1", 1).int_at("session.id") == 1
  })
}

test "a leaver's slow request isn't answered for the next person with their id" with scenarios {
  with_server(() => {
    plan_a_day()
    (cy, method) = (signed_in("cy").with_slow_body(2s), each("GET", "PUT"))
    statuses = tasks.map_index(2, i => {
      if i == 0 { return cy.call(method, "/me/place", choice(3)).status() }
      wait(1s)
      _ = team().delete("/campaigns/fall/employees/cy")
      _ = hire("cy", worker(8, 21))
      team().post(key_of("cy"), "").status()
    })

    expect statuses == [401, 201]
  })
}

// Loads a campaign in which Ann can have either of two sessions.
fn plan_for_ann() {
  var roster = clinic([("al", worker(9, 10)), ("bo", worker(11, 12))])
  _ = load(roster)
  _ = plan()
  roster.employees["ann"] = worker(9, 12)
  _ = load(roster)
}

test "a switch is a repeat just when the same person has sent it before" (seed: u32)
    with scenarios {
  with_server(() => {
    plan_for_ann()
    var rng = random.new(seed), ann = signed_in("ann")
    var sent = Map<Int, Int>(), confirmed: Int? = none  // These are about whoever is Ann now.
    for _ in 0..20 {
      match rng.below(6) {
        0 => {
          // She leaves, in any of the ways that there are, and someone else gets her id.
          if rng.below(2) == 0 { _ = team().delete(key_of("ann")) }
          _ = match rng.below(3) {
            0 => team().delete("/campaigns/fall/employees/ann")
            1 => load(clinic([("al", worker(9, 10)), ("bo", worker(11, 12))]))
            else => team().delete("/campaigns/fall")
          }

          plan_for_ann()
          (ann, sent, confirmed) = (signed_in("ann"), Map(), none)
        }
        1 => {
          // None of these makes her someone else.
          match rng.below(3) {
            0 => _ = team().delete(key_of("ann"))
            1 => _ = hire("ann", worker(8, 13))
            else => {
              kill()
              start([])
            }
          }

          ann = signed_in("ann")
        }
        else => {
          (key, session) = (rng.below(3), 1 + rng.below(2))
          reply = switch_once(ann, "switch-{key}", session)
          if not sent.has(key) { (sent[key], confirmed) = (session, session) }
          if sent[key] == session {
            expect reply.int_at("session.id") == session
          } else {
            expect is_refused(reply, "key_reused")
          }

          place = listed_schedule().places["ann"]
          expect place.is_confirmed and place.session == confirmed
        }
      }
    }
  })
}

test "a roster that doesn't give a notice gets a day's, and one that gives 0 keeps it"
    with scenarios {
  with_server(() => {
    // The server starts just after 9:00 on the day before `hour(0)`.
    var roster = clinic([("ann", worker(-15, 33)), ("bo", worker(-15, -7))])
    roster.rooms["oak"].available = [hours(-15, 57)]
    roster.presenters["pat"].available = [hours(-15, 57)]
    without_notice = json.encode(roster).replace(`,"notice_minutes":0`, "")
    without_settings =
      "\{" + (without_notice.cut_text("},").1 else panic("the settings come first"))
    _ = team().put("/campaigns/fall", each(without_notice, without_settings))
    expect team().get("/campaigns/fall").int_at("settings.notice_minutes") == 1_440

    a_day_ahead = Clock.now() + 24h
    _ = plan()
    expect start_of("ann") >= a_day_ahead and unreached().json_at("reasons") == `{"too_soon":1}`

    _ = load(roster)
    kill()
    start([])
    expect team().get("/campaigns/fall").int_at("settings.notice_minutes") == 0
    expect plan().json_at("placed") == `["bo"]`
  })
}

// A colleague who's kept out of a session does learn that. Here both sessions have seats to spare.
test "a colleague can't tell which session someone is in, or whether they've confirmed it"
    with scenarios {
  set_time_limit(5m)
  two_worlds.run(with_server, worlds => {
    var roster = clinic([("ann", worker(8, 9)), ("bo", worker(14, 15))])
    roster.rooms["oak"].seats = 5
    _ = load(roster)
    _ = plan()
    for id in ["ann", "bo"] { roster.employees[id] = worker(8, 15) }
    _ = load(roster)

    (ann, bo) = (signed_in("ann"), signed_in("bo"))
    _ = worlds.secretly(
      owner: ann,
      outsiders: [bo, anonymous()],
      () => ann.put("/me/place", choice(2)),
    )
    for session in [1, 2] { expect bo.put("/me/place", choice(session)).status() == 200 }
  })
}

test "a colleague who's refused can't tell who took the last seat" with scenarios {
  set_time_limit(5m)
  two_worlds.run(with_server, worlds => {
    plan_a_day()
    _ = team().put("/campaigns/fall/employees/bo", json.encode(Employee {
      ..worker(8, 9),
      shifts: [shift(8, 9), shift(20, 21)],
    }))

    (bo, cy, di) = (signed_in("bo"), signed_in("cy"), signed_in("di"))
    _ = worlds.secretly_either(
      owner: cy,
      outsiders: [bo, anonymous()],
      () => cy.put("/me/place", choice(3)),
      () => di.put("/me/place", choice(3)),
    )
    expect bo.put("/me/place", choice(3)).text_at("error") == "session_full"
  })
}

fn with_campaign(scene: fn()) {
  with_server(() => {
    plan_a_day()
    _ = team().delete("/campaigns/fall/employees/ed")  // so that there's a seat for each customer
    wait_until(hour(9))                                // so that session 1 has a sheet
    scene()
  })
}

// To these two tests, each employee is a customer, and the team are staff.
fn set_up_customer(name: Str) -> Customer {
  own_campaign = clinic([(name, worker(8, 16)), ("{name}2", worker(8, 16))])
  _ = team().put("/campaigns/{name}", json.encode(own_campaign))
  _ = team()
    .put("/campaigns/fall/employees/{name}", json.encode(Employee { ..worker(8, 48), name }))
  _ = team().get(sheet_path(1))
  _ = record(1, ["ann", "bo"])
  employee = signed_in(name)
  _ = employee.put("/me/place", choice(employee.get("/me/place").int_at("place.session.id")))
  Customer { people: [employee], staff: [team()], staff_only: ["/campaigns/*"] }
}

test "each route keeps employees apart, and out of the team's routes" with scenarios {
  set_time_limit(5m)
  access_test.run(with_campaign, set_up_customer)
}

test "no sequence of requests breaks a rule" (seed: request_search.Seed) with scenarios {
  request_search.run(with_campaign, seed, set_up_customer)
}

// Ann and Al are in session 1 at 9:00, and Bo is in session 2 at 11:00. Ann could come to either.
fn plan_two_sessions() -> Roster {
  var roster = clinic([
    ("ann", Employee { ..worker(9, 12), name: "Ann", deadline: hour(24) }),
    ("al", Employee { ..worker(9, 10), name: "Al", deadline: hour(24) }),
    ("bo", Employee { ..worker(11, 12), name: "Bo", deadline: hour(24) }),
  ])
  roster.departments.swap_remove("lab")
  roster.departments["ward"].max_away = 5
  roster.presenters["pat"].languages = ["en"]
  _ = load(roster)
  _ = plan()
  expect ["ann", "al", "bo"].map(id => listed_schedule().places[id].session) == [1, 1, 2]
  roster
}

// The server's clock may be a fraction of a second behind the test's.
fn wait_until(at: Moment) { wait(at + 1s - Clock.now()) }

fn after_first_session(scene: fn(Roster)) {
  with_server(() => {
    roster = plan_two_sessions()
    wait_until(hour(10))
    scene(roster)
  })
}

fn sheet_path(session: Int) -> Text { "/campaigns/fall/sessions/{session}/attendance" }

fn record(session: Int, present: [Str]) -> Reply {
  team().put(sheet_path(session), json.object().put("present", present).finish())
}

data SheetLine { employee: Text, attendance: Text?, walk_in: Bool }
data SheetLines is json.Json { people: List<SheetLine> }

// Such as "al present, ann absent, di present walk-in".
fn sheet(session: Int) -> Text {
  json.decode<SheetLines>(team().get(sheet_path(session)).body).people
    .map(
      line => "{line.employee} {line.attendance else "null"}{if line.walk_in { " walk-in" } else { "" }}"
    )
    .join(", ")
}

test "a session's sheet is due once it's over, and only the team sees or records it"
    with scenarios {
  with_server(() => {
    _ = plan_two_sessions()
    wait_until(hour(10) - 1m)
    for reply in [team().get(sheet_path(1)), record(1, ["al"])] {
      expect is_refused(reply, "not_over")
    }

    expect unreached().json_at("sheets_due") == "[]"

    wait_until(hour(10))
    expect team().get(sheet_path(1)).body
      == `{"people":[{"employee":"al","name":"Al","attendance":null,"walk_in":false},{"employee":"ann","name":"Ann","attendance":null,"walk_in":false}]}`
    expect unreached().int_at("covered") == 3 and unreached().int_at("briefed") == 0
    expect unreached().json_at("sheets_due") == "[1]"
    ann = signed_in("ann")
    expect ann.get(sheet_path(1)).status() == 403
    expect ann.put(sheet_path(1), `{"present":["ann"]}`).status() == 403
    expect team().get(sheet_path(99)).status() == 404 and record(99, []).status() == 404
    expect team().get("/campaigns/spring/sessions/1/attendance").status() == 404
  })
}

test "a sheet keeps those who switch or lose their place after its session, until they leave"
    with scenarios {
  after_first_session(roster => {
    expect team().put(place_of("ann"), choice(2)).status() == 200
    expect hire("al", worker(9, 10, "es")).json_at("lost_place") == `["al"]`
    kill()
    start([])
    expect sheet(1) == "al null, ann null" and unreached().json_at("sheets_due") == "[1]"

    for id in ["al", "ann"] {
      _ = team().delete("/campaigns/fall/employees/{id}")
      _ = hire(id, roster.employees[id])
    }

    expect sheet(1) == "" and unreached().json_at("sheets_due") == "[]"
  })
}

test "someone who switches before their session ends isn't on its sheet" with scenarios {
  with_server(() => {
    _ = plan_two_sessions()
    wait_until(hour(10) - 1m)
    expect team().put(place_of("ann"), choice(2)).status() == 200
    wait_until(hour(12))
    expect sheet(1) == "al null" and sheet(2) == "ann null, bo null"
  })
}

test "a sheet is refused whole if it names someone who isn't on it, or has no list" with scenarios {
  after_first_session(_ => {
    before = sessions().body
    for id in [Text(copy "bo"), "Z".repeat(64)] {
      reply = record(1, ["al", id])
      expect is_refused(reply, "not_booked")
      expect reply.text_at("message") == "present.{id}: isn't on that session's sheet"
    }

    for body in ["\{}", `{"present":null}`, `{"present":["not an id"]}`] {
      expect team().put(sheet_path(1), body).status() == 400
    }

    expect sheet(1) == "al null, ann null" and unreached().json_at("sheets_due") == "[1]"
    expect sessions().body == before
  })
}

fn held_by(employee: Str) -> Place? { listed_schedule().places.get(employee) }

fn missed(employee: Str) -> Text { team().get(place_of(employee)).json_at("missed") }

fn is_briefed(employee: Str) -> Bool { team().get(place_of(employee)).json_at("briefed") == "true" }

test "a no-show is rebooked, and sending the sheet again changes nothing" with scenarios {
  after_first_session(_ => {
    expect record(1, ["al"]).body
      == `{"covered":3,"unreached":0,"sessions_added":[],"sessions_canceled":[],"placed":[],"moved":["ann"],"lost_place":[]}`
    for round in 0..3 {
      if round == 1 {
        kill()
        start([])
      } else if round == 2 {
        expect record(1, ["al", "al"]).body
          == `{"covered":3,"unreached":0,"sessions_added":[],"sessions_canceled":[],"placed":[],"moved":[],"lost_place":[]}`
      }

      expect sheet(1) == "al present, ann absent" and held_by("ann") == Place { session: 2 }
      expect sessions().json_at("sessions.0.places")
        == `[{"employee":"al","name":"Al","confirmed":false}]`
      expect unreached().int_at("briefed") == 1 and unreached().json_at("sheets_due") == "[]"
      own = signed_in("ann").get("/me/place")
      expect own.json_at("missed") == "[1]" and own.json_at("briefed") == "false"
    }
  })
}

test "a no-show whom no session suits is unreached, and is planned for like anyone" with scenarios {
  after_first_session(roster => {
    reply = record(1, [])
    expect reply.json_at("moved") == `["ann"]` and reply.json_at("lost_place") == `["al"]`
    expect unreached().json_at("reasons") == `{"no_shift":1}`
    expect unreached().json_at("employees.0.missed") == "[1]" and missed("al") == "[1]"

    _ = hire("al", Employee { ..roster.employees["al"], shifts: [shift(9, 10), shift(13, 14)] })
    expect unreached().json_at("reasons") == `{"not_planned":1}`
    expect plan().json_at("placed") == `["al"]` and start_of("al") == hour(13)
  })
}

test "a correction brings a place back, and passes on the seat that it frees" with scenarios {
  after_first_session(_ => {
    _ = record(1, ["al"])
    ann = signed_in("ann")
    expect ann.put("/me/place", choice(2)).status() == 200
    _ = hire("cy", worker(11, 12))
    expect unreached().json_at("reasons") == `{"session_full":1}`

    reply = record(1, ["al", "ann"])
    expect reply.json_at("moved") == `["ann"]` and reply.json_at("placed") == `["cy"]`
    expect held_by("ann") == Place { session: 1 } and is_briefed("ann") and missed("ann") == "[]"
    expect ann.get("/me/place").text_at("options.0.obstacle") == "already_briefed"
    expect is_refused(ann.put("/me/place", choice(2)), "already_briefed")
    expect ann.put("/me/place", choice(1)).status() == 200

    _ = record(1, ["al", "ann"])
    expect held_by("ann") == Place { session: 1, is_confirmed: true }
  })
}

test "a no-show who has switched already keeps that place" with scenarios {
  after_first_session(_ => {
    expect signed_in("ann").put("/me/place", choice(2)).status() == 200
    expect sheet(1) == "al null, ann null"
    reply = record(1, ["al"])
    expect ["placed", "moved", "lost_place"].all(list => reply.json_at(list) == "[]")
    expect held_by("ann") == Place { session: 2, is_confirmed: true } and missed("ann") == "[1]"
  })
}

test "someone who came twice has the earlier session, for as long as they're marked there"
    with scenarios {
  after_first_session(_ => {
    _ = record(1, ["al"])
    wait_until(hour(12))
    _ = record(2, ["ann", "bo"])
    expect unreached().int_at("briefed") == 3
    _ = record(1, ["al", "ann"])
    expect held_by("ann") == Place { session: 1 } and sheet(2) == "ann present, bo present"
    expect unreached().int_at("briefed") == 3
    _ = record(1, ["al"])
    expect held_by("ann") == Place { session: 2 } and unreached().int_at("briefed") == 3
  })
}

test "a newcomer inherits no mark, and a roster without shifts alters none" with scenarios {
  after_first_session(roster => {
    _ = record(1, ["al"])
    _ = team().delete("/campaigns/fall/employees/ann")
    _ = hire("ann", roster.employees["ann"])
    expect sheet(1) == "al present" and is_refused(record(1, ["al", "ann"]), "not_booked")
    expect missed("ann") == "[]"

    var later = copy roster
    later.employees["al"].shifts.clear()
    expect load(later).status() == 200
    expect sheet(1) == "al present" and held_by("al") == Place { session: 1 } and is_briefed("al")
  })
}

test "being present covers nobody whom the session doesn't suit" with scenarios {
  after_first_session(roster => {
    _ = record(1, ["al"])
    ann = roster.employees["ann"]
    _ = hire("ann", Employee { ..ann, languages: ["es"] })
    expect unreached().json_at("reasons") == `{"no_language":1}`
    expect record(1, ["al", "ann"]).int_at("unreached") == 1
    expect sheet(1) == "al present, ann present" and held_by("ann") is none
    expect missed("ann") == "[]" and not is_briefed("ann") and unreached().int_at("briefed") == 1

    // Once it suits her again, it takes the sheet to bring her place back.
    _ = hire("ann", ann)
    expect held_by("ann") == Place { session: 2 }
    expect record(1, ["al", "ann"]).json_at("moved") == `["ann"]`
    expect held_by("ann") == Place { session: 1 }
  })
}

test "a briefed person can confirm their place, but nobody can switch it" with scenarios {
  after_first_session(_ => {
    _ = hire("cy", worker(14, 15))
    _ = plan()
    _ = record(1, ["al", "ann"])
    (ann, before) = (signed_in("ann"), sessions().body)
    expect ann.get("/me/place").int_at("options.size") == 1
    expect ann.get("/me/place").text_at("options.0.obstacle") == "already_briefed"

    // Session 2 is free and then closed, and session 3 doesn't suit her.
    for time in [10, 11] {
      wait_until(hour(time) + 1m)
      for session in [2, 3] {
        expect is_refused(ann.put("/me/place", choice(session)), "already_briefed")
        expect is_refused(team().put(place_of("ann"), choice(session)), "already_briefed")
      }
    }

    expect ann.put("/me/place", choice(99)).status() == 404 and sessions().body == before
    expect ann.put("/me/place", choice(1)).json_at("confirmed") == "true"
  })
}

test "whichever comes first of a switch and the sheet, someone who came ends up in that session"
    with scenarios {
  after_first_session(_ => {
    ann = signed_in("ann")
    replies = simulate(only: [], () => tasks.map_index(3, i => match i {
      0 => record(1, ["ann"])
      1 => ann.put("/me/place", choice(2))
      else => plan()
    }))

    expect replies[0].status() == 200 and replies[2].status() == 200
    if replies[0].json_at("moved") == "[]" {
      expect is_refused(replies[1], "already_briefed")
    } else {
      expect replies[1].status() == 200
    }

    expect held_by("ann") == Place { session: 1 } and sheet(1) == "al absent, ann present"
  })
}

test "whatever fails, a sheet's marks and what they do to places are saved together"
    with scenarios {
  after_first_session(_ => {
    reply = simulate(() => record(1, ["al"]))
    if reply.end is :status(200) or sheet(1) != "al null, ann null" {
      expect sheet(1) == "al present, ann absent" and held_by("ann") == Place { session: 2 }
    } else {
      expect held_by("ann") == Place { session: 1 }
    }
  })
}

test "missed sessions are listed earliest first, whatever their ids and the order of recording"
    with scenarios {
  with_server(() => {
    _ = load(clinic([("bo", worker(11, 12))]))
    _ = plan()
    _ = hire("ann", worker(9, 10))
    _ = plan()
    wait_until(hour(10))
    _ = hire("ann", worker(9, 12))
    expect team().put(place_of("ann"), choice(1)).status() == 200

    wait_until(hour(12))
    expect unreached().json_at("sheets_due") == "[2,1]"
    for session in [1, 2] { _ = record(session, []) }
    expect missed("ann") == "[2,1]" and missed("bo") == "[1]"
    expect unreached().json_at("employees.1.missed") == "[2,1]"
  })
}

// slow/attendance.stet records a sheet that really has 10,000 people.
test "a request can name as many of the longest ids as a roster has people" with scenarios {
  with_server(() => {
    id = "a".repeat(64)
    _ = load(clinic([(id, worker(9, 10))]))
    _ = plan()
    wait_until(hour(10))
    ids = List.filled(10_000, id[..])
    expect record(1, ids).status() == 200 and is_briefed(id)
    expect record_with(1, ids, ids).status() == 200 and is_briefed(id)
  })
}

// It's 10:30. Ann and Al were in session 1 at 9:00, and Bo and Di are in session 2 at 11:00. Ann
// and Di work from 9:00 to 12:00.
fn with_full_sessions(scene: fn(Roster), now: Moment = hour(10) + 30m) {
  with_server(() => {
    var roster = plan_two_sessions()
    roster.employees["di"] = Employee { ..roster.employees["ann"], name: "Di" }
    _ = load(roster)
    expect held_by("di") == Place { session: 2 } and held_by("ann") == Place { session: 1 }
    wait_until(now)
    scene(roster)
  })
}

fn record_with(session: Int, present: [Str], walk_ins: [Str]) -> Reply {
  body = json.object().put("present", present).put("walk_ins", walk_ins).finish()
  team().put(sheet_path(session), body)
}

// Such as "4 covered, placed [], moved [di], lost []".
fn effect(reply: Reply) -> Text {
  (placed, moved, lost) =
    (reply.json_at("placed"), reply.json_at("moved"), reply.json_at("lost_place"))
  "{reply.int_at("covered")} covered, placed {placed}, moved {moved}, lost {lost}".replace(`"`, "")
}

fn expect_di_walked_in() {
  expect sheet(1) == "al present, ann present, di present walk-in"
  expect held_by("di") == Place { session: 1 } and is_briefed("di") and missed("di") == "[]"
  expect is_refused(signed_in("di").put("/me/place", choice(2)), "already_briefed")
  expect sessions().int_at("sessions.0.places.size") == 3
  expect sessions().json_at("sessions.1.places")
    == `[{"employee":"bo","name":"Bo","confirmed":false}]`
  expect unreached().int_at("briefed") == 3
}

test "a walk-in is briefed in a full session, and sending the sheet again changes nothing"
    with scenarios {
  with_full_sessions(_ => {
    expect effect(record_with(1, ["al", "ann"], ["di"]))
      == "4 covered, placed [], moved [di], lost []"
    expect_di_walked_in()
    kill()
    start([])
    expect_di_walked_in()
    expect effect(record_with(1, ["al", "ann"], ["di"]))
      == "4 covered, placed [], moved [], lost []"
    expect_di_walked_in()
  })
}

test "a walk-in's confirmed seat is passed on, and isn't taken back with their line"
    with scenarios {
  with_full_sessions(_ => {
    expect signed_in("di").put("/me/place", choice(2)).status() == 200
    _ = hire("cy", worker(11, 12))
    expect unreached().json_at("reasons") == `{"session_full":1}`
    expect effect(record_with(1, ["al", "ann"], ["di"]))
      == "5 covered, placed [cy], moved [di], lost []"
    expect held_by("di") == Place { session: 1 }

    expect effect(record(1, ["al", "ann"])) == "4 covered, placed [], moved [], lost [di]"
    expect held_by("cy") == Place { session: 2 }
      and unreached().text_at("employees.0.employee") == "di"
    expect unreached().json_at("reasons") == `{"session_full":1}`
    expect unreached().json_at("employees.0.missed") == "[]"
  })
}

test "a walk-in who's taken back is rebooked, and has missed nothing" with scenarios {
  with_full_sessions(_ => {
    _ = record_with(1, ["al", "ann"], ["di"])
    expect effect(record(1, ["al", "ann"])) == "4 covered, placed [], moved [di], lost []"
    expect sheet(1) == "al present, ann present"
    expect held_by("di") == Place { session: 2 } and missed("di") == "[]" and not is_briefed("di")
    expect is_refused(record(1, ["al", "ann", "di"]), "not_booked")
  })
}

test "a walk-in who isn't on the roster is refused, after not_over and not_booked" with scenarios {
  with_full_sessions(now: hour(10) - 1m, scene: _ => {
    expect is_refused(record_with(1, ["al"], ["di", "zed"]), "not_over")
    wait_until(hour(10) + 30m)
    cases: List<(List<Str>, List<Str>, Str)> = [
      (["al", "di"], [], "not_booked"),
      (["al", "bo"], ["zed"], "not_booked"),
      (["al"], ["di", "zed"], "not_on_roster"),
      (["al", "abe"], ["zed", "abe"], "not_on_roster"),
    ]
    for (present, walk_ins, code) in cases {
      reply = record_with(1, present, walk_ins)
      expect is_refused(reply, code)
      if code == "not_on_roster" {
        expect reply.text_at("message") == "walk_ins.zed: isn't on the roster"
      }

      expect sheet(1) == "al null, ann null" and unreached().json_at("sheets_due") == "[1]"
      expect held_by("di") == Place { session: 2 }
    }

    expect record_with(1, ["al"], ["not an id"]).status() == 400
    expect team().put(sheet_path(1), `{"walk_ins":["di"]}`).status() == 400
  })
}

test "who is a walk-in depends on who had a place, and not on which list names them"
    with scenarios {
  with_full_sessions(_ => {
    expect record_with(1, ["al", "di"], ["ann", "di", "di"]).status() == 200
    expect_di_walked_in()
    expect effect(record(1, ["al", "ann", "di"])) == "4 covered, placed [], moved [], lost []"
    expect_di_walked_in()
  })
}

test "a no-show gets the seat that a walk-in gives up" with scenarios {
  with_full_sessions(_ => {
    expect effect(record_with(1, ["al"], ["di"])) == "4 covered, placed [], moved [ann,di], lost []"
    expect held_by("ann") == Place { session: 2 } and missed("ann") == "[1]"
  })
}

test "a no-show who walks into a later session has still missed their own" with scenarios {
  with_full_sessions(_ => {
    expect record(1, ["al"]).json_at("lost_place") == `["ann"]`
    wait_until(hour(12))
    expect effect(record_with(2, ["bo", "di"], ["ann"]))
      == "4 covered, placed [ann], moved [], lost []"
    expect held_by("ann") == Place { session: 2 } and is_briefed("ann") and missed("ann") == "[1]"
    expect unreached().int_at("briefed") == 4
  })
}

test "a walk-in who was off shift is on the sheet, but isn't covered by it" with scenarios {
  with_full_sessions(roster => {
    // Giving Bo the shift after the session doesn't help.
    for _ in 0..2 {
      expect effect(record_with(1, ["al", "ann"], ["bo"]))
        == "4 covered, placed [], moved [], lost []"
      expect sheet(1) == "al present, ann present, bo present walk-in"
      expect held_by("bo") == Place { session: 2 } and not is_briefed("bo")
      _ = hire("bo", roster.employees["di"])
    }

    wait_until(hour(12))
    expect record(2, ["di"]).json_at("lost_place") == `["bo"]`
  })
}

test "a walk-in is briefed though later rosters leave out their shift" with scenarios {
  with_full_sessions(roster => {
    _ = hire("di", Employee { ..roster.employees["di"], shifts: [shift(11, 12)] })
    kill()
    start([])
    expect record_with(1, ["al", "ann"], ["di"]).status() == 200
    _ = hire("di", Employee { ..roster.employees["di"], shifts: [] })
    expect_di_walked_in()
    expect record(1, ["al", "ann", "di"]).status() == 200
    expect_di_walked_in()
  })
}

test "a session that nobody had a place in can have walk-ins, whatever the department's limits"
    with scenarios {
  with_full_sessions(now: hour(8), scene: roster => {
    var strict = copy roster
    strict.departments["ward"].minimum_staff = 4
    expect load(strict).int_at("covered") == 0
    wait_until(hour(10))
    expect sheet(1) == ""
    expect effect(record_with(1, [], ["di", "al"]))
      == "2 covered, placed [al,di], moved [], lost []"
    expect sheet(1) == "al present walk-in, di present walk-in"
    expect load(strict).int_at("covered") == 2 and unreached().int_at("briefed") == 2

    expect effect(record_with(1, [], ["ann"])) == "1 covered, placed [ann], moved [], lost [al,di]"
    expect sheet(1) == "ann present walk-in" and unreached().json_at("sheets_due") == "[]"
  })
}

test "a walk-in stays on the sheet of their own session, which decides whether they missed it"
    with scenarios {
  with_full_sessions(now: hour(12), scene: _ => {
    _ = record_with(1, ["al", "ann"], ["di"])
    expect sheet(2) == "bo null, di null" and missed("di") == "[]" and is_briefed("di")
    expect record(1, ["al", "ann"]).json_at("lost_place") == `["di"]`
    expect sheet(2) == "bo null, di null" and missed("di") == "[]"

    // If she came to both, taking back the first leaves her briefed in the second.
    _ = record(2, ["bo", "di"])
    expect record_with(1, ["al", "ann"], ["di"]).json_at("moved") == `["di"]`
    expect record(1, ["al", "ann"]).json_at("moved") == `["di"]`
    expect held_by("di") == Place { session: 2 } and is_briefed("di")
  })
}

test "someone who's added to the roster can be a walk-in, and inherits nothing from a leaver"
    with scenarios {
  with_full_sessions(roster => {
    _ = record_with(1, ["al", "ann"], ["di"])
    _ = hire("di", roster.employees["bo"])
    for id in ["ann", "di"] { _ = team().delete("/campaigns/fall/employees/{id}") }
    expect sheet(1) == "al present"
    expect is_refused(record_with(1, ["al"], ["di"]), "not_on_roster")

    _ = hire("ann", roster.employees["ann"])
    _ = hire("di", roster.employees["bo"])
    expect is_refused(record(1, ["al", "di"]), "not_booked")
    _ = record_with(1, ["al"], ["ann", "di"])
    expect sheet(1) == "al present, ann present walk-in, di present walk-in"
    expect is_briefed("ann") and not is_briefed("di")
  })
}

test "two sheets and a switch at once leave a walk-in in the earlier session" with scenarios {
  with_full_sessions(now: hour(12), scene: roster => {
    _ = hire("cy", worker(14, 15))
    _ = plan()
    _ = hire("di", Employee { ..roster.employees["di"], shifts: [shift(14, 15)] })
    di = signed_in("di")
    replies = simulate(only: [], () => tasks.map_index(3, i => match i {
      0 => record_with(1, ["al"], ["di"])
      1 => record_with(2, ["bo", "di"], ["ann"])
      else => di.put("/me/place", choice(3))
    }))

    expect replies[0].status() == 200 and replies[1].status() == 200
    expect replies[2].status() == 200 or is_refused(replies[2], "already_briefed")
    expect held_by("di") == Place { session: 1 } and missed("di") == "[]"
    expect held_by("ann") == Place { session: 2 } and missed("ann") == "[1]"
  })
}

test "whatever fails, a walk-in's line and place are saved together" with scenarios {
  with_full_sessions(_ => {
    reply = simulate(() => record_with(1, ["al", "ann"], ["di"]))
    if reply.end is :status(200) or sheet(1) != "al null, ann null" {
      expect_di_walked_in()
    } else {
      expect held_by("di") == Place { session: 2 }
    }
  })
}

const example_roster: [u8] = embed "../example.json"

test "the README's example gives the answers that it shows" with scenarios {
  with_server(() => {
    expect team().put("/campaigns/fall", example_roster.utf8_lossy()).status() == 200
    expect plan().body
      == `{"covered":4,"unreached":1,"sessions_added":[1,2,3,4],"sessions_canceled":[],"placed":["ann","bo","cy","eva"],"moved":[],"lost_place":[]}`
    planned = listed_schedule()
    for i, (id, start, language) in [
      ("ann", "09:00", "en"),
      ("bo", "09:45", "en"),
      ("cy", "10:30", "en"),
      ("eva", "22:00", "es"),
    ] {
      expect planned.places[id] == Place { session: i + 1 }
      expect sessions().text_at("sessions.{i}.session.start") == "2035-11-05T{start}:00.000Z"
      expect planned.sessions[i + 1].language == language
    }

    expect_unreached("minh", :no_language)

    reply = signed_in("ann").put("/me/place", choice(2))
    expect reply.status() == 200 and reply.json_at("confirmed") == "true"
    expect held_by("ann") == Place { session: 2, is_confirmed: true }
    expect held_by("bo") == Place { session: 1 }
  })
}

test "the health check needs no token, and the list of campaigns does" with scenarios {
  with_server(() => {
    expect anonymous().get("/healthz").status() == 200
    expect anonymous().get("/campaigns").status() == 401
  })
}

// One person is unreached, for this reason.
fn expect_unreached(employee: Str, reason: Reason) {
  report = unreached()
  expect report.int_at("unreached") == 1 and report.text_at("employees.0.employee") == employee
  expect report.text_at("employees.0.reason") == reason.name
}

fn expect_plan_changes_nothing() {
  before = sessions().body
  expect plan().json_at("sessions_added") == "[]" and sessions().body == before
}

test "a shift with an offset comes back in UTC, and sessions start by UTC's hours" with scenarios {
  with_server(() => {
    sent = json.encode(one_day([("ann", day_worker(9, 10))]))
      .replace("T09:00:00.000Z", "T09:00:00+05:30")
      .replace("T10:00:00.000Z", "T10:00:00+05:30")
    expect team().put("/campaigns/fall", sent).status() == 200
    saved = team().get("/campaigns/fall")
    expect saved.json_at("employees.ann.shifts")
      == `[{"department":"ward","start":"2027-03-02T03:30:00.000Z","end":"2027-03-02T04:30:00.000Z"}]`
    expect_plan_changes_nothing()
    expect_unreached("ann", :no_shift)

    var roster = json.decode<Roster>(saved.body)
    roster.settings.start_every_minutes = 30
    _ = load(roster)
    _ = plan()
    expect start_of("ann") == hour(3) + 30m
  })
}

test "spans that touch aren't joined, whether a room's, a presenter's or someone's shifts"
    with scenarios {
  with_server(() => {
    var roster = one_day([("ann", day_worker(9, 10))])
    middle = hour(9) + 30m
    halves: List<Span> = [
      Span { start: hour(9), end: middle },
      Span { start: middle, end: hour(10) },
    ]
    reason = each(Reason.no_room, Reason.no_presenter, Reason.no_shift)
    match reason {
      :no_room => roster.rooms["oak"].available = halves
      :no_presenter => roster.presenters["pat"].available = halves
      else => roster.employees["ann"].shifts =
        halves.map(half => Shift { department: "ward", start: half.start, end: half.end })
    }

    expect load(roster).status() == 200
    expect_plan_changes_nothing()
    expect_unreached("ann", reason)
  })
}

test "a colleague's new session has to fit beside the one that they'd leave" with scenarios {
  with_server(() => {
    var roster = one_day([("al", day_worker(8, 9, "es", "desk")), ("bo", day_worker(9, 10))])
    roster.settings.start_every_minutes = 30
    roster.departments["desk"] = Department { ..roster.departments["ward"], max_away: 9 }
    roster.rooms["elm"] = copy roster.rooms["oak"]
    roster.presenters["rosa"] = Presenter { ..roster.presenters["pat"], languages: ["es"] }
    half_past = Shift { department: "ward", start: hour(8) + 30m, end: hour(9) + 30m }
    roster.employees["al"].shifts = [Shift { ..half_past, department: "desk" }]
    roster.employees["bo"].shifts[0].end += 30m
    _ = load(roster)
    _ = plan()
    expect held_by("al") == Place { session: 1 } and held_by("bo") == Place { session: 2 }
    expect starts_of(["al", "bo"]) == [hour(8) + 30m, hour(9)]

    _ = hire("eva", Employee { ..day_worker(8, 9, "es"), shifts: [half_past] })
    expect_unreached("eva", :too_many_away)
    expect_plan_changes_nothing()

    _ = hire("bo", day_worker(9, 11))
    expect_unreached("eva", :not_planned)
    expect plan().body
      == `{"covered":3,"unreached":0,"sessions_added":[3],"sessions_canceled":[2],"placed":["eva"],"moved":["bo"],"lost_place":[]}`
    expect held_by("bo") == Place { session: 3 } and start_of("bo") == hour(10)
    expect held_by("eva") == Place { session: 1 }
  })
}

test "a plan doesn't seat someone who needs two moves" with scenarios {
  with_server(() => {
    var roster = one_day([("ann", day_worker(9, 11)), ("bo", day_worker(10, 12))])
    roster.rooms["oak"].seats = 1
    roster.departments["ward"].max_away = 5
    _ = load(roster)
    _ = plan()
    expect starts_of(["ann", "bo"]) == [hour(9), hour(10)]

    _ = hire("di", day_worker(9, 10))
    expect_unreached("di", :session_full)
    expect_plan_changes_nothing()
  })
}

test "a session is canceled with its presenter, even if another is free to give it" with scenarios {
  with_server(() => {
    var roster = one_day([("ann", day_worker(9, 10))])
    roster.presenters["sam"] = Presenter { ..roster.presenters["pat"], languages: ["en", "es"] }
    _ = load(roster)
    _ = plan()
    expect listed_schedule().sessions == Map.of_pairs([(1, session_at(9))])
    expect signed_in("ann").put("/me/place", choice(1)).json_at("confirmed") == "true"

    roster.presenters.swap_remove("pat")
    reply = load(roster)
    expect reply.json_at("sessions_canceled") == "[1]" and reply.json_at("lost_place") == `["ann"]`
    expect_unreached("ann", :not_planned)

    _ = plan()
    expect held_by("ann") == Place { session: 2 }
    expect listed_schedule().sessions[2] == Session { ..session_at(9), presenter: "sam" }
  })
}
