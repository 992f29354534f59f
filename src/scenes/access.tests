// Who may call, how long a key lasts, and what an employee can learn of the others.
import json
import tasks
import server/scenarios { anonymous, wait }
import server/two_worlds
import /src/main { with_server }
import /src/roster { Employee }
import /src/samples { clinic, shift, worker }
import ./requests { choice, key_of, load, place_of, plan, signed_in, team }
import ./setups { plan_a_day }

test "the health check needs no token, and the list of campaigns does" with scenarios {
  with_server(() => {
    expect anonymous().get("/healthz").status() == 200
    expect anonymous().get("/campaigns").status() == 401
  })
}

test "an employee sees and switches their own place, and nobody else's" with scenarios {
  with_server(() => {
    plan_a_day()
    cy = signed_in("cy")
    expect cy.get("/me/place").body == team().get(place_of("cy")).body
    expect cy.put("/me/place", choice(3)).int_at("session.id") == 3
    expect team().get(place_of("cy")).json_at("place.confirmed") == "true"

    expect cy.get(place_of("di")).status() == 403
    expect cy.put(place_of("di"), choice(2)).status() == 403
    expect cy.post(key_of("di"), "").status() == 403
    expect team().get("/me/place").status() == 403
    expect team().post(key_of("nobody"), "").status() == 404
  })
}

test "a key ends when it's replaced or revoked, or its holder leaves the roster" with scenarios {
  with_server(() => {
    plan_a_day()
    (replaced, ann, bo, cy) = (signed_in("ann"), signed_in("ann"), signed_in("bo"), signed_in("cy"))
    for status in [204, 404] { expect team().delete(key_of("bo")).status() == status }
    _ = load(clinic([("ann", worker(8, 9)), ("bo", worker(8, 9))]))
    _ = load(clinic([("ann", worker(8, 9)), ("bo", worker(8, 9)), ("cy", worker(8, 9))]))
    expect ann.get("/me/place").status() == 200
    for client in [replaced, bo, cy] { expect client.get("/me/place").status() == 401 }
  })
}

// This is for `State.check_caller`. After a much slower body, the library refuses it first,
// with 503.
test "a switch that's still being sent when its key is revoked changes nothing" with scenarios {
  with_server(() => {
    plan_a_day()
    cy = signed_in("cy").with_slow_body(2s)
    statuses = tasks.map_index(2, i => {
      if i == 0 { return cy.put("/me/place", choice(3)).status() }
      wait(1s)
      team().delete(key_of("cy")).status()
    })

    expect statuses == [401, 204]
    expect team().get(place_of("cy")).int_at("place.session.id") == 2
  })
}

// A colleague who's kept out of a session does learn that. Here both sessions have seats to spare.
test "a colleague can't tell which session someone is in, or whether they've confirmed it"
    with scenarios {
  set_time_limit(5m)
  two_worlds.run(with_server, worlds => {
    var roster = clinic([("ann", worker(8, 9)), ("bo", worker(14, 15))])
    roster.rooms["oak"].seats = 5
    _ = load(roster)
    _ = plan()
    for id in ["ann", "bo"] { roster.employees[id] = worker(8, 15) }
    _ = load(roster)

    (ann, bo) = (signed_in("ann"), signed_in("bo"))
    _ = worlds.secretly(
      owner: ann,
      outsiders: [bo, anonymous()],
      () => ann.put("/me/place", choice(2)),
    )
    for session in [1, 2] { expect bo.put("/me/place", choice(session)).status() == 200 }
  })
}

test "a colleague who's refused can't tell who took the last seat" with scenarios {
  set_time_limit(5m)
  two_worlds.run(with_server, worlds => {
    plan_a_day()
    _ = team().put("/campaigns/fall/employees/bo", json.encode(Employee {
      ..worker(8, 9),
      shifts: [shift(8, 9), shift(20, 21)],
    }))

    (bo, cy, di) = (signed_in("bo"), signed_in("cy"), signed_in("di"))
    _ = worlds.secretly_either(
      owner: cy,
      outsiders: [bo, anonymous()],
      () => cy.put("/me/place", choice(3)),
      () => di.put("/me/place", choice(3)),
    )
    expect bo.put("/me/place", choice(3)).text_at("error") == "session_full"
  })
}
