// What a switch has to leave for someone who is `not_planned` (rule 3 of NOTES.md).
import tasks
import server/scenarios
import /src/main { with_server }
import /src/samples { clinic, hour, small_ward, worker }
import /src/schedule { Place }
import ./requests {
  choice, held_by, hire, is_refused, load, place_of, plan, sessions, signed_in, start_of, starts_of,
  team, unreached,
}
import ./setups { morning_on_a_small_ward, plan_a_morning }

type Bottleneck = max_away | seats

// Bo is in session 1 at 9:00, and Cy is in session 2 at 10:00. Only one person can come at a time.
fn plan_for_bo_and_cy(shifts_end: Int = 12, bottleneck: Bottleneck = :max_away) {
  var roster = clinic([("bo", worker(9, shifts_end)), ("cy", worker(9, shifts_end))])
  roster.departments["ward"].max_away = if bottleneck is :max_away { 1 } else { 5 }
  roster.rooms["oak"].seats = if bottleneck is :seats { 1 } else { 10 }
  _ = load(roster)
  _ = plan()
  expect starts_of(["bo", "cy"]) == [hour(9), hour(10)]
}

test "a switch can't take the only time at which a late hire could be planned for" with scenarios {
  with_server(() => {
    plan_a_morning(morning_on_a_small_ward())
    _ = hire("eva", worker(11, 12, "es"))
    expect unreached().json_at("reasons") == `{"not_planned":1}`

    (ann, before) = (signed_in("ann"), sessions().body)
    for reply in [ann.put("/me/place", choice(2)), team().put(place_of("ann"), choice(2))] {
      expect is_refused(reply, "someones_only_option") and not reply.body.contains("eva")
    }

    expect sessions().body == before
    expect ann.get("/me/place").json_at("options.0.obstacle") == "null"
    expect ann.get("/me/place").text_at("options.1.obstacle") == "someones_only_option"
    expect ann.put("/me/place", choice(1)).status() == 200

    _ = plan()
    expect start_of("eva") == hour(11)
    expect is_refused(ann.put("/me/place", choice(2)), "too_many_away")
  })
}

test "a switch can take one of a late hire's times, if they have another" with scenarios {
  with_server(() => {
    plan_a_morning(morning_on_a_small_ward())
    _ = hire("eva", worker(10, 12, "es"))
    expect signed_in("ann").put("/me/place", choice(2)).status() == 200
    _ = plan()
    expect start_of("eva") == hour(10)
  })
}

test "no time is kept for someone whom no plan could reach" with scenarios {
  with_server(() => {
    plan_a_morning(morning_on_a_small_ward())
    _ = hire("eva", worker(11, 12, "vi"))
    expect unreached().json_at("reasons") == `{"no_language":1}`
    expect signed_in("ann").put("/me/place", choice(2)).status() == 200
  })
}

test "a switch can't move a colleague into a late hire's only time" with scenarios {
  with_server(() => {
    plan_a_morning(morning_on_a_small_ward())
    _ = hire("di", worker(9, 12, "en", "desk"))
    expect start_of("di") == hour(11)
    _ = hire("eva", worker(11, 12, "es"))

    before = sessions().body
    expect is_refused(signed_in("di").put("/me/place", choice(1)), "someones_only_option")
    expect sessions().body == before
  })
}

test "when two switches at once would take a late hire's last two times, one is refused"
    with scenarios {
  with_server(() => {
    var roster = small_ward([("ann", worker(8, 9)), ("bo", worker(9, 10))])
    for (id, start) in [("cy", 14), ("di", 15)] {
      roster.employees[id] = worker(start, start + 1, "en", "lab")
    }

    for id in ["oak", "elm"] { roster.rooms[id].seats = 2 }
    _ = load(roster)
    _ = plan()
    people = ["ann", "bo"]
    for id in people { roster.employees[id] = worker(8, 16) }
    roster.employees["eva"] = worker(14, 16, "es")
    _ = load(roster)
    statuses = simulate(
      only: [],
      () => tasks.map_index(2, i => team().put(place_of(people[i]), choice(3 + i)).status()),
    )
    expect statuses.sorted() == [200, 409]
    expect plan().json_at("placed") == `["eva"]`
  })
}

test "a switch can't take a late hire's only option, if a colleague could move to a new session"
    with scenarios {
  bottleneck = each(Bottleneck.all)
  with_server(() => {
    plan_for_bo_and_cy(bottleneck: bottleneck)
    _ = hire("eva", worker(9, 10))
    expect unreached().json_at("reasons") == `{"not_planned":1}`
    expect unreached().text_at("employees.0.closest.start") == "2027-03-02T09:00:00.000Z"

    (cy, before) = (signed_in("cy"), sessions().body)
    expect cy.get("/me/place").text_at("options.0.obstacle") == "someones_only_option"
    for reply in [cy.put("/me/place", choice(1)), team().put(place_of("cy"), choice(1))] {
      expect is_refused(reply, "someones_only_option")
    }

    expect sessions().body == before
    expect plan().body
      == `{"covered":3,"unreached":0,"sessions_added":[3],"sessions_canceled":[],"placed":["eva"],"moved":["bo"],"lost_place":[]}`
    expect start_of("bo") == hour(11) and held_by("eva") == Place { session: 1 }
  })
}

test "a switch is allowed if the colleague whom it moves can move again for a late hire"
    with scenarios {
  with_server(() => {
    plan_for_bo_and_cy()
    _ = hire("eva", worker(9, 11))
    expect unreached().json_at("reasons") == `{"not_planned":1}`
    expect signed_in("cy").put("/me/place", choice(1)).status() == 200
    expect held_by("bo") == Place { session: 2 }
    expect unreached().json_at("reasons") == `{"not_planned":1}`

    _ = plan()
    expect held_by("eva") == Place { session: 2 } and start_of("bo") == hour(11)
  })
}

test "the colleague who could make room can switch, if whoever takes their place could too"
    with scenarios {
  with_server(() => {
    plan_for_bo_and_cy()
    _ = hire("eva", worker(9, 10))
    expect signed_in("bo").put("/me/place", choice(2)).status() == 200
    expect held_by("cy") == Place { session: 1 }

    _ = plan()
    expect held_by("eva") == Place { session: 1 } and start_of("cy") == hour(11)
  })
}

test "confirming works even when it takes a late hire's way in" with scenarios {
  with_server(() => {
    plan_for_bo_and_cy()
    _ = hire("eva", worker(9, 10))
    bo = signed_in("bo")
    expect bo.get("/me/place").json_at("options.0.obstacle") == "null"
    expect bo.put("/me/place", choice(1)).status() == 200
    expect unreached().json_at("reasons") == `{"too_many_away":1}`
  })
}

test "nothing is kept for a late hire if no colleague has a time to move to" with scenarios {
  with_server(() => {
    plan_for_bo_and_cy(shifts_end: 11)
    _ = hire("eva", worker(9, 10))
    expect unreached().json_at("reasons") == `{"too_many_away":1}`
    expect signed_in("cy").put("/me/place", choice(1)).status() == 200
  })
}
