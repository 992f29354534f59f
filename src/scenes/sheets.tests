// Showing and recording the sign-in sheet of a session that's over.
import tasks
import server/scenarios { kill, start }
import /src/main { with_server }
import /src/roster { Employee, Roster }
import /src/samples { clinic, hour, shift, worker }
import /src/schedule { Place }
import ./requests {
  choice, held_by, hire, is_briefed, is_refused, load, missed, place_of, plan, record, sessions,
  sheet, sheet_path, signed_in, start_of, team, unreached, wait_until,
}
import ./setups { morning, plan_a_morning }

fn after_first_session(scene: fn(Roster)) {
  with_server(() => {
    roster = morning()
    plan_a_morning(roster)
    wait_until(hour(10))
    scene(roster)
  })
}

test "a session's sheet is due once it's over, and only the team sees or records it"
    with scenarios {
  with_server(() => {
    plan_a_morning(morning())
    wait_until(hour(10) - 1m)
    for reply in [team().get(sheet_path(1)), record(1, ["al"])] {
      expect is_refused(reply, "not_over")
    }

    expect unreached().json_at("sheets_due") == "[]"

    wait_until(hour(10))
    expect team().get(sheet_path(1)).body
      == `{"people":[{"employee":"al","name":"Al","attendance":null,"walk_in":false},{"employee":"ann","name":"Ann","attendance":null,"walk_in":false}]}`
    expect unreached().int_at("covered") == 3 and unreached().int_at("briefed") == 0
    expect unreached().json_at("sheets_due") == "[1]"
    ann = signed_in("ann")
    expect ann.get(sheet_path(1)).status() == 403
    expect ann.put(sheet_path(1), `{"present":["ann"]}`).status() == 403
    expect team().get(sheet_path(99)).status() == 404 and record(99, []).status() == 404
    expect team().get("/campaigns/spring/sessions/1/attendance").status() == 404
  })
}

test "a sheet keeps those who switch or lose their place after its session, until they leave"
    with scenarios {
  after_first_session(roster => {
    expect team().put(place_of("ann"), choice(2)).status() == 200
    expect hire("al", worker(9, 10, "es")).json_at("lost_place") == `["al"]`
    kill()
    start([])
    expect sheet(1) == "al null, ann null" and unreached().json_at("sheets_due") == "[1]"

    for id in ["al", "ann"] {
      _ = team().delete("/campaigns/fall/employees/{id}")
      _ = hire(id, roster.employees[id])
    }

    expect sheet(1) == "" and unreached().json_at("sheets_due") == "[]"
  })
}

test "someone who switches before their session ends isn't on its sheet" with scenarios {
  with_server(() => {
    plan_a_morning(morning())
    wait_until(hour(10) - 1m)
    expect team().put(place_of("ann"), choice(2)).status() == 200
    wait_until(hour(12))
    expect sheet(1) == "al null" and sheet(2) == "ann null, bo null"
  })
}

test "a sheet is refused whole if it names someone who isn't on it, or has no list" with scenarios {
  after_first_session(_ => {
    before = sessions().body
    for id in [Text(copy "bo"), "Z".repeat(64)] {
      reply = record(1, ["al", id])
      expect is_refused(reply, "not_booked")
      expect reply.text_at("message") == "present.{id}: isn't on that session's sheet"
    }

    for body in ["\{}", `{"present":null}`, `{"present":["not an id"]}`] {
      expect team().put(sheet_path(1), body).status() == 400
    }

    expect sheet(1) == "al null, ann null" and unreached().json_at("sheets_due") == "[1]"
    expect sessions().body == before
  })
}

test "a no-show is rebooked, and sending the sheet again changes nothing" with scenarios {
  after_first_session(_ => {
    expect record(1, ["al"]).body
      == `{"covered":3,"unreached":0,"sessions_added":[],"sessions_canceled":[],"placed":[],"moved":["ann"],"lost_place":[]}`
    for round in 0..3 {
      if round == 1 {
        kill()
        start([])
      } else if round == 2 {
        expect record(1, ["al", "al"]).body
          == `{"covered":3,"unreached":0,"sessions_added":[],"sessions_canceled":[],"placed":[],"moved":[],"lost_place":[]}`
      }

      expect sheet(1) == "al present, ann absent" and held_by("ann") == Place { session: 2 }
      expect sessions().json_at("sessions.0.places")
        == `[{"employee":"al","name":"Al","confirmed":false}]`
      expect unreached().int_at("briefed") == 1 and unreached().json_at("sheets_due") == "[]"
      own = signed_in("ann").get("/me/place")
      expect own.json_at("missed") == "[1]" and own.json_at("briefed") == "false"
    }
  })
}

test "a no-show whom no session suits is unreached, and is planned for like anyone" with scenarios {
  after_first_session(roster => {
    reply = record(1, [])
    expect reply.json_at("moved") == `["ann"]` and reply.json_at("lost_place") == `["al"]`
    expect unreached().json_at("reasons") == `{"no_shift":1}`
    expect unreached().json_at("employees.0.missed") == "[1]" and missed("al") == "[1]"

    _ = hire("al", Employee { ..roster.employees["al"], shifts: [shift(9, 10), shift(13, 14)] })
    expect unreached().json_at("reasons") == `{"not_planned":1}`
    expect plan().json_at("placed") == `["al"]` and start_of("al") == hour(13)
  })
}

test "a correction brings a place back, and passes on the seat that it frees" with scenarios {
  after_first_session(_ => {
    _ = record(1, ["al"])
    ann = signed_in("ann")
    expect ann.put("/me/place", choice(2)).status() == 200
    _ = hire("cy", worker(11, 12))
    expect unreached().json_at("reasons") == `{"session_full":1}`

    reply = record(1, ["al", "ann"])
    expect reply.json_at("moved") == `["ann"]` and reply.json_at("placed") == `["cy"]`
    expect held_by("ann") == Place { session: 1 } and is_briefed("ann") and missed("ann") == "[]"
    expect ann.get("/me/place").text_at("options.0.obstacle") == "already_briefed"
    expect is_refused(ann.put("/me/place", choice(2)), "already_briefed")
    expect ann.put("/me/place", choice(1)).status() == 200

    _ = record(1, ["al", "ann"])
    expect held_by("ann") == Place { session: 1, is_confirmed: true }
  })
}

test "a no-show who has switched already keeps that place" with scenarios {
  after_first_session(_ => {
    expect signed_in("ann").put("/me/place", choice(2)).status() == 200
    expect sheet(1) == "al null, ann null"
    reply = record(1, ["al"])
    expect ["placed", "moved", "lost_place"].all(list => reply.json_at(list) == "[]")
    expect held_by("ann") == Place { session: 2, is_confirmed: true } and missed("ann") == "[1]"
  })
}

test "someone who came twice has the earlier session, for as long as they're marked there"
    with scenarios {
  after_first_session(_ => {
    _ = record(1, ["al"])
    wait_until(hour(12))
    _ = record(2, ["ann", "bo"])
    expect unreached().int_at("briefed") == 3
    _ = record(1, ["al", "ann"])
    expect held_by("ann") == Place { session: 1 } and sheet(2) == "ann present, bo present"
    expect unreached().int_at("briefed") == 3
    _ = record(1, ["al"])
    expect held_by("ann") == Place { session: 2 } and unreached().int_at("briefed") == 3
  })
}

test "a newcomer inherits no mark, and a roster without shifts alters none" with scenarios {
  after_first_session(roster => {
    _ = record(1, ["al"])
    _ = team().delete("/campaigns/fall/employees/ann")
    _ = hire("ann", roster.employees["ann"])
    expect sheet(1) == "al present" and is_refused(record(1, ["al", "ann"]), "not_booked")
    expect missed("ann") == "[]"

    var later = copy roster
    later.employees["al"].shifts.clear()
    expect load(later).status() == 200
    expect sheet(1) == "al present" and held_by("al") == Place { session: 1 } and is_briefed("al")
  })
}

test "being present covers nobody whom the session doesn't suit" with scenarios {
  after_first_session(roster => {
    _ = record(1, ["al"])
    ann = roster.employees["ann"]
    _ = hire("ann", Employee { ..ann, languages: ["es"] })
    expect unreached().json_at("reasons") == `{"no_language":1}`
    expect record(1, ["al", "ann"]).int_at("unreached") == 1
    expect sheet(1) == "al present, ann present" and held_by("ann") is none
    expect missed("ann") == "[]" and not is_briefed("ann") and unreached().int_at("briefed") == 1

    // Once it suits her again, it takes the sheet to bring her place back.
    _ = hire("ann", ann)
    expect held_by("ann") == Place { session: 2 }
    expect record(1, ["al", "ann"]).json_at("moved") == `["ann"]`
    expect held_by("ann") == Place { session: 1 }
  })
}

test "a briefed person can confirm their place, but nobody can switch it" with scenarios {
  after_first_session(_ => {
    _ = hire("cy", worker(14, 15))
    _ = plan()
    _ = record(1, ["al", "ann"])
    (ann, before) = (signed_in("ann"), sessions().body)
    expect ann.get("/me/place").int_at("options.size") == 1
    expect ann.get("/me/place").text_at("options.0.obstacle") == "already_briefed"

    // Session 2 is free and then closed, and session 3 doesn't suit her.
    for time in [10, 11] {
      wait_until(hour(time) + 1m)
      for session in [2, 3] {
        expect is_refused(ann.put("/me/place", choice(session)), "already_briefed")
        expect is_refused(team().put(place_of("ann"), choice(session)), "already_briefed")
      }
    }

    expect ann.put("/me/place", choice(99)).status() == 404 and sessions().body == before
    expect ann.put("/me/place", choice(1)).json_at("confirmed") == "true"
  })
}

test "whichever comes first of a switch and the sheet, someone who came ends up in that session"
    with scenarios {
  after_first_session(_ => {
    ann = signed_in("ann")
    replies = simulate(only: [], () => tasks.map_index(3, i => match i {
      0 => record(1, ["ann"])
      1 => ann.put("/me/place", choice(2))
      else => plan()
    }))

    expect replies[0].status() == 200 and replies[2].status() == 200
    if replies[0].json_at("moved") == "[]" {
      expect is_refused(replies[1], "already_briefed")
    } else {
      expect replies[1].status() == 200
    }

    expect held_by("ann") == Place { session: 1 } and sheet(1) == "al absent, ann present"
  })
}

test "whatever fails, a sheet's marks and what they do to places are saved together"
    with scenarios {
  after_first_session(_ => {
    reply = simulate(() => record(1, ["al"]))
    if reply.end is :status(200) or sheet(1) != "al null, ann null" {
      expect sheet(1) == "al present, ann absent" and held_by("ann") == Place { session: 2 }
    } else {
      expect held_by("ann") == Place { session: 1 }
    }
  })
}

test "missed sessions are listed earliest first, whatever their ids and the order of recording"
    with scenarios {
  with_server(() => {
    _ = load(clinic([("bo", worker(11, 12))]))
    _ = plan()
    _ = hire("ann", worker(9, 10))
    _ = plan()
    wait_until(hour(10))
    _ = hire("ann", worker(9, 12))
    expect team().put(place_of("ann"), choice(1)).status() == 200

    wait_until(hour(12))
    expect unreached().json_at("sheets_due") == "[2,1]"
    for session in [1, 2] { _ = record(session, []) }
    expect missed("ann") == "[2,1]" and missed("bo") == "[1]"
    expect unreached().json_at("employees.1.missed") == "[2,1]"
  })
}

// slow/attendance.stet records a sheet that really has 10,000 people.
test "a request can name as many of the longest ids as a roster has people" with scenarios {
  with_server(() => {
    id = "a".repeat(64)
    _ = load(clinic([(id, worker(9, 10))]))
    _ = plan()
    wait_until(hour(10))
    ids = List.filled(10_000, id[..])
    expect record(1, ids).status() == 200 and is_briefed(id)
    expect record(1, ids, ids).status() == 200 and is_briefed(id)
  })
}
