// Those who come to a session without having had a place in it.
import tasks
import server/scenarios { Reply, kill, start }
import /src/main { with_server }
import /src/roster { Employee, Roster }
import /src/samples { hour, shift, worker }
import /src/schedule { Place }
import ./requests {
  choice, held_by, hire, is_briefed, is_refused, load, missed, plan, record, sessions, sheet,
  sheet_path, signed_in, team, unreached, wait_until,
}
import ./setups { morning, plan_a_morning }

// It's 10:30. Ann and Al were in session 1 at 9:00, and Bo and Di are in session 2 at 11:00. Ann
// and Di work from 9:00 to 12:00.
fn with_full_sessions(scene: fn(Roster), now: Moment = hour(10) + 30m) {
  with_server(() => {
    var roster = morning()
    plan_a_morning(roster)
    roster.employees["di"] = Employee { ..roster.employees["ann"], name: "Di" }
    _ = load(roster)
    expect held_by("di") == Place { session: 2 } and held_by("ann") == Place { session: 1 }
    wait_until(now)
    scene(roster)
  })
}

// Such as "4 covered, placed [], moved [di], lost []".
fn effect(reply: Reply) -> Text {
  (placed, moved, lost) =
    (reply.json_at("placed"), reply.json_at("moved"), reply.json_at("lost_place"))
  "{reply.int_at("covered")} covered, placed {placed}, moved {moved}, lost {lost}".replace(`"`, "")
}

fn expect_di_walked_in() {
  expect sheet(1) == "al present, ann present, di present walk-in"
  expect held_by("di") == Place { session: 1 } and is_briefed("di") and missed("di") == "[]"
  expect is_refused(signed_in("di").put("/me/place", choice(2)), "already_briefed")
  expect sessions().int_at("sessions.0.places.size") == 3
  expect sessions().json_at("sessions.1.places")
    == `[{"employee":"bo","name":"Bo","confirmed":false}]`
  expect unreached().int_at("briefed") == 3
}

test "a walk-in is briefed in a full session, and sending the sheet again changes nothing"
    with scenarios {
  with_full_sessions(_ => {
    expect effect(record(1, ["al", "ann"], ["di"])) == "4 covered, placed [], moved [di], lost []"
    expect_di_walked_in()
    kill()
    start([])
    expect_di_walked_in()
    expect effect(record(1, ["al", "ann"], ["di"])) == "4 covered, placed [], moved [], lost []"
    expect_di_walked_in()
  })
}

test "a walk-in's confirmed seat is passed on, and isn't taken back with their line"
    with scenarios {
  with_full_sessions(_ => {
    expect signed_in("di").put("/me/place", choice(2)).status() == 200
    _ = hire("cy", worker(11, 12))
    expect unreached().json_at("reasons") == `{"session_full":1}`
    expect effect(record(1, ["al", "ann"], ["di"])) == "5 covered, placed [cy], moved [di], lost []"
    expect held_by("di") == Place { session: 1 }

    expect effect(record(1, ["al", "ann"])) == "4 covered, placed [], moved [], lost [di]"
    expect held_by("cy") == Place { session: 2 }
      and unreached().text_at("employees.0.employee") == "di"
    expect unreached().json_at("reasons") == `{"session_full":1}`
    expect unreached().json_at("employees.0.missed") == "[]"
  })
}

test "a walk-in who's taken back is rebooked, and has missed nothing" with scenarios {
  with_full_sessions(_ => {
    _ = record(1, ["al", "ann"], ["di"])
    expect effect(record(1, ["al", "ann"])) == "4 covered, placed [], moved [di], lost []"
    expect sheet(1) == "al present, ann present"
    expect held_by("di") == Place { session: 2 } and missed("di") == "[]" and not is_briefed("di")
    expect is_refused(record(1, ["al", "ann", "di"]), "not_booked")
  })
}

test "a walk-in who isn't on the roster is refused, after not_over and not_booked" with scenarios {
  with_full_sessions(now: hour(10) - 1m, scene: _ => {
    expect is_refused(record(1, ["al"], ["di", "zed"]), "not_over")
    wait_until(hour(10) + 30m)
    cases: List<(List<Str>, List<Str>, Str)> = [
      (["al", "di"], [], "not_booked"),
      (["al", "bo"], ["zed"], "not_booked"),
      (["al"], ["di", "zed"], "not_on_roster"),
      (["al", "abe"], ["zed", "abe"], "not_on_roster"),
    ]
    for (present, walk_ins, code) in cases {
      reply = record(1, present, walk_ins)
      expect is_refused(reply, code)
      if code == "not_on_roster" {
        expect reply.text_at("message") == "walk_ins.zed: isn't on the roster"
      }

      expect sheet(1) == "al null, ann null" and unreached().json_at("sheets_due") == "[1]"
      expect held_by("di") == Place { session: 2 }
    }

    expect record(1, ["al"], ["not an id"]).status() == 400
    expect team().put(sheet_path(1), `{"walk_ins":["di"]}`).status() == 400
  })
}

test "who is a walk-in depends on who had a place, and not on which list names them"
    with scenarios {
  with_full_sessions(_ => {
    expect record(1, ["al", "di"], ["ann", "di", "di"]).status() == 200
    expect_di_walked_in()
    expect effect(record(1, ["al", "ann", "di"])) == "4 covered, placed [], moved [], lost []"
    expect_di_walked_in()
  })
}

test "a no-show gets the seat that a walk-in gives up" with scenarios {
  with_full_sessions(_ => {
    expect effect(record(1, ["al"], ["di"])) == "4 covered, placed [], moved [ann,di], lost []"
    expect held_by("ann") == Place { session: 2 } and missed("ann") == "[1]"
  })
}

test "a no-show who walks into a later session has still missed their own" with scenarios {
  with_full_sessions(_ => {
    expect record(1, ["al"]).json_at("lost_place") == `["ann"]`
    wait_until(hour(12))
    expect effect(record(2, ["bo", "di"], ["ann"])) == "4 covered, placed [ann], moved [], lost []"
    expect held_by("ann") == Place { session: 2 } and is_briefed("ann") and missed("ann") == "[1]"
    expect unreached().int_at("briefed") == 4
  })
}

test "a walk-in who was off shift is on the sheet, but isn't covered by it" with scenarios {
  with_full_sessions(roster => {
    // Giving Bo the shift after the session doesn't help.
    for _ in 0..2 {
      expect effect(record(1, ["al", "ann"], ["bo"])) == "4 covered, placed [], moved [], lost []"
      expect sheet(1) == "al present, ann present, bo present walk-in"
      expect held_by("bo") == Place { session: 2 } and not is_briefed("bo")
      _ = hire("bo", roster.employees["di"])
    }

    wait_until(hour(12))
    expect record(2, ["di"]).json_at("lost_place") == `["bo"]`
  })
}

test "a walk-in is briefed though later rosters leave out their shift" with scenarios {
  with_full_sessions(roster => {
    _ = hire("di", Employee { ..roster.employees["di"], shifts: [shift(11, 12)] })
    kill()
    start([])
    expect record(1, ["al", "ann"], ["di"]).status() == 200
    _ = hire("di", Employee { ..roster.employees["di"], shifts: [] })
    expect_di_walked_in()
    expect record(1, ["al", "ann", "di"]).status() == 200
    expect_di_walked_in()
  })
}

test "a session that nobody had a place in can have walk-ins, whatever the department's limits"
    with scenarios {
  with_full_sessions(now: hour(8), scene: roster => {
    var strict = copy roster
    strict.departments["ward"].minimum_staff = 4
    expect load(strict).int_at("covered") == 0
    wait_until(hour(10))
    expect sheet(1) == ""
    expect effect(record(1, [], ["di", "al"])) == "2 covered, placed [al,di], moved [], lost []"
    expect sheet(1) == "al present walk-in, di present walk-in"
    expect load(strict).int_at("covered") == 2 and unreached().int_at("briefed") == 2

    expect effect(record(1, [], ["ann"])) == "1 covered, placed [ann], moved [], lost [al,di]"
    expect sheet(1) == "ann present walk-in" and unreached().json_at("sheets_due") == "[]"
  })
}

test "a walk-in stays on the sheet of their own session, which decides whether they missed it"
    with scenarios {
  with_full_sessions(now: hour(12), scene: _ => {
    _ = record(1, ["al", "ann"], ["di"])
    expect sheet(2) == "bo null, di null" and missed("di") == "[]" and is_briefed("di")
    expect record(1, ["al", "ann"]).json_at("lost_place") == `["di"]`
    expect sheet(2) == "bo null, di null" and missed("di") == "[]"

    // If she came to both, taking back the first leaves her briefed in the second.
    _ = record(2, ["bo", "di"])
    expect record(1, ["al", "ann"], ["di"]).json_at("moved") == `["di"]`
    expect record(1, ["al", "ann"]).json_at("moved") == `["di"]`
    expect held_by("di") == Place { session: 2 } and is_briefed("di")
  })
}

test "someone who's added to the roster can be a walk-in, and inherits nothing from a leaver"
    with scenarios {
  with_full_sessions(roster => {
    _ = record(1, ["al", "ann"], ["di"])
    _ = hire("di", roster.employees["bo"])
    for id in ["ann", "di"] { _ = team().delete("/campaigns/fall/employees/{id}") }
    expect sheet(1) == "al present"
    expect is_refused(record(1, ["al"], ["di"]), "not_on_roster")

    _ = hire("ann", roster.employees["ann"])
    _ = hire("di", roster.employees["bo"])
    expect is_refused(record(1, ["al", "di"]), "not_booked")
    _ = record(1, ["al"], ["ann", "di"])
    expect sheet(1) == "al present, ann present walk-in, di present walk-in"
    expect is_briefed("ann") and not is_briefed("di")
  })
}

test "two sheets and a switch at once leave a walk-in in the earlier session" with scenarios {
  with_full_sessions(now: hour(12), scene: roster => {
    _ = hire("cy", worker(14, 15))
    _ = plan()
    _ = hire("di", Employee { ..roster.employees["di"], shifts: [shift(14, 15)] })
    di = signed_in("di")
    replies = simulate(only: [], () => tasks.map_index(3, i => match i {
      0 => record(1, ["al"], ["di"])
      1 => record(2, ["bo", "di"], ["ann"])
      else => di.put("/me/place", choice(3))
    }))

    expect replies[0].status() == 200 and replies[1].status() == 200
    expect replies[2].status() == 200 or is_refused(replies[2], "already_briefed")
    expect held_by("di") == Place { session: 1 } and missed("di") == "[]"
    expect held_by("ann") == Place { session: 2 } and missed("ann") == "[1]"
  })
}

test "whatever fails, a walk-in's line and place are saved together" with scenarios {
  with_full_sessions(_ => {
    reply = simulate(() => record(1, ["al", "ann"], ["di"]))
    if reply.end is :status(200) or sheet(1) != "al null, ann null" {
      expect_di_walked_in()
    } else {
      expect held_by("di") == Place { session: 2 }
    }
  })
}
