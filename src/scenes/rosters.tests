// Loading a roster, and what a change to it does to places.
import json
import server/scenarios { anonymous, kill, start }
import /src/main { with_server }
import /src/roster { Employee, Presenter, Roster }
import /src/samples { clinic, day_worker, hour, hours, one_day, session_at, shift, worker }
import /src/schedule { Place, Session }
import ./requests {
  choice, expect_plan_changes_nothing, expect_unreached, held_by, listed_schedule, load, place_of,
  plan, sessions, signed_in, start_of, team, unreached,
}
import ./setups { plan_a_day }

test "a roster survives a crash, and only the team can read or replace it" with scenarios {
  with_server(() => {
    roster = clinic([("ann", worker(8, 16))])
    expect team().get("/campaigns/fall").status() == 404
    expect load(roster).status() == 200
    expect anonymous().put("/campaigns/fall", "\{}").status() == 401
    expect anonymous().get("/campaigns/fall").status() == 401

    kill()
    start([])
    expect json.decode<Roster>(team().get("/campaigns/fall").body) == roster
  })
}

test "a bad roster is refused with the field that's at fault" with scenarios {
  with_server(() => {
    good = json.encode(clinic([("ann", worker(8, 16))]))
    for (right, wrong, field) in [
      (`"department":"ward"`, `"department":"kitchen"`, "employees.ann.shifts"),
      ("T16:00", "T08:00", "employees.ann.shifts[0]"),
      (`["en"]`, `["EN"]`, "employees.ann.languages[0]"),
      (`"seats":2`, `"seats":0`, "rooms.oak.seats"),
    ] {
      reply = team().put("/campaigns/fall", good.replace(right, wrong))
      expect reply.status() == 400 and reply.text_at("field") == field
    }

    twice = good.replace(`"lab":`, `"ward":`)
    expect team().put("/campaigns/fall", twice).status() == 400
    expect team().get("/campaigns/fall").status() == 404
  })
}

test "overlapping shifts are refused in a whole roster, and for one employee" with scenarios {
  with_server(() => {
    doubled = Employee { ..worker(8, 16), shifts: [shift(8, 16), shift(15, 20, "lab")] }
    _ = load(clinic([]))
    for reply in [
      load(clinic([("ann", doubled)])),
      team().put("/campaigns/fall/employees/ann", json.encode(doubled)),
    ] {
      expect reply.status() == 400 and reply.text_at("field") == "employees.ann.shifts"
    }
  })
}

test "a roster with only its settings is refused, and cancels nothing" with scenarios {
  with_server(() => {
    _ = load(clinic([("ann", worker(8, 16))]))
    _ = plan()
    expect team().put("/campaigns/fall", `{"settings":{"notice_minutes":60}}`).status() == 400
    expect sessions().int_at("sessions.0.places.size") == 1
  })
}

test "a roster that doesn't give a notice gets a day's, and one that gives 0 keeps it"
    with scenarios {
  with_server(() => {
    // The server starts just after 9:00 on the day before `hour(0)`.
    var roster = clinic([("ann", worker(-15, 33)), ("bo", worker(-15, -7))])
    roster.rooms["oak"].available = [hours(-15, 57)]
    roster.presenters["pat"].available = [hours(-15, 57)]
    without_notice = json.encode(roster).replace(`,"notice_minutes":0`, "")
    without_settings =
      "\{" + (without_notice.cut_text("},").1 else panic("the settings come first"))
    _ = team().put("/campaigns/fall", each(without_notice, without_settings))
    expect team().get("/campaigns/fall").int_at("settings.notice_minutes") == 1_440

    a_day_ahead = Clock.now() + 24h
    _ = plan()
    expect start_of("ann") >= a_day_ahead and unreached().json_at("reasons") == `{"too_soon":1}`

    _ = load(roster)
    kill()
    start([])
    expect team().get("/campaigns/fall").int_at("settings.notice_minutes") == 0
    expect plan().json_at("placed") == `["bo"]`
  })
}

test "a shift with an offset comes back in UTC, and sessions start by UTC's hours" with scenarios {
  with_server(() => {
    sent = json.encode(one_day([("ann", day_worker(9, 10))]))
      .replace("T09:00:00.000Z", "T09:00:00+05:30")
      .replace("T10:00:00.000Z", "T10:00:00+05:30")
    expect team().put("/campaigns/fall", sent).status() == 200
    saved = team().get("/campaigns/fall")
    expect saved.json_at("employees.ann.shifts")
      == `[{"department":"ward","start":"2027-03-02T03:30:00.000Z","end":"2027-03-02T04:30:00.000Z"}]`
    expect_plan_changes_nothing()
    expect_unreached("ann", :no_shift)

    var roster = json.decode<Roster>(saved.body)
    roster.settings.start_every_minutes = 30
    _ = load(roster)
    _ = plan()
    expect start_of("ann") == hour(3) + 30m
  })
}

test "a new roster says who was placed, who was moved and who lost a place" with scenarios {
  with_server(() => {
    _ = load(clinic([("ann", worker(8, 16)), ("bo", worker(22, 30)), ("cy", worker(40, 48))]))
    _ = plan()
    var roster = clinic([
      ("ann", worker(22, 30)),
      ("bo", worker(22, 30)),
      ("cy", worker(40, 48)),
      ("di", worker(8, 16)),
    ])
    roster.presenters["pat"].available = [hours(0, 30)]
    expect load(roster).body
      == `{"covered":3,"unreached":1,"sessions_added":[],"sessions_canceled":[3],"placed":["di"],"moved":["ann"],"lost_place":["cy"]}`
  })
}

test "a late hire gets a free seat, and a leaver's seat is passed on" with scenarios {
  with_server(() => {
    plan_a_day()
    path = "/campaigns/fall/employees"
    expect team().put("{path}/flo", json.encode(worker(20, 22))).json_at("placed") == `["flo"]`
    expect team().put("{path}/gus", json.encode(worker(8, 9))).int_at("unreached") == 1
    expect team().put("{path}/hal", json.encode(worker(8, 9, "en", "kitchen"))).status() == 400

    left = team().delete("{path}/ann")
    expect left.json_at("placed") == `["gus"]` and left.json_at("lost_place") == `["ann"]`
    expect team().delete("{path}/ann").status() == 404
  })
}

test "someone who changes department doesn't take a new colleague's confirmed place"
    with scenarios {
  with_server(() => {
    var roster = clinic([("ann", worker(8, 9, "en", "lab")), ("bo", worker(8, 9))])
    roster.departments["ward"].max_away = 1
    _ = load(roster)
    _ = plan()
    for id in ["ann", "bo"] { expect team().put(place_of(id), choice(1)).status() == 200 }

    reply = team().put("/campaigns/fall/employees/ann", json.encode(worker(8, 9)))
    expect reply.json_at("lost_place") == `["ann"]`
    expect team().get(place_of("bo")).json_at("place.confirmed") == "true"
  })
}

test "a session is canceled with its presenter, even if another is free to give it" with scenarios {
  with_server(() => {
    var roster = one_day([("ann", day_worker(9, 10))])
    roster.presenters["sam"] = Presenter { ..roster.presenters["pat"], languages: ["en", "es"] }
    _ = load(roster)
    _ = plan()
    expect listed_schedule().sessions == Map.of_pairs([(1, session_at(9))])
    expect signed_in("ann").put("/me/place", choice(1)).json_at("confirmed") == "true"

    roster.presenters.swap_remove("pat")
    reply = load(roster)
    expect reply.json_at("sessions_canceled") == "[1]" and reply.json_at("lost_place") == `["ann"]`
    expect_unreached("ann", :not_planned)

    _ = plan()
    expect held_by("ann") == Place { session: 2 }
    expect listed_schedule().sessions[2] == Session { ..session_at(9), presenter: "sam" }
  })
}

test "deleting a campaign ends its sessions and keys, and leaves the others" with scenarios {
  with_server(() => {
    plan_a_day()
    ann = signed_in("ann")
    _ = team().put("/campaigns/fall2", json.encode(Roster.empty()))
    expect team().get("/campaigns").body == `{"campaigns":["fall","fall2"]}`
    expect team().delete("/campaigns/fall").status() == 204
    expect team().get("/campaigns").body == `{"campaigns":["fall2"]}`

    _ = load(clinic([("ann", worker(8, 9))]))
    expect sessions().int_at("sessions.size") == 0 and ann.get("/me/place").status() == 401
  })
}
