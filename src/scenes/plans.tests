// Running a plan.
import tasks
import server/scenarios
import /src/main { with_server }
import /src/reasons { Reason }
import /src/roster { Department, Employee, Presenter, Shift }
import /src/samples { clinic, day_worker, hour, one_day, worker }
import /src/schedule { Place }
import /src/span { Span }
import ./requests {
  expect_plan_changes_nothing, expect_unreached, held_by, hire, load, plan, sessions, start_of,
  starts_of,
}

test "a plan reserves a provisional place on each shift" with scenarios {
  with_server(() => {
    expect plan().status() == 404
    _ = load(clinic([("ann", worker(8, 16)), ("bo", worker(22, 30, "es"))]))
    expect plan().body
      == `{"covered":2,"unreached":0,"sessions_added":[1,2],"sessions_canceled":[],"placed":["ann","bo"],"moved":[],"lost_place":[]}`
    expect sessions().json_at("sessions.1.session")
      == `{"id":2,"site":"north","room":"oak","presenter":"pat","language":"es","start":"2027-03-02T22:00:00.000Z","end":"2027-03-02T23:00:00.000Z"}`
    expect sessions().json_at("sessions.1.places")
      == `[{"employee":"bo","name":"A. Worker","confirmed":false}]`
  })
}

test "spans that touch aren't joined, whether a room's, a presenter's or someone's shifts"
    with scenarios {
  with_server(() => {
    var roster = one_day([("ann", day_worker(9, 10))])
    middle = hour(9) + 30m
    halves: List<Span> = [
      Span { start: hour(9), end: middle },
      Span { start: middle, end: hour(10) },
    ]
    reason = each(Reason.no_room, Reason.no_presenter, Reason.no_shift)
    match reason {
      :no_room => roster.rooms["oak"].available = halves
      :no_presenter => roster.presenters["pat"].available = halves
      else => roster.employees["ann"].shifts =
        halves.map(half => Shift { department: "ward", start: half.start, end: half.end })
    }

    expect load(roster).status() == 200
    expect_plan_changes_nothing()
    expect_unreached("ann", reason)
  })
}

test "a colleague's new session has to fit beside the one that they'd leave" with scenarios {
  with_server(() => {
    var roster = one_day([("al", day_worker(8, 9, "es", "desk")), ("bo", day_worker(9, 10))])
    roster.settings.start_every_minutes = 30
    roster.departments["desk"] = Department { ..roster.departments["ward"], max_away: 9 }
    roster.rooms["elm"] = copy roster.rooms["oak"]
    roster.presenters["rosa"] = Presenter { ..roster.presenters["pat"], languages: ["es"] }
    half_past = Shift { department: "ward", start: hour(8) + 30m, end: hour(9) + 30m }
    roster.employees["al"].shifts = [Shift { ..half_past, department: "desk" }]
    roster.employees["bo"].shifts[0].end += 30m
    _ = load(roster)
    _ = plan()
    expect held_by("al") == Place { session: 1 } and held_by("bo") == Place { session: 2 }
    expect starts_of(["al", "bo"]) == [hour(8) + 30m, hour(9)]

    _ = hire("eva", Employee { ..day_worker(8, 9, "es"), shifts: [half_past] })
    expect_unreached("eva", :too_many_away)
    expect_plan_changes_nothing()

    _ = hire("bo", day_worker(9, 11))
    expect_unreached("eva", :not_planned)
    expect plan().body
      == `{"covered":3,"unreached":0,"sessions_added":[3],"sessions_canceled":[2],"placed":["eva"],"moved":["bo"],"lost_place":[]}`
    expect held_by("bo") == Place { session: 3 } and start_of("bo") == hour(10)
    expect held_by("eva") == Place { session: 1 }
  })
}

test "a plan doesn't seat someone who needs two moves" with scenarios {
  with_server(() => {
    var roster = one_day([("ann", day_worker(9, 11)), ("bo", day_worker(10, 12))])
    roster.rooms["oak"].seats = 1
    roster.departments["ward"].max_away = 5
    _ = load(roster)
    _ = plan()
    expect starts_of(["ann", "bo"]) == [hour(9), hour(10)]

    _ = hire("di", day_worker(9, 10))
    expect_unreached("di", :session_full)
    expect_plan_changes_nothing()
  })
}

test "two plans and a new roster at once leave a schedule that suits that roster" with scenarios {
  with_server(() => {
    _ = load(clinic([("ann", worker(8, 16)), ("bo", worker(22, 30))]))
    changed = clinic([("ann", worker(8, 16)), ("bo", worker(40, 48))])
    replies =
      simulate(only: [], () => tasks.map_index(3, i => if i == 2 { load(changed) } else { plan() }))
    expect replies.all(reply => reply.status() == 200)
    expect plan().int_at("covered") == 2
    expect sessions().int_at("sessions.size") == 2
    expect sessions().text_at("sessions.1.session.start") == "2027-03-03T16:00:00.000Z"
  })
}
