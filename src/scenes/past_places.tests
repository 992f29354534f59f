// A place in a session that's over, as later rosters are loaded.
import server/scenarios { Reply, kill, start, wait }
import /src/main { with_server }
import /src/roster { Employee }
import /src/samples { clinic, hour, worker }
import ./requests {
  choice, hire, is_refused, listed_schedule, load, place_of, plan, signed_in, team, unreached,
}

// Ann and Bo were in session 1 at 9:00, which is over. The roster is then loaded with only the
// shifts that are still to come.
fn load_after_briefing() -> Reply {
  _ = load(clinic([("ann", worker(9, 10)), ("bo", worker(9, 10))]))
  _ = plan()
  wait(hour(11) - Clock.now())
  load(clinic([("ann", worker(57, 65)), ("bo", Employee { ..worker(9, 10), shifts: [] })]))
}

test "those who have been briefed stay covered when a roster leaves out past shifts"
    with scenarios {
  with_server(() => {
    reply = load_after_briefing()
    expect reply.int_at("covered") == 2 and reply.json_at("lost_place") == "[]"

    kill()
    start([])
    expect listed_schedule().places.keys() == ["ann", "bo"]
    expect unreached().int_at("unreached") == 0
    expect plan().json_at("sessions_added") == "[]"
  })
}

test "a past place goes with its language, or with a deadline before its end" with scenarios {
  with_server(() => {
    _ = load_after_briefing()
    expect hire("ann", worker(57, 65, "es")).json_at("lost_place") == `["ann"]`

    bo = Employee { ..worker(9, 10), shifts: [], deadline: hour(10) }
    expect hire("bo", bo).json_at("lost_place") == "[]"
    expect hire("bo", Employee { ..bo, deadline: hour(10) - 1m }).json_at("lost_place") == `["bo"]`
  })
}

test "a past place without its shift can be confirmed, or given up for a later one" with scenarios {
  with_server(() => {
    _ = load_after_briefing()
    _ = hire("cy", worker(57, 58))
    _ = plan()
    ann = signed_in("ann")
    expect ann.get("/me/place").int_at("place.session.id") == 1
    expect ann.put("/me/place", choice(1)).json_at("confirmed") == "true"
    expect is_refused(team().put(place_of("cy"), choice(1)), "unsuitable")
    expect ann.put("/me/place", choice(2)).int_at("session.id") == 2
  })
}
