// Seeing an employee's options, and switching to one.
import tasks
import server/scenarios
import /src/main { with_server }
import ./requests { choice, place_of, sessions, signed_in, team }
import ./setups { plan_a_day }

test "the team sees an employee's options, and switches for them" with scenarios {
  with_server(() => {
    plan_a_day()
    before = team().get(place_of("cy"))
    expect before.int_at("place.session.id") == 2 and before.json_at("place.confirmed") == "false"
    expect before.text_at("options.0.obstacle") == "session_full"
      and before.json_at("options.2.obstacle") == "null"

    expect team().put(place_of("cy"), choice(1)).text_at("error") == "session_full"
    expect team().put(place_of("ann"), choice(3)).text_at("error") == "unsuitable"
    expect team().put(place_of("cy"), choice(9)).status() == 404
    expect team().put(place_of("nobody"), choice(3)).status() == 404
    expect team().get(place_of("cy")).body == before.body

    expect team().put(place_of("cy"), choice(3)).json_at("confirmed") == "true"
    expect team().get(place_of("cy")).int_at("place.session.id") == 3
  })
}

test "when two people want the last seat at once, one gets it and the other keeps their place"
    with scenarios {
  with_server(() => {
    plan_a_day()
    people = ["cy", "di"]
    statuses = simulate(
      only: [],
      () => tasks.map_index(2, i => team().put(place_of(people[i]), choice(3)).status()),
    )
    expect statuses.sorted() == [200, 409]
    for i, person in people {
      expect team().get(place_of(person)).int_at("place.session.id")
        == if statuses[i] == 200 { 3 } else { 2 }
    }
  })
}

// This runs many times, with a crash, a power loss or a disk fault at each write in turn.
test "whatever fails, an acknowledged switch is kept and nobody loses a place" with scenarios {
  with_server(() => {
    plan_a_day()
    clients = [signed_in("cy"), signed_in("di")]
    replies = simulate(() => tasks.map_index(2, i => clients[i].put("/me/place", choice(3))))
    for i, reply in replies {
      if reply.end is :status(200) {
        expect clients[i].get("/me/place").int_at("place.session.id") == 3
      }
    }

    for id in ["ann", "bo", "cy", "di", "ed"] {
      expect team().get(place_of(id)).json_at("place") != "null"
    }

    expect sessions().int_at("sessions.2.places.size") <= 2
  })
}
