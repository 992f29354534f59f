// Repeated and slow requests, when an id passes to someone new (rule 9 of NOTES.md).
import random
import tasks
import server/scenarios { Reply, TestClient, kill, start, wait }
import /src/main { with_server }
import /src/roster { Roster }
import /src/samples { worker }
import ./requests { choice, hire, is_refused, key_of, listed_schedule, load, signed_in, team }
import ./setups { morning, morning_on_a_small_ward, plan_a_day, plan_a_morning }

fn switch_once(client: TestClient, idempotency_key: Str, session: Int) -> Reply {
  client.with_header("idempotency-key", idempotency_key).put("/me/place", choice(session))
}

fn without_ann() -> Roster {
  var roster = morning()
  roster.employees.retain((id, _) => id != "ann")
  roster
}

test "someone who's given a leaver's id doesn't get the leaver's reply" with scenarios {
  with_server(() => {
    plan_a_morning(morning_on_a_small_ward())
    expect switch_once(signed_in("ann"), "switch-1", 2).status() == 200
    if each(true, false) {
      _ = team().delete("/campaigns/fall/employees/ann")
    } else {
      _ = team().delete("/campaigns/fall")
      plan_a_morning(morning_on_a_small_ward())
    }

    _ = hire("ann", worker(9, 10))
    newcomer = signed_in("ann")
    expect is_refused(switch_once(newcomer, "switch-1", 2), "unsuitable")
    expect switch_once(newcomer, "switch-1", 1).int_at("session.id") == 1
  })
}

test "a leaver's slow request isn't answered for the next person with their id" with scenarios {
  with_server(() => {
    plan_a_day()
    (cy, method) = (signed_in("cy").with_slow_body(2s), each("GET", "PUT"))
    statuses = tasks.map_index(2, i => {
      if i == 0 { return cy.call(method, "/me/place", choice(3)).status() }
      wait(1s)
      _ = team().delete("/campaigns/fall/employees/cy")
      _ = hire("cy", worker(8, 21))
      team().post(key_of("cy"), "").status()
    })

    expect statuses == [401, 201]
  })
}

test "a switch is a repeat just when the same person has sent it before" (seed: u32)
    with scenarios {
  with_server(() => {
    plan_a_morning(morning())
    var rng = random.new(seed), ann = signed_in("ann")
    var sent = Map<Int, Int>(), confirmed: Int? = none  // These are about whoever is Ann now.
    for _ in 0..20 {
      match rng.below(6) {
        0 => {
          // She leaves, in any of the ways that there are, and someone else gets her id.
          if rng.below(2) == 0 { _ = team().delete(key_of("ann")) }
          _ = match rng.below(3) {
            0 => team().delete("/campaigns/fall/employees/ann")
            1 => load(without_ann())
            else => team().delete("/campaigns/fall")
          }

          plan_a_morning(morning())
          (ann, sent, confirmed) = (signed_in("ann"), Map(), none)
        }
        1 => {
          // None of these makes her someone else.
          match rng.below(3) {
            0 => _ = team().delete(key_of("ann"))
            1 => _ = hire("ann", worker(8, 13))
            else => {
              kill()
              start([])
            }
          }

          ann = signed_in("ann")
        }
        else => {
          (key, session) = (rng.below(3), 1 + rng.below(2))
          reply = switch_once(ann, "switch-{key}", session)
          if not sent.has(key) { (sent[key], confirmed) = (session, session) }
          if sent[key] == session {
            expect reply.int_at("session.id") == session
          } else {
            expect is_refused(reply, "key_reused")
          }

          place = listed_schedule().places["ann"]
          expect place.is_confirmed and place.session == confirmed
        }
      }
    }
  })
}
