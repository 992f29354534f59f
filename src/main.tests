// Starts the real server on a simulated network, disk and clock. The tests here cover every route,
// and find a new one by themselves. Those of each subject are in scenes/.
import json
import server/access_test { Customer }
import server/request_search
import server/scenarios
import ./roster { Employee }
import ./samples { clinic, hour, worker }
import ./scenes/requests { choice, record, sheet_path, signed_in, team, wait_until }
import ./scenes/setups { plan_a_day }

pub const team_token = "a-long-token-for-the-team"

pub fn with_server(scene: fn()) {
  scenarios.run(main, settings: ["TEAM_TOKENS=hr:{team_token}"], scene)
}

fn with_campaign(scene: fn()) {
  with_server(() => {
    plan_a_day()
    _ = team().delete("/campaigns/fall/employees/ed")  // so that there's a seat for each customer
    wait_until(hour(9))                                // so that session 1 has a sheet
    scene()
  })
}

// To these two tests, each employee is a customer, and the team are staff.
fn set_up_customer(name: Str) -> Customer {
  own_campaign = clinic([(name, worker(8, 16)), ("{name}2", worker(8, 16))])
  _ = team().put("/campaigns/{name}", json.encode(own_campaign))
  _ = team()
    .put("/campaigns/fall/employees/{name}", json.encode(Employee { ..worker(8, 48), name }))
  _ = team().get(sheet_path(1))
  _ = record(1, ["ann", "bo"])
  employee = signed_in(name)
  _ = employee.put("/me/place", choice(employee.get("/me/place").int_at("place.session.id")))
  Customer { people: [employee], staff: [team()], staff_only: ["/campaigns/*"] }
}

test "each route keeps employees apart, and out of the team's routes" with scenarios {
  set_time_limit(5m)
  access_test.run(with_campaign, set_up_customer)
}

test "no sequence of requests breaks a rule" (seed: request_search.Seed) with scenarios {
  request_search.run(with_campaign, seed, set_up_customer)
}
