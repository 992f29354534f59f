// These tests run the real server on a simulated network, disk and clock.
import json
import server/scenarios { Reply, TestClient, anonymous, as_user, kill, start }
import ./roster { Roster }
import ./samples { clinic, worker }

const team_token = "a-long-token-for-the-team"

fn with_server(scene: fn()) {
  scenarios.run(main, settings: ["TEAM_TOKENS=hr:{team_token}"], scene)
}

fn team() -> TestClient {
  as_user("hr").with_header("authorization", "Bearer {team_token}")
}

fn load(roster: Roster) -> Reply { team().put("/campaigns/fall", json.encode(roster)) }

test "a roster survives a crash, and only the team can read or replace it" with scenarios {
  with_server(() => {
    roster = clinic([("ann", worker(8, 16))])
    expect team().get("/campaigns/fall").status() == 404
    expect load(roster).status() == 204
    expect anonymous().put("/campaigns/fall", "\{}").status() == 401
    expect anonymous().get("/campaigns/fall").status() == 401

    kill()
    start([])
    expect json.decode<Roster>(team().get("/campaigns/fall").body) == roster
  })
}

test "a bad roster is refused with the field that's at fault" with scenarios {
  with_server(() => {
    good = json.encode(clinic([("ann", worker(8, 16))]))
    for (right, wrong, field) in [
      (`"department":"ward"`, `"department":"kitchen"`, "employees.ann.shifts"),
      ("T16:00", "T08:00", "employees.ann.shifts[0]"),
      (`["en"]`, `["EN"]`, "employees.ann.languages[0]"),
      (`"seats":2`, `"seats":0`, "rooms.oak.seats"),
    ] {
      reply = team().put("/campaigns/fall", good.replace(right, wrong))
      expect reply.status() == 400 and reply.text_at("field") == field
    }

    twice = good.replace(`"lab":`, `"ward":`)
    expect team().put("/campaigns/fall", twice).status() == 400
    expect team().get("/campaigns/fall").status() == 404
  })
}
