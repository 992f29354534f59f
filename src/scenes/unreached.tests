// The team's list of who is unreached and why.
import json
import random
import server/scenarios { wait }
import /src/main { with_server }
import /src/model { World, new_session }
import /src/random_rosters { change_at_random, half_hour, random_roster }
import /src/reasons { Closest, Reason }
import /src/reasons_model { why_unreached }
import /src/samples { clinic, worker }
import ./requests { listed_schedule, load, plan, unreached }

data ReportRow { employee: Text, reason: Reason, closest: Closest? }

data Report is json.Json {
  covered: Int,
  unreached: Int,
  reasons: Map<Text, Int>,
  employees: List<ReportRow>,
}

fn expected_report(world: World) -> Report {
  employees = world.roster.employees
  lacking = employees.keys().filter(id => not world.schedule.places.has(id))
  addable = world.additions().map(addition => addition.sessions[new_session])
  var report = Report {
    covered: world.schedule.places.size,
    unreached: lacking.size,
    reasons: Map(),
    employees: [],
  }

  for employee in lacking.sorted_by(id => employees[id].deadline) {
    (reason, closest) = why_unreached(world, employee, addable)
    report.reasons.increment(reason.name)
    report.employees.push(ReportRow { employee, reason, closest })
  }

  report
}

test "the team sees who is unreached and why, as the plan is made and time passes" with scenarios {
  with_server(() => {
    _ = load(clinic([("ann", worker(8, 16)), ("luc", worker(8, 16, "fr"))]))
    expect unreached().json_at("reasons") == `{"not_planned":1,"no_language":1}`
    expect unreached().text_at("employees.0.closest.start") == "2027-03-02T08:00:00.000Z"

    _ = plan()
    expect unreached().int_at("covered") == 1 and unreached().int_at("unreached") == 1
    expect unreached().json_at("employees")
      == `[{"employee":"luc","name":"A. Worker","languages":["fr"],"deadline":"2027-03-05T00:00:00.000Z","reason":"no_language","message":"No presenter speaks a language that they understand.","missed":[]}]`

    wait(96h)
    expect unreached().int_at("covered") == 1
      and unreached().json_at("reasons") == `{"deadline_passed":1}`
  })
}

test "the listed sessions pass the audit, and the report matches the model" (seed: u32)
    with scenarios {
  with_server(() => {
    var rng = random.new(seed)
    var roster = random_roster(edit rng)
    _ = load(roster)
    _ = plan()
    for round in 0..5 {
      // No session closes within a minute of this, so the time that requests take doesn't matter.
      now = half_hour(2 * round) - 2m
      wait(now - Clock.now())
      _ = change_at_random(edit roster, edit rng)
      expect load(roster).status() == 200

      world = World { roster, schedule: listed_schedule(), now }
      expect world.allows(world.schedule)
      expect json.decode<Report>(unreached().body) == expected_report(world)
    }
  })
}
