// Planned campaigns that the scenes of several subjects start from.
import /src/roster { Department, Employee, Presenter, Roster }
import /src/samples { clinic, hour, worker }
import ./requests { listed_schedule, load, plan, start_of }

// Session 1 is at 8:00, and is full with Ann and Bo, who have no other option. Session 2 is at
// 14:00 with Cy and Di, and session 3 is at 20:00 with Ed. Cy and Di could come to any of them.
pub fn plan_a_day() {
  _ = load(clinic([
    ("ann", worker(8, 9)),
    ("bo", worker(8, 9)),
    ("cy", worker(14, 15)),
    ("di", worker(14, 15)),
    ("ed", worker(20, 21)),
  ]))
  _ = plan()
  _ = load(clinic([
    ("ann", worker(8, 9)),
    ("bo", worker(8, 9)),
    ("cy", worker(8, 21)),
    ("di", worker(8, 21)),
    ("ed", worker(20, 21)),
  ]))
}

// Ann and Al are in session 1 at 9:00, and Bo is in session 2 at 11:00. Ann could come to either.
pub fn plan_two_sessions() -> Roster {
  var roster = clinic([
    ("ann", Employee { ..worker(9, 12), name: "Ann", deadline: hour(24) }),
    ("al", Employee { ..worker(9, 10), name: "Al", deadline: hour(24) }),
    ("bo", Employee { ..worker(11, 12), name: "Bo", deadline: hour(24) }),
  ])
  roster.departments.swap_remove("lab")
  roster.departments["ward"].max_away = 5
  roster.presenters["pat"].languages = ["en"]
  _ = load(roster)
  _ = plan()
  expect ["ann", "al", "bo"].map(id => listed_schedule().places[id].session) == [1, 1, 2]
  roster
}

// The ward spares one person. Ann and Al are in session 1 at 9:00, and Bo is in session 2 at 11:00.
pub fn plan_a_morning() -> Roster {
  var roster = clinic([
    ("ann", worker(9, 12)),
    ("al", worker(9, 10, "en", "desk")),
    ("bo", worker(11, 12, "en", "desk")),
  ])
  roster.departments["desk"] = Department { ..roster.departments["ward"], max_away: 5 }
  roster.departments["ward"].max_away = 1
  roster.rooms["elm"] = copy roster.rooms["oak"]
  roster.presenters["pat"].languages = ["en"]
  roster.presenters["rosa"] = Presenter { ..roster.presenters["pat"], languages: ["es"] }
  _ = load(roster)
  _ = plan()
  expect ["ann", "al", "bo"].map(id => start_of(id)) == [hour(9), hour(9), hour(11)]
  roster
}
