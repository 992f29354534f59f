// Planned campaigns that the scenes of several subjects start from.
import /src/roster { Employee, Presenter, Roster }
import /src/samples { clinic, day_worker, hour, worker }
import ./requests { listed_schedule, load, plan, starts_of }

// Session 1 is at 8:00, and is full with Ann and Bo, who have no other option. Session 2 is at
// 14:00 with Cy and Di, and session 3 is at 20:00 with Ed. Cy and Di could come to any of them.
pub fn plan_a_day() {
  _ = load(clinic([
    ("ann", worker(8, 9)),
    ("bo", worker(8, 9)),
    ("cy", worker(14, 15)),
    ("di", worker(14, 15)),
    ("ed", worker(20, 21)),
  ]))
  _ = plan()
  _ = load(clinic([
    ("ann", worker(8, 9)),
    ("bo", worker(8, 9)),
    ("cy", worker(8, 21)),
    ("di", worker(8, 21)),
    ("ed", worker(20, 21)),
  ]))
}

// Al can only come at 9:00, and Bo only at 11:00. Ann could come with either.
pub fn morning() -> Roster {
  var roster = clinic([
    ("ann", Employee { ..day_worker(9, 12), name: "Ann" }),
    ("al", Employee { ..day_worker(9, 10), name: "Al" }),
    ("bo", Employee { ..day_worker(11, 12), name: "Bo" }),
  ])
  roster.departments.swap_remove("lab")
  roster.departments["ward"].max_away = 5
  roster.presenters["pat"].languages = ["en"]
  roster
}

// Al and Bo work at a desk, and Ann's ward spares one person. With a second room and a presenter
// for Spanish, only Ann can keep a late hire on the ward from a time.
pub fn morning_on_a_small_ward() -> Roster {
  var roster = morning()
  roster.departments["desk"] = copy roster.departments["ward"]
  for id in ["al", "bo"] { roster.employees[id].shifts[0].department = "desk" }
  roster.departments["ward"].max_away = 1
  roster.rooms["elm"] = copy roster.rooms["oak"]
  roster.presenters["rosa"] = Presenter { ..roster.presenters["pat"], languages: ["es"] }
  roster
}

// Ann and Al are then in session 1 at 9:00, and Bo is in session 2 at 11:00.
pub fn plan_a_morning(roster: Roster) {
  _ = load(roster)
  _ = plan()
  people = ["ann", "al", "bo"]
  expect people.map(id => listed_schedule().places[id].session) == [1, 1, 2]
  expect starts_of(people) == [hour(9), hour(9), hour(11)]
}
