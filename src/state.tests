// These tests break each rule in `State.rules` on purpose, which no route does.
import ./samples { clinic, schedule_of, session_at, worker }
import ./schedule { Session }

fn trio() -> Roster {
  var roster =
    clinic([("ann", worker(8, 16)), ("bo", worker(8, 16)), ("cy", worker(8, 16, "en", "lab"))])
  roster.departments["ward"].minimum_staff = 1
  roster
}

fn starting_schedule() -> Schedule {
  schedule_of([(session_at(9), ["ann", "cy"]), (session_at(14), ["bo"]), (session_at(15), [])])
}

// Returns the name of the rule that an edit breaks, or "" if it's allowed.
fn broken_rule(take tx: Tx, make_edit: fn(edit State)) -> Text {
  var before = State {}
  before.rosters.put("fall", Frozen.of(trio()))
  before.schedules.put("fall", Frozen.of(starting_schedule()))
  var after = copy before
  make_edit(edit after)
  saved_state.run_rules(before, after, edit tx)
  tx.broken_rule.map(broken => "{broken.text()}") else ""
}

fn team() -> Tx {
  saved_state.fake_tx("hr", Moment.epoch(), role: access.team_role)
}

fn team_saves(schedule: Schedule) -> Text {
  broken_rule(team(), state => state.schedules.put("fall", Frozen.of(schedule)))
}

test "a schedule that fails an audit isn't saved" {
  expect team_saves(schedule_of([(session_at(10), ["ann"])])) == ""
  expect team_saves(schedule_of([(session_at(16), ["ann"])])) == "every place suits its holder"
  expect team_saves(schedule_of([(Session { ..session_at(9), room: "elm" }, [])]))
    == "every session is real"
  expect team_saves(schedule_of([(session_at(9), []), (session_at(9), [])])) == "no sessions clash"
  expect team_saves(schedule_of([(session_at(9), ["ann", "bo"])])) == "departments stay staffed"
}

test "a roster can't change or go in a way that its schedule doesn't follow" {
  var stricter = trio()
  stricter.departments["ward"].minimum_staff = 2
  expect broken_rule(team(), state => state.rosters.put("fall", Frozen.of(stricter)))
    == "departments stay staffed"
  expect broken_rule(team(), state => state.rosters.remove("fall"))
    == "every place suits its holder"
}

test "only the team changes a roster" {
  stranger = saved_state.fake_tx("ann", Moment.epoch())
  expect broken_rule(team(), state => state.rosters.put("spring", Frozen.of(trio()))) == ""
  expect broken_rule(stranger, state => state.rosters.put("spring", Frozen.of(trio())))
    == "only the team changes a roster"
}
