// These tests break each rule in `State.rules` on purpose, which no route does.
import ./samples { clinic, hour, schedule_of, session_at, shift, worker }
import ./schedule { Place, Session }

fn trio() -> Roster {
  var roster =
    clinic([("ann", worker(8, 16)), ("bo", worker(8, 16)), ("cy", worker(8, 16, "en", "lab"))])
  roster.departments["ward"].minimum_staff = 1
  roster.settings.notice_minutes = 60
  roster
}

fn starting_schedule() -> Schedule {
  var schedule =
    schedule_of([(session_at(9), ["ann", "cy"]), (session_at(14), ["bo"]), (session_at(15), [])])
  schedule.places["cy"].is_confirmed = true
  schedule
}

// Returns the name of the rule that an edit breaks, or "" if it's allowed.
fn broken_rule(take tx: Tx, make_edit: fn(edit State)) -> Text {
  var before = State {}
  before.rosters.put("fall", Frozen.of(trio()))
  before.schedules.put("fall", Frozen.of(starting_schedule()))
  var after = copy before
  make_edit(edit after)
  saved_state.run_rules(before, after, edit tx)
  tx.broken_rule.map(broken => "{broken.text()}") else ""
}

fn team(now: Moment = Moment.epoch()) -> Tx {
  saved_state.fake_tx("hr", now, role: access.team_role)
}

fn team_saves(schedule: Schedule) -> Text {
  broken_rule(team(), state => {
    state.rosters.put("spring", Frozen.of(trio()))
    state.schedules.put("spring", Frozen.of(schedule))
  })
}

test "a schedule that fails an audit isn't saved" {
  expect team_saves(schedule_of([(session_at(10), ["ann"])])) == ""
  expect team_saves(schedule_of([(session_at(16), ["ann"])])) == "every place suits its holder"
  expect team_saves(schedule_of([(Session { ..session_at(9), room: "elm" }, [])]))
    == "every session is real"
  expect team_saves(schedule_of([(session_at(9), []), (session_at(9), [])])) == "no sessions clash"
  expect team_saves(schedule_of([(session_at(9), ["ann", "bo"])])) == "departments stay staffed"
}

test "a roster can't change or go in a way that its schedule doesn't follow" {
  var stricter = trio()
  stricter.departments["ward"].minimum_staff = 2
  expect broken_rule(team(), state => state.rosters.put("fall", Frozen.of(stricter)))
    == "departments stay staffed"
  expect broken_rule(team(), state => state.rosters.remove("fall"))
    == "every place suits its holder"
}

test "a roster isn't saved if one person would count twice toward a minimum" {
  var roster = trio()
  roster.departments["ward"].minimum_staff = 2
  for id in ["ann", "bo"] { roster.employees[id].shifts.push(shift(8, 16)) }
  expect broken_rule(team(), state => state.rosters.put("fall", Frozen.of(roster)))
    == "a saved roster is valid"
}

test "only the team changes a roster" {
  stranger = saved_state.fake_tx("ann", Moment.epoch())
  expect broken_rule(team(), state => state.rosters.put("spring", Frozen.of(trio()))) == ""
  expect broken_rule(stranger, state => state.rosters.put("spring", Frozen.of(trio())))
    == "only the team changes a roster"
}

fn employee(id: Str, now: Moment = Moment.epoch()) -> Tx {
  saved_state.fake_tx(access.caller_id("fall", id), now)
}

fn edits(take tx: Tx, make_edit: fn(edit Schedule)) -> Text {
  var schedule = starting_schedule()
  make_edit(edit schedule)
  broken_rule(tx, state => state.schedules.put("fall", Frozen.of(schedule)))
}

test "only a new roster can take a place away" {
  expect edits(employee("ann"), schedule => _ = schedule.places.swap_remove("bo"))
    == "nobody loses a place"
  expect edits(team(), schedule => _ = schedule.places.swap_remove("bo")) == "nobody loses a place"
}

const not_their_choice = "a confirmed or closed place is its holder's choice"

test "nobody confirms or moves another's confirmed place, but the team may act for one person" {
  chosen = Place { session: 3, is_confirmed: true }
  expect edits(employee("ann"), schedule => schedule.places["bo"].session = 3) == ""
  expect edits(employee("cy"), schedule => schedule.places["cy"] = chosen) == ""
  expect edits(team(), schedule => schedule.places["cy"] = chosen) == ""
  expect edits(employee("ann"), schedule => schedule.places["bo"] = chosen) == not_their_choice
  expect edits(employee("ann"), schedule => schedule.places["cy"] = Place { session: 3 })
    == not_their_choice
  expect edits(team(), schedule => for id in ["bo", "cy"] { schedule.places[id] = chosen })
    == not_their_choice
}

test "a plan can't move even one confirmed place, and a confirmation can't be undone" {
  expect edits(team(), schedule => schedule.places["cy"] = Place { session: 3 }) == not_their_choice
  expect edits(employee("cy"), schedule => schedule.places["cy"].is_confirmed = false)
    == not_their_choice
}

test "nobody joins a session once it has closed" {
  (closes, chosen) = (hour(14), Place { session: 3, is_confirmed: true })
  expect edits(employee("ann", closes), schedule => schedule.places["ann"] = chosen) == ""

  (now, refused) = (each(closes + 1ms, hour(15), hour(99)), "nobody joins a closed session")
  expect edits(employee("ann", now), schedule => schedule.places["ann"] = chosen) == refused
  expect edits(team(now), schedule => schedule.places["ann"] = chosen) == refused

  var roster = trio(), schedule = starting_schedule()
  roster.employees["hire"] = worker(8, 16)
  schedule.places["hire"] = Place { session: 3 }
  expect broken_rule(team(now), state => {
    state.rosters.put("fall", Frozen.of(roster))
    state.schedules.put("fall", Frozen.of(schedule))
  }) == refused
}

test "only its holder's own switch takes a provisional place out of a closed session" {
  (closes, chosen) = (hour(8), Place { session: 3, is_confirmed: true })
  expect edits(employee("bo", closes), schedule => schedule.places["ann"].session = 3) == ""

  now = each(closes + 1ms, hour(9), hour(12))
  expect edits(employee("bo", now), schedule => schedule.places["ann"].session = 3)
    == not_their_choice
  expect edits(team(now), schedule => schedule.places["ann"].session = 3) == not_their_choice
  expect edits(employee("ann", now), schedule => schedule.places["ann"] = chosen) == ""
  expect edits(team(now), schedule => schedule.places["ann"] = chosen) == ""
}

test "a session can't be edited, or be removed once it's over" {
  refused = "a session stays as it was saved"
  expect edits(team(), schedule => schedule.sessions[1] = session_at(10)) == refused
  expect edits(team(), schedule => _ = schedule.sessions.swap_remove(3)) == ""
  expect edits(team(hour(16)), schedule => _ = schedule.sessions.swap_remove(3)) == refused
}

fn add_session(edit schedule: Schedule, id: Int, next_id: Int) {
  schedule.sessions[id] = session_at(20)
  schedule.next_session_id = next_id
}

test "only the team adds a session, and its id is a new one" {
  expect edits(team(), schedule => add_session(edit schedule, 4, 5)) == ""
  expect edits(employee("bo"), schedule => add_session(edit schedule, 4, 5))
    == "only the team adds or cancels a session"

  refused = "a session's id isn't reused"
  expect edits(team(), schedule => add_session(edit schedule, 0, 5)) == refused
  expect edits(team(), schedule => add_session(edit schedule, 4, 4)) == refused
  expect edits(team(), schedule => schedule.next_session_id = 3) == refused
}

test "only the team changes a key" {
  expect broken_rule(team(), state => state.keys.put(("fall", "bo"), Key { hash: "00" })) == ""
  expect broken_rule(employee("ann"), state => state.keys.put(("fall", "bo"), Key { hash: "00" }))
    == "only the team changes a key"
}
