// These tests break each rule in `State.rules` on purpose, which no route does.
import ./past_shifts { Stint, Version }
import ./roster { Id, Room }
import ./samples { clinic, hour, hours, schedule_of, session_at, shift, worker }
import ./schedule { Mark, Place, Session, Sheet }
import ./span { Span }

fn trio() -> Roster {
  var roster =
    clinic([("ann", worker(8, 16)), ("bo", worker(8, 16)), ("cy", worker(8, 16, "en", "lab"))])
  roster.departments["ward"].minimum_staff = 1
  roster.settings.notice_minutes = 60
  roster
}

fn starting_schedule() -> Schedule {
  var schedule =
    schedule_of([(session_at(9), ["ann", "cy"]), (session_at(14), ["bo"]), (session_at(15), [])])
  schedule.places["cy"].is_confirmed = true
  schedule
}

// Returns the name of the rule that an edit breaks, or "" if it's allowed.
fn broken_rule(
  take tx: Tx,
  make_edit: fn(edit State),
  saved: Schedule = starting_schedule(),
) -> Text {
  var before = State {}
  before.rosters.put("fall", Frozen.of(trio()))
  before.schedules.put("fall", Frozen.of(saved))
  before.keys.put(("fall", "cy"), Key { hash: "cc" })
  var after = copy before
  make_edit(edit after)
  saved_state.run_rules(before, after, edit tx)
  tx.broken_rule.map(broken => "{broken.text()}") else ""
}

fn team(now: Moment = Moment.epoch()) -> Tx {
  saved_state.fake_tx("hr", now, role: access.team_role)
}

fn team_saves(schedule: Schedule) -> Text {
  broken_rule(team(), state => state.schedules.put("fall", Frozen.of(schedule)), saved: Schedule {})
}

test "a schedule that fails an audit isn't saved" {
  expect team_saves(schedule_of([(session_at(10), ["ann"])])) == ""
  expect team_saves(schedule_of([(session_at(16), ["ann"])])) == "every place suits its holder"
  expect team_saves(schedule_of([(Session { ..session_at(9), room: "elm" }, [])]))
    == "every session is real"
  expect team_saves(schedule_of([(session_at(9), []), (session_at(9), [])])) == "no sessions clash"
  expect team_saves(schedule_of([(session_at(9), ["ann", "bo"])])) == "departments stay staffed"
}

test "a roster can't change or go in a way that its schedule doesn't follow" {
  var stricter = trio()
  stricter.departments["ward"].minimum_staff = 2
  expect broken_rule(team(), state => state.rosters.put("fall", Frozen.of(stricter)))
    == "departments stay staffed"
  expect broken_rule(team(), state => {
    state.rosters.remove("fall")
    state.keys.remove(("fall", "cy"))
  }) == "every place suits its holder"
}

test "a roster isn't saved if one person would count twice toward a minimum" {
  var roster = trio()
  roster.departments["ward"].minimum_staff = 2
  for id in ["ann", "bo"] { roster.employees[id].shifts.push(shift(8, 16)) }
  expect broken_rule(team(), state => state.rosters.put("fall", Frozen.of(roster)))
    == "a saved roster is valid"
}

test "only the team changes a roster" {
  stranger = saved_state.fake_tx("ann", Moment.epoch())
  expect broken_rule(team(), state => state.rosters.put("spring", Frozen.of(trio()))) == ""
  expect broken_rule(stranger, state => state.rosters.put("spring", Frozen.of(trio())))
    == "only the team changes a roster"
}

fn employee(id: Str, now: Moment = Moment.epoch()) -> Tx {
  saved_state.fake_tx(access.caller_id("fall", id, "1"), now)
}

fn edits(take tx: Tx, make_edit: fn(edit Schedule)) -> Text {
  var schedule = starting_schedule()
  make_edit(edit schedule)
  broken_rule(tx, state => state.schedules.put("fall", Frozen.of(schedule)))
}

test "only a new roster can take a place away" {
  expect edits(employee("ann"), schedule => _ = schedule.places.swap_remove("bo"))
    == "nobody loses a place"
  expect edits(team(), schedule => _ = schedule.places.swap_remove("bo")) == "nobody loses a place"
}

const not_their_choice = "a confirmed or closed place is its holder's choice"

test "nobody confirms or moves another's confirmed place, but the team may act for one person" {
  chosen = Place { session: 3, is_confirmed: true }
  expect edits(employee("ann"), schedule => schedule.places["bo"].session = 3) == ""
  expect edits(employee("cy"), schedule => schedule.places["cy"] = chosen) == ""
  expect edits(team(), schedule => schedule.places["cy"] = chosen) == ""
  expect edits(employee("ann"), schedule => schedule.places["bo"] = chosen) == not_their_choice
  expect edits(employee("ann"), schedule => schedule.places["cy"] = Place { session: 3 })
    == not_their_choice
  expect edits(team(), schedule => for id in ["bo", "cy"] { schedule.places[id] = chosen })
    == not_their_choice
}

test "a plan can't move even one confirmed place, and a confirmation can't be undone" {
  expect edits(team(), schedule => schedule.places["cy"] = Place { session: 3 }) == not_their_choice
  expect edits(employee("cy"), schedule => schedule.places["cy"].is_confirmed = false)
    == not_their_choice
}

fn sheet_of(marks: [(Id, Mark)]) -> Sheet { Sheet { marks: Map.of_pairs(marks) } }

// Ann switches to session 3. If her own is over, she stays on its sheet.
fn switch_ann(edit schedule: Schedule, now: Moment) {
  schedule.places["ann"] = Place { session: 3, is_confirmed: true }
  if now >= hour(10) { schedule.sheets[1] = sheet_of([("ann", :unrecorded)]) }
}

test "nobody joins a session once it has closed" {
  closes = hour(14)
  expect edits(employee("ann", closes), schedule => switch_ann(edit schedule, closes)) == ""

  (now, refused) = (each(closes + 1ms, hour(15), hour(99)), "nobody joins a closed session")
  expect edits(employee("ann", now), schedule => switch_ann(edit schedule, now)) == refused
  expect edits(team(now), schedule => switch_ann(edit schedule, now)) == refused

  expect reloads(with_hire(), now, schedule => schedule.places["hire"] = Place { session: 3 })
    == refused
}

test "only its holder's own switch takes a provisional place out of a closed session" {
  closes = hour(8)
  expect edits(employee("bo", closes), schedule => schedule.places["ann"].session = 3) == ""

  now = each(closes + 1ms, hour(9), hour(12))
  expect edits(employee("bo", now), schedule => schedule.places["ann"].session = 3)
    == not_their_choice
  expect edits(team(now), schedule => schedule.places["ann"].session = 3) == not_their_choice
  expect edits(employee("ann", now), schedule => switch_ann(edit schedule, now)) == ""
  expect edits(team(now), schedule => switch_ann(edit schedule, now)) == ""
}

test "a session can't be edited, or be removed once it's over" {
  refused = "a session stays as it was saved"
  expect edits(team(), schedule => schedule.sessions[1] = session_at(10)) == refused
  expect edits(team(), schedule => _ = schedule.sessions.swap_remove(3)) == ""
  expect edits(team(hour(16)), schedule => _ = schedule.sessions.swap_remove(3)) == refused
}

fn add_session(edit schedule: Schedule, id: Int, next_id: Int) {
  schedule.sessions[id] = session_at(20)
  schedule.next_session_id = next_id
}

test "only the team adds a session, and its id is a new one" {
  expect edits(team(), schedule => add_session(edit schedule, 4, 5)) == ""
  expect edits(employee("bo"), schedule => add_session(edit schedule, 4, 5))
    == "only the team adds or cancels a session"

  refused = "a session's id isn't reused"
  expect edits(team(), schedule => add_session(edit schedule, 0, 5)) == refused
  expect edits(team(), schedule => add_session(edit schedule, 4, 4)) == refused
  expect edits(team(), schedule => schedule.next_session_id = 3) == refused
}

test "a new session is as long as the settings say, and starts when they allow" {
  span = each(
    hours(20, 22),
    Span { start: hour(20), end: hour(21) - 15m },
    Span { start: hour(20) + 15m, end: hour(21) + 15m },
  )
  expect team_saves(schedule_of([(Session { ..session_at(20), span }, [])]))
    == "a new session follows the settings"
}

fn reloads(roster: Roster, now: Moment, make_edit: fn(edit Schedule)) -> Text {
  var schedule = starting_schedule()
  make_edit(edit schedule)
  broken_rule(team(now), state => {
    state.rosters.put("fall", Frozen.of(roster))
    state.schedules.put("fall", Frozen.of(schedule))
  })
}

fn drops(roster: Roster, ids: [Str], now: Int = 0) -> Text {
  reloads(roster, hour(now), schedule => for id in ids { schedule.places.swap_remove(id) })
}

fn with_hire() -> Roster {
  var roster = trio()
  roster.employees["hire"] = worker(8, 16)
  roster
}

const needless_loss = "a new roster keeps the places that hold"

test "a new hire can move a provisional place, but costs nobody theirs" {
  expect reloads(with_hire(), hour(0), schedule => {
    schedule.places["ann"].session = 3
    schedule.places["hire"] = Place { session: 1 }
  }) == ""

  expect reloads(with_hire(), hour(0), schedule => {
    schedule.places.swap_remove("ann")
    schedule.places["hire"] = Place { session: 1 }
  }) == needless_loss

  expect drops(with_hire(), [each("ann", "bo", "cy")], now: each(0, 9, 99)) == needless_loss
}

test "a new hire moves no confirmed or closed place, and confirms none" {
  expect reloads(with_hire(), hour(0), schedule => schedule.places["cy"] = Place { session: 3 })
    == needless_loss
  expect reloads(with_hire(), hour(0), schedule => schedule.places["cy"].is_confirmed = false)
    == needless_loss
  expect reloads(with_hire(), hour(9), schedule => schedule.places["ann"].session = 3)
    == needless_loss
  expect reloads(with_hire(), hour(0), schedule => schedule.places["bo"].is_confirmed = true)
    == "a new roster confirms no place"
}

test "a room that loses a seat costs one place, and not the confirmed one" {
  var roster = trio()
  roster.rooms["oak"].seats = 1
  expect drops(roster, ["ann"]) == ""
  expect drops(roster, ["cy"]) == needless_loss
  expect drops(roster, ["ann", each("bo", "cy")]) == needless_loss
  expect drops(roster, ["ann"], now: 10) == needless_loss
}

test "a roster without past shifts costs nobody a past place" {
  var roster = trio()
  roster.employees["cy"].shifts.clear()
  expect drops(roster, ["cy"], now: 9) == ""
  expect drops(roster, ["cy"], now: 10) == needless_loss
  expect drops(roster, [], now: 10) == ""
}

test "a department that can spare fewer people costs places only there" {
  var roster = trio()
  roster.employees["bo"] = worker(10, 16)  // This leaves Ann alone during her session.
  expect drops(roster, ["ann"]) == ""
  expect drops(roster, ["ann", each("bo", "cy")]) == needless_loss
}

test "a new roster cancels only the sessions that can't be held, and adds none" {
  refused = "a new roster keeps just the sessions that hold"
  var roster = with_hire()
  expect reloads(roster, hour(0), schedule => _ = schedule.sessions.swap_remove(3)) == refused
  expect reloads(roster, hour(0), schedule => add_session(edit schedule, 4, 5)) == refused

  roster.presenters["pat"].available = [hours(0, 15)]
  expect reloads(roster, hour(0), schedule => _ = schedule.sessions.swap_remove(3)) == ""
}

test "a presenter who can't give two sessions gives the one with the firmer place" {
  var roster = trio(), saved = starting_schedule()
  roster.departments["lab"].site = "south"
  roster.rooms["elm"] = Room { ..roster.rooms["oak"], site: "south" }
  roster.presenters["pat"].sites.push("south")
  roster.settings.travel_minutes = 120
  saved.sessions[3] = Session { ..session_at(12), site: "south", room: "elm" }
  saved.places["cy"].session = 3
  for (canceled, loser, verdict) in [(2, "bo", ""), (3, "cy", needless_loss)] {
    var after = copy saved
    after.sessions.swap_remove(canceled)
    after.places.swap_remove(loser)
    expect broken_rule(team(), state => {
      state.rosters.put("fall", Frozen.of(roster))
      state.schedules.put("fall", Frozen.of(after))
    }, saved) == verdict
  }
}

test "only the team changes a key" {
  expect broken_rule(team(), state => state.keys.put(("fall", "bo"), Key { hash: "00" })) == ""
  expect broken_rule(employee("ann"), state => state.keys.put(("fall", "bo"), Key { hash: "00" }))
    == "only the team changes a key"
}

test "a key can't be for a stranger, or outlast its holder's time on the roster" {
  refused = "a key's holder is on the roster"
  expect broken_rule(team(), state => state.keys.put(("fall", "zed"), Key { hash: "00" }))
    == refused

  var roster = trio()
  roster.employees.swap_remove("cy")
  expect drops(roster, ["cy"]) == refused
}

fn keep_past_of(edit state: State, id: Id) {
  state.pasts.put("fall", Frozen.of(Map.of_pairs([(id, [Version { until: hour(0), stints: [] }])])))
}

test "past shifts are kept only by a change of roster, and only for those who are on it" {
  expect broken_rule(team(), state => keep_past_of(edit state, "ann"))
    == "past shifts change only with their roster"
  for (id, verdict) in [("ann", ""), ("zed", "a leaver's past shifts go with them")] {
    expect broken_rule(team(), state => {
      state.rosters.put("fall", Frozen.of(with_hire()))
      keep_past_of(edit state, id)
    }) == verdict
  }
}

const sheet_changed = "a sheet keeps its people and their marks"

test "a switch takes nobody off a sheet, and nobody is added to one or marked" {
  (now, chosen) = (hour(10), Place { session: 3, is_confirmed: true })
  expect edits(employee("ann", now), schedule => schedule.places["ann"] = chosen) == sheet_changed
  line = each(("bo", Mark.unrecorded), ("stranger", Mark.unrecorded), ("ann", Mark.present))
  expect edits(team(now), schedule => schedule.sheets[1] = sheet_of([line])) == sheet_changed
  expect edits(team(now), schedule => schedule.sheets[9] = Sheet {})
    == "every sheet has its session"
}

test "a new roster takes just its leavers off a sheet" {
  var without_bo = trio(), in_spanish = trio()
  without_bo.employees.swap_remove("bo")
  in_spanish.employees["bo"].languages = ["es"]
  for (roster, has_left) in [(without_bo, true), (in_spanish, false)] {
    expect drops(roster, ["bo"], now: 15) == if has_left { "" } else { sheet_changed }
    expect reloads(roster, hour(15), schedule => {
      schedule.places.swap_remove("bo")
      schedule.sheets[2] = sheet_of([("bo", :unrecorded)])
    }) == if has_left { sheet_changed } else { "" }
  }
}

// Records session 1, which Ann and Cy were in, and takes the places of those who missed it.
fn record_first(edit schedule: Schedule, present: [Id]) {
  var sheet = Sheet { times_recorded: 1 + (schedule.sheets.get(1)?.times_recorded else 0) }
  for id in ["ann", "cy"] {
    sheet.marks[id] = if present.has(id) { :present } else { :absent }
  }

  schedule.sheets[1] = sheet
  schedule.places.retain((id, place) => place.session != 1 or present.has(id))
}

// Ann is marked absent and Cy present, and the same save makes another edit.
fn records(make_edit: fn(edit Schedule), now: Int = 10) -> Text {
  edits(team(hour(now)), schedule => {
    record_first(edit schedule, ["cy"])
    make_edit(edit schedule)
  })
}

test "only the team records a sheet, once its session is over, and not with a new roster" {
  expect records(_ => {}) == ""
  expect records(_ => {}, now: 9) == "a recorded session is over"
  expect edits(employee("cy", hour(10)), schedule => record_first(edit schedule, ["cy"]))
    == "only the team records a sheet"
  expect reloads(with_hire(), hour(10), schedule => record_first(edit schedule, ["ann", "cy"]))
    == "a new roster records no sheet"
}

test "a recording marks everyone on its sheet, and nobody else" {
  expect records(schedule => schedule.sheets[1].marks["cy"] = :unrecorded) == sheet_changed
  expect records(schedule => schedule.sheets[1].marks["bo"] = :absent) == sheet_changed
  expect records(schedule => schedule.sheets[2] = sheet_of([("bo", :present)]), now: 15)
    == sheet_changed
}

test "a no-show can only be given a provisional place, in an open session that exists" {
  expect records(schedule => schedule.places["ann"] = Place { session: 3 }) == ""
  expect records(schedule => schedule.places["ann"] = Place { session: 1 })
    == "a missed session is nobody's cover"
  expect records(schedule => schedule.places["ann"] = Place { session: 3 }, now: 15)
    == "nobody joins a closed session"
  expect records(schedule => schedule.places["ann"] = Place { session: 3, is_confirmed: true })
    == "a recording confirms no place"
  expect records(schedule => add_session(edit schedule, 4, 5)) == "a recording keeps the sessions"
}

const disturbed = "a recording leaves other places alone"

test "a recording unseats nobody else, moves no closed place, and undoes no confirmation" {
  expect records(schedule => schedule.places["bo"].session = 3) == ""
  expect records(schedule => schedule.places["bo"].session = 3, now: 14) == disturbed
  expect records(schedule => _ = schedule.places.swap_remove(each("bo", "cy"))) == disturbed
  expect records(schedule => schedule.places["cy"].is_confirmed = false) == disturbed
}

// Ann missed session 1, and has a confirmed place in session 3.
fn rebooked() -> Schedule {
  var schedule = starting_schedule()
  record_first(edit schedule, ["cy"])
  schedule.places["ann"] = Place { session: 3, is_confirmed: true }
  schedule
}

fn edits_from(saved: Schedule, take tx: Tx, make_edit: fn(edit Schedule)) -> Text {
  var schedule = copy saved
  make_edit(edit schedule)
  broken_rule(tx, state => state.schedules.put("fall", Frozen.of(schedule)), saved)
}

test "a no-show keeps a place elsewhere, and a correction brings back their earliest" {
  expect edits_from(rebooked(), team(hour(10)), schedule => {
    record_first(edit schedule, ["cy"])
    schedule.places.swap_remove("ann")
  }) == disturbed

  var saved = rebooked()
  if each(true, false) { saved.sheets[3] = sheet_of([("ann", :present)]) }
  for (session, verdict) in [(1, ""), (3, "those who came have their earliest session")] {
    expect edits_from(saved, team(hour(if saved.sheets.has(3) { 16 } else { 10 })), schedule => {
      record_first(edit schedule, ["ann", "cy"])
      schedule.places["ann"] = Place { session, is_confirmed: session == 3 }
    }) == verdict
  }
}

test "a mark of present lets nobody into a finished session, but by a recording of their sheet" {
  var saved = rebooked()
  saved.sheets[1].marks["ann"] = :present
  expect edits_from(saved, team(hour(15)), schedule => {
    schedule.places["ann"] = Place { session: 1 }
    if each(true, false) {
      schedule.sheets[2] = Sheet { ..sheet_of([("bo", :present)]), times_recorded: 1 }
    }
  }) == "nobody joins a closed session"
}

const booked_again = "the briefed aren't booked again"

test "a briefed person's place isn't switched by them, or by the team" {
  (now, chosen) = (hour(10), Place { session: 2, is_confirmed: true })
  expect edits_from(rebooked(), employee("ann", now), schedule => {
    schedule.places["ann"] = chosen
    schedule.places["bo"].session = 3
  }) == ""

  expect edits_from(rebooked(), employee("cy", now), schedule => schedule.places["cy"] = chosen)
    == booked_again
  expect edits_from(rebooked(), team(now), schedule => schedule.places["cy"] = chosen)
    == booked_again
}

test "a briefed person isn't moved to make room, even if the clock is set back" {
  var saved = rebooked()
  saved.places["cy"].is_confirmed = false
  expect edits_from(saved, team(hour(0)), schedule => schedule.places["cy"].session = 2)
    == booked_again
}

// Bo is entered as a walk-in, and gives up his place in session 2.
fn walk_in(edit schedule: Schedule) {
  schedule.sheets[1].marks["bo"] = :walked_in
  schedule.places["bo"] = Place { session: 1 }
}

fn with_walk_in() -> Schedule {
  var schedule = rebooked()
  walk_in(edit schedule)
  schedule
}

test "a recording can add a walk-in, who has to be on the roster and to have had no place there" {
  expect records(schedule => walk_in(edit schedule)) == ""
  expect records(schedule => schedule.sheets[1].marks[each("cy", "zed")] = :walked_in)
    == sheet_changed
  expect records(schedule => schedule.sheets[1].marks["bo"] = :walked_in)
    == "those who came have their earliest session"
  expect records(schedule => schedule.places["bo"].session = 1) == "nobody joins a closed session"
}

test "only a recording of their sheet adds or removes a walk-in" {
  expect edits_from(rebooked(), team(hour(10)), schedule => walk_in(edit schedule))
    == "nobody joins a closed session"
  expect edits_from(
    rebooked(),
    team(hour(10)),
    schedule => schedule.sheets[1].marks["bo"] = :walked_in,
  ) == sheet_changed
  expect edits_from(
    with_walk_in(),
    team(hour(10)),
    schedule => _ = schedule.sheets[1].marks.swap_remove("bo"),
  ) == sheet_changed
}

test "a walk-in who's taken back is off the sheet, and neither absent nor still in the session" {
  for (mark, verdict) in [(none, ""), (some(Mark.absent), sheet_changed)] {
    expect edits_from(with_walk_in(), team(hour(10)), schedule => {
      record_first(edit schedule, ["cy"])
      if mark is some(given) { schedule.sheets[1].marks["bo"] = given }
      schedule.places.swap_remove("bo")
    }) == verdict
  }

  expect edits_from(with_walk_in(), team(hour(10)), schedule => {
    record_first(edit schedule, ["cy"])
    schedule.places["bo"] = Place { session: 1 }
  }) == sheet_changed
}

test "a walk-in's place goes by the shift that they had at the time" {
  var roster = trio()
  roster.employees["bo"] = worker(10, 16)
  refused = "a walk-in's cover is during their shift"
  for (site, span, until, verdict) in [
    ("north", hours(9, 10), 10, ""),
    ("north", hours(9, 10), 9, refused),
    ("north", hours(10, 16), 10, refused),
    ("south", hours(9, 10), 10, refused),
  ] {
    version = Version { until: hour(until), stints: [Stint { site, span }] }
    expect broken_rule(team(hour(10)), state => {
      state.rosters.put("fall", Frozen.of(roster))
      state.pasts.put("fall", Frozen.of(Map.of_pairs([("bo", [version])])))
    }, with_walk_in()) == verdict
  }
}
