// Runs random campaigns through the whole service, short of HTTP and the disk, and compares each
// step with the slow models.
import random { Rng }
import server/saved_state
import ./access
import ./attendance
import ./attendance_model { after_recording, marked_in, sheet_of }
import ./board { Board }
import ./campaigns { replace_roster }
import ./carry_over { open_board }
import ./model { World, new_session }
import ./past_shifts { PastShifts }
import ./planner
import ./plans
import ./random_rosters {
  Part, change_at_random, day_length, half_hour, random_hire, random_roster, roomy_roster,
}
import ./reasons { Reason }
import ./reasons_model { why_unreached }
import ./reload_model
import ./roster { Id, Roster, Shift }
import ./schedule { Mark, Schedule }
import ./seating
import ./sheets
import ./state { State }

fn World.board(self) -> Board { open_board(Frozen.of(@roster), @schedule, @now) }

fn World.state(self) -> State {
  var state = State {}
  state.rosters.put("fall", Frozen.of(@roster))
  state.schedules.put("fall", Frozen.of(@schedule))
  state.pasts.put("fall", Frozen.of(@past))
  state
}

// The rules on saves have to accept whatever the service does, or a fair request would get 500.
fn World.save(
  edit self,
  roster: Roster,
  schedule: Schedule,
  by_employee: Str? = none,
  past: PastShifts? = none,
) {
  var after = World { ..self, roster, schedule, past: past else @past }
  after.marks.retain(((_, id), _) => roster.employees.has(id))
  after.walk_ins.retain(((_, id)) => roster.employees.has(id))
  after.at_work.retain(((_, id), _) => roster.employees.has(id))
  after.note_who_was_at_work()
  var tx = if by_employee is some(id) {
    saved_state.fake_tx(access.caller_id("fall", id, "1"), @now)
  } else {
    saved_state.fake_tx("hr", @now, role: access.team_role)
  }

  saved_state.run_rules(@state(), after.state(), edit tx)
  expect tx.broken_rule.map(broken => "{broken.text()}") is none
  self = after
  @check_sheets()
}

fn World.check_sheets(self) {
  var marks = Map<(Int, Id), Mark>()
  for session, sheet in sheets.in_full(@schedule, @now) {
    for id, mark in sheet.marks { marks[(session, id)] = mark }
  }

  var expected = copy @marks
  for line in @walk_ins { expected[line] = :walked_in }
  expect marks == expected
}

fn World.lacking(self) -> List<Text> {
  @roster.employees.filter_map((id, _) => if @schedule.places.has(id) {
    none
  } else {
    Text(copy id)
  })
}

// A plan moves no confirmed place, and reaches at least as many as the best one session would.
fn World.plan(edit self) {
  lacking = @lacking()
  best = @additions().map(addition => @attendance(addition, lacking)).max() else 0
  var board = @board()
  plans.adopt(edit board, planner.propose(board))
  after = board.schedule()
  expect after.places.size >= @schedule.places.size + best
  for id, place in @schedule.places {
    expect after.places.has(id) and (not place.is_confirmed or after.places[id] == place)
  }

  @save(@roster, after)

  // The team isn't told to run the plan that it has just run.
  expect reasons.explain(@board()).all(finding => finding.reason is not :not_planned)
}

// The ways for someone to join a session, and those that are fair to each other person who is
// waiting for a plan. Whoever could have a session of their own still can, and whoever needs a
// colleague to move still has some way in. Confirming a place is always fair.
data Ways { all: List<Schedule>, fair: List<Schedule> }

fn World.ways_by_session(self, person: Int) -> Map<Int, Ways> {
  id = @roster.employees.key_at(person)
  unplanned = @lacking().filter(other => other != id and @could_plan_for(other))
  need_room = @lacking()
    .filter(other => other != id and not unplanned.has(other) and @could_make_room_for(other))
  Map.of(@schedule.sessions.keys(), session => {
    all = @ways_to_join(id, session)
    fair = all.filter(schedule => {
      after = World { ..self, schedule }
      @schedule.places.get(id)?.session == session
        or (unplanned.all(other => after.could_plan_for(other))
          and need_room.all(other => after.has_way_in(other)))
    })

    (session, Ways { all, fair })
  })
}

// A switch is offered exactly when the model finds a fair way. Returns the sessions on offer.
fn World.check_offers(self, person: Int, ways: Map<Int, Ways>) -> List<Int> {
  choices = seating.choices(@board(), person)
  offered = choices.filter(((_, obstacle)) => obstacle is none).map(((option, _)) => option.session)
  expect offered.sorted() == ways.keys().filter(id => not ways[id].fair.is_empty()).sorted()
  is_briefed = @is_briefed(@roster.employees.key_at(person))
  for (option, obstacle) in choices {
    expect (obstacle is some(:already_briefed)) == is_briefed
    name = (obstacle else continue).name
    expect (name == "someones_only_option") == not ways[option.session].all.is_empty()
  }

  offered
}

fn World.switch(edit self, edit rng: Rng) {
  person = rng.below(@roster.employees.size)
  ways = @ways_by_session(person)
  (offered, sessions) = (@check_offers(person, ways), @schedule.sessions.keys())
  session = copy (rng.choice(if rng.below(2) == 0 { offered } else { sessions }) else return)
  @switch_to(person, session, ways[session].fair)
}

// A switch works exactly when the model finds a fair way, and it takes one of those ways.
fn World.switch_to(edit self, person: Int, session: Int, ways: [Schedule]) {
  id = copy @roster.employees.key_at(person)
  is_held = @schedule.places.get(id)?.session == session
  is_possible = is_held or not ways.is_empty()
  var board = @board()
  seating.choose(edit board, person, session) catch refusal {
    expect not is_possible and board.schedule() == @schedule
    expect (refusal is :already_briefed) == @is_briefed(id)
    listed = seating.choices(board, person).first_where(((option, _)) => option.session == session)
    expect (listed else return).1 == refusal
    return
  }

  // Seating those who had no place may take more moves, which aren't part of the switch.
  after = board.schedule()
  expect is_possible and after.sessions == @schedule.sessions
  expect is_held
    or ways.has(Schedule { ..after, sheets: @schedule.sheets })  // `save` checks the sheets.
    or after.places.size > ways[0].places.size
  for other, place in @schedule.places {
    expect after.places.has(other)
    if other != id and (place.is_confirmed or not @is_open(after.sessions[place.session])) {
      expect after.places[other] == place
    }
  }

  // The claims would allow every provisional place to move. At most one does for each person
  // seated.
  moved = @schedule.places.count((other, place) => other != id and after.places[other] != place)
  var joined = copy @schedule
  joined.places[id] = after.places[id]
  expect moved <= Int(not @allows(joined)) + after.places.size - joined.places.size

  @save(@roster, after, by_employee: id)
}

// Replaces a part of the roster. The schedule keeps whatever still holds.
fn World.reload(edit self, edit rng: Rng) {
  var roster = copy @roster
  changed = change_at_random(edit roster, edit rng)
  @load(roster, changed)
}

fn World.load(edit self, roster: Roster, changed: Part) {
  var state = @state()
  _ = replace_roster(edit state, "fall", Frozen.of(roster), @now)
  after = state.schedule("fall")
  if (World { ..self, roster }).allows(@schedule) {
    expect after.places.size >= @schedule.places.size
  }

  before = copy self
  @save(roster, after.value, past: state.past("fall").value)
  for (session, id), was_at_work in @at_work {
    expect past_shifts.was_at_work(@past, roster, id, @schedule.sessions[session]) == was_at_work
  }

  reload_model.expect_untouched_places_stay(changed, before, self)
  reload_model.expect_past_places_stay(before, self)
  reload_model.expect_no_needless_loss(before, self)
  reload_model.expect_no_needless_cancellation(before, self)
}

// No seat is left that someone could have, and each reason is true. Returns the reasons.
fn World.check_unreached(self) -> List<Reason> {
  (lacking, additions) = (@lacking(), @additions())
  addable = additions.map(addition => addition.sessions[new_session])
  findings = reasons.explain(@board())
  expect findings.map(finding => Text(copy @roster.employees.key_at(finding.person))) == lacking
  for i, id in lacking {
    expect @open_sessions().all(session => @ways_to_join(id, session).is_empty())
    could_be_planned =
      additions.any(addition => @attendance(addition, [id]) == 1) or @could_make_room_for(id)
    expect (findings[i].reason is :not_planned) == could_be_planned
    expect (findings[i].reason, findings[i].closest) == why_unreached(self, id, addable)
  }

  findings.map(finding => finding.reason)
}

test "random campaigns match the model" {
  set_time_limit(480s)
  var seen = Map<Reason, Int>()
  for seed in 0..1_000 { run_campaign(seed, edit seen) }
  for reason in Reason.all { expect (seen.get(reason) else 0) >= 100 }
}

// A longer run found these.
test "a plan uses the presenter that one of its own moves has freed" {
  var seen = Map<Reason, Int>()
  run_campaign(each(6_160, 17_554, 19_492), edit seen)
}

// With more time needed for travel, sessions compete while the places in them are changing too.
test "a roster that changes in several ways at once costs only the places that it has to" {
  set_time_limit(120s)
  for seed in 0..2_000 {
    var rng = random.new(seed)
    var world = World { roster: random_roster(edit rng), schedule: Schedule {}, now: half_hour(-1) }
    world.plan()
    for _ in 0..rng.below(6) { world.switch(edit rng) }
    world.wait_until(world.now + 25m * rng.below(6))

    var roster = copy world.roster
    for _ in 0..rng.below(8) { _ = change_at_random(edit roster, edit rng) }
    roster.settings.travel_minutes += 60 * rng.below(4)
    world.load(roster, :several)
  }
}

test "a past place outlasts a roster in which everything else is new" {
  for seed in 0..300 {
    var rng = random.new(seed)
    var world = World { roster: random_roster(edit rng), schedule: Schedule {}, now: half_hour(-1) }
    world.plan()
    world.wait_until(half_hour(rng.below(day_length)))

    var roster = random_roster(edit rng)
    if rng.below(4) == 0 {
      roster = Roster { ..Roster.empty(roster.settings), employees: roster.employees }
      for id in roster.employees.keys() { roster.employees[id].shifts.clear() }
    }

    world.load(roster, :several)
    for _ in 0..4 { world.switch(edit rng) }
    world.plan()
  }
}

// A campaign in which some have left since the plan, and late hires with short shifts wait for the
// next one. If they speak English, the sessions that are there can suit them.
fn with_late_hires(edit rng: Rng, in_english: Bool = false) -> World {
  var world = World { roster: roomy_roster(edit rng), schedule: Schedule {}, now: half_hour(-1) }
  world.plan()
  world.wait_until(world.now + 25m * rng.below(3))
  var roster = copy world.roster
  roster.employees.retain((_, _) => rng.below(4) > 0)
  for id in roster.employees.keys() {
    // Longer shifts give a choice of sessions.
    shift = Shift {
      ..roster.employees[id].shifts[0],
      start: half_hour(0),
      end: half_hour(day_length),
    }

    if rng.below(2) == 0 { roster.employees[id].shifts = [shift] }
  }

  for i in 0..8 {
    roster.employees["hire{i}"] = random_hire(edit rng)
    if in_english { roster.employees["hire{i}"].languages = ["en"] }
  }

  world.load(roster, :several)
  world
}

test "no switch leaves a late hire without a time, and no other is refused for their sake" {
  set_time_limit(480s)
  var refused = 0, rerouted = 0
  (in_english, campaigns) = each((false, 400), (true, 1_200))
  for seed in 0..campaigns {
    var rng = random.new(seed)
    world = with_late_hires(edit rng, in_english)
    for person in 0..world.roster.employees.size {
      ways = world.ways_by_session(person)
      _ = world.check_offers(person, ways)
      for session, Ways { all, fair } in ways {
        if fair.size == all.size { continue }
        if fair.is_empty() { refused += 1 } else { rerouted += 1 }
        var trial = copy world
        trial.switch_to(person, session, fair)
      }
    }
  }

  expect refused >= 100 and rerouted >= 100
}

// Whether someone has a place once the plan has run.
fn World.reaches(self, id: Str) -> Bool {
  var board = @board()
  plans.adopt(edit board, planner.propose(board))
  board.schedule().places.has(id)
}

// This asks the planner itself, so it doesn't depend on the rule for ways in.
test "if a plan would reach the only person waiting, they're listed so, and no switch changes it" {
  set_time_limit(120s)
  var by_a_move = 0
  for seed in 0..1_000 {
    var rng = random.new(seed)
    crowd = with_late_hires(edit rng, in_english: true)
    for id in crowd.lacking() {
      var world = copy crowd, roster = copy crowd.roster
      roster.employees.retain((other, _) => other == id or crowd.schedule.places.has(other))
      world.load(roster, :several)
      if world.lacking() != [id] { continue }
      is_reached = world.reaches(id)
      expect (reasons.explain(world.board())[0].reason is :not_planned) == is_reached
      if not is_reached { continue }

      by_a_move += Int(not world.could_plan_for(id))
      for person, chooser in roster.employees.keys() {
        for session in world.schedule.sessions.keys() {
          if world.schedule.places.get(chooser)?.session == session { continue }
          var board = world.board()
          seating.choose(edit board, person, session) catch _ { continue }
          expect (World { ..world, schedule: board.schedule() }).reaches(id)
        }
      }
    }
  }

  expect by_a_move >= 100
}

test "whatever happens while a plan is being made, it can still be saved" {
  for seed in 0..500 {
    var rng = random.new(seed)
    var world = World { roster: random_roster(edit rng), schedule: Schedule {}, now: half_hour(-1) }
    proposed = planner.propose(world.board())
    for _ in 0..rng.below(6) { world.step(edit rng) }

    var board = world.board()
    plans.adopt(edit board, proposed)
    world.save(world.roster, board.schedule())
  }
}

fn World.step(edit self, edit rng: Rng) {
  match rng.below(8) {
    0 => @plan()
    1 => @wait_until(@now + 25m * rng.below(4))
    2 | 3 => @reload(edit rng)
    else => @switch(edit rng)
  }
}

fn run_campaign(seed: Int, edit seen: Map<Reason, Int>) {
  var rng = random.new(seed)
  var world = World { roster: random_roster(edit rng), schedule: Schedule {}, now: half_hour(-1) }
  world.plan()
  for _ in 0..30 {
    world.step(edit rng)
    expect world.allows(world.schedule)
    expect world.board().schedule() == world.schedule
    for reason in world.check_unreached() { seen.increment(reason) }
  }
}

// Records the sheet of a finished session, with up to `most_walk_ins` ids in its second list.
// Returns what that did to each person on the old sheet or the new one.
fn World.record(edit self, edit rng: Rng, most_walk_ins: Int) -> List<Text> {
  finished = @schedule.sessions.keys().filter(id => @schedule.sessions[id].span.end <= @now)
  session = copy (rng.choice(finished) else return [])
  present = sheet_of(self, session).filter(_ => rng.below(2) == 0)
  ids = @roster.employees.keys()
  walk_ins =
    List.filled_by(most_walk_ins, _ => copy ids[rng.below(ids.size)]).filter(_ => rng.below(2) == 0)
  people = Set.of(sheet_of(self, session) + walk_ins)
  var state = @state()
  _ = attendance.record_and_rebook(
    edit state,
    "fall",
    session,
    Set.of(present),
    Set.of(walk_ins),
    @now,
  )

  // Free seats are filled as they would be if the same roster were loaded again.
  (before, expected) = (copy self, after_recording(self, session, present, walk_ins))
  var reloaded = expected.state()
  _ = replace_roster(edit reloaded, "fall", Frozen.of(@roster), @now)
  after = state.schedule("fall")
  expect after.places == reloaded.schedule("fall").places

  (@marks, @walk_ins) = (expected.marks, expected.walk_ins)
  @save(@roster, after.value)
  for id, place in before.schedule.places {
    if people.has(id) { continue }
    is_fixed = place.is_confirmed or not @is_open(after.sessions[place.session])
    expect after.places.has(id) and (not is_fixed or after.places[id] == place)
  }

  (missed_before, missed) = (
    sheets.sessions_marked(before.schedule, [:absent]),
    sheets.sessions_marked(@schedule, [:absent]),
  )
  people.map(id => {
    (was_walk_in, is_walk_in) = (before.walk_ins.has((session, id)), @walk_ins.has((session, id)))
    if not was_walk_in and not is_walk_in { return outcome(before, self, id) }
    expect missed.get(id) == missed_before.get(id)
    "{if is_walk_in { "walk-in" } else { "taken back" }}: {outcome(before, self, id)}"
  })
}

fn outcome(before: World, after: World, id: Str) -> Text {
  (earlier, later) = (before.schedule.session_of(id), after.schedule.session_of(id))
  if earlier == later {
    is_uncounted = not after.is_briefed(id) and not marked_in(after, id, :present).is_empty()
    return if is_uncounted { "came to no avail" } else { "stayed" }
  }

  if later is none { return "unreached" }
  if not after.is_briefed(id) { return "rebooked" }
  if before.is_briefed(id) { "briefed in another session" } else { "came back" }
}

fn World.check_attendance(self) {
  @check_sheets()
  (board, missed) = (@board(), sheets.sessions_marked(@schedule, [:absent]))
  for person, id in @roster.employees.keys() {
    absences = marked_in(self, id, :absent)
    expect (missed.get(id) else []) == absences and board.is_briefed(person) == @is_briefed(id)
    expect not absences.has((@schedule.places.get(id) else continue).session)
  }

  due = @marks.keys().filter(line => @marks[line] is :unrecorded).map(line => line.0)
  expect Set.of(sheets.due(@schedule, @now)) == Set.of(due)
}

// A planned campaign of ten people, who work for long enough to come to several sessions.
fn with_second_chances(edit rng: Rng) -> World {
  var roster = roomy_roster(edit rng)
  for i in 10..16 { roster.employees.swap_remove("e{i}") }
  for id in roster.employees.keys() {
    edit employee = roster.employees[id]
    employee.deadline = half_hour(day_length)
    employee.shifts = [Shift { ..employee.shifts[0], start: half_hour(0), end: employee.deadline }]
  }

  var world = World { roster, schedule: Schedule {}, now: half_hour(-1) }
  world.plan()
  world
}

// These are what decide whether a session that someone came to counts for them.
fn World.change_language_or_deadline(edit self, edit rng: Rng) {
  var roster = copy @roster
  id = copy roster.employees.key_at(rng.below(roster.employees.size))
  if rng.below(2) == 0 {
    roster.employees[id].languages = [if rng.below(2) == 0 { "en" } else { "es" }]
  } else {
    roster.employees[id].deadline = half_hour(rng.below(day_length))
  }

  @load(roster, :employee(id))
}

// Returns how often each outcome came up.
fn take_attendance(most_walk_ins: Int) -> Map<Text, Int> {
  var seen = Map<Text, Int>()
  for seed in 0..300 {
    var rng = random.new(seed)
    var world = with_second_chances(edit rng)
    for step in 0..50 {
      match if step % 4 == 0 { 0 } else { 1 + rng.below(8) } {
        0 => world.wait_until(world.now + 30m)
        1 => world.plan()
        2 => world.change_language_or_deadline(edit rng)
        3 | 4 => world.step(edit rng)
        else => {
          for each in world.record(edit rng, most_walk_ins) { seen.increment(each) }
          _ = world.check_unreached()
        }
      }

      expect world.allows(world.schedule)
      world.check_attendance()
    }
  }

  seen
}

test "random campaigns whose attendance is taken match the model" {
  set_time_limit(120s)
  seen = take_attendance(most_walk_ins: 0)
  expect seen.size == 6 and seen.all((_, count) => count >= 30)
}

test "random campaigns with walk-ins match the model" {
  set_time_limit(120s)
  seen = take_attendance(most_walk_ins: 4)
  for each in ["stayed", "came to no avail", "briefed in another session"] {
    expect seen["walk-in: {each}"] >= 30 and seen["taken back: {each}"] >= 30
  }

  for each in ["walk-in: came back", "taken back: unreached", "taken back: rebooked"] {
    expect seen[each] >= 30
  }
}
