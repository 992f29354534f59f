// Runs random campaigns, and compares each step with the model.
import random { Rng }
import server/saved_state
import ./model { World, new_session }
import ./random_rosters { Part, change_at_random, half_hour, random_roster }
import ./reasons { Reason }
import ./reasons_model { why_unreached }
import ./reload_model

fn World.board(self) -> Board { Board.open(Frozen.of(@roster), @schedule, @now) }

fn World.state(self) -> State {
  var state = State {}
  state.rosters.put("fall", Frozen.of(@roster))
  state.schedules.put("fall", Frozen.of(@schedule))
  state
}

// The rules on saves have to accept whatever the service does, or a fair request would get 500.
fn World.save(edit self, roster: Roster, schedule: Schedule, by_employee: Str? = none) {
  after = World { roster, schedule, now: @now }
  var tx = if by_employee is some(id) {
    saved_state.fake_tx(access.caller_id("fall", id), @now)
  } else {
    saved_state.fake_tx("hr", @now, role: access.team_role)
  }

  saved_state.run_rules(@state(), after.state(), edit tx)
  expect tx.broken_rule.map(broken => "{broken.text()}") is none
  self = after
}

fn World.lacking(self) -> List<Text> {
  @roster.employees.filter_map((id, _) => if @schedule.places.has(id) {
    none
  } else {
    Text(copy id)
  })
}

// A plan moves no confirmed place, and reaches at least as many as the best one session would.
fn World.plan(edit self) {
  lacking = @lacking()
  best = @additions().map(addition => @attendance(addition, lacking)).max() else 0
  var board = @board()
  planner.adopt(edit board, planner.propose(board))
  after = board.schedule()
  expect after.places.size >= @schedule.places.size + best
  for id, place in @schedule.places {
    expect after.places.has(id) and (not place.is_confirmed or after.places[id] == place)
  }

  @save(@roster, after)

  // The team isn't told to run the plan that it has just run.
  expect reasons.explain(@board()).all(finding => finding.reason is not :not_planned)
}

// A switch is offered, and works, exactly when the model finds a way.
fn World.switch(edit self, edit rng: Rng) {
  person = rng.below(@roster.employees.size)
  id = copy @roster.employees.key_at(person)
  offered = seating.choices(@board(), person)
    .filter(((_, obstacle)) => obstacle is none)
    .map(((option, _)) => option.session)
  expect offered.sorted()
    == @schedule.sessions.keys().filter(session => @can_join(id, session)).sorted()

  sessions = @schedule.sessions.keys()
  session = copy (rng.choice(if rng.below(2) == 0 { offered } else { sessions }) else return)
  is_possible = offered.has(session) or @schedule.places.get(id)?.session == session
  var board = @board()
  seating.choose(edit board, person, session) catch _ {
    expect not is_possible and board.schedule() == @schedule
    return
  }

  after = board.schedule()
  expect is_possible and after.sessions == @schedule.sessions
  for other, place in @schedule.places {
    expect after.places.has(other)
    if other != id and (place.is_confirmed or not @is_open(after.sessions[place.session])) {
      expect after.places[other] == place
    }
  }

  // The claims would allow every provisional place to move. At most one does for each person
  // seated.
  moved = @schedule.places.count((other, place) => other != id and after.places[other] != place)
  var joined = copy @schedule
  joined.places[id] = after.places[id]
  expect moved <= Int(not @allows(joined)) + after.places.size - joined.places.size

  @save(@roster, after, by_employee: id)
}

// Replaces a part of the roster. The schedule keeps whatever still holds.
fn World.reload(edit self, edit rng: Rng) {
  var roster = copy @roster
  changed = change_at_random(edit roster, edit rng)
  @load(roster, changed)
}

fn World.load(edit self, roster: Roster, changed: Part) {
  var state = @state()
  _ = replace_roster(edit state, "fall", Frozen.of(roster), @now)
  after = state.schedule("fall")
  if (World { ..self, roster }).allows(@schedule) {
    expect after.places.size >= @schedule.places.size
  }

  before = copy self
  @save(roster, after.value)
  reload_model.expect_untouched_places_stay(changed, before, self)
  reload_model.expect_no_needless_loss(before, self)
  reload_model.expect_no_needless_cancellation(before, self)
}

// No seat is left that someone could have, and each reason is true. Returns the reasons.
fn World.check_unreached(self) -> List<Reason> {
  (lacking, additions) = (@lacking(), @additions())
  addable = additions.map(addition => addition.sessions[new_session])
  findings = reasons.explain(@board())
  expect findings.map(finding => Text(copy @roster.employees.key_at(finding.person))) == lacking
  for i, id in lacking {
    expect not @open_sessions().any(session => @can_join(id, session))
    could_be_planned = additions.any(addition => @attendance(addition, [id]) == 1)
    expect (findings[i].reason is :not_planned) == could_be_planned
    expect (findings[i].reason, findings[i].closest) == why_unreached(self, id, addable)
  }

  findings.map(finding => finding.reason)
}

test "random campaigns match the model" {
  set_time_limit(120s)
  var seen = Map<Reason, Int>()
  for seed in 0..1_000 { run_campaign(seed, edit seen) }
  for reason in Reason.all { expect (seen.get(reason) else 0) >= 100 }
}

// A longer run found these.
test "a plan uses the presenter that one of its own moves has freed" {
  var seen = Map<Reason, Int>()
  run_campaign(each(6_160, 17_554, 19_492), edit seen)
}

// With more time needed for travel, sessions compete while the places in them are changing too.
test "a roster that changes in several ways at once costs only the places that it has to" {
  set_time_limit(120s)
  for seed in 0..2_000 {
    var rng = random.new(seed)
    var world = World { roster: random_roster(edit rng), schedule: Schedule {}, now: half_hour(-1) }
    world.plan()
    for _ in 0..rng.below(6) { world.switch(edit rng) }
    world.now += 25m * rng.below(6)

    var roster = copy world.roster
    for _ in 0..rng.below(8) { _ = change_at_random(edit roster, edit rng) }
    roster.settings.travel_minutes += 60 * rng.below(4)
    world.load(roster, :several)
  }
}

test "whatever happens while a plan is being made, it can still be saved" {
  for seed in 0..500 {
    var rng = random.new(seed)
    var world = World { roster: random_roster(edit rng), schedule: Schedule {}, now: half_hour(-1) }
    proposed = planner.propose(world.board())
    for _ in 0..rng.below(6) { world.step(edit rng) }

    var board = world.board()
    planner.adopt(edit board, proposed)
    world.save(world.roster, board.schedule())
  }
}

fn World.step(edit self, edit rng: Rng) {
  match rng.below(8) {
    0 => @plan()
    1 => @now += 25m * rng.below(4)
    2 | 3 => @reload(edit rng)
    else => @switch(edit rng)
  }
}

fn run_campaign(seed: Int, edit seen: Map<Reason, Int>) {
  var rng = random.new(seed)
  var world = World { roster: random_roster(edit rng), schedule: Schedule {}, now: half_hour(-1) }
  world.plan()
  for _ in 0..30 {
    world.step(edit rng)
    expect world.allows(world.schedule)
    expect world.board().schedule() == world.schedule
    for reason in world.check_unreached() { seen.increment(reason) }
  }
}
