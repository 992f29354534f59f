// The team's routes for loading and planning a campaign.
import error
import json { Json }
import server/http { Request, Response }
import server/verbs { Verbs }
import ./access { Team }
import ./board { Board }
import ./carry_over { open_board }
import ./past_shifts
import ./planner
import ./plans
import ./roster { Employee, Id, Roster }
import ./schedule { Schedule }
import ./seating
import ./state { database, State }

pub fn add_routes(edit router: http.Router<Text>) {
  router.with(http.Options { max_body: 48 << 20, memory: 1 << 30, cpu: 10s }, group => {
    // allow(mass-assignment): a roster holds only what the team loads.
    group.write("PUT /campaigns/:campaign", load)

    // allow(mass-assignment): so does an employee.
    group.write("PUT /campaigns/:campaign/employees/:employee", put_employee)
    group.write("DELETE /campaigns/:campaign/employees/:employee", remove_employee)
  })

  router.with(http.Options { memory: 2 << 30, cpu: 60s, time_limit: 120s }, group => {
    group.write("POST /campaigns/:campaign/plan", plan)
  })

  router.read("GET /campaigns", list)
  router.read("GET /campaigns/:campaign", show)
  router.write("DELETE /campaigns/:campaign", remove)
}

fn load(team: Team, request: Request, campaign: Id, take roster: Roster) -> Response {
  roster.validate()
  loaded = Frozen.of(roster)
  database.write(request, team, (state, tx) => replace_roster(edit state, campaign, loaded, tx.now))
}

fn put_employee(
  team: Team,
  request: Request,
  campaign: Id,
  employee: Id,
  details: Employee,
) -> Response {
  database.write(request, team, (state, tx) => {
    var roster = state.roster(campaign).into_owned()
    roster.employees[employee] = details
    roster.validate()
    replace_roster(edit state, campaign, Frozen.of(roster), tx.now)
  })
}

fn remove_employee(team: Team, request: Request, campaign: Id, employee: Id) -> Response {
  database.write(request, team, (state, tx) => {
    var roster = state.roster(campaign).into_owned()
    if not roster.employees.has(employee) { fail error.not_found() }
    roster.employees.retain((id, _) => id != employee)  // This keeps the others in order.
    replace_roster(edit state, campaign, Frozen.of(roster), tx.now)
  })
}

// Drops the keys, sessions and places that no longer hold, and seats whoever can be seated.
pub fn replace_roster(
  edit state: State,
  campaign: Str,
  roster: Frozen<Roster>,
  now: Moment,
) -> Response {
  previous = state.rosters.get(campaign)
  state.rosters.put(campaign, roster)
  if previous is some(earlier) {
    past = state.past(campaign)
    kept = past_shifts.after_reload(past.value, earlier.value, roster.value, now)
    if kept != past.value { state.pasts.put(campaign, Frozen.of(kept)) }
  }

  for key in state.keys.all().under(campaign).keys() {
    if not roster.employees.has(key.1) { state.keys.remove(key) }
  }

  var board = open_board(roster, state.schedule(campaign).value, now, previous)
  seating.fill(edit board)
  save_and_report(edit state, campaign, board)
}

fn plan(team: Team, request: Request, campaign: Id) -> Response {
  // The search is slow, so it's done on a snapshot while others go on changing the schedule.
  now = Clock.now()
  proposed = database.read(request, state => planner.propose(state.board(campaign, now)))
  database.write(request, team, (state, tx) => {
    var board = state.board(campaign, tx.now)
    plans.adopt(edit board, proposed)
    save_and_report(edit state, campaign, board)
  })
}

// What a change did, so that the team knows whom to tell.
data Changes is Json {
  covered: Int,
  unreached: Int,
  sessions_added: List<Int>,
  sessions_canceled: List<Int>,
  placed: List<Id>,
  moved: List<Id>,
  lost_place: List<Id>,
}

pub fn save_and_report(edit state: State, campaign: Str, board: Board) -> Response {
  before = state.schedule(campaign)
  state.save(campaign, board)
  after = state.schedule(campaign)
  http.json_of(200, changes(before.value, after.value, board.roster.employees.size))
}

fn changes(before: Schedule, after: Schedule, employees: Int) -> Changes {
  Changes {
    covered: after.places.size,
    unreached: employees - after.places.size,
    sessions_added: after.sessions.keys().filter(id => not before.sessions.has(id)),
    sessions_canceled: before.sessions.keys().filter(id => not after.sessions.has(id)),
    placed: after.places.keys().filter(id => not before.places.has(id)),
    moved: after.places.keys()
      .filter(id => before.places.get(id) is some(was) and was.session != after.places[id].session),
    lost_place: before.places.keys().filter(id => not after.places.has(id)),
  }
}

fn show(_: Team, request: Request, campaign: Id) -> Response {
  database.read(request, state => http.json_of(200, state.roster(campaign).value))
}

data Campaigns is Json { campaigns: List<Text> }

fn list(_: Team, request: Request) -> Campaigns {
  database.read(request, state => Campaigns { campaigns: state.rosters.all().keys() })
}

fn remove(team: Team, request: Request, campaign: Id) -> Response {
  database.write(request, team, (state, _) => {
    if not state.rosters.has(campaign) { fail error.not_found() }
    state.remove_campaign(campaign)
    http.empty(204)
  })
}
