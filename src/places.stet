// The routes for seeing and choosing one employee's place.
import error
import json { Json }
import server/http { Request, Response, SignedIn }
import server/verbs { Verbs }
import ./access { Team }
import ./board { Board }
import ./roster { Id }
import ./seating { Refusal }
import ./sheets
import ./state { database, State }
import ./views { SessionView }

pub fn add_routes(edit router: http.Router<Text>) {
  // Each of these looks out for everyone who is waiting. That takes about 3 s on the hardest
  // rosters in README.md, and a busy machine mustn't make a switch that was offered fail.
  router.with(http.Options { memory: 1 << 30, cpu: 10s }, group => {
    group.read("GET /me/place", show_own)
    group.write("PUT /me/place", choose_own)
    group.read("GET /campaigns/:campaign/employees/:employee/place", show_for_team)
    group.write("PUT /campaigns/:campaign/employees/:employee/place", choose_for_team)
  })
}

data Choice is Json { session: Int }

fn show_own(caller: SignedIn<Text>, request: Request) -> Response {
  (me, now) = (access.key_holder(caller), Clock.now())
  database.read(request, state => {
    me.check_still_here(state)
    show(state, me.campaign, me.employee, now)
  })
}

fn choose_own(caller: SignedIn<Text>, request: Request, choice: Choice) -> Response {
  me = access.key_holder(caller)
  database.write(
    request,
    caller,
    (state, tx) => choose(edit state, me.campaign, me.employee, choice, tx.now),
  )
}

fn show_for_team(_: Team, request: Request, campaign: Id, employee: Id) -> Response {
  now = Clock.now()
  database.read(request, state => show(state, campaign, employee, now))
}

fn choose_for_team(
  team: Team,
  request: Request,
  campaign: Id,
  employee: Id,
  choice: Choice,
) -> Response {
  database.write(
    request,
    team,
    (state, tx) => choose(edit state, campaign, employee, choice, tx.now),
  )
}

data PlaceView is Json { session: SessionView, confirmed: Bool }
data OptionView { session: SessionView, obstacle: Refusal? }
OptionView is Json { writes_null = true }

data Overview {
  employee: Id,
  name: Text,
  deadline: Moment,
  place: PlaceView?,
  briefed: Bool,
  missed: List<Int>,
  options: List<OptionView>,
}

Overview is Json { writes_null = true }

fn show(state: State, campaign: Str, employee: Id, now: Moment) -> Response {
  board = state.board(campaign, now)
  person = error.found(board.roster.employees.position(employee))
  options = seating.choices(board, person).map(((option, obstacle)) => {
    OptionView { session: session_view(board, option.session), obstacle }
  })

  details = board.employee(person)
  place = place_view(board, person)
  missed = sheets.sessions_marked(state.schedule(campaign).value, [:absent])
  http.json_of(200, Overview {
    employee,
    name: details.name,
    deadline: details.deadline,
    place,
    briefed: board.is_briefed(person),
    missed: missed.get(employee) else [],
    options,
  })
}

fn choose(
  edit state: State,
  campaign: Str,
  employee: Str,
  choice: Choice,
  now: Moment,
) -> Response {
  var board = state.board(campaign, now)
  person = error.found(board.roster.employees.position(employee))
  seating.choose(edit board, person, choice.session) catch refusal { fail to_error(refusal) }
  state.save(campaign, board)
  http.json_of(
    200,
    place_view(board, person) else panic("a choice that isn't refused gives a place"),
  )
}

fn to_error(refusal: Refusal) -> error.Error {
  match refusal {
    :no_such_session => error.not_found("there's no such session")
    :unsuitable => error.conflict(
      "that session doesn't suit your shifts, site, languages or deadline",
      code: "unsuitable",
    )
    :closed => error.conflict("it's too late to join that session", code: "closed")
    :session_full => error.conflict(
      "that session is full, and no one move would free a seat",
      code: "session_full",
    )
    :minimum_staffing => error.conflict(
      "your department would drop below its minimum staffing",
      code: "minimum_staffing",
    )
    :too_many_away =>
      error.conflict("too many people from your department would be away", code: "too_many_away")
    :someones_only_option => error.conflict(
      "that would leave someone else with no time for a briefing",
      code: "someones_only_option",
    )
    :already_briefed => error.conflict("you've already been to a briefing", code: "already_briefed")
  }
}

fn place_view(board: Board, person: Int) -> PlaceView? {
  seat = try board.seats[person]
  PlaceView { session: session_view(board, seat.option.session), confirmed: seat.is_confirmed }
}

fn session_view(board: Board, id: Int) -> SessionView {
  SessionView.of(id, board.sittings[id].session)
}
