// The team's routes for a session's sign-in sheet.
import error
import json { Json }
import server/http { Request, Response }
import server/verbs { Verbs }
import ./access { Team }
import ./campaigns
import ./carry_over { open_board }
import ./roster { Id }
import ./schedule { Mark, Schedule, Sheet }
import ./seating
import ./sheets
import ./state { database, State }

pub fn add_routes(edit router: http.Router<Text>) {
  router.read("GET /campaigns/:campaign/sessions/:session/attendance", show)

  // The longest ids of a whole roster take 670 KB. Seats are filled as after a change of roster.
  router.with(http.Options { max_body: 8 << 20, memory: 1 << 30, cpu: 10s }, group => {
    group.write("PUT /campaigns/:campaign/sessions/:session/attendance", record)
  })
}

data Line { employee: Id, name: Text, attendance: Mark?, walk_in: Bool }
Line is Json { writes_null = true }
data SheetView is Json { people: List<Line> }

fn show(_: Team, request: Request, campaign: Id, session: Int) -> Response {
  now = Clock.now()
  database.read(request, state => {
    roster = state.roster(campaign)
    marks = find_sheet(state.schedule(campaign).value, session, now).marks
    people = marks.keys().sorted().map(employee => Line {
      employee,
      name: roster.employees[employee].name,
      attendance: attendance(marks[employee]),
      walk_in: marks[employee] is :walked_in,
    })

    http.json_of(200, SheetView { people })
  })
}

table attendance(mark: Mark) -> Mark? {
  :unrecorded            => none
  :present or :walked_in => Mark.present
  :absent                => Mark.absent
}

data SignedSheet is Json { present: List<Id>, walk_ins: List<Id> = [] }

fn record(team: Team, request: Request, campaign: Id, session: Int, sent: SignedSheet) -> Response {
  (present, walk_ins) = (Set.of(sent.present), Set.of(sent.walk_ins))
  database.write(
    request,
    team,
    (state, tx) => record_and_rebook(edit state, campaign, session, present, walk_ins, tx.now),
  )
}

pub fn record_and_rebook(
  edit state: State,
  campaign: Str,
  session: Int,
  present: Set<Id>,
  walk_ins: Set<Id>,
  now: Moment,
) -> Response {
  roster = state.roster(campaign)
  var schedule = state.schedule(campaign).into_owned()
  sheet = find_sheet(schedule, session, now)
  for id in present {
    if not sheet.marks.has(id) and not walk_ins.has(id) { fail not_booked(id) }
  }

  for id in walk_ins {
    if not roster.employees.has(id) { fail not_on_roster(id) }
  }

  past = state.past(campaign)
  sheets.record(edit schedule, roster.value, past.value, session, present.union(walk_ins), now)
  var board = open_board(roster, schedule, now)
  seating.fill(edit board)
  campaigns.save_and_report(edit state, campaign, board)
}

// The message begins with the field, so it names the id.
fn not_booked(id: Id) -> error.Error {
  refusal = error.conflict("isn't on that session's sheet", code: "not_booked")
  error.with_field(refusal, "present.{id}")
}

fn not_on_roster(id: Id) -> error.Error {
  refusal = error.conflict("isn't on the roster", code: "not_on_roster")
  error.with_field(refusal, "walk_ins.{id}")
}

// Fails with 404 if there's no such session, and with 409 if it isn't over.
fn find_sheet(schedule: Schedule, session: Int, now: Moment) -> Sheet {
  held = schedule.sessions.get(session) else fail error.not_found("there's no such session")
  if held.span.end > now {
    fail error.conflict("that session isn't over yet", code: "not_over")
  }

  sheets.in_full(schedule, now).get(session) else Sheet {}
}
