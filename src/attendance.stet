// The team's routes for a session's sign-in sheet.
import error
import json { Json }
import server/http { Request, Response }
import server/verbs { Verbs }
import ./access { Team }
import ./roster { Id }
import ./schedule { Mark, Schedule, Sheet }
import ./sheets
import ./state { database }

pub fn add_routes(edit router: http.Router<Text>) {
  router.read("GET /campaigns/:campaign/sessions/:session/attendance", show)
}

data Line { employee: Id, name: Text, attendance: Mark? }
Line is Json { writes_null = true }
data SheetView is Json { people: List<Line> }

fn show(_: Team, request: Request, campaign: Id, session: Int) -> Response {
  now = Clock.now()
  database.read(request, state => {
    roster = state.roster(campaign)
    marks = find_sheet(state.schedule(campaign).value, session, now).marks
    people = marks.keys().sorted().map(employee => Line {
      employee,
      name: roster.employees[employee].name,
      attendance: if marks[employee] is :unrecorded { none } else { marks[employee] },
    })

    http.json_of(200, SheetView { people })
  })
}

// Fails with 404 if there's no such session, and with 409 if it isn't over.
fn find_sheet(schedule: Schedule, session: Int, now: Moment) -> Sheet {
  held = schedule.sessions.get(session) else fail error.not_found("there's no such session")
  if held.span.end > now {
    fail error.conflict("that session isn't over yet", code: "not_over")
  }

  sheets.in_full(schedule, now).get(session) else Sheet {}
}
