// The team's reports: who is in each session, and who is still unreached.
import json { Json }
import server/http { Request, Response }
import server/verbs { Verbs }
import ./access { Team }
import ./reasons { Closest, Reason }
import ./roster { Id, Languages }
import ./sheets
import ./state { database }
import ./views { SessionView }

pub fn add_routes(edit router: http.Router<Text>) {
  router.read("GET /campaigns/:campaign/sessions", list_sessions)
  router.with(http.Options { memory: 1 << 30, cpu: 10s }, group => {
    group.read("GET /campaigns/:campaign/unreached", list_unreached)
  })
}

data Unreached {
  employee: Id,
  name: Text,
  languages: Languages,
  deadline: Moment,
  reason: Reason,
  message: Text,
  closest: Closest?,
  missed: List<Int>,
}

data Coverage is Json {
  covered: Int,
  briefed: Int,
  unreached: Int,
  sheets_due: List<Int>,
  reasons: Map<Text, Int>,
  employees: List<Unreached>,
}

fn list_unreached(_: Team, request: Request, campaign: Id) -> Response {
  now = Clock.now()
  database.read(request, state => {
    (board, schedule) = (state.board(campaign, now), state.schedule(campaign))
    missed = sheets.sessions_marked(schedule.value, [:absent])
    var employees = List<Unreached>(), counts = Map<Text, Int>()
    for reasons.Finding { person, reason, closest } in reasons.explain(board) {
      (employee, details) = (board.roster.employees.key_at(person), board.employee(person))
      counts.increment(reason.name)
      employees.push(Unreached {
        employee,
        name: details.name,
        languages: details.languages,
        deadline: details.deadline,
        reason,
        message: reason.message,
        closest,
        missed: missed.get(employee) else [],
      })
    }

    employees.sort_by(each => each.deadline)
    unreached = employees.size
    http.json_of(200, Coverage {
      covered: board.seats.size - unreached,
      briefed: List.filled_by(board.seats.size, i => i).count(person => board.is_briefed(person)),
      unreached,
      sheets_due: sheets.due(schedule.value, now),
      reasons: counts,
      employees,
    })
  })
}

data Attendee { employee: Id, name: Text, confirmed: Bool }
data Listed { session: SessionView, places: List<Attendee> }
data Sessions is Json { sessions: List<Listed> }

fn list_sessions(_: Team, request: Request, campaign: Id) -> Response {
  database.read(request, state => {
    (roster, schedule) = (state.roster(campaign), state.schedule(campaign))
    var listed = Map<Int, Listed>()
    for id, session in schedule.sessions {
      listed[id] = Listed { session: SessionView.of(id, session), places: [] }
    }

    for employee, place in schedule.places {
      name = roster.employees[employee].name
      listed[place.session].places.push(Attendee { employee, name, confirmed: place.is_confirmed })
    }

    http.json_of(200, Sessions {
      sessions: listed.values().sorted_by(each => (each.session.start, each.session.id)),
    })
  })
}
