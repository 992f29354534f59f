// Records the largest sheets on the built server. It waits for a real session to end, which takes
// up to 12 minutes, so the gate doesn't run it. README.md says how to.
import json { Json }
import tasks
import web
import /src/roster { Department, Id, Presenter, Room, Roster, Settings, Shift }
import /src/span { Span }
import /test/support/requests { load, overview_of, plan, put, unreached }
import /test/support/rosters { Shortage, crowded, day_to_start, largest_roster }
import /test/support/server { with_server }

fn with_longest_ids(roster: Roster) -> Roster {
  // allow(slow-guard): each id is checked once.
  employees = roster.employees.map((id, employee) => (Id(id.pad_end(64, '_')), copy employee))
  Roster { ..roster, employees: Map.of_pairs(employees) }
}

// Adds a hall that's free for one short session, which is the only time that some people work.
fn with_hall(take roster: Roster, span: Span, people: Int) -> Roster {
  roster.settings = Settings { session_minutes: 5, start_every_minutes: 5, notice_minutes: 0 }
  roster.departments["hall"] = Department { site: "hall", minimum_staff: 0, max_away: 10_000 }
  roster.rooms["hall"] = Room { site: "hall", seats: 10_000, available: [span] }
  roster.presenters["hall"] = Presenter { languages: ["en"], sites: ["hall"], available: [span] }
  for id in roster.employees.keys()[..people] {
    roster.employees[id].shifts = [Shift { department: "hall", start: span.start, end: span.end }]
  }

  roster
}

// Everyone is at work for the hall's session, but it seats just one. The rest keep later shifts.
fn with_small_hall(take roster: Roster, span: Span) -> Roster {
  roster = with_hall(roster, span, people: 1)
  roster.rooms["hall"].seats = 1
  for id in roster.employees.keys() {
    roster.employees[id].shifts[0] = Shift { department: "hall", start: span.start, end: span.end }
  }

  roster
}

// So that the session in the hall counts for everyone.
fn with_english(take roster: Roster) -> Roster {
  for id in roster.employees.keys() { roster.employees[id].languages.push_unique("en") }
  roster
}

data Line { attendance: Text?, walk_in: Bool }
data Sheet is Json { people: List<Line> }

fn load_and_plan(team: web.Client, campaign: Str, roster: Roster) -> Int {
  load(team, roster, campaign)
  plan(team, campaign).covered
}

// Either everyone is in the hall's session, or just the first is and the rest walk in. `seats` is
// how many the other sessions can take.
fn check_sheets(team: web.Client, campaign: Str, roster: Roster, seats: Int, has_walk_ins: Bool) {
  load(team, roster, campaign)
  [hall] = unreached(team, campaign).sheets_due else panic("just the hall's sheet should be due")
  ids = roster.employees.keys()
  for came in [0, 10_000, 5_000, 0] {
    path: Url = "/campaigns/{campaign}/sessions/{hall}/attendance"
    walk_ins = ids[..if has_walk_ins { came } else { 0 }]
    body = json.object().put("present", ids[..came]).put("walk_ins", walk_ins).finish()
    began = Clock.monotonic()
    put(team, path, json.pretty(body))
    Console.print("campaign {campaign}, with {came} present: {Clock.monotonic() - began}")

    people = team.get_json<Sheet>(path).people
    booked = if has_walk_ins { 1 } else { 10_000 }
    if people.size != max(booked, came)
        or people.count(line => line.walk_in) != people.size - booked
        or people.count(line => line.attendance == "present") != came {
      panic("a mark is wrong")
    }

    report = unreached(team, campaign)
    if report.briefed != came or report.covered < max(came, seats) * 9 / 10 {
      panic("the no-shows weren't rebooked")
    }

    overview = overview_of(team, ids[0], campaign)
    if overview.briefed != (came > 0) { panic("someone's overview is wrong") }
  }
}

fn main() {
  with_server(timeout: 120s, checks: server => {
    team = server.team
    first_day = day_to_start()
    rosters = (
      [largest_roster(first_day)] + Shortage.all.map(each => crowded(first_day, each))
    ).map(roster => with_english(with_longest_ids(roster)))

    // Each roster has two campaigns, and the second is for walk-ins.
    seats = List.filled_by(2 * rosters.size, i => load_and_plan(team, "c{i}", rosters[i / 2]))

    // A plan adds the hall's session for one person. A roster then gives everyone else that shift.
    begins = (Clock.now() + 2m).round_up(5m)
    span = Span { start: begins, end: begins + 5m }
    for i in 0..seats.size {
      roster = rosters[i / 2]
      _ = load_and_plan(team, "c{i}", with_hall(roster, span, people: 1))
      at_work = if i % 2 == 0 {
        with_hall(roster, span, people: 10_000)
      } else {
        with_small_hall(roster, span)
      }

      load(team, at_work, "c{i}")
    }

    _ = tasks.sleep(span.end + 1s - Clock.now())
    for i in 0..seats.size {
      check_sheets(team, "c{i}", rosters[i / 2], seats[i], has_walk_ins: i % 2 == 1)
    }
  })
}
