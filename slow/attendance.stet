// Records the largest sheets on the built server. It waits for a real session to end, which takes
// up to 12 minutes, so the gate doesn't run it. README.md says how to.
import exec
import json { Json }
import settings
import tasks
import web
import /src/roster { Department, Id, Presenter, Room, Roster, Settings, Shift }
import /src/span { Span }
import /test/run { Shortage, crowded, largest_roster, put, start, token }

fn with_longest_ids(roster: Roster) -> Roster {
  // allow(slow-guard): each id is checked once.
  employees = roster.employees.map((id, employee) => (Id(id.pad_end(64, '_')), copy employee))
  Roster { ..roster, employees: Map.of_pairs(employees) }
}

// Adds a hall that's free for one short session, which is the only time that some people work.
fn with_hall(take roster: Roster, span: Span, people: Int) -> Roster {
  roster.settings = Settings { session_minutes: 5, start_every_minutes: 5, notice_minutes: 0 }
  roster.departments["hall"] = Department { site: "hall", minimum_staff: 0, max_away: 10_000 }
  roster.rooms["hall"] = Room { site: "hall", seats: 10_000, available: [span] }
  roster.presenters["hall"] = Presenter { languages: ["en"], sites: ["hall"], available: [span] }
  for id in roster.employees.keys()[..people] {
    roster.employees[id].shifts = [Shift { department: "hall", start: span.start, end: span.end }]
  }

  roster
}

// Everyone is at work for the hall's session, but it seats just one. The rest keep later shifts.
fn with_small_hall(take roster: Roster, span: Span) -> Roster {
  roster = with_hall(roster, span, people: 1)
  roster.rooms["hall"].seats = 1
  for id in roster.employees.keys() {
    roster.employees[id].shifts[0] = Shift { department: "hall", start: span.start, end: span.end }
  }

  roster
}

// So that the session in the hall counts for everyone.
fn with_english(take roster: Roster) -> Roster {
  for id in roster.employees.keys() { roster.employees[id].languages.push_unique("en") }
  roster
}

data Planned is Json { covered: Int }
data Coverage is Json { covered: Int, briefed: Int, sheets_due: List<Int> }
data Line { attendance: Text?, walk_in: Bool }
data Sheet is Json { people: List<Line> }
data Overview is Json { briefed: Bool }

fn plan(team: web.Client, campaign: Int, roster: Roster) -> Planned {
  put(team, "/campaigns/c{campaign}", json.encode(roster))
  team.post_json<Planned>("/campaigns/c{campaign}/plan", "\{}")
}

// Either everyone is in the hall's session, or just the first is and the rest walk in. `seats` is
// how many the other sessions can take.
fn check_sheets(team: web.Client, campaign: Int, roster: Roster, seats: Int, has_walk_ins: Bool) {
  put(team, "/campaigns/c{campaign}", json.encode(roster))
  [hall] = team.get_json<Coverage>("/campaigns/c{campaign}/unreached").sheets_due
    else panic("just the hall's sheet should be due")
  ids = roster.employees.keys()
  for came in [0, 10_000, 5_000, 0] {
    path: Url = "/campaigns/c{campaign}/sessions/{hall}/attendance"
    walk_ins = ids[..if has_walk_ins { came } else { 0 }]
    body = json.object().put("present", ids[..came]).put("walk_ins", walk_ins).finish()
    began = Clock.monotonic()
    put(team, path, json.pretty(body))
    Console.print("campaign {campaign}, with {came} present: {Clock.monotonic() - began}")

    people = team.get_json<Sheet>(path).people
    booked = if has_walk_ins { 1 } else { 10_000 }
    if people.size != max(booked, came)
        or people.count(line => line.walk_in) != people.size - booked
        or people.count(line => line.attendance == "present") != came {
      panic("a mark is wrong")
    }

    report = team.get_json<Coverage>("/campaigns/c{campaign}/unreached")
    if report.briefed != came or report.covered < max(came, seats) * 9 / 10 {
      panic("the no-shows weren't rebooked")
    }

    overview = team.get_json<Overview>("/campaigns/c{campaign}/employees/{ids[0]}/place")
    if overview.briefed != (came > 0) { panic("someone's overview is wrong") }
  }
}

fn main() {
  url = settings.url("URL") else panic("URL isn't set")
  server = start()
  team = web.Client { site: web.site(url), auth: web.bearer_from_secret(token, url), timeout: 120s }
  first_day = Clock.now().round_up(24h) + 48h
  rosters = ([largest_roster(first_day)] + Shortage.all.map(each => crowded(first_day, each))).map(
    roster => with_english(with_longest_ids(roster))
  )

  // Each roster has two campaigns, and the second is for walk-ins.
  seats = List.filled_by(2 * rosters.size, i => plan(team, i, rosters[i / 2]).covered)

  // A plan adds the hall's session for one person. A roster then gives everyone else that shift.
  begins = (Clock.now() + 2m).round_up(5m)
  span = Span { start: begins, end: begins + 5m }
  for i in 0..seats.size {
    roster = rosters[i / 2]
    _ = plan(team, i, with_hall(roster, span, people: 1))
    at_work = if i % 2 == 0 {
      with_hall(roster, span, people: 10_000)
    } else {
      with_small_hall(roster, span)
    }

    put(team, "/campaigns/c{i}", json.encode(at_work))
  }

  _ = tasks.sleep(span.end + 1s - Clock.now())
  for i in 0..seats.size {
    check_sheets(team, i, rosters[i / 2], seats[i], has_walk_ins: i % 2 == 1)
  }

  if exec.stop(server, :term, 10s) is not :exited(0) { panic("the server didn't stop cleanly") }
}
