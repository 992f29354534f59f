# Benefits Briefings for Every Shift

An HTTP service that places benefits briefings across sites and shifts. The benefits team loads a
roster. The service picks sessions, reserves a provisional place for each employee, and says who is
still unreached and why. Employees can confirm their place or switch.

## Running it

    stet build
    export TOKEN=$(od -An -tx1 -N24 /dev/urandom | tr -d ' \n')
    TEAM_TOKENS=hr:$TOKEN tmp/main &

`TEAM_TOKENS` has a `name:token` pair for each member of the team, with commas between them. It
listens on `HOST` and `PORT` (127.0.0.1:8080), and saves its data in the folder `DATA` (data/).

    api() { curl -sS "127.0.0.1:8080$1" -H "Authorization: Bearer $TOKEN" "${@:2}"; echo; }
    api /campaigns/fall -X PUT --json @example.json
    api /campaigns/fall/plan -X POST
    api /campaigns/fall/sessions
    api /campaigns/fall/unreached

    # Ann gets a key, sees her options and switches to session 2.
    KEY=$(api /campaigns/fall/employees/ann/key -X POST | cut -d'"' -f4)
    TOKEN=$KEY api /me/place
    TOKEN=$KEY api /me/place -X PUT --json '{"session": 2}'

## Routes

A campaign is one enrollment round. The team chooses every id except a session's.

| For the team | |
|-|-|
| `GET /campaigns` | Lists the campaigns |
| `PUT`, `GET`, `DELETE /campaigns/:c` | Loads or replaces the roster, shows it, or deletes the campaign |
| `PUT`, `DELETE /campaigns/:c/employees/:e` | Adds, replaces or removes one employee |
| `POST /campaigns/:c/plan` | Adds sessions for those who lack a place. Run it again after any change |
| `GET /campaigns/:c/sessions` | Lists the sessions, and who is in each |
| `GET /campaigns/:c/unreached` | Lists who isn't covered and why, earliest deadline first |
| `GET`, `PUT /campaigns/:c/sessions/:s/attendance` | Shows a finished session's sign-in sheet, or records it |
| `POST`, `DELETE /campaigns/:c/employees/:e/key` | Issues an employee's key, which replaces their last, or revokes it |
| `GET`, `PUT /campaigns/:c/employees/:e/place` | The same as the two below, on an employee's behalf |

| For an employee | |
|-|-|
| `GET /me/place` | Their place and their `options`. They can switch to one whose `obstacle` is null |
| `PUT /me/place` | `{"session": 2}` switches to that session, or confirms the one that they're in |

An employee's key is for one campaign, and ends when they leave its roster. Switching confirms the
new place.

A plan, a change of roster or a recorded sheet replies with the sessions that were added or
canceled, and with who was `placed`, was `moved` or `lost_place`. A refused switch changes nothing,
and gets 409 with `already_briefed`, `unsuitable`, `closed`, `minimum_staffing`, `too_many_away` or
`session_full`.

If none of those applies, it gets `someones_only_option` when it would strand someone else who is
`not_planned`:
- If a session could be added for them, they have to be left a time at which one could be.
- If they need a colleague to move, they have to be left a way in. That's such a time, or an open
  session that would take them, as it stands or after one provisional move to a session that exists
  or could be added.

A colleague's move to make room counts as part of the switch, and seats that then go to people who
had none don't. That holds even if the seat that's freed would go to the person whose time is taken.
Each person who is `not_planned` is judged alone, so two of them may still need the same time or the
same move. Confirming a place always works, even if it takes someone's way in.

A write that repeats its sender's `idempotency-key` header within a day gets the first reply, even
if they've been issued a new key since. To give a leaver's id to someone new, first remove the
leaver or delete the campaign. The newcomer then gets none of their replies.

## The roster

[example.json](example.json) has every field, and only those marked optional below may be left out.
A roster replaces the last one whole. Times are RFC 3339, with any offset, and come back in UTC.

A roster can have 10,000 employees and 250,000 shifts. These times are for rosters of that size, on
four cores:

| Roster | A plan | A change of roster | The unreached, options or a switch |
|-|-|-|-|
| 200 to 1,000 shops with too few presenters, even with starts every five minutes | About 1 s | 0.3 s | Up to 0.2 s |
| An office of 2,000 teams, even as its minimums rise | 0.2 s | 0.4 s | 0.1 s |
| 8,000 sessions at one site, and thousands left out | About 10 s | 0.5 s | Up to 0.5 s |
| The slowest of 150 that were drawn, at 1 to 10,000 sites | 11 s | 2.3 s | Under 1 s |

Options, a switch or the list of the unreached can take about 3 s if everyone has 50 languages, or
if all are in one department with no real `max_away` and each has their own shift times. Options can
also take that long if thousands of people rely on the chooser's moving. A sheet with 10,000
no-shows to rebook takes about a second.

| Part | Fields |
|-|-|
| `settings` (optional) | `session_minutes` (45), `start_every_minutes` (15), `travel_minutes` (60) for a presenter between sites, and `notice_minutes` (1440). A session closes that long before it starts. Nobody can join it then, or is moved out to make room |
| `departments` | `site`, `minimum_staff`, `max_away` (how many may leave together), and optional `periods` with another minimum, as for nights |
| `rooms` | `site`, `seats`, and when it's `available` |
| `presenters` | `languages` (in lower case), `sites`, and when they're `available` |
| `employees` | `name`, `languages`, `deadline`, and `shifts`, each in a `department` |

Staffing is counted from the shifts, so list everyone who works in a department. Where a
department's periods overlap, the highest minimum applies. Sessions start on multiples of
`start_every_minutes`, counted in UTC.

A later roster may leave out past shifts. It keeps a place in a session that's over, unless its
holder leaves the roster, no longer has its language, or gets a deadline before its end. Unless
they're briefed, they can still switch to a later session. Keep a shift for as long as a session in
it hasn't ended. The service remembers the past shifts that a roster leaves out or alters, since
they decide whether a walk-in is covered.

## Attendance

A session's sheet has those who had a place in it when it ended, even if they've since switched or
lost it, and its walk-ins. Someone who leaves the roster leaves every sheet. It lists `people` in
order of id, each with `walk_in`, and an `attendance` of `present`, `absent`, or null until it's
recorded. A session that isn't over gets 409 `not_over`.

`PUT` with `{"present": ["al"], "walk_ins": ["di"]}` marks those in either list present, and
everyone else who had a place absent. `walk_ins` is optional. It adds those who came without a
place, even if nobody had one, and whatever the room's seats and the department's limits. Someone
who had a place is never a walk-in. To correct a mistake, send the sheet again. An earlier walk-in
whom neither list names then leaves it, and hasn't missed the session.

An id in `present` that's neither on the sheet nor in `walk_ins` gets 409 `not_booked`. After that,
a walk-in who isn't on the roster gets 409 `not_on_roster`. Each names the first such id, and
changes nothing. A text that couldn't be an id gets 400.

For each person on the old sheet or the new one:
- If they're now marked present in a session that suits their languages and deadline, their place is
  in the earliest of those. They give up any other, even a confirmed one, and the new place is
  unconfirmed. A session that they walked into also has to have been within their shift, at its
  site, as the roster had it when the session ended.
- Otherwise they lose their place if it's in this session, and keep it if it's elsewhere.

Free seats are then filled, so a no-show gets a provisional place where one can be found. No session
is added, so run the plan for anyone who is left `not_planned`.

Someone is *briefed* while their place is in a session where they're marked present. They can
confirm it, but a switch to another session gets `already_briefed`, ahead of any other 409.

The list of the unreached has a count of the `briefed`, and `sheets_due`: the finished sessions with
someone on the sheet and nothing recorded, earliest end first. Each person in it has `missed`, the
sessions where they're marked absent, earliest first. Beside an employee's `place` and `options` are
their `missed`, and whether they're `briefed`.

## Why someone is unreached

The service looks at every time that they could come, and gives the reason for the one that came
`closest`, or the earliest of those that tie. Each of these is closer than those above it.

| Reason | |
|-|-|
| `deadline_passed` | Their deadline has passed |
| `no_shift` | No shift has time for a session before the deadline |
| `too_soon` | Their only times are within `notice_minutes` of now |
| `no_language` | No presenter speaks their language |
| `no_room` | No room at their site is available when they could come |
| `no_presenter` | No presenter of their language is available when a room is |
| `minimum_staffing` | Their department would drop below its minimum |
| `too_many_away` | Their department would go over `max_away` |
| `all_booked` | The rooms or presenters are booked for other sessions |
| `session_full` | A session suits them, but it's full, and moving one provisional place wouldn't free a seat |
| `not_planned` | A session could be added for them. Or an open session suits them, and would take them once one provisional place had moved to a session that could be added. Run the plan |

## Limits

- To make room for someone, a switch or a plan may move one provisional place to another session
  that suits its holder. So a person can be `session_full` when two moves would have seated them.
- Nothing is kept for someone who needs two moves, or both a move and a session of their own.
- The planner is greedy, with a few retries for those it leaves out. It may miss a plan that would
  reach more people.
- Someone with two languages can lose a last seat to a later deadline.
- A session never changes its room or presenter. It can be full while a larger room is empty, and
  it's canceled with its presenter, even while under way.
- A session has to lie within one shift, and within one of its room's and one of its presenter's
  available spans. Those that touch aren't joined.
- An upload removes anyone whom it leaves out, with their attendance, even a hire who was just
  added.
- A roster's body can be at most 48 MiB.
- Each campaign stands alone. Two that overlap can book the same room or presenter, or together take
  a department below its minimum.
- A roster is accepted even if a department is below its minimum with nobody at a briefing. Nobody
  leaves that department at those times.
- Until its sheet is recorded, a place in a past session counts as covered.
- A mark of present that a mistake in the roster kept from counting doesn't count again by itself
  when that's put right. It does only once a sheet that its holder is on is sent again.
- A walk-in who was off shift, or at work at another site, is on the sheet but isn't covered by it,
  even if they're given that shift afterwards. Someone who joined the roster after the session is
  judged by the shifts that they were first listed with.
- Past shifts that were left out or altered before the service had walk-ins weren't remembered. For
  those, it goes by the roster as it was at that upgrade.
- No mail is sent. A provisional place can move until its session closes, and the team isn't told
  when a switch moves one, so employees should confirm theirs.
- No reply to an employee names anyone else. But in a small department, an obstacle may hint at when
  a colleague is away, or at the only time that they could come.
- While the machine's clock is set back into a session that had finished, it's judged as one that
  isn't over. Switches may then fail with 500, and a change of roster can drop its places. Any
  change that would then go against its sheet fails with 500 too.

## What's proved, and what's tested

The numbers are those of the rules in [NOTES.md](NOTES.md).

### Checked on every save

A save that fails one of these checks is refused with 500. Three things are only tested:
- That the service's own changes pass the checks.
- That a sheet is saved with the marks and walk-ins that the team sent. The checks don't see the
  request.
- How the checks tell what a save is: whose switch, or which sheet's recording and who is on that
  sheet. What's proved below relies on this.

The check of a roster is proved to accept it exactly when it's within the size limits, and its
shifts are in known departments, last at most a week, and never overlap for one person.

The audit of a schedule (src/audit.stet) is proved to accept it exactly when:
- Every place is in one of its holder's languages, and over by their deadline. Until its session is
  over, it's also within their shift, at that shift's site (1).
- A walk-in's place is in a session that was within their shift, at that shift's site, going by the
  past shifts that are remembered (1).
- Every session that isn't over has an available room with enough seats, and an available presenter
  who speaks its language and has time to travel. Neither is booked twice (2).
- From now on, the places that are booked never take a department below its minimum, or more than
  `max_away` of its people at once. Each person counts once. Someone who walks in isn't counted (4).

Each save is also compared with the last (src/continuity.stet). It's proved that if it passes:
- Nobody gets a place in a briefing that has begun, unless they're marked present on its sheet. They
  either had a place when it ended, or are its walk-in (7).
- A plan, or someone else's switch, leaves you with a place. If yours is confirmed or closed, it
  keeps its room and time. A provisional one may move (7).
- So does the recording of a sheet, if you're on neither the old sheet nor the new one (7).
- Once your session is over, a change of roster keeps your place, unless you leave, lose its
  language or get a deadline before its end (8).
- Once you're briefed, you stay so, in the same session. The exceptions are those three, and the
  recording of a sheet that you're on or join (10).
- Only the sheet that's recorded changes, except that leavers come off every sheet. Everyone who had
  a place stays on it and is marked present or absent, and anyone else on it is a walk-in (11).
- Entering you as a walk-in, or taking that back, doesn't change which sessions you've missed (12).
  If your own session had already ended, its sheet can still mark you absent.

The remaining checks are only tested:
- Nobody has a place in a session where they're marked absent (1).
- Nobody is put into a closed session, except when a sheet that they're on, join or leave is
  recorded (7).
- No session is edited, or removed once it's over or has a sheet, and no session's id is reused. A
  new one has the length that the settings give, and starts at a time that they allow.
- A change of roster cancels a session only if it can't be held beside the rest. It takes a place
  away, or moves a confirmed or closed one, only if that no longer fits beside the places that rank
  as high (8). Whether a session or a place fits is proved, but the ranking isn't, nor the choice of
  what to compare it with.
- A recording is of a finished session, adds or cancels none, and confirms no place.
- Those on the old sheet or the new one have the earliest session that they came to and that can
  cover them. If there's none, they keep a place that's in another session (11).
- Past shifts change only with their roster, and a leaver's go with them (9).
- Only the team changes rosters, sessions, marks and keys, and a key's holder is on the roster (6).

### Proved

These are about the working copy of a schedule. Loading it, saving it and writing the reply are only
tested. Nothing proves that a request finishes within the server's limits on time and memory.
- A switch gives the place that was asked for, or else changes no place. It never joins a closed
  session, or gives another session to someone who's briefed (10). That a fair switch isn't refused
  is only tested.
- A switch, and the filling of free seats, leave everyone else who had a place with one. They don't
  move those people's confirmed or closed places, confirm a place for them, or put them into a
  closed session (7). That a switch spares the only option of someone who has no place yet is
  only tested, and no check on a save looks at it.
- The list of the unreached has everyone without a place, and nobody else (5). That its reasons are
  true is only tested.

It's also proved that a change of roster doesn't alter whether anyone who stays on it was at work
for a session that's over (1). That relies on the past shifts being saved with each change, which is
only tested.

### Only tested

A thousand random campaigns, of 30 steps each, are compared with slow models that try every
possibility. Their rosters have up to 16 people and cover a few hours. They check that:
- Every plan, switch and change of roster passes the checks on saves.
- No seat is left free which someone unreached could take, a switch is offered exactly when it would
  work, and a plan leaves nobody as `not_planned` (3, 14).
- No switch, with its move, strands someone who is `not_planned`, and no other is refused for their
  sake (3). Another 1,600 campaigns with late hires try this for every person and session.
- A switch moves at most one provisional place for each person that it seats.
- A change to one person, room, presenter or department leaves the places that it doesn't touch,
  except for a provisional one that moves to make room. What it does touch gives way in the order
  that NOTES.md gives (8).
- Each unreached person's reason and `closest` are those that the table above gives. Each reason
  comes up at least 100 times (5).

Another 300 campaigns have their sheets recorded and corrected between such steps, while languages
and deadlines change. Their sheets, places, missed sessions and who is briefed are compared with a
model that writes out each sheet, and who is at work, when a session ends (1, 7, 10, 11). They're run
again with walk-ins, who are entered and taken back at random (1, 12).

Another 1,000 campaigns ask the planner itself. When just one person is waiting, they're
`not_planned` exactly when a plan would reach them, and it still would after any switch that's
allowed (3, 5).

Other random tests change a roster in several ways at once (8), save a plan that has gone stale, and
check that someone's shifts or deadline are blamed only when nothing else could help (5).

Random switches are sent under a few idempotency keys while an id changes hands, and each has to be
answered for the person who sent it (9).

A simulated server is tested for sign-in, races, crashes and disk faults, and its report is compared
with the model. It's also tested that a colleague can't tell which of two sessions with free seats
someone chose, or who took the last seat (6). They can tell that a session is full, that their
department can't spare them, or that someone else needs that time. The largest roster is tested on
the real server, spread over 20 sites, crowded into one, with 6,000 people `not_planned`, with
2,000 who need a colleague to move, and with all its shifts past and then left out. So are chains of
200 to 1,000 shops, an office of 2,000 teams, and three rosters whose shapes are drawn at random (13,
14).

Sheets of 10,000 people, booked or walking in, are tested on the real server too. That has to wait
for a session to end, so it takes up to 15 minutes, and is run by hand after `stet build`:

    DATA=$(mktemp -d) PROGRAM=$PWD/tmp/main PORT=8099 URL=http://127.0.0.1:8099 stet run slow/attendance.stet

slow/shapes.stet is run the same way. It draws 60 shapes, and takes about four minutes.
