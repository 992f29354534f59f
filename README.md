# Benefits Briefings for Every Shift

Once a year, a benefits team has to explain insurance choices to people who work days, nights and
weekends at several sites. This HTTP service schedules those briefings.

The team loads a roster of shifts, languages, rooms and presenters. The service picks the sessions
that reach the most people, and reserves a provisional place for each employee without leaving any
department short. Employees can confirm their place or switch to another. The team sees who is still
unreached and why, and records who came.

## Running a round of briefings

One round is called a *campaign*. This one uses [example.json](example.json), which has five people
on a hospital ward. Run these commands in bash, in the project's folder.

**Start the server.**

    stet build
    TOKEN=$(od -An -tx1 -N24 /dev/urandom | tr -d ' \n')
    TEAM_TOKENS=hr:$TOKEN DATA=$(mktemp -d) tmp/main &
    until curl -so /dev/null 127.0.0.1:8080/healthz; do sleep 1; done
    api() { curl -sS "127.0.0.1:8080$1" -H "Authorization: Bearer $TOKEN" "${@:2}"; echo; }

`TEAM_TOKENS` has a `name:token` pair for each member of the team, with commas between them. The
server listens on `HOST` and `PORT`, which default to 127.0.0.1 and 8080. It saves its data in the
folder `DATA`, which defaults to data/. The example uses a temporary folder, so that it starts
afresh each time.

**Load the roster, and make a plan.** Nobody is covered until the plan has run. It adds four
sessions, which cover everyone but Minh.

    api /campaigns/fall -X PUT --json @example.json
    # {"covered":0,"unreached":5,"sessions_added":[],"sessions_canceled":[],"placed":[],"moved":[],"lost_place":[]}
    api /campaigns/fall/plan -X POST
    # {"covered":4,"unreached":1,"sessions_added":[1,2,3,4],"sessions_canceled":[],"placed":["ann","bo","cy","eva"],"moved":[],"lost_place":[]}

**See the sessions.** The ward can spare only one person at a time, so sessions 1 to 3 start at
9:00, 9:45 and 10:30 UTC, for Ann, Bo and Cy. Session 4 is at 22:00, in Spanish, for Eva. From here
on, `…` stands for the rest of a long reply.

    api /campaigns/fall/sessions
    # {"sessions":[{"session":{"id":1,"site":"north","room":"oak","presenter":"pat","language":"en","start":"2035-11-05T09:00:00.000Z",…},"places":[{"employee":"ann","name":"Ann Lee","confirmed":false}]},…]}

**See who is unreached.** Minh speaks only Vietnamese, and no presenter does. To mend that, you
would add one to the roster, load it again and run the plan again.

    api /campaigns/fall/unreached
    # {"covered":4,"briefed":0,"unreached":1,"sheets_due":[],"reasons":{"no_language":1},"employees":[{"employee":"minh",…}]}

**Let an employee switch.** The team issues Ann a key. She uses it to see her options, and to switch
to session 2. Her new place is confirmed, and Bo now has a provisional one in session 1.

    KEY=$(api /campaigns/fall/employees/ann/key -X POST | cut -d'"' -f4)
    TOKEN=$KEY api /me/place
    # {"employee":"ann",…,"place":{"session":{"id":1,…},"confirmed":false},…,"options":[…,{"session":{"id":2,…},"obstacle":null},…]}
    TOKEN=$KEY api /me/place -X PUT --json '{"session": 2}'
    # {"session":{"id":2,…,"start":"2035-11-05T09:45:00.000Z",…},"confirmed":true}

**Record who came.** Once a session is over, the team sends its sign-in sheet, and anyone who missed
it is booked again if there's a seat. The example's sessions are in 2035, so for now this gets 409.

    api /campaigns/fall/sessions/1/attendance -X PUT --json '{"present": ["bo"]}'
    # {"error":"not_over",…}

Stop the server with `kill $!`.

## The roster

[example.json](example.json) has every field, and only those that are called optional below may be
left out. Times are RFC 3339, with any offset, and come back in UTC. The team chooses every id
except a session's.

| Part | What each one has |
|-|-|
| `departments` | A `site`, a `minimum_staff`, and a `max_away`, which is how many may leave together. Optional `periods` give another minimum, as for nights. Where they overlap, the highest applies. |
| `rooms` | A `site`, a number of `seats`, and the spans when it's `available`. |
| `presenters` | Their `languages`, in lower case, the `sites` that they go to, and the spans when they're `available`. |
| `employees` | A `name`, their `languages`, a `deadline`, and their `shifts`, each in a `department`. One person's shifts can't overlap, and each lasts at most a week. |

Staffing is counted from the shifts, so list everyone who works in a department.

The roster's `settings` are optional, and so is each of them.

| Setting | Default | Meaning |
|-|-|-|
| `session_minutes` | 45 | A session lasts this long. |
| `start_every_minutes` | 15 | Sessions start on multiples of this, counted in UTC. |
| `travel_minutes` | 60 | A presenter needs this long between two sites. |
| `notice_minutes` | 1440 | A session *closes* this long before it starts. Nobody can join it then, or is moved out of it to make room. |

A roster replaces the last one whole, but it may leave out past shifts. Keep a shift for as long as
a session in it hasn't ended. After that, a place in the session stays unless its holder leaves the
roster, no longer has its language, or gets a deadline before its end. The service remembers the
past shifts that a roster leaves out or alters, since they decide whether a walk-in is covered.

## Routes

The team calls these with one of its tokens.

| Route | What it does |
|-|-|
| `GET /campaigns` | Lists the campaigns. |
| `PUT`, `GET`, `DELETE /campaigns/:c` | Loads or replaces the roster, shows it, or deletes the campaign. |
| `PUT`, `DELETE /campaigns/:c/employees/:e` | Adds, replaces or removes one employee. |
| `POST /campaigns/:c/plan` | Adds sessions for those who lack a place. Run it again after any change. |
| `GET /campaigns/:c/sessions` | Lists the sessions, and who is in each. |
| `GET /campaigns/:c/unreached` | Lists who isn't covered and why, earliest deadline first. |
| `GET`, `PUT /campaigns/:c/sessions/:s/attendance` | Shows a finished session's sign-in sheet, or records it. |
| `POST`, `DELETE /campaigns/:c/employees/:e/key` | Issues an employee's key, which replaces their last, or revokes it. |
| `GET`, `PUT /campaigns/:c/employees/:e/place` | Does the same as the two below, on an employee's behalf. |

An employee calls these with their key, which is for one campaign and ends when they leave its
roster.

| Route | What it does |
|-|-|
| `GET /me/place` | Shows their place and their `options`. They can switch to one whose `obstacle` is null. |
| `PUT /me/place` | With `{"session": 2}`, gives them a confirmed place in that session, which may be the one that they're in. |

`GET /healthz` needs no token.

A plan, a change of roster or a recorded sheet replies with the sessions that were added or
canceled, and with who was `placed`, was `moved` or `lost_place`.

A write that repeats its sender's `idempotency-key` header within a day gets the first reply, even
if they've been issued a new key since. To give a leaver's id to someone new, first remove the
leaver or delete the campaign. The newcomer then gets none of their replies.

## Why someone is unreached

The service looks at every time that a person could come, and gives the reason for the one that came
`closest`, or the earliest of those that tie. A time that a colleague's move would open ties with
one at which a session could be added. Each of these reasons is closer than those above it.

| Reason | Meaning |
|-|-|
| `deadline_passed` | Their deadline has passed. |
| `no_shift` | No shift has time for a session before the deadline. |
| `too_soon` | Their only times are within `notice_minutes` of now. |
| `no_language` | No presenter speaks their language. |
| `no_room` | No room at their site is available when they could come. |
| `no_presenter` | No presenter of their language is available when a room is. |
| `minimum_staffing` | Their department would drop below its minimum. |
| `too_many_away` | Their department would go over `max_away`. |
| `all_booked` | The rooms or presenters are booked for other sessions. |
| `session_full` | A session suits them, but it's full, and moving one provisional place wouldn't free a seat. |
| `not_planned` | A session could be added for them. Or an open session suits them, and would take them once one provisional place had moved to a session that could be added. Run the plan. |

## When a switch is refused

To make room for a switch, the service may move one colleague's provisional place to another session
that suits them. A switch that's refused changes nothing. It gets 404 if there's no such session,
and otherwise 409 with one of these codes.

| Code | Meaning |
|-|-|
| `already_briefed` | They're marked present in the session where they have their place. This comes ahead of any other 409. |
| `unsuitable` | The session doesn't suit their shifts, site, languages or deadline. |
| `closed` | It's too late to join the session. |
| `minimum_staffing` | Their department would drop below its minimum. |
| `too_many_away` | Their department would go over `max_away`. |
| `session_full` | The session is full, and no one move would free a seat. |
| `someones_only_option` | None of those applies, but it would strand someone else who is `not_planned`. |

What a switch has to leave someone who is `not_planned` depends on what they need:
- If a session could be added for them, they have to be left a time at which one could be.
- If they need a colleague to move, they have to be left a way in. That's such a time, or an open
  session that would take them, as it stands or after one provisional move to a session that exists
  or could be added.

A colleague's move to make room counts as part of the switch, and seats that then go to people who
had none don't. That holds even if the seat that's freed would go to the person whose time is taken.
Each person who is `not_planned` is judged alone, so two of them may still need the same time or the
same move. Confirming a place always works, even if it takes someone's way in.

Someone whose session is over can still switch to a later one, unless they're briefed.

## Attendance

A session's sheet has those who had a place in it when it ended, even if they've since switched or
lost it, and its walk-ins. Someone who leaves the roster leaves every sheet. It lists `people` in
order of id, each with `walk_in`, and an `attendance` of `present`, `absent`, or null until it's
recorded. A session that isn't over gets 409 `not_over`.

`PUT` with `{"present": ["al"], "walk_ins": ["di"]}` marks those in either list present, and
everyone else who had a place absent. `walk_ins` is optional. It adds those who came without a
place, even if nobody had one, and whatever the room's seats and the department's limits. Someone
who had a place is never a walk-in. To correct a mistake, send the sheet again. An earlier walk-in
whom neither list names then leaves it, and hasn't missed the session.

An id in `present` that's neither on the sheet nor in `walk_ins` gets 409 `not_booked`. After that,
a walk-in who isn't on the roster gets 409 `not_on_roster`. Each names the first such id, and
changes nothing. A text that couldn't be an id gets 400.

For each person on the old sheet or the new one:
- If they're now marked present in a session that suits their languages and deadline, their place is
  in the earliest of those. They give up any other, even a confirmed one, and the new place is
  unconfirmed. A session that they walked into also has to have been within their shift, at its
  site, as the roster had it when the session ended.
- Otherwise they lose their place if it's in this session, and keep it if it's elsewhere.

Free seats are then filled, so a no-show gets a provisional place where one can be found. No session
is added, so run the plan for anyone who is left `not_planned`.

Someone is *briefed* while their place is in a session where they're marked present. They can
confirm it, but a switch to another session gets `already_briefed`.

The list of the unreached has a count of the `briefed`, and `sheets_due`: the finished sessions with
someone on the sheet and nothing recorded, earliest end first. Each person in it has `missed`, the
sessions where they're marked absent, earliest first. Beside an employee's `place` and `options` are
their `missed`, and whether they're `briefed`.

## Limits

- To make room for someone, a switch or a plan may move one provisional place to another session
  that suits its holder. So a person can be `session_full` when two moves would have seated them.
- Nothing is kept for someone who needs two moves, or both a move and a session of their own.
- The planner is greedy, with a few retries for those it leaves out. It may miss a plan that would
  reach more people.
- Someone with two languages can lose a last seat to a later deadline.
- A session never changes its room or presenter. It can be full while a larger room is empty, and
  it's canceled with its presenter, even while under way.
- A session has to lie within one shift, and within one of its room's and one of its presenter's
  available spans. Those that touch aren't joined.
- An upload removes anyone whom it leaves out, with their attendance, even a hire who was just
  added.
- Each campaign stands alone. Two that overlap can book the same room or presenter, or together take
  a department below its minimum.
- A roster is accepted even if a department is below its minimum with nobody at a briefing. Nobody
  leaves that department at those times.
- Until its sheet is recorded, a place in a past session counts as covered.
- A mark of present that a mistake in the roster kept from counting doesn't count again by itself
  when that's put right. It does only once a sheet that its holder is on is sent again.
- A walk-in who was off shift, or at work at another site, is on the sheet but isn't covered by it,
  even if they're given that shift afterwards. Someone who joined the roster after the session is
  judged by the shifts that they were first listed with.
- Past shifts that were left out or altered before the service had walk-ins weren't remembered. For
  those, it goes by the roster as it was at that upgrade.
- No mail is sent. A provisional place can move until its session closes, and the team isn't told
  when a switch moves one, so employees should confirm theirs.
- No reply to an employee names anyone else. But in a small department, an obstacle may hint at when
  a colleague is away, or at the only time that they could come.
- While the machine's clock is set back into a session that had finished, it's judged as one that
  isn't over. Switches may then fail with 500, and a change of roster can drop its places. Any
  change that would then go against its sheet fails with 500 too.

### Size and speed

A roster can have 10,000 employees and 250,000 shifts, and its body can be at most 48 MiB. These
times are for rosters of that size, on four cores.

| Roster | A plan | A change of roster | The unreached, options or a switch |
|-|-|-|-|
| 200 to 1,000 shops with too few presenters, even with starts every five minutes | About 1 s | 0.3 s | Up to 0.2 s |
| An office of 2,000 teams, even as its minimums rise | 0.2 s | 0.4 s | 0.1 s |
| 8,000 sessions at one site, and thousands left out | About 10 s | 0.5 s | Up to 0.5 s |
| The slowest of 150 that were drawn, at 1 to 10,000 sites | 11 s | 2.3 s | Under 1 s |

Options, a switch or the list of the unreached can take about 3 s if everyone has 50 languages, or
if all are in one department with no real `max_away` and each has their own shift times. Options can
also take that long if thousands of people rely on the chooser's moving. A sheet with 10,000
no-shows to rebook takes about a second.

## What's proved, and what's only tested

Each promise below has the number of its rule in [NOTES.md](NOTES.md), which gives its exact words.
Three things can back a promise:
- **Proved** means that `stet prove` has shown it for every input.
- **Checked on every save** means that a change which breaks it is refused with 500, and isn't
  saved. A *proved check* is itself proved to let no such change through. Those under promises 1, 2
  and 4 are also proved to refuse nothing else.
- **Only tested** means that tests have tried it, and nothing more.

Some things are only tested for every promise:
- The service's own changes pass the checks on saves, so a fair request doesn't get 500.
- Those checks tell correctly what a save is: whose switch, or which sheet's recording and who is on
  that sheet. What's proved of them relies on this.
- The proofs about switches, free seats and the unreached are about a working copy of the schedule.
  Loading that copy, saving it and writing the reply are only tested.
- What the service has acknowledged survives races, crashes and disk faults.

### 1. A place suits its holder
- **Checked on every save, by a proved check:** Every place is in one of its holder's languages, and
  over by their deadline. Until its session is over, it's also within their shift, at that shift's
  site. A walk-in's place is in a session that was within their shift, at its site, going by the
  past shifts that are remembered.
- **Checked on every save, by a check that's only tested:** Nobody has a place in a session where
  they're marked absent.
- **Proved:** A change of roster doesn't alter whether anyone who stays on it was at work for a
  session that's over.
- **Only tested:** The past shifts, which that proof relies on, are saved with each change.

### 2. A place is a real one
- **Checked on every save, by a proved check:** Every session that isn't over has an available room
  with enough seats, and an available presenter who speaks its language and has time to travel.
  Neither is booked twice.
- **Checked on every save, by a check that's only tested:** No session is edited, or removed once
  it's over or has a sheet, and no session's id is reused. A new one has the length that the
  settings give, and starts at a time that they allow.

### 3. A switch never takes someone else's only option
- **Only tested:** No switch, with its move, strands someone who is `not_planned`, and no other is
  refused for their sake. If a plan would reach the only person who is waiting, it still would after
  any switch that's allowed. No proof or check on a save looks at this. Promise 7 covers those who
  already have a place.

### 4. Departments stay staffed
- **Checked on every save, by a proved check:** From now on, the places that are booked never take a
  department below its minimum, or more than `max_away` of its people at once. Each person counts
  once, and someone who walks in isn't counted.
- **Checked on every save, by a proved check:** A roster has no more employees or shifts than the
  limits, and its shifts are in known departments, last at most a week, and never overlap for one
  person.

### 5. The team sees who is unreached, and why
- **Proved:** The list has everyone without a place, and nobody else.
- **Only tested:** Each reason and its `closest` are those that the table of reasons gives.
  Someone's shifts or deadline are blamed only when nothing else could help. When just one person is
  waiting, they're `not_planned` exactly when a plan would reach them. No seat is left free which
  someone unreached could take, and a plan leaves nobody as `not_planned`.

### 6. Only you and the team can see or choose your place
- **Checked on every save, by a check that's only tested:** Only the team changes rosters, sessions,
  marks and keys, and a key's holder is on the roster.
- **Only tested:** Each route keeps employees apart, and out of the team's routes. A colleague can't
  tell which of two sessions with free seats you chose, or who took the last seat. They can tell
  that a session is full, that their department can't spare them, or that someone else needs that
  time.

### 7. Others can't unseat you, and nobody is put into a closed session
- **Checked on every save, by a proved check:** A plan, or someone else's switch, leaves you with a
  place. So does the recording of a sheet, if you're on neither the old sheet nor the new one. If
  your place is confirmed or closed, it keeps its room and time, but a provisional one may move.
  Nobody gets a place in a briefing that has begun, unless they're marked present on its sheet, and
  either had a place when it ended or are its walk-in.
- **Checked on every save, by a check that's only tested:** Nobody is put into a closed session,
  except when a sheet that they're on, join or leave is recorded.
- **Proved:** A switch never joins a closed session. A switch, and the filling of free seats, leave
  everyone else who had a place with one. They don't move those people's confirmed or closed places,
  confirm a place for them, or put them into a closed session.
- **Only tested:** A switch moves at most one provisional place for each person that it seats.

### 8. A change of roster takes only the places that no longer hold
- **Checked on every save, by a proved check:** Once your session is over, a change of roster keeps
  your place, unless you leave, lose its language or get a deadline before its end.
- **Checked on every save, by a check that's only tested:** A change of roster cancels a session
  only if it can't be held beside the rest. It takes a place away, or moves a confirmed or closed
  one, only if that no longer fits beside the places that rank as high. Whether a session or a place
  fits is proved, but the ranking isn't, nor the choice of what to compare it with.
- **Only tested:** A change to one person, room, presenter or department leaves the places that it
  doesn't touch, except for a provisional one that moves to make room. What it does touch gives way
  in the order that NOTES.md gives, even if the roster changes in several ways at once.

### 9. Nothing passes to the next person who has your id
- **Checked on every save, by a proved check:** A leaver comes off every sheet.
- **Checked on every save, by a check that's only tested:** Past shifts change only with their
  roster, and a leaver's go with them.
- **Only tested:** A repeated or slow request is answered only for the person who sent it, even as
  their id changes hands.

### 10. Once you're briefed, you aren't booked again
- **Checked on every save, by a proved check:** You stay briefed, in the same session, unless you
  leave, lose its language or get a deadline before its end, or a sheet that you're on or join is
  recorded.
- **Proved:** A switch never gives another session to someone who's briefed.

### 11. A sheet keeps its people, and their places follow their marks
- **Checked on every save, by a proved check:** Only the sheet that's recorded changes, apart from
  leavers. Everyone who had a place stays on it and is marked present or absent, and anyone else on
  it is a walk-in.
- **Checked on every save, by a check that's only tested:** A recording is of a finished session,
  adds or cancels none, and confirms no place. Those on the old sheet or the new one have the
  earliest session that they came to and that can cover them. If there's none, they keep a place
  that's in another session.
- **Only tested:** A sheet is saved with the marks and walk-ins that the team sent. The checks don't
  see the request.

### 12. Being a walk-in never counts as missing a session
- **Checked on every save, by a proved check:** Entering you as a walk-in, or taking that back,
  doesn't change which sessions you've missed. If your own session had already ended, its sheet can
  still mark you absent.

### 13. Any roster within the limits gets its answers
- **Only tested:** The team can plan, change the roster and see who is unreached, on the largest
  rosters that are listed below. Nothing proves that a request finishes within the server's limits
  on time and memory.

### 14. A switch that you're offered works
- **Proved:** A switch gives the place that was asked for, or else changes no place.
- **Only tested:** A switch is offered exactly when it would work, and a fair one isn't refused.

## Running the proofs and tests

    stet prove --thorough
    stet test --thorough --scripts

The checks on saves are called from src/state.stet, and written in src/audit.stet and
src/continuity.stet. Beside each module's own tests, there are these.

**Random campaigns** (src/random_campaigns.tests) are compared with slow models that try every
possibility. Their rosters are small, and cover a few hours.
- A thousand campaigns take 30 steps each, and each reason comes up at least 100 times.
- Another 1,600 have late hires, and try every person and session. Another 1,000 ask the planner
  itself who can be reached.
- Another 300 have their sheets recorded and corrected while languages and deadlines change. They're
  run again with walk-ins, who are entered and taken back at random.
- Others change a roster in several ways at once, or save a plan that has gone stale.

**A simulated server** (src/main.tests and src/scenes/) is tested for each route, and for sign-in,
races, crashes and disk faults. Its report is compared with the model.

**The real server** (test/) is given the largest roster, spread over 20 sites, crowded into one,
with 6,000 people `not_planned`, with 2,000 who need a colleague to move, and with all its shifts
past and then left out. It's also given chains of 200 to 1,000 shops, an office of 2,000 teams, and
three rosters whose shapes are drawn at random.

**Two slow scripts** are run by hand, after `stet build`. The first records sheets of 10,000 people,
booked or walking in. It has to wait for a session to end, so it takes up to 15 minutes. The second
draws 60 more shapes, and takes about four minutes.

    export PROGRAM=$PWD/tmp/main PORT=8099 URL=http://127.0.0.1:8099
    DATA=$(mktemp -d) stet run slow/attendance.stet
    DATA=$(mktemp -d) stet run slow/shapes.stet
