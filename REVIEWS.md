# Reviews

## 2027-01-09, at e59577a

Everything was run on the built server, with the real clock, on four cores.

I compared 400 random campaigns of five-minute sessions with a separate model, over 77,000 steps:
plans, switches, changes of roster, and 18,000 sheets with walk-ins, with a kill and restart every
four minutes. They never differed, and nothing got 500. I also tried strangers and employees on the
team's routes, repeated writes, 20 switches at once for one seat, odd dates and names, a repeated
id, a second server on the same data, a linked data folder, and about 40 rosters of 10,000 people. A
data file that's cut short loses the changes after the cut, and the store logs that. I didn't set
the clock back, or upgrade old data.

### Bugs

All three are on rosters within README.md's limits (10,000 people, 250,000 shifts) that have many
sites and too few presenters to reach everyone, as a chain of shops might. Send this one as JSON to
`PUT /campaigns/x`, and then `POST /campaigns/x/plan`.

```python
import datetime as D

def roster(sites, presenters, own_languages=0, step=15):
    at = lambda h: (D.datetime(2035, 11, 5) + D.timedelta(hours=h)).isoformat() + "Z"
    span = lambda h, n: {"start": at(h), "end": at(h + n)}
    shifts = lambda i, days: [span(24 * d + 8 * (i % 3), 8) for d in days]
    S = [f"s{i}" for i in range(sites)]
    return {
        "settings": {"start_every_minutes": step},
        "departments": {s: {"site": s, "minimum_staff": 1, "max_away": 3} for s in S},
        "rooms": {s: {"site": s, "seats": 20, "available": [span(0, 840)]} for s in S},
        "presenters": {
            f"p{i}": {"languages": ["en"], "sites": S, "available": shifts(i, range(35))}
            for i in range(presenters)},
        "employees": {f"e{i}": {
            "name": "N", "deadline": at(840),
            "languages": ["en"] + ([f"l{i // sites % own_languages}"] if own_languages else []),
            "shifts": [dict(x, department=S[i % sites])
                       for x in shifts(i, [d for d in range(35) if (d + i // sites) % 7 < 5])],
        } for i in range(10000)}}
```

1. **The team can't see who is unreached.**
   - Input: `roster(200, 3, own_languages=20)`, which has the default settings. The plan leaves
     7,886 people out. Then `GET /campaigns/x/unreached`.
   - Right answer: those people and their reasons. SPEC.md says that "the team sees exactly who
     remains unreached and why", and so does rule 5.
   - It gave 507 `over_memory`, "ask for less at a time", also after a restart. There's no way to
     ask for less. I saw the same with 20 sites, where people had one to three of 12 languages and
     12-hour shifts.
2. **A plan takes minutes, or never finishes.**
   - Input: `roster(1000, 15, step=5)`, and the plan.
   - Right answer: a plan, in seconds. README.md gives 10 seconds for its hardest case, with 8,000
     sessions and thousands of people left out. `roster(100, 15)` takes 0.7 s for 3,400 sessions.
   - It gave 503 after 120 s, and added no session, both times that I ran it. `roster(500, 15,
     step=5)` takes about 100 s. With the default settings, `roster(200, 15)` takes 18 s,
     `roster(500, 15)` 33 s, and `roster(1000, 30)` 96 s.
3. **A switch that's offered can't be made.**
   - Input: `roster(500, 15, step=5)`, planned. With e9's key, `GET /me/place` offers session 154,
     with no obstacle. Send `PUT /me/place` with `{"session": 154}`.
   - Right answer: 200 and that place. README.md says that they can switch to an option whose
     `obstacle` is null, in up to about a second.
   - It gave 422 `over_cpu` after 2 s, on every try, and likewise for e10 and e509. The list of
     options took 2.7 s. A faster machine may need more sites to show this.

### For the owner to decide

README.md or NOTES.md allows each of these. I saw each happen, and each could hurt someone.

- **A switch can cost someone their only time, if two people need it.** With `max_away` 3, one
  colleague is booked at a time that's the only one for X and Y, who are both `not_planned`. A plan
  would seat both. If another colleague switches to that time first, it's allowed, and the plan then
  leaves Y as `too_many_away`. SPEC.md says that switching never takes someone's only option.
- **A walk-in whom the roster had off shift is never briefed by that session,** though the ticket
  says that walk-ins are. The reply is 200, with no sign of it, and they keep their later seat. If
  the roster was wrong, as after a swap of shifts, correcting it and sending the sheet again doesn't
  help. This is the first question in NOTES.md.
- **Leaving someone out of one upload erases their attendance.** Ann was briefed, was left out, and
  was put back. She was then unreached, and off the sheet. Entering her as a walk-in didn't count,
  since the roster that put her back had no past shifts.
- **A slip in someone's languages undoes their briefing, even once it's put right.** Al was marked
  present, and went from `en` to `eng` and back. He was then listed as `no_shift`, with no hint that
  sending his sheet again would cover him.
- **A roster can cancel a session that's under way.** One that gave the room as available only from
  now on canceled the session being held in it. Its people lost their places, and its sheet got 404,
  so they can't be recorded as having come.
- **A walk-in can still end up having `missed` the session that they no longer needed.** Di walked
  into session 1, whose sheet was recorded after her own session 2 had ended. Recording session 2
  without her left her briefed, with `missed` [2].
- **Two campaigns don't see each other.** Two with the same staff booked one room and presenter at
  the same time, and together emptied a department whose minimum was 1.
- **Someone stays `session_full` when two moves would seat them,** and running the plan doesn't help.
- **A no-show counts as covered until the sheet is recorded.** `sheets_due` is the only warning.

## 2027-01-09, at cf30503

A second review, of what the first left out. It was run on the built server, on four cores, except
for the clock, which was set back in a simulated one.

- **Old data.** I upgraded data that the builds at e561f7c, 4896b38 and 64f96cb had written, each
  with a finished session. Places, settings, keys, a revoked key and a recorded sheet were all kept,
  and walk-ins worked afterwards. The old builds then refuse to start on that data.
- **A rush.** 3,000 of 10,000 people sent a switch, 200 at a time, while the team planned and
  removed people. Nothing got 500, and the 2,988 switches that were allowed all survived a restart.
- **Changes of roster at scale.** I ran about 800 random campaigns at one to six sites, of up to
  10,000 people, through lost presenters, new shifts, higher minimums and other room sizes. Each
  switch got the answer that its option had shown. About 800 more, all at one office, led to bug 2.
- **The clock.** While it was set back into a finished session whose shifts had left the roster, its
  one person was listed as `no_shift`, and another's confirmation and a plan got 500. Nothing was
  lost once the clock was right. I didn't send a changed roster meanwhile.
- **Odd input.** Minimums that change every 15 minutes for five weeks, deadlines in the years 0 and
  9999, odd ids on a sheet, and a repeated request for a key were all handled.

### Bugs

1. **A switch takes the only option of a late hire whom the plan would have seated.**
   - Input: one department with a minimum of 0 and a `max_away` of 1. Sessions last an hour and
     start on the hour, and one room of ten seats and one presenter are available all day. Bo and Cy
     work 9:00 to 12:00, and a plan puts Bo in session 1 at 9:00 and Cy in session 2 at 10:00. Add
     Eva, who works 9:00 to 10:00. She's listed as `too_many_away`, but a plan now would seat her,
     by moving Bo to a new session at 11:00. Before that plan is run, Cy switches to session 1.
   - Right answer: Eva can still be seated, as when the switch gets 409 `someones_only_option`.
     SPEC.md says that "switching never takes away someone else's only option", and rule 3 adds
     "whether or not its session has been planned yet". README.md gives that refusal only for people
     who are `not_planned`, but doesn't say that others can lose their only time.
   - It gave 200, confirmed Cy at 9:00, and moved Bo to 10:00. The plan then added nothing, and Eva
     stayed unreached. Her reason was the same before and after, so nothing tells the team that the
     plan would have helped, or that it no longer can.
2. **A valid change of roster is refused, so a new minimum doesn't take effect.**
   - Input: one site, with 2,000 teams of five and the default settings. `PUT` `office()` to
     `/campaigns/x`, and plan, which covers everyone in 53 sessions. Then `PUT`
     `office(minimum=2, days_off=1)`, in which one presenter has lost the first day.

     ```python
     import datetime as D, random

     def office(minimum=1, days_off=0):
         at = lambda h: (D.datetime(2035, 11, 5) + D.timedelta(hours=h)).isoformat() + "Z"
         days = [{"start": at(24 * d + 9), "end": at(24 * d + 17)} for d in range(35)]
         host = lambda days: {"languages": ["en"], "sites": ["hq"], "available": days}
         return {
             "departments": {f"d{i}": {"site": "hq", "minimum_staff": minimum, "max_away": 2}
                             for i in range(2000)},
             "rooms": {r: {"site": "hq", "seats": 200, "available": days} for r in "ab"},
             "presenters": {"p": host(days[days_off:]), "q": host(days)},
             "employees": {f"e{i}": {
                 "name": "N", "languages": ["en"], "deadline": at(840),
                 "shifts": [dict(d, department=f"d{i // 5}")
                            for d in random.Random(i).sample(days, 25)],
             } for i in range(10000)}}
     ```
   - Right answer: 200, with who was moved or lost a place. The roster is within README.md's limits,
     and either change alone takes under half a second.
   - It gave 422 `over_cpu`, "ask for less at once", after 10 s, and saved nothing. Making the two
     changes one after the other fails at the second, on every try and after a restart, and the old
     minimum stays in force. Running the plan between them gets round it, but nothing says so.
     During one try, a confirmation in another campaign, of five people, waited 9 s. Similar rosters
     took 5 to 11 s and were accepted, so a faster machine may need a harder one.
3. **Knowing a second language loses someone a seat to a later deadline.** This is a small one.
   - Input: one room of one seat, one presenter with `en` and `es`, and sessions of an hour. A and B
     both work only 9:00 to 10:00. A has `en`. B has `en` and `es`, and the earlier deadline. Plan.
   - Right answer: B gets the seat. Only one session can be held, so neither has another option, and
     NOTES.md says that seats then go "to the earliest deadline". B does get it with `en` alone.
   - It seated A, and left B as `session_full`.

### For the owner to decide

README.md or NOTES.md allows each of these, or is silent. I saw each happen.

- **A late hire is left out of a small room while a large one stands empty.** Two people who can
  only come at 9:00 were given a room of two seats. A third with the same hour was `session_full`,
  also after a plan, though a room of 50 was free. Planned together, all three got the large room.
- **Losing a presenter cancels confirmed places, even if another is free at that time.** The
  session is dropped, and its people have to be planned for again.
- **Availability that comes in half-hour pieces counts as none,** since spans that touch aren't
  joined. Sending a room's two days that way canceled its one-hour session and a confirmed place.
  The report then said "No room at their site is available when they could come."
- **One team member's upload removes a hire whom another has just added,** with their place. Only
  `lost_place` shows it. There's no way to say which roster an upload was based on, and `If-Match`
  is ignored.
- **A roster's body can be at most 48 MiB, which README.md doesn't say.** The largest roster, with
  department ids of 36 characters and indented by four spaces, got 413.
