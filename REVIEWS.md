# Reviews

## 2027-01-09, at e59577a

Everything was run on the built server, with the real clock, on four cores.

I compared 400 random campaigns of five-minute sessions with a separate model, over 77,000 steps:
plans, switches, changes of roster, and 18,000 sheets with walk-ins, with a kill and restart every
four minutes. They never differed, and nothing got 500. I also tried strangers and employees on the
team's routes, repeated writes, 20 switches at once for one seat, odd dates and names, a repeated
id, a second server on the same data, a linked data folder, and about 40 rosters of 10,000 people. A
data file that's cut short loses the changes after the cut, and the store logs that. I didn't set
the clock back, or upgrade old data.

### Bugs

All three are on rosters within README.md's limits (10,000 people, 250,000 shifts) that have many
sites and too few presenters to reach everyone, as a chain of shops might. Send this one as JSON to
`PUT /campaigns/x`, and then `POST /campaigns/x/plan`.

```python
import datetime as D

def roster(sites, presenters, own_languages=0, step=15):
    at = lambda h: (D.datetime(2035, 11, 5) + D.timedelta(hours=h)).isoformat() + "Z"
    span = lambda h, n: {"start": at(h), "end": at(h + n)}
    shifts = lambda i, days: [span(24 * d + 8 * (i % 3), 8) for d in days]
    S = [f"s{i}" for i in range(sites)]
    return {
        "settings": {"start_every_minutes": step},
        "departments": {s: {"site": s, "minimum_staff": 1, "max_away": 3} for s in S},
        "rooms": {s: {"site": s, "seats": 20, "available": [span(0, 840)]} for s in S},
        "presenters": {
            f"p{i}": {"languages": ["en"], "sites": S, "available": shifts(i, range(35))}
            for i in range(presenters)},
        "employees": {f"e{i}": {
            "name": "N", "deadline": at(840),
            "languages": ["en"] + ([f"l{i // sites % own_languages}"] if own_languages else []),
            "shifts": [dict(x, department=S[i % sites])
                       for x in shifts(i, [d for d in range(35) if (d + i // sites) % 7 < 5])],
        } for i in range(10000)}}
```

1. **The team can't see who is unreached.**
   - Input: `roster(200, 3, own_languages=20)`, which has the default settings. The plan leaves
     7,886 people out. Then `GET /campaigns/x/unreached`.
   - Right answer: those people and their reasons. SPEC.md says that "the team sees exactly who
     remains unreached and why", and so does rule 5.
   - It gave 507 `over_memory`, "ask for less at a time", also after a restart. There's no way to
     ask for less. I saw the same with 20 sites, where people had one to three of 12 languages and
     12-hour shifts.
2. **A plan takes minutes, or never finishes.**
   - Input: `roster(1000, 15, step=5)`, and the plan.
   - Right answer: a plan, in seconds. README.md gives 10 seconds for its hardest case, with 8,000
     sessions and thousands of people left out. `roster(100, 15)` takes 0.7 s for 3,400 sessions.
   - It gave 503 after 120 s, and added no session, both times that I ran it. `roster(500, 15,
     step=5)` takes about 100 s. With the default settings, `roster(200, 15)` takes 18 s,
     `roster(500, 15)` 33 s, and `roster(1000, 30)` 96 s.
3. **A switch that's offered can't be made.**
   - Input: `roster(500, 15, step=5)`, planned. With e9's key, `GET /me/place` offers session 154,
     with no obstacle. Send `PUT /me/place` with `{"session": 154}`.
   - Right answer: 200 and that place. README.md says that they can switch to an option whose
     `obstacle` is null, in up to about a second.
   - It gave 422 `over_cpu` after 2 s, on every try, and likewise for e10 and e509. The list of
     options took 2.7 s. A faster machine may need more sites to show this.

### For the owner to decide

README.md or NOTES.md allows each of these. I saw each happen, and each could hurt someone.

- **A switch can cost someone their only time, if two people need it.** With `max_away` 3, one
  colleague is booked at a time that's the only one for X and Y, who are both `not_planned`. A plan
  would seat both. If another colleague switches to that time first, it's allowed, and the plan then
  leaves Y as `too_many_away`. SPEC.md says that switching never takes someone's only option.
- **A walk-in whom the roster had off shift is never briefed by that session,** though the ticket
  says that walk-ins are. The reply is 200, with no sign of it, and they keep their later seat. If
  the roster was wrong, as after a swap of shifts, correcting it and sending the sheet again doesn't
  help. This is the first question in NOTES.md.
- **Leaving someone out of one upload erases their attendance.** Ann was briefed, was left out, and
  was put back. She was then unreached, and off the sheet. Entering her as a walk-in didn't count,
  since the roster that put her back had no past shifts.
- **A slip in someone's languages undoes their briefing, even once it's put right.** Al was marked
  present, and went from `en` to `eng` and back. He was then listed as `no_shift`, with no hint that
  sending his sheet again would cover him.
- **A roster can cancel a session that's under way.** One that gave the room as available only from
  now on canceled the session being held in it. Its people lost their places, and its sheet got 404,
  so they can't be recorded as having come.
- **A walk-in can still end up having `missed` the session that they no longer needed.** Di walked
  into session 1, whose sheet was recorded after her own session 2 had ended. Recording session 2
  without her left her briefed, with `missed` [2].
- **Two campaigns don't see each other.** Two with the same staff booked one room and presenter at
  the same time, and together emptied a department whose minimum was 1.
- **Someone stays `session_full` when two moves would seat them,** and running the plan doesn't help.
- **A no-show counts as covered until the sheet is recorded.** `sheets_due` is the only warning.
