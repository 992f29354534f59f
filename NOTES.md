# Notes

## Rules that must always hold
These are within one campaign. "I" is any employee.

1. I count as covered only if I have a place in a session that's during my shift, at the site where I'm working, in a language that I understand, and over by my deadline. My shift and site are as the roster had them until the session was over. A session that I'm marked as having missed never counts.
2. My place is a real one: the room has a seat for me, and the room and the presenter are available and not booked twice. A walk-in needs no seat.
3. Nobody else's switch takes my only option, even one whose session hasn't been planned yet or that needs a colleague to move to a new session.
4. Briefings never take my department below its minimum staffing, or take more of us at once than its limit. Walk-ins aren't held to this, since they've already been.
5. Everyone who isn't covered is on the team's list, with a reason that's true.
6. Only the team and I can see or choose my place.
7. A plan, someone else's switch, or the recording of a sheet that I'm on neither before nor after, never leaves me without a place. Nor does it move a place that I've confirmed, or take me out of a session that has closed or is over. Nothing puts me into such a session, except a recording under rule 11.
8. A change of roster takes my place away, or moves one that's confirmed or closed, only if that place no longer holds. Once my session is over, it holds whatever happens to shifts, departments, rooms or presenters, unless I leave, no longer have its language, or get a deadline before its end.
9. I never get a reply that was meant for someone who had my id before me, or who has it after me. Nor do I inherit their marks, their past shifts, or their line on a sheet.
10. While I'm briefed, no plan, switch or free seat books me into another session.
11. A session's sheet has those who had a place in it when it ended, and the walk-ins that its last recording named, for as long as they're on the roster. Nobody is both, and only the team's recording of that sheet changes its marks or its walk-ins. Once a sheet has been recorded that I'm on, or that I'm taken off, my place is in the earliest session where I'm marked present that can cover me by rule 1. If there's none, I keep any place that I have in another session.
12. Entering me as a walk-in, or taking that back, never marks me as having missed a session.
13. On any roster within the limits, the team can plan, change the roster and see who is unreached.
14. A switch that I'm offered works, if nothing has changed since.

## Other rules

### Plans
- Of two sessions that would reach as many people, the earlier is picked.
- A session gets the smallest free room that seats its people, and the free presenter with the fewest languages.
- If the campaign changes while a plan is being made, the plan leaves out whatever no longer fits, including sessions of another length.
- A plan cancels the open sessions that nobody is in when it ends. Until then it may use one, unless a new session needs its room or presenter.

### Seats and moves
- Seats go first to those with the fewest other options, and then to the earliest deadline. A time counts once for each language that someone could have it in.
- Of the moves that would make room for a switch, the first that strands nobody who is `not_planned` is made. Nobody is moved just to keep a way in open.
- A session that a colleague could move to has to fit beside the one that they'd leave, even if they're its last person, and beside the one that they'd make room in, even if it's empty.
- A confirmation can't be undone. It lasts for as long as the place stays where it is, even through the recording of a sheet.
- Of two sessions that start together, the one with the lower id counts as the earlier for someone who's marked present in both.

### Changes of roster
- A change of roster drops the sessions and places that no longer hold, and seats those people elsewhere if it can. Where too few places are left, those in closed sessions are kept first, and then those that are confirmed. Between equals, someone who has just changed department gives way, and else the one whose session is later.
- If a presenter no longer has time to travel between two sessions, the one whose best place comes first in that order is kept. Only places that still hold count. A session with none comes last, and of two such the earlier is kept.
- A change of roster adds no session, and doesn't change the time or length of one. To cancel a session, take its time out of its room's or its presenter's availability.
- A session that's over stays on record, even if its room or presenter leaves the roster.
- An id is taken to be the same person for as long as it stays on the roster, whatever else about them changes.
