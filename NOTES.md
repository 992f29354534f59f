# Notes

## Open questions about the spec
- **What is someone's "only option"?** It's read as both the place that they hold and, if they have none, a seat that they could take. So a switch may move a colleague's provisional place to another session that suits them, but never leaves them without one. A free seat goes to someone who lacks a place before anyone can switch to it. If provisional places should never move, that's a small change.
- **Does a place in a past session count as covered?** It does, since the spec asks for places and not attendance. Someone who missed their session can switch to a later one.
- **What if a department is below its minimum with nobody at a briefing?** The service can't mend that. It takes the roster, and lets nobody leave that department at those times.

## Rules that must always hold
1. I count as covered only if I have a place in a session that's during my shift, at the site where I'm working, in a language that I understand, and over by my deadline.
2. My place is a real one: the room has a seat for me, and the room and the presenter are available and not booked twice.
3. Nobody else's switch leaves me without a place, takes the only seat that I could have had, or moves a place that I've confirmed.
4. Briefings never take my department below its minimum staffing, or take more of us at once than its limit.
5. Everyone who isn't covered is on the team's list, with a reason that's true.
6. Only the team and I can see or choose my place.
