# Notes

## Open questions about the spec
- **What is someone's "only option"?** It's read as the place that they hold and, if they have none, a seat that they could take or the last time at which a session could be added for them. So a switch may move a colleague's provisional place to another session that suits them, but never leaves them without one. A free seat goes to someone who lacks a place before anyone can switch to it.
- **Should a switch be refused even if it frees a seat for the person whose time it takes?** It is, since seats that go to people who had none don't count as part of a switch. So a few harmless switches wait until the plan has been run. The alternative is to allow one when that seat goes to them.
- **How hard should the service try to reach everyone?** The plan is greedy, and at most one provisional place moves to seat someone. So a person can be `session_full` when two moves would have seated them. Longer chains would reach a few more, and move more people who weren't asked.
- **Do campaigns share rooms, presenters and departments?** Each is taken to stand alone, since the spec has one a year. Two that overlap can book the same room, or together take a department below its minimum. The alternative is to check them against each other by id.
- **Does a place in a past session count as covered?** It does, since the spec asks for places and not attendance. Someone who missed their session can switch to a later one.
- **What if a department is below its minimum with nobody at a briefing?** The service can't mend that. It takes the roster, and lets nobody leave that department at those times.
- **How do people hear of a change?** The spec names no mail, so none is sent. A provisional place can move until its session closes, and the team isn't told when a switch moves one. Employees should confirm theirs. With the default of no notice, a plan can also pick a session that starts in a minute or two, and its people count as covered. Should the default be a day?
- **May a refusal hint at a colleague's place?** No reply to an employee names anyone else. But in a small department, `too_many_away` or `minimum_staffing` lets them work out when a colleague is at a briefing. Their list of options shows this without their trying to switch. That's accepted, since they have to be told that they can't go then. The alternative is one vague word for every obstacle, which hides less than it seems to when the room is known to have seats.

## Rules that must always hold
These are within one campaign.

1. I count as covered only if I have a place in a session that's during my shift, at the site where I'm working, in a language that I understand, and over by my deadline. My shift and site are as the roster had them until the session was over.
2. My place is a real one: the room has a seat for me, and the room and the presenter are available and not booked twice.
3. Nobody else's switch leaves me without a place, takes my only option, whether or not its session has been planned yet, or moves a place that I've confirmed.
4. Briefings never take my department below its minimum staffing, or take more of us at once than its limit.
5. Everyone who isn't covered is on the team's list, with a reason that's true.
6. Only the team and I can see or choose my place.
7. I'm never put into a session that has closed or is over, and no plan or anyone else's switch takes me out of one.
8. A change of roster takes my place away, or moves one that's confirmed or closed, only if that place no longer holds.
9. Once my session is over, no change to shifts, departments, rooms or presenters makes me unreached. My place goes only if I leave the roster, no longer have its language, or get a deadline before its end.
10. I never get a reply that was meant for someone who had my id before me, or who has it after me.

## Other rules
- A session lies within one shift, and within one of its room's and one of its presenter's available spans. Spans that touch aren't joined.
- Sessions start on multiples of `start_every_minutes`, counted in UTC. Of two that would reach as many people, the earlier is picked.
- A session gets the smallest free room that seats its people, and the free presenter with the fewest languages.
- Seats go first to those with the fewest other options, and then to the earliest deadline.
- To make room for one person, at most one provisional place moves.
- Of the moves that would make room for a switch, the first that leaves everyone who is `not_planned` a time is made. Nobody is moved just to keep such a time free.
- Switching confirms the new place, and a confirmation can't be undone. Only a change of roster, or a switch by or for its holder, can then move it.
- A change of roster drops the sessions and places that no longer hold, and seats those people elsewhere if it can. Where too few places are left, those in closed sessions are kept first, and then those that are confirmed. Between equals, someone who has just changed department gives way, and else the one whose session is later.
- If a presenter no longer has time to travel between two sessions, the one whose best place comes first in that order is kept. Only places that still hold count. A session with none comes last, and of two such the earlier is kept.
- A change of roster adds no session, and doesn't change the time or length of one. To cancel a session, take its time out of its room's or its presenter's availability.
- If the campaign changes while a plan is being made, the plan leaves out whatever no longer fits, including sessions of another length.
- A plan cancels the open sessions that nobody is in.
- A session that's over stays on record, even if its room or presenter leaves the roster.
- Where a department's periods overlap, the highest minimum applies.
- An employee's shifts can't overlap, and each lasts at most a week.
- An employee's key is for one campaign, and ends when they leave its roster.
- An id is taken to be the same person for as long as it stays on the roster, whatever else about them changes.
