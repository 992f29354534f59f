// What the planner proposes, and how that's added to a board.
import ./board { Board, Seat }
import ./roster { Id }
import ./schedule { Session }
import ./seating

pub data Proposal { session: Session, people: List<Id> }

// Each round builds on the schedule that the earlier ones leave.
pub data Plan { rounds: List<List<Proposal>> }

// Adds a plan to a board, which may have changed since it was made. Whatever no longer fits is left
// out.
pub fn adopt(edit board: Board, plan: Plan) {
  for proposals in plan.rounds { adopt_round(edit board, proposals) }
  board.cancel_unused_sessions(_ => true)
}

// A session that nobody is in may be someone's way in, so it stays unless a new one needs its room
// or its presenter.
pub fn adopt_round(edit board: Board, proposals: [Proposal]) {
  var hosts = board.hosts(), added = Set<Int>()
  for Proposal { session, people } in proposals {
    is_a_slot = board.roster.settings.slots(session.span) == [session.span]
    if not is_a_slot or session.span.start < board.opens or not hosts.can_hold(session) { continue }
    hosts.book(session)
    session_id = board.add_session(session)
    added.add(session_id)
    for id in people {
      person = board.roster.employees.position(id) else continue
      option = board.option(person, session_id) else continue
      if board.seats[person] is none and board.obstacle(option) is none {
        board.seat(person, Seat { option })
      }
    }
  }

  board.cancel_unused_sessions(each => not added.has(each.id) and not hosts.can_hold(each.session))
  seating.fill(edit board)
}
