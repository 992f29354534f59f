// Makes a plan, a round at a time. passes.stet picks a round's sessions, and plans.stet adds them.
//
// Someone can be kept out of a session by a colleague who could come at another time, so a plan
// adds sessions for such colleagues too. It does that in two ways, and needs both:
// - `displace_colleagues` guesses who should give way, for everyone at once, and a pass then plans
//   for them together. So they share sessions, at the times and in the rooms that suit the most.
// - `propose_moves` searches for each person who is still left, since a guess can pick a colleague
//   who has nowhere to go. So nobody is left `not_planned`. By itself it would give each colleague
//   the first free time and the smallest room.
import ./board { Board, Seat }
import ./making_room
import ./outlook { Outlook }
import ./passes { best_pass }
import ./plans { Plan, Proposal, adopt_round }
import ./seating

// A round can move the last person out of a session, which frees its room and presenter for another
// round. Each round after the first seats someone.
pub fn propose(board: Board) -> Plan {
  var trial = copy board, rounds = List<List<Proposal>>(), proposals = propose_round(board)
  loop {
    lacking = trial.waiting().size
    adopt_round(edit trial, proposals)
    if not rounds.is_empty() and trial.waiting().size == lacking { panic("a round seated nobody") }
    rounds.push(proposals)

    var outlook = Outlook.of(trial)
    could_have_own = trial.waiting().any(person => outlook.find_chance(person) is not none)
    proposals = if could_have_own { propose_round(trial) } else { propose_moves(edit outlook) }
    if proposals.is_empty() { return Plan { rounds } }
  }
}

fn propose_round(board: Board) -> List<Proposal> {
  proposals = best_pass(board)

  // `plans.adopt` moves the colleagues who were planned for, or cancels what it can't use.
  var trial = copy board
  adopt_round(edit trial, proposals)
  if displace_colleagues(edit trial) == 0 { proposals } else { proposals + best_pass(trial) }
}

// Gives each person who lacks a place that of whoever in their way has the most time to come
// instead. Returns how many got one.
fn displace_colleagues(edit trial: Board) -> Int {
  var free_time = Map<Int, Int>()
  trial.waiting().count(person => trial.options(person).any(option => {
    other = trial.in_the_way(option).max_by(other => {
      free_time.get_or_insert_by(
        other,
        () => trial.windows(other).sum(window => window.span.length().seconds()),
      )
    })

    // It's marked as confirmed so that the next person doesn't take it in turn.
    seat = Seat { option, is_confirmed: true }
    making_room.displace(edit trial, other else return false, person, seat) is not none
  }))
}

// A session for each colleague who could still make room by moving to it. `plans.adopt` makes the
// moves.
fn propose_moves(edit outlook: Outlook) -> List<Proposal> {
  hopeful = outlook.board.waiting().filter(person => outlook.find_way_by_move(person) is not none)
  seating.in_order_of_need(outlook.board, hopeful).filter_map(person => {
    Proposal { session: try outlook.take_way(person, try outlook.find_way_in(person)), people: [] }
  })
}
