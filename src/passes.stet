// Picks new sessions for those who lack a place. A pass keeps taking the session that reaches the
// most people, until none would reach anyone.
import ./board { Board }
import ./candidates { Candidate, Queue }
import ./draft { Draft }
import ./plans { Proposal }
import ./span { Span }
import ./survey { Survey }

const max_passes = 8

// The largest sessions can use up the only time that suits a few. So if anyone is left out, this
// tries again with their sessions first, and keeps whichever pass reaches the most people.
pub fn best_pass(board: Board) -> List<Proposal> {
  survey = Survey.of(board)
  var best = List<Proposal>(), goes_first = List.filled(board.seats.size, false)
  for _ in 0..max_passes {
    var draft = copy survey.blank
    if goes_first.has(true) { add_sessions(edit draft, board, survey, goes_first) }
    add_sessions(edit draft, board, survey, List.filled(board.seats.size, true))
    if reach(draft.proposals) > reach(best) { best = draft.proposals }

    left_out = board.waiting()
      .filter(person => draft.lacks_place[person] and survey.possible_sessions[person] > 0)
    if left_out.all(person => goes_first[person]) { break }
    for person in left_out { goes_first[person] = true }
  }

  best
}

fn reach(proposals: [Proposal]) -> Int { proposals.sum(proposal => proposal.people.size) }

// Adds sessions until none would reach anyone who `counts`. A candidate's reach can only fall, so
// if the top one's hasn't, it's the best, and the others needn't be worked out again.
fn add_sessions(edit draft: Draft, board: Board, survey: Survey, counts: [Bool]) {
  var candidates = Queue.of(survey.candidates)
  while candidates.pop() is some(candidate) {
    (audience, starts) = (survey.audiences[candidate.audience], candidate.starts)
    first = (draft.first_run(audience, starts) else continue).start
    if first > starts.start {
      candidates.push(Candidate { ..candidate, starts: Span { ..starts, start: first } })
      continue
    }

    (reach, end) = draft.reach(audience, starts, counts)
    if reach == candidate.reach {
      span = board.roster.settings.first_slot(first)

      // Seats go first to those who count, and then to those with the fewest other options.
      ranked = draft.free_during(audience, span).sorted_by(opening => {
        person = opening.person
        (not counts[person], survey.possible_sessions[person], board.employee(person).deadline)
      })

      draft.book(board, audience, span, ranked)

      // Another room and presenter may be free at the same time.
      candidates.push(candidate)
      continue
    }

    if reach > 0 {
      candidates.push(Candidate { ..candidate, starts: Span { ..starts, end }, reach })
    }

    if Span.between(end, starts.end) is some(rest) {
      candidates.push(Candidate { ..candidate, starts: rest })
    }
  }
}
