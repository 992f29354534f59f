// What's worked out once about a board, for all of the planner's passes over it.
import ./audiences { Audience, Opening }
import ./board { Board }
import ./candidates { Candidate, rank }
import ./draft { Draft }
import ./roster { Id, Settings }
import ./span { Span }

pub data Survey {
  blank: Draft,  // Each pass starts from a copy, and so knows the times that were ruled out here.
  audiences: List<Audience>,
  candidates: List<Candidate>,   // The best come first.
  possible_sessions: List<Int>,  // By person, how many starts and languages could suit them
}

pub fn Survey.of(board: Board) -> Survey {
  var blank = Draft.of(board), candidates = List<Candidate>()
  var possible_sessions = List.filled(board.seats.size, 0)
  var weighed = Map<(Id, List<Int>), List<Set<Int>>>()  // The people, by site and presenters
  (settings, everyone) = (board.roster.settings, List.filled(board.seats.size, true))
  all = audiences.of(board, blank.free.hosts.spoken)
  for index, audience in all {
    runs = free_runs(edit blank, audience, settings)
    for Opening { person, span, .. } in audience.openings {
      starts = settings.starts(span) else continue
      for run in runs[runs.partition_point(run => run.end <= starts.start)..] {
        possible_sessions[person] += settings.count_starts(run.intersection(starts) else break)
      }
    }

    // A language can't win if an earlier one has the same presenters, and all of its people.
    crew = blank.free.hosts.crew(audience.site, audience.language)
    people = Set.of(audience.openings.map(opening => opening.person))
    edit rivals = weighed.get_or_insert((audience.site, crew), [])
    if rivals.any(rival => rival.has_all(people)) { continue }
    rivals.push(people)
    for run in runs {
      weigh(blank, edit candidates, index, audience, run, everyone)
    }
  }

  candidates.sort_by(candidate => rank(candidate))
  Survey { blank, audiences: all, candidates, possible_sessions }
}

// The starts that have a room and a presenter, and that anyone in an audience could come to.
fn free_runs(edit blank: Draft, audience: Audience, settings: Settings) -> List<Span> {
  var runs = List<Span>(), next = audience.openings[0].span.start
  for opening in audience.openings {
    starts = settings.starts(opening.span) else continue
    next = max(next, starts.start)
    while Span.between(next, starts.end) is some(rest) {
      run = blank.first_run(audience, rest)
      next = settings.first_slot((run else rest).end).start
      start = (run else break).start
      if runs.last()?.end == start {
        runs[runs.size - 1].end = next
      } else {
        runs.push(Span { start, end: next })
      }
    }
  }

  runs
}

// Splits a run of free starts wherever its reach could rise, and leaves out what would reach
// nobody.
fn weigh(
  blank: Draft,
  edit candidates: List<Candidate>,
  index: Int,
  audience: Audience,
  run: Span,
  everyone: [Bool],
) {
  var start = run.start
  while Span.between(start, run.end) is some(rest) {
    (reach, end) = blank.reach(audience, rest, everyone)
    if reach > 0 {
      candidates.push(Candidate { audience: index, starts: Span { start, end }, reach })
    }

    start = end
  }
}
