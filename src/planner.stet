// Picks new sessions. It keeps taking the one that reaches the most people who still lack a place,
// until no session would reach anyone.
import ./board { Board, Option, Seat }
import ./free_times { FreeTimes }
import ./making_room
import ./outlook { Outlook }
import ./roster { Id, Language, Settings }
import ./schedule { Session }
import ./seating
import ./span { Span }
import ./spare { Spare }

pub data Proposal { session: Session, people: List<Id> }

const max_passes = 8

// Each round builds on the schedule that the earlier ones leave.
pub data Plan { rounds: List<List<Proposal>> }

// A round can move the last person out of a session, which frees its room and presenter for another
// round. Each round after the first seats someone.
pub fn propose(board: Board) -> Plan {
  var trial = copy board, rounds = List<List<Proposal>>(), proposals = propose_round(board)
  loop {
    lacking = trial.waiting().size
    adopt_round(edit trial, proposals)
    if not rounds.is_empty() and trial.waiting().size == lacking { panic("a round seated nobody") }
    rounds.push(proposals)

    var outlook = Outlook.of(trial)
    could_have_own = trial.waiting().any(person => outlook.find_chance(person) is not none)
    proposals = if could_have_own { propose_round(trial) } else { propose_moves(edit outlook) }
    if proposals.is_empty() { return Plan { rounds } }
  }
}

// A session for each colleague who could still make room by moving to it. `adopt` makes the moves.
fn propose_moves(edit outlook: Outlook) -> List<Proposal> {
  hopeful = outlook.board.waiting().filter(person => outlook.find_way_by_move(person) is not none)
  seating.in_order_of_need(outlook.board, hopeful).filter_map(person => {
    Proposal { session: try outlook.take_way(person, try outlook.find_way_in(person)), people: [] }
  })
}

fn propose_round(board: Board) -> List<Proposal> {
  proposals = best_pass(board)

  // Someone may still be kept out of a session by a colleague who could come at another time. So
  // plan for those colleagues too. `adopt` then moves them, or cancels what it can't use.
  var trial = copy board
  adopt_round(edit trial, proposals)
  if displace_colleagues(edit trial) == 0 { proposals } else { proposals + best_pass(trial) }
}

// Gives each person who lacks a place the one that's in their way, and returns how many got one.
fn displace_colleagues(edit trial: Board) -> Int {
  var free_time = Map<Int, Int>()
  trial.waiting().count(person => trial.options(person).any(option => {
    other = trial.in_the_way(option).max_by(other => {
      free_time.get_or_insert_by(
        other,
        () => trial.windows(other).sum(window => window.span.length().seconds()),
      )
    })

    // It's marked as confirmed so that the next person doesn't take it in turn.
    seat = Seat { option, is_confirmed: true }
    making_room.displace(edit trial, other else return false, person, seat) is not none
  }))
}

// The largest sessions can use up the only time that suits a few. So if anyone is left out, this
// tries again with their sessions first, and keeps whichever pass reaches the most people.
fn best_pass(board: Board) -> List<Proposal> {
  survey = survey(board)
  var best = List<Proposal>(), goes_first = List.filled(board.seats.size, false)
  for _ in 0..max_passes {
    var pass = Pass.start(board, survey)
    if goes_first.has(true) { pass.add_sessions(board, survey, goes_first) }
    pass.add_sessions(board, survey, List.filled(board.seats.size, true))
    if reach(pass.proposals) > reach(best) { best = pass.proposals }

    left_out =
      board.waiting().filter(person => pass.lacks_place[person] and survey.chances[person] > 0)
    if left_out.all(person => goes_first[person]) { break }
    for person in left_out { goes_first[person] = true }
  }

  best
}

fn reach(proposals: [Proposal]) -> Int { proposals.sum(proposal => proposal.people.size) }

// Adds a plan to a board, which may have changed since it was made. Whatever no longer fits is left
// out.
pub fn adopt(edit board: Board, plan: Plan) {
  for proposals in plan.rounds { adopt_round(edit board, proposals) }
  board.cancel_unused_sessions(_ => true)
}

// A session that nobody is in may be someone's way in, so it stays unless a new one needs its room
// or its presenter.
fn adopt_round(edit board: Board, proposals: [Proposal]) {
  var hosts = board.hosts(), added = Set<Int>()
  for Proposal { session, people } in proposals {
    is_a_slot = board.roster.settings.slots(session.span) == [session.span]
    if not is_a_slot or session.span.start < board.opens or not hosts.can_hold(session) { continue }
    hosts.book(session)
    session_id = board.add_session(session)
    added.add(session_id)
    for id in people {
      person = board.roster.employees.position(id) else continue
      option = board.option(person, session_id) else continue
      if board.seats[person] is none and board.obstacle(option) is none {
        board.seat(person, Seat { option })
      }
    }
  }

  board.cancel_unused_sessions(each => not added.has(each.id) and not hosts.can_hold(each.session))
  seating.fill(edit board)
}

// A time when someone who lacks a place could come.
data Opening { person: Int, department: Int, span: Span }

// The openings at one site in one language, in order of their starts.
data Audience { site: Id, language: Language, openings: List<Opening>, longest: Duration }

// A run of starts for which there was a room and a presenter for an audience. A session with any of
// those starts reaches at most `reach` people.
data Candidate { audience: Int, starts: Span, reach: Int }

fn rank(candidate: Candidate) -> (Int, Moment, Int) {
  (-candidate.reach, candidate.starts.start, candidate.audience)
}

fn is_better(a: Candidate, b: Candidate) -> Bool { rank(a) < rank(b) }

// The candidates that a pass has yet to try. Most come up only once, and a heap of them all is
// slow.
type Queue { surveyed: [Candidate], put_back: Heap<Candidate> = Heap() }

fn Queue.pop(edit self) -> Candidate? {
  next = @surveyed.first() else return @put_back.pop(is_better)
  if @put_back.peek() is some(other) and is_better(other, next) { return @put_back.pop(is_better) }
  @surveyed = @surveyed[1..]
  next
}

fn Queue.push(edit self, candidate: Candidate) { @put_back.push(candidate, is_better) }

// What's the same for every pass. `chances` has the number of sessions that could suit each person.
data Survey {
  free: FreeTimes,
  audiences: List<Audience>,
  candidates: List<Candidate>,  // The best come first.
  chances: List<Int>,
}

fn survey(board: Board) -> Survey {
  hosts = board.hosts()
  var found = Survey {
    free: FreeTimes.of(hosts),
    audiences: audiences(board, hosts.spoken),
    candidates: [],
    chances: List.filled(board.seats.size, 0),
  }

  (settings, unbooked) = (board.roster.settings, Pass.start(board, found))
  everyone = List.filled(board.seats.size, true)
  var weighed = Map<(Id, List<Int>), List<Set<Int>>>()
  for index, audience in found.audiences {
    runs = free_runs(edit found.free, audience, settings)
    for Opening { person, span, .. } in audience.openings {
      starts = settings.starts(span) else continue
      for run in runs[runs.partition_point(run => run.end <= starts.start)..] {
        found.chances[person] += settings.count_starts(run.intersection(starts) else break)
      }
    }

    // A language can't win if an earlier one has the same presenters, and all of its people.
    crew = unbooked.free.hosts.crew(audience.site, audience.language)
    people = Set.of(audience.openings.map(opening => opening.person))
    edit rivals = weighed.get_or_insert((audience.site, crew), [])
    if rivals.any(rival => rival.has_all(people)) { continue }
    rivals.push(people)
    for run in runs {
      unbooked.weigh(edit found.candidates, index, audience, run, everyone)
    }
  }

  found.candidates.sort_by(candidate => rank(candidate))
  found
}

// The starts that have a room and a presenter, and that anyone in an audience could come to.
fn free_runs(edit free: FreeTimes, audience: Audience, settings: Settings) -> List<Span> {
  var runs = List<Span>(), next = audience.openings[0].span.start
  for opening in audience.openings {
    starts = settings.starts(opening.span) else continue
    next = max(next, starts.start)
    while Span.between(next, starts.end) is some(rest) {
      run = free.first_run(audience.site, audience.language, rest)
      next = settings.first_slot((run else rest).end).start
      start = (run else break).start
      if runs.last()?.end == start {
        runs[runs.size - 1].end = next
      } else {
        runs.push(Span { start, end: next })
      }
    }
  }

  runs
}

fn audiences(board: Board, spoken: Set<Language>) -> List<Audience> {
  var groups = Map<(Id, Language), List<Opening>>()
  for person in board.waiting() {
    windows = board.windows(person)
    for language in Set.of(board.employee(person).languages).intersection(spoken) {
      for window in windows {
        opening = Opening { person, department: window.department, span: window.span }
        groups.get_or_insert((window.site, language), []).push(opening)
      }
    }
  }

  // People with many languages make these large, so they're moved and not copied.
  groups.keys().map(((site, language)) => {
    var openings = replace(edit groups[(site, language)], [])
    openings.sort_by(opening => opening.span.start)
    longest = openings.map(opening => opening.span.length()).max() else panic("a group isn't empty")
    Audience { site, language, openings, longest }
  })
}

// One attempt at a plan.
type Pass {
  free: FreeTimes,
  spare: List<Spare>,
  lacks_place: List<Bool>,
  proposals: List<Proposal> = [],
}

fn Pass.start(board: Board, survey: Survey) -> Pass {
  Pass { free: survey.free, spare: board.spare, lacks_place: board.seats.map(seat => seat is none) }
}

// Adds sessions until none would reach anyone who `counts`. A candidate's reach can only fall, so
// if the top one's hasn't, it's the best, and the others needn't be worked out again.
fn Pass.add_sessions(edit self, board: Board, survey: Survey, counts: [Bool]) {
  var candidates = Queue { surveyed: survey.candidates }
  while candidates.pop() is some(candidate) {
    (audience, starts) = (survey.audiences[candidate.audience], candidate.starts)
    first = (@free.first_run(audience.site, audience.language, starts) else continue).start
    if first > starts.start {
      candidates.push(Candidate { ..candidate, starts: Span { ..starts, start: first } })
      continue
    }

    (reach, end) = @reach(audience, starts, counts)
    if reach == candidate.reach {
      span = board.roster.settings.first_slot(first)

      // Seats go first to those who count, and then to those with the fewest other chances.
      ranked = @free_during(audience, span).sorted_by(opening => {
        person = opening.person
        (not counts[person], survey.chances[person], board.employee(person).deadline)
      })

      @book(board, audience, span, ranked)

      // Another room and presenter may be free at the same time.
      candidates.push(candidate)
      continue
    }

    if reach > 0 {
      candidates.push(Candidate { ..candidate, starts: Span { ..starts, end }, reach })
    }

    if Span.between(end, starts.end) is some(rest) {
      candidates.push(Candidate { ..candidate, starts: rest })
    }
  }
}

// Splits a run of free starts wherever its reach could rise, and leaves out what would reach
// nobody.
fn Pass.weigh(
  self,
  edit candidates: List<Candidate>,
  index: Int,
  audience: Audience,
  run: Span,
  everyone: [Bool],
) {
  var start = run.start
  while Span.between(start, run.end) is some(rest) {
    (reach, end) = @reach(audience, rest, everyone)
    if reach > 0 {
      candidates.push(Candidate { audience: index, starts: Span { start, end }, reach })
    }

    start = end
  }
}

// How many people a session would reach at the first of `starts`, which has a room and a presenter.
// Also returns the next of them at which it could reach more, or else their end.
fn Pass.reach(self, audience: Audience, starts: Span, counts: [Bool]) -> (Int, Moment) {
  settings = @free.hosts.roster.settings
  span = settings.first_slot(starts.start)
  present = @free_during(audience, span).filter(opening => counts[opening.person])
  able = @who_can_leave(present, span)
  room = @free.hosts.room_for(audience.site, span, able.size) else panic("it has a room")
  if room.seats < able.size {
    larger = @free.hosts.first_room(audience.site, starts, seats: room.seats + 1)
    return (room.seats, larger?.start else starts.end)
  }

  // Someone else has to arrive, or a department has to be able to spare more.
  var rises = starts.end
  for opening in audience.openings[audience.started_by(span.start)..] {
    if opening.span.start >= rises { break }
    if counts[opening.person] and @lacks_place[opening.person] { rises = opening.span.start }
  }

  if able.size < present.size {
    for opening in present {
      rises = min(rises, @spare[opening.department].next_change(span.start))
    }
  }

  (able.size, settings.first_slot(rises).start)
}

fn Audience.started_by(self, at: Moment) -> Int {
  @openings.partition_point(opening => opening.span.start <= at)
}

fn Pass.free_during(self, audience: Audience, span: Span) -> List<Opening> {
  first =
    audience.openings.partition_point(opening => opening.span.start < span.start - audience.longest)
  audience.openings[first..audience.started_by(span.start)].filter(
    opening => span.end <= opening.span.end and @lacks_place[opening.person]
  )
}

// From each department, keeps as many of the first as it can spare.
fn Pass.who_can_leave(self, openings: [Opening], span: Span) -> List<Opening> {
  var allowances = Map<Int, Int>()
  openings.filter(opening => {
    edit left = allowances.get_or_insert_by(
      opening.department,
      () => @spare[opening.department].during(span).people(),
    )
    left -= 1
    left >= 0
  })
}

fn Pass.book(edit self, board: Board, audience: Audience, span: Span, ranked: [Opening]) {
  Audience { site, language, .. } = audience
  able = @who_can_leave(ranked, span)
  room = @free.hosts.room_for(site, span, able.size) else panic("a candidate with reach has a room")
  presenter = @free.hosts.presenter_for(site, language, span) else panic("it has a presenter too")
  session = Session { site, room: room.id, presenter, language, span }
  @free.book(session)

  var people = List<Id>()
  for Opening { person, department, .. } in able.first_items(room.seats) {
    @lacks_place[person] = false
    @spare[department].add_away(span, 1)
    people.push(board.roster.employees.key_at(person))
  }

  @proposals.push(Proposal { session, people })
}
