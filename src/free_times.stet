// Finds the times at which a room and a presenter are both free. Thousands of people are asked
// about at once, so it remembers the times that it has ruled out. A booking can't bring one of
// those back.
import ./hosts { Hosts }
import ./roster { Id, Language, Settings }
import ./schedule { Session }
import ./span { Span }

pub type FreeTimes {
  pub readonly hosts: Hosts,
  lookups: Map<Id, Map<Language, Lookup>> = Map(),  // By site

  // For each group of presenters, the starts for which none of them is free to go anywhere. Many
  // sites often have the same group.
  crews: Map<List<Int>, RuledOut> = Map(),

  // Bookings and cancellations that will be undone. What's ruled out near them is kept apart, and
  // only until the next change.
  trials: List<TrialBooking> = [],
  near_trials: Map<(Id, Language), RuledOut> = Map(),
}

// What is known for one site and language. `crew` is a position in `FreeTimes.crews`.
data Lookup { crew: Int, ruled_out: RuledOut = RuledOut {} }

data TrialBooking { session: Session, is_booked: Bool }

pub fn FreeTimes.of(take hosts: Hosts) -> FreeTimes { FreeTimes { hosts } }

pub fn FreeTimes.book(edit self, session: Session) { @hosts.book(session) }

// Books a session or cancels it, until `undo_trial`.
pub fn FreeTimes.try_out(edit self, session: Session, is_booked: Bool) {
  if is_booked { @hosts.book(session) } else { @hosts.cancel(session) }
  @trials.push(TrialBooking { session, is_booked })
  @near_trials.clear()
}

// Undoes the latest.
pub fn FreeTimes.undo_trial(edit self) {
  TrialBooking { session, is_booked } = @trials.pop() else panic("there's a trial to undo")
  if is_booked { @hosts.cancel(session) } else { @hosts.book(session) }
  @near_trials.clear()
}

// This contains every new session whose room, presenter or staffing one at that time could affect.
pub fn near(settings: Settings, span: Span) -> Span {
  span.widened(1m * (settings.travel_minutes + settings.session_minutes))
}

// The earliest time that a new session could have within one of some spans, which are in order, and
// which of the languages it could be in.
pub fn FreeTimes.first_slot(
  edit self,
  site: Id,
  languages: [Language],
  parts: [Span],
) -> (Span, Int)? {
  settings = @hosts.roster.settings
  for part in parts {
    var starts = settings.starts(part) else continue
    var found: (Span, Int)? = none
    for index, language in languages {
      first = (@first_run(site, language, starts) else continue).start
      found = (settings.first_slot(first), index)
      starts = Span.between(starts.start, first) else break
    }

    if found is not none { return found }
  }

  none
}

// The first run of `starts` that a new session could have. Another run may follow it at once.
pub fn FreeTimes.first_run(edit self, site: Id, language: Language, starts: Span) -> Span? {
  if @trials.any(trial => near(@hosts.roster.settings, trial.session.span).overlaps(starts)) {
    return @near_trials.get_or_insert((site, language), RuledOut {}).first(starts, unknown => {
      members = @hosts.crew(site, language)
      with_room(@hosts, site, unknown, rest => @hosts.first_presenter(members, site, rest))
    })
  }

  edit lookup = @lookups.get_or_insert(site, Map()).get_or_insert_by(language, () => {
    members = @hosts.crew(site, language)
    _ = @crews.get_or_insert(members, RuledOut {})
    Lookup { crew: @crews.position(members) else panic("it was just added") }
  })

  crew = lookup.crew
  lookup.ruled_out.first(starts, unknown => with_room(@hosts, site, unknown, rest => {
    members = copy @crews.key_at(crew)
    anyone = @crews.value_at(crew).first(rest, left => @hosts.first_presenter(members, none, left))
    earlier = Span.between(rest.start, anyone?.start else rest.end) else return anyone
    @hosts.first_visitor(site, language, earlier) else anyone
  }))
}

// The first run of starts for which there's a room as well as a presenter.
fn with_room(hosts: Hosts, site: Str, starts: Span, first_presenter: fn(Span) -> Span?) -> Span? {
  var rest = starts
  loop {
    presenter = try first_presenter(rest)
    room = try hosts.first_room(site, Span { ..rest, start: presenter.start })
    if room.intersection(presenter) is some(both) { return both }
    rest.start = room.start
  }
}

// Runs of starts, in order. No two touch.
data RuledOut { runs: List<Span> = [] }

// Calls `search` for the first run of `starts` that it can find, and rules out what it passes over.
fn RuledOut.first(edit self, starts: Span, search: fn(Span) -> Span?) -> Span? {
  index = @runs.partition_point(run => run.end < starts.start)
  known = @runs.get(index)
  from = if known is some(run) and run.start <= starts.start { run.end } else { starts.start }
  found = search(try Span.between(from, starts.end))
  var passed = Span.between(from, found?.start else starts.end) else return found
  while @runs.get(index) is some(run) and run.start <= passed.end {
    passed = Span { start: min(passed.start, run.start), end: max(passed.end, run.end) }
    _ = @runs.remove(index)
  }

  @runs.insert(index, passed)
  found
}
