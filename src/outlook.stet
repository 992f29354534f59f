// The sessions that could be added for people who lack a place, as a board stands or after a change
// to its places.
//
// A place can take such a chance in two ways. It may use the last absence that a department can
// spare, or be the first in a session, whose room and presenter a plan would otherwise free.
import ./board { Board, Window }
import ./free_times { FreeTimes }
import ./hosts { Hosts }
import ./roster { Id, Language }
import ./span { Span }
import ./spare { Spare }

// A session that could be added for someone. `language` is a position in `Outlook.spoken`.
pub data Chance { department: Int, language: Int, span: Span }

// People join a session, or leave it if that's negative. With no department, staffing is left
// alone.
pub data Step { session: Int, department: Int?, people: Int }

pub type Outlook {
  pub readonly board: Board,
  spoken: List<Language>,
  free_before: FreeTimes,

  // These follow the change that's being tried.
  spare: List<Spare>,
  hosts: Hosts,
  rebooked: List<Span> = [],  // Outside these, `hosts` has the same times as `free_before`.
  is_free: Map<(Id, Int, Span), Bool> = Map(),  // Within them, what `hosts` has said so far
}

pub fn Outlook.of(board: Board) -> Outlook {
  var spoken = Set<Language>()
  for _, presenter in board.roster.presenters { spoken.extend(presenter.languages) }
  hosts = board.hosts()
  Outlook {
    board,
    spoken: spoken.keys(),
    free_before: FreeTimes.of(hosts, board.roster.settings),
    spare: board.spare,
    hosts,
  }
}

// This contains every chance that a place in the session could take or give back.
pub fn Outlook.near(self, session: Int) -> Span {
  (span, settings) = (@board.sittings[session].session.span, @board.roster.settings)
  margin = 1m * (settings.travel_minutes + settings.session_minutes)
  Span { start: span.start - margin, end: span.end + margin }
}

// Tries a change, which has to be undone before the next.
pub fn Outlook.make(edit self, change: [Step]) { @rebooked = @apply(change, 1) }

pub fn Outlook.undo(edit self, change: [Step]) {
  _ = @apply(change, -1)
  @rebooked.clear()
  @is_free.clear()
}

// Returns the time near each open session that the change fills or empties.
fn Outlook.apply(edit self, change: [Step], direction: Int) -> List<Span> {
  var arrivals = Map<Int, Int>()
  for Step { session, department, people } in change {
    arrivals.get_or_insert(session, 0) += people
    span = @board.sittings[session].session.span
    @spare[department else continue].add_away(span, people * direction)
  }

  arrivals.filter_map((id, people) => {
    sitting = @board.sittings[id]
    is_toggled = sitting.people.is_empty() != (sitting.people.size + people == 0)
    if not is_toggled or not @board.is_open(id) { return none }
    if people * direction > 0 {
      @hosts.book(sitting.session)
    } else {
      @hosts.cancel(sitting.session)
    }

    @near(id)
  })
}

// Whether a chance holds after the change. Outside `rebooked`, it has to be one of `free_before`'s.
pub fn Outlook.leaves(edit self, chance: Chance) -> Bool {
  Chance { department, language, span } = chance
  if @spare[department].during(span).people() < 1 { return false }
  if not @rebooked.any(near => near.contains(span)) { return true }
  site = @board.roster.departments.value_at(department).site
  @is_free.get_or_insert_by(
    (site, language, span),
    () => @hosts.can_add(site, @spoken[language], span),
  )
}

// A person's earliest chance, or their latest.
pub fn Outlook.find_chance(edit self, person: Int, from_end: Bool = false) -> Chance? {
  languages = @languages_of(person)
  if languages.is_empty() { return none }
  var windows = @board.windows(person).sorted_by(window => window.span.start)
  if from_end { windows.reverse() }
  for window in windows {
    var chances = languages.flat_map(language => @worth_trying(window, language))
    chances.sort_by(chance => chance.span.start)
    if from_end { chances.reverse() }
    for chance in chances {
      if @leaves(chance) { return chance }
    }
  }

  none
}

pub fn Outlook.has_chance_in(edit self, person: Int, span: Span) -> Bool {
  for window in @board.windows(person).filter(window => window.span.overlaps(span)) {
    for chance in @languages_of(person).flat_map(language => @worth_trying(window, language)) {
      if span.contains(chance.span) and @leaves(chance) { return true }
    }
  }

  false
}

fn Outlook.languages_of(self, person: Int) -> List<Int> {
  @board.employee(person).languages.filter_map(language => @spoken.find(language))
}

// Whether a chance that was found for someone else is this person's too.
pub fn Outlook.suits(self, person: Int, chance: Chance) -> Bool {
  employee = @board.employee(person)
  department = @board.roster.departments.key_at(chance.department)
  employee.languages.has(@spoken[chance.language])
    and chance.span.end <= employee.deadline
    and employee.shifts.any(
      shift => shift.span().contains(chance.span) and shift.department == department
    )
}

// The times that were free before the change, and those that it may have freed.
fn Outlook.worth_trying(edit self, window: Window, language: Int) -> List<Chance> {
  var times = @spare[window.department].chances(window.span)
    .flat_map(part => @free_before.within(window.site, @spoken[language], part))
  for near in @rebooked {
    (start, end) = (max(near.start, window.span.start), min(near.end, window.span.end))
    if start < end {
      times.extend(@board.roster.settings.slots(Span { start, end }))
    }
  }

  times.map(span => Chance { department: window.department, language, span })
}
