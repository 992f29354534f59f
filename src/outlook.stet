// The sessions that could be added for people who lack a place, as a board stands or after a change
// to its places.
//
// A place can take such a chance in two ways. It may use the last absence that a department can
// spare, or be the first in a session, whose room and presenter a plan would otherwise free.
import ./board { Board, Window }
import ./free_times { FreeTimes }
import ./span { Span }
import ./spare { Spare }

// A session that could be added for someone. `language` is a position in `Hosts.spoken`.
pub data Chance { department: Int, language: Int, span: Span }

// People join a session, or leave it if that's negative. With no department, staffing is left
// alone.
pub data Step { session: Int, department: Int?, people: Int }

pub type Outlook {
  pub readonly board: Board,

  // These follow the change that's being tried.
  spare: List<Spare>,
  free: FreeTimes,
}

pub fn Outlook.of(board: Board) -> Outlook {
  Outlook { board, spare: board.spare, free: FreeTimes.of(board.hosts()) }
}

// This contains every chance that a place in the session could take or give back.
pub fn Outlook.near(self, session: Int) -> Span {
  free_times.near(@board.roster.settings, @board.sittings[session].session.span)
}

// Tries a change, which has to be undone before the next.
pub fn Outlook.make(edit self, change: [Step]) {
  for (id, is_booked) in @apply(change, 1) { @free.try_out(@board.sittings[id].session, is_booked) }
}

pub fn Outlook.undo(edit self, change: [Step]) {
  for _ in @apply(change, -1) { @free.undo_trial() }
}

// Returns each open session that the change fills or empties, and whether it fills it.
fn Outlook.apply(edit self, change: [Step], direction: Int) -> List<(Int, Bool)> {
  var arrivals = Map<Int, Int>()
  for Step { session, department, people } in change {
    arrivals.get_or_insert(session, 0) += people
    span = @board.sittings[session].session.span
    @spare[department else continue].add_away(span, people * direction)
  }

  arrivals.filter_map((id, people) => {
    sitting = @board.sittings[id]
    is_toggled = sitting.people.is_empty() != (sitting.people.size + people == 0)
    if is_toggled and @board.is_open(id) { (id, people > 0) } else { none }
  })
}

// Whether a chance holds after the change.
pub fn Outlook.leaves(self, chance: Chance) -> Bool {
  Chance { department, language, span } = chance
  site = @board.roster.departments.value_at(department).site
  @spare[department].during(span).people() > 0
    and @free.hosts.can_add(site, @free.hosts.spoken.key_at(language), span)
}

// A person's earliest chance.
pub fn Outlook.find_chance(edit self, person: Int, during: Span? = none) -> Chance? {
  spoken = @free.hosts.spoken_of(@board.employee(person).languages)
  for Window { site, department, span } in @board.windows(person) {
    parts = @spare[department].chances(span.intersection(during else span) else continue)
    (slot, index) = @free.first_slot(site, spoken, parts) else continue
    language = @free.hosts.spoken.position(spoken[index]) else panic("it's spoken")
    return Chance { department, language, span: slot }
  }

  none
}

// Whether a chance that was found for someone else is this person's too.
pub fn Outlook.suits(self, person: Int, chance: Chance) -> Bool {
  employee = @board.employee(person)
  department = @board.roster.departments.key_at(chance.department)
  employee.languages.has(@free.hosts.spoken.key_at(chance.language))
    and chance.span.end <= employee.deadline
    and employee.shifts.any(
      shift => shift.span().contains(chance.span) and shift.department == department
    )
}
