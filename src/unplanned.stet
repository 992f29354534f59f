// Says whether one person's switch would take the last time at which a session could be added for
// someone else who is `not_planned`. Each of those people is judged alone.
import ./board { Board, Move, Option, Seat }
import ./outlook { Chance, Outlook, Step }

// Those who have the same chance before the switch.
data Group { first: Chance, fallbacks: List<Fallback> }

// Some of a group, and the chance that they had when a switch last took their first.
data Fallback { chance: Chance, people: List<Int> }

// A list of options tries thousands of switches, with thousands of people to look out for. So a
// person's times are searched only if a switch takes both their first chance and their fallback.
pub type Unplanned {
  outlook: Outlook,
  groups: List<Group>,  // In order of their first chances
  chooser: Int,
  replacements: Map<(Int, Option), Bool> = Map(),  // `may_replace`'s answers
  arrivals: Map<Option, Int?> = Map(),             // `stranded_by_arrival`'s answers
  gains: Map<(Int, Option), Bool> = Map(),         // `could_gain`'s answers
}

fn Unplanned.joining(self, option: Option) -> Step {
  Step { person: @chooser, seat: Seat { option, is_confirmed: true } }
}

fn leaving(person: Int) -> Step { Step { person, seat: none } }

// The board is the one before the switch, on which the chooser still has their place.
pub fn Unplanned.of(board: Board, chooser: Int) -> Unplanned {
  var outlook = Outlook.of(board), groups = Map<Chance, List<Int>>()
  for person in board.waiting() {
    if person == chooser { continue }
    groups.get_or_insert(outlook.find_chance(person) else continue, []).push(person)
  }

  // Every switch begins with this.
  outlook.make([leaving(chooser)])
  Unplanned {
    outlook,
    groups: groups
      .map((first, people) => Group { first, fallbacks: [Fallback { chance: first, people }] })
      .sorted_by(group => group.first.span.start),
    chooser,
  }
}

// Whether everyone would still have a time, if the chooser took an option that has no obstacle.
pub fn Unplanned.allow(edit self, option: Option) -> Bool {
  @groups.is_empty() or @stranded_by_arrival(option) is none
}

// The same, if a move makes room for them. Millions of moves can do harm for a few reasons, so each
// part of the switch is tried first, and only once.
pub fn Unplanned.allow_with(edit self, option: Option, move: Move) -> Bool {
  if @groups.is_empty() { return true }
  if not @may_replace(move.person, option) { return false }

  // What it does to a room and a presenter is the same whichever department the mover is in.
  for arrival in [Option { ..move.to, department: none }, move.to] {
    person = @stranded_by_arrival(arrival) else continue

    // Only the place that the move leaves could give them a time again.
    if not @could_gain(person, move.person) { return false }
  }

  moving = Step { person: move.person, seat: Seat { option: move.to } }
  @stranded_by([moving, @joining(option)]) is none
}

fn Unplanned.may_replace(edit self, mover: Int, option: Option) -> Bool {
  if @replacements.get((mover, option)) is some(known) { return known }
  is_harmless = @stranded_by([leaving(mover), @joining(option)]) is none
  @replacements[(mover, option)] = is_harmless
  is_harmless
}

// The chooser stands in for anyone who can't be moved again.
fn Unplanned.stranded_by_arrival(edit self, arrival: Option) -> Int? {
  if @arrivals.get(arrival) is some(known) { return known }
  stranded = @stranded_by([@joining(arrival)])
  @arrivals[arrival] = stranded
  stranded
}

// Whether a person could have a time near a mover's place, once it has been left.
fn Unplanned.could_gain(edit self, person: Int, mover: Int) -> Bool {
  from = (@outlook.board.seats[mover] else panic("whoever moves has a seat")).option
  near = @outlook.near(from.session)
  if not @outlook.board.employee(person).shifts.any(shift => shift.span().overlaps(near)) {
    return false
  }

  if @gains.get((person, from)) is some(known) { return known }
  @outlook.make([leaving(mover)])
  has_time = @outlook.find_chance(person, during: near) is not none
  @outlook.undo()
  @gains[(person, from)] = has_time
  has_time
}

// Someone who would have no time left after these steps.
fn Unplanned.stranded_by(edit self, steps: [Step]) -> Int? {
  @outlook.make(steps)
  var found: Int? = none
  for step in steps {
    if step.seat is some(seat) and found is none { found = @stranded_near(seat.option.session) }
  }

  @outlook.undo()
  found
}

// Looks among those whose first chance a place in this session could have taken.
fn Unplanned.stranded_near(edit self, session: Int) -> Int? {
  near = @outlook.near(session)
  start = @groups.partition_point(group => group.first.span.start < near.start)
  end = @groups.partition_point(group => group.first.span.start < near.end)
  for edit group in @groups[start..end] {
    if @outlook.leaves(group.first) { continue }
    if group.fall_back(edit @outlook) is some(person) { return person }
  }

  none
}

// Finds everyone a chance that holds, or returns someone who has none.
fn Group.fall_back(edit self, edit outlook: Outlook) -> Int? {
  var next = 0
  while edit @fallbacks.get(next) is some(fallback) {
    next += 1
    if outlook.leaves(fallback.chance) { continue }
    chance = outlook.find_chance(fallback.people[0]) else return fallback.people[0]
    others = fallback.people.filter(person => not outlook.suits(person, chance))
    fallback.people.retain(person => outlook.suits(person, chance))
    lost = replace(edit fallback.chance, chance)
    if not others.is_empty() { @fallbacks.push(Fallback { chance: lost, people: others }) }
  }

  none
}
