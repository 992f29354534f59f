// Says whether one person's switch would strand someone else who is `not_planned`. If a session
// could be added for them, that has to stay so. If they need a colleague to move, they have to be
// left some way in. Each of those people is judged alone.
import ./board { Board, Option, Seat }
import ./making_room { Move }
import ./outlook { Outlook, Spot, Step, WayIn }
import ./span { Span }

// Those who have the same way in before the switch.
data Group { first: WayIn, fallbacks: List<Fallback> }

// Some of a group, and the way that they had when a switch last took their first.
data Fallback { way: WayIn, people: List<Int> }

// A spot that a group's first way needs.
data Need { span: Span, spot: Spot, group: Int }

data Stranded { person: Int, needs_move: Bool }

// A list of options tries thousands of switches, with thousands of people to look out for. So
// someone's ways are searched only if a switch takes both their first and their fallback.
pub type Unplanned {
  outlook: Outlook,
  chooser: Int,
  groups: List<Group> = [],

  // These find the groups whose first way a switch could take.
  needs: List<Need> = [],  // In order of their starts
  longest: Duration = 0s,  // Of their spans
  by_mover: Map<Int, List<Int>> = Map(),

  replacements: Map<(Int, Option), Bool> = Map(),  // `may_replace`'s answers
  arrivals: Map<Option, Stranded?> = Map(),        // `stranded_by_arrival`'s answers
  time_gains: Map<(Int, Option), Bool> = Map(),    // `could_gain_time`'s answers
}

// The board is the one before the switch, on which the chooser still has their place.
pub fn Unplanned.of(board: Board, chooser: Int) -> Unplanned {
  var outlook = Outlook.of(board), by_way = Map<WayIn, List<Int>>()
  for person in board.waiting() {
    if person == chooser { continue }
    way = own_way(edit outlook, person)
      else way_by_move(edit outlook, person, chooser)
      else continue
    by_way.get_or_insert(way, []).push(person)
  }

  outlook.make([leaving(chooser)])  // Every switch begins with this.

  var unplanned = Unplanned { outlook, chooser }
  for way, people in by_way { unplanned.add_group(way, people) }
  unplanned.needs.sort_by(need => need.span.start)
  unplanned
}

fn own_way(edit outlook: Outlook, person: Int) -> WayIn? {
  WayIn { spot: :new(try outlook.find_chance(person)) }
}

// Most moves end in the chooser's own seat, so a way at another time has to be looked at less
// often.
fn way_by_move(edit outlook: Outlook, person: Int, chooser: Int) -> WayIn? {
  first = try outlook.find_way_by_move(person)
  held = outlook.span_of(:existing((outlook.board.seats[chooser] else return first).option))
  if not outlook.span_of(first.spot).overlaps(held) { return first }
  later = Span.between(held.end, outlook.board.employee(person).deadline) else return first
  outlook.find_way_by_move(person, starts: later) else first
}

fn Unplanned.add_group(edit self, first: WayIn, people: [Int]) {
  group = @groups.size
  @groups.push(Group { first, fallbacks: [Fallback { way: first, people }] })
  if first.move is some(move) { @by_mover.get_or_insert(move.person, []).push(group) }
  for each in [some(first.spot), first.move?.to] {
    spot = each else continue
    span = @outlook.span_of(spot)
    @needs.push(Need { span, spot, group })
    @longest = max(@longest, span.length())
  }
}

fn Unplanned.joining(self, option: Option) -> Step {
  Step { person: @chooser, seat: Seat { option, is_confirmed: true } }
}

fn moving(move: Move<Option>) -> Step {
  Step { person: move.person, seat: Seat { option: move.to } }
}

fn leaving(person: Int) -> Step { Step { person, seat: none } }

// Whether nobody would be stranded, if the chooser took an option that has no obstacle.
pub fn Unplanned.allow(edit self, option: Option) -> Bool {
  @groups.is_empty() or @stranded_by_arrival(option) is none
}

// The same, if a move makes room for them. Millions of moves can do harm for a few reasons, so each
// part of the switch is tried first, and only once.
pub fn Unplanned.allow_with(edit self, option: Option, move: Move<Option>) -> Bool {
  if @groups.is_empty() { return true }
  if not @may_replace(move.person, option) { return false }

  // What it does to a room and a presenter is the same whichever department the mover is in.
  for arrival in [Option { ..move.to, department: none }, move.to] {
    Stranded { person, needs_move } = @stranded_by_arrival(arrival) else continue
    could_gain = if needs_move {
      @could_gain_way(person, option, move)
    } else {
      @could_gain_time(person, move.person)
    }

    if not could_gain { return false }
  }

  @stranded_by([moving(move), @joining(option)]) is none
}

fn Unplanned.may_replace(edit self, mover: Int, option: Option) -> Bool {
  if @replacements.get((mover, option)) is some(known) { return known }
  is_harmless = @stranded_by([leaving(mover), @joining(option)]) is none
  @replacements[(mover, option)] = is_harmless
  is_harmless
}

// The chooser stands in for whoever arrives.
fn Unplanned.stranded_by_arrival(edit self, arrival: Option) -> Stranded? {
  if @arrivals.get(arrival) is some(known) { return known }
  stranded = @stranded_by([@joining(arrival)])
  @arrivals[arrival] = stranded
  stranded
}

// Someone whose last time a mover's arrival takes can only get another near the place that they
// leave.
fn Unplanned.could_gain_time(edit self, person: Int, mover: Int) -> Bool {
  from = @place_of(mover)
  near = @outlook.near(from.session)
  if not @works_during(person, near) { return false }
  if @time_gains.get((person, from)) is some(known) { return known }
  @outlook.make([leaving(mover)])
  has_time = @outlook.find_chance(person, during: near) is not none
  @outlook.undo()
  @time_gains[(person, from)] = has_time
  has_time
}

// Someone whose last way a mover's arrival takes can only get another by what the mover leaves
// behind, or by their moving again.
fn Unplanned.could_gain_way(edit self, person: Int, option: Option, move: Move<Option>) -> Bool {
  (from, to) = (@place_of(move.person), @outlook.span_of(:existing(move.to)))
  if @outlook.span_of(:existing(from)).overlaps(to) or @could_use(person, from, option) {
    return true
  }

  if not @works_during(person, to) { return false }
  @outlook.make([moving(move), @joining(option)])
  could_move_again = @outlook.could_give_way(move.person, person)
  @outlook.undo()
  could_move_again
}

// Whether a way for a person could need a place that's left, once the chooser has joined `option`.
fn Unplanned.could_use(self, person: Int, left: Option, option: Option) -> Bool {
  sitting = @outlook.board.sittings[left.session]
  if left.session != option.session and (sitting.is_full() or sitting.people.size == 1) {
    return true
  }

  span = sitting.session.span
  if left.department == option.department and @outlook.span_of(:existing(option)).contains(span) {
    return false
  }

  // A way takes at most two people from a department: this one, and whoever moves for them.
  department = Spot.existing(left).department()
  if @outlook.board.spare[department].during(span).people() >= 2 { return false }
  @outlook.has_space_during(left.session)
    or @outlook.board.windows(person)
      .any(window => window.department == department and window.span.overlaps(span))
}

fn Unplanned.place_of(self, mover: Int) -> Option {
  (@outlook.board.seats[mover] else panic("whoever moves has a seat")).option
}

fn Unplanned.works_during(self, person: Int, span: Span) -> Bool {
  @outlook.board.employee(person).shifts.any(shift => shift.span().overlaps(span))
}

fn Unplanned.stranded_by(edit self, steps: [Step]) -> Stranded? {
  at_risk = steps.flat_map(step => @groups_at_risk(step))
  @outlook.make(steps)
  var found: Stranded? = none
  for group in at_risk {
    found = @groups[group].find_stranded(edit @outlook)
    if found is not none { break }
  }

  @outlook.undo()
  found
}

// A step can take a way that needs its person to move, or that needs its session or its department
// at that time. In an empty session, it takes the room and the presenter too.
fn Unplanned.groups_at_risk(self, step: Step) -> List<Int> {
  var groups = copy (@by_mover.get(step.person) else [])
  Option { session, department } = (step.seat else return groups).option
  sitting = @outlook.board.sittings[session]
  taken = if sitting.people.is_empty() { @outlook.near(session) } else { sitting.session.span }
  first = @needs.partition_point(need => need.span.start <= taken.start - @longest)
  for Need { span, spot, group } in @needs[first..] {
    if span.start >= taken.end { break }
    is_shared = match spot {
      :existing(option) => option.session == session
      :new(_) => sitting.people.is_empty()
    }

    if is_shared or department == spot.department() { groups.push(group) }
  }

  groups
}

// Finds a new fallback for each person who needs one.
fn Group.find_stranded(edit self, edit outlook: Outlook) -> Stranded? {
  if outlook.leaves(@fallbacks[0].people[0], @first) { return none }
  needs_move = @first.move is not none
  var next = 0
  while edit @fallbacks.get(next) is some(fallback) {
    next += 1
    person = fallback.people[0]
    if outlook.leaves(person, fallback.way) { continue }
    found = if needs_move { outlook.find_way_in(person) } else { own_way(edit outlook, person) }
    way = found else return Stranded { person, needs_move }
    others = fallback.people.filter(other => not outlook.suits(other, way.spot))
    fallback.people.retain(other => outlook.suits(other, way.spot))
    lost = replace(edit fallback.way, way)
    if not others.is_empty() { @fallbacks.push(Fallback { way: lost, people: others }) }
  }

  none
}
