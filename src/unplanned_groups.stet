// Keeps a way in for each person who is `not_planned`, so that few of them need a search when a
// switch is tried. Anyone whose known way is still there has what they're owed. So someone's ways
// are searched only if a switch takes both their first and their fallback.
part of unplanned

// Those who have the same way in before the switch. It's there for all of them or for none, so it's
// only tried for one `member`.
data Group { owed: Owed, first: WayIn, member: Int, fallbacks: Deque<Fallback> }

// Some of a group, and the way that they had when a switch last took their first. It suits them
// all.
data Fallback { way: WayIn, people: List<Int> }

// A spot that a group's first way needs.
data Need { span: Span, spot: Spot, group: Int }

data WaitingGroups {
  all: List<Group> = [],

  // These find the groups whose first way a switch could take.
  needs: List<Need> = [],  // In order of their starts
  longest: Duration = 0s,  // Of their spans
  by_mover: Map<Int, List<Int>> = Map(),
}

// Has everyone who is `not_planned`, except the chooser.
fn WaitingGroups.of(edit outlook: Outlook, chooser: Int) -> WaitingGroups {
  var by_way = Map<WayIn, List<Int>>()
  for person in outlook.board.waiting() {
    if person == chooser { continue }
    way = find_what_is_owed(edit outlook, person, :own_session)
      else way_by_move(edit outlook, person, chooser)
      else continue
    by_way.get_or_insert(way, []).push(person)
  }

  var groups = WaitingGroups {}
  for way, people in by_way { groups.add(outlook, way, people) }
  groups.needs.sort_by(need => need.span.start)
  groups
}

// Any of a person's ways would do as their first. Most moves end in the chooser's own seat, so one
// at another time is at risk less often.
fn way_by_move(edit outlook: Outlook, person: Int, chooser: Int) -> WayIn? {
  first = try outlook.find_way_by_move(person)
  held = outlook.span_of(:existing((outlook.board.seats[chooser] else return first).option))
  if not outlook.span_of(first.spot).overlaps(held) { return first }
  later = Span.between(held.end, outlook.board.employee(person).deadline) else return first
  outlook.find_way_by_move(person, starts: later) else first
}

fn WaitingGroups.add(edit self, outlook: Outlook, first: WayIn, people: [Int]) {
  group = @all.size
  owed: Owed = if first.move is none { :own_session } else { :any_way_in }
  var fallbacks = Deque<Fallback>()
  fallbacks.push_back(Fallback { way: first, people })
  @all.push(Group { owed, first, member: people[0], fallbacks })

  if first.move is some(move) { @by_mover.get_or_insert(move.person, []).push(group) }
  for each in [some(first.spot), first.move?.to] {
    spot = each else continue
    span = outlook.span_of(spot)
    @needs.push(Need { span, spot, group })
    @longest = max(@longest, span.length())
  }
}

fn WaitingGroups.is_empty(self) -> Bool { @all.is_empty() }

// The groups whose first way a change could take. Giving up a place only frees things, so it harms
// nobody but those who needed its holder to move.
fn WaitingGroups.at_risk_from(self, outlook: Outlook, change: PlaceChange) -> List<Int> {
  var groups = @relying_on(change.person)
  Option { session, department } = (change.seat else return groups).option
  groups.append(@competing_for(outlook, session, department))
  groups
}

// The groups whose first way needs this person to move.
fn WaitingGroups.relying_on(self, mover: Int) -> List<Int> { @by_mover.get(mover) else [] }

// The groups whose first way needs something that one more place in a session would take. That's a
// seat, and an absence from any department that's given. In an empty session, it's the room and the
// presenter too.
fn WaitingGroups.competing_for(
  self,
  outlook: Outlook,
  session: Int,
  department: Int?,
) -> List<Int> {
  sitting = outlook.board.sittings[session]
  taken = if sitting.is_empty() { outlook.near(session) } else { sitting.session.span }
  first = @needs.partition_point(need => need.span.start <= taken.start - @longest)
  var groups = List<Int>()
  for Need { span, spot, group } in @needs[first..] {
    if span.start >= taken.end { break }
    is_shared = match spot {
      :existing(option) => option.session == session
      :new(_) => sitting.is_empty()
    }

    if is_shared or department == spot.department() { groups.push(group) }
  }

  groups
}

// Someone in these groups who lacks what they're owed, as the outlook stands. The fallbacks that it
// finds on the way are kept for the next switch that's tried.
fn WaitingGroups.find_stranded(edit self, edit outlook: Outlook, at_risk: [Int]) -> Stranded? {
  for index in at_risk {
    edit group = @all[index]
    if outlook.is_still_there(group.member, group.first) { continue }
    Renewal { fallbacks, stranded } =
      renew(edit outlook, group.owed, replace(edit group.fallbacks, Deque()))
    group.fallbacks = fallbacks
    if stranded is some(person) { return Stranded { person, owed: group.owed } }
  }

  none
}

// The same people's fallbacks. Unless someone is stranded, each of these ways is still there.
data Renewal { fallbacks: Deque<Fallback>, stranded: Int? = none }

// Finds a new way for those whose fallback has gone, and stops at the first person who has none.
fn renew(edit outlook: Outlook, owed: Owed, take unchecked: Deque<Fallback>) -> Renewal {
  var checked = Deque<Fallback>()
  while unchecked.pop_front() is some(fallback) {
    person = fallback.people[0]
    if outlook.is_still_there(person, fallback.way) {
      checked.push_back(fallback)
      continue
    }

    way = find_what_is_owed(edit outlook, person, owed) else {
      unchecked.push_front(fallback)
      while checked.pop_back() is some(earlier) { unchecked.push_front(earlier) }
      return Renewal { fallbacks: unchecked, stranded: person }
    }

    // One person's way does for everyone whom its spot suits. The rest need a search of their own.
    suited = fallback.people.filter(other => outlook.suits(other, way.spot))
    rest = fallback.people.filter(other => not outlook.suits(other, way.spot))
    checked.push_back(Fallback { way, people: suited })
    if not rest.is_empty() {
      unchecked.push_back(Fallback { way: fallback.way, people: rest })
    }
  }

  Renewal { fallbacks: checked }
}
