// Guards rule 3 of NOTES.md, by saying whether one person's switch would strand someone else who is
// `not_planned`. The rule is `find_what_is_owed`. It has to find a way in for each of those people,
// taken alone, on the board as the switch would leave it.
//
// A list of options tries thousands of switches, with thousands of people to look out for. So there
// are two kinds of shortcut, and neither changes an answer:
// - unplanned_groups.stet spares a search for those who still have a way that's known.
// - unplanned_moves.stet refuses a move that's sure to do harm, without trying the whole switch.
part unplanned_groups, unplanned_moves

import ./board { Board, Option, Seat }
import ./making_room { Move }
import ./outlook { Outlook, PlaceChange, Spot, WayIn }
import ./span { Span }

// What a switch has to leave someone. If a session could be added for them, that has to stay so. If
// they need a colleague to move, any way in will do.
type Owed = own_session | any_way_in

fn find_what_is_owed(edit outlook: Outlook, person: Int, owed: Owed) -> WayIn? {
  match owed {
    :own_session => WayIn { spot: :new(try outlook.find_chance(person)) }
    :any_way_in => outlook.find_way_in(person)
  }
}

data Stranded { person: Int, owed: Owed }

pub type Unplanned {
  outlook: Outlook,  // The chooser has left their place on it, as every switch begins with that.
  chooser: Int,
  groups: WaitingGroups,
  known: KnownHarm = KnownHarm {},
}

// The board is the one before the switch, on which the chooser still has their place.
pub fn Unplanned.of(board: Board, chooser: Int) -> Unplanned {
  var outlook = Outlook.of(board)
  groups = WaitingGroups.of(edit outlook, chooser)
  outlook.make([leaving(chooser)])
  Unplanned { outlook, chooser, groups }
}

// Whether nobody would be stranded, if the chooser took an option that has no obstacle.
pub fn Unplanned.allow(edit self, option: Option) -> Bool {
  @groups.is_empty() or @stranded_by_arrival(option) is none
}

// The same, if a move makes room for them.
pub fn Unplanned.allow_with(edit self, option: Option, move: Move<Option>) -> Bool {
  if @groups.is_empty() { return true }
  not @is_sure_to_strand(option, move) and @stranded_by([moving(move), @joining(option)]) is none
}

// Someone who would lack what they're owed after these changes.
fn Unplanned.stranded_by(edit self, changes: [PlaceChange]) -> Stranded? {
  at_risk = changes.flat_map(change => @groups.at_risk_from(@outlook, change))
  @outlook.make(changes)
  stranded = @groups.find_stranded(edit @outlook, at_risk)
  @outlook.undo()
  stranded
}

// The same, if the chooser took an option and nobody moved.
fn Unplanned.stranded_by_arrival(edit self, option: Option) -> Stranded? {
  if @known.arrivals.get(option) is some(stranded) { return stranded }
  stranded = @stranded_by([@joining(option)])
  @known.arrivals[option] = stranded
  stranded
}

fn Unplanned.joining(self, option: Option) -> PlaceChange {
  PlaceChange { person: @chooser, seat: Seat { option, is_confirmed: true } }
}

fn moving(move: Move<Option>) -> PlaceChange {
  PlaceChange { person: move.person, seat: Seat { option: move.to } }
}

fn leaving(person: Int) -> PlaceChange { PlaceChange { person, seat: none } }
