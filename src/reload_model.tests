// What a change of roster may do to a schedule. Like the model, it only asks the proved audit
// what's allowed.
import ./model { World }
import ./random_rosters { Part }
import ./schedule { Place, Schedule }

// Where places compete, the lower rank wins.
fn rank(before: World, after: World, place: Place) -> (Bool, Bool) {
  (after.is_open(before.schedule.sessions[place.session]), not place.is_confirmed)
}

// The rank of a place that may be moved to make room for someone.
const movable = (true, true)

fn is_kept(before: World, after: World, id: Str) -> Bool {
  place = before.schedule.places[id]
  saved = after.schedule.places.get(id) else return false
  saved == place or rank(before, after, place) == movable
}

fn departments_of(world: World, id: Str) -> List<Text> {
  (world.roster.employees.get(id) else return []).shifts.map(shift => Text(copy shift.department))
}

// Whether a change to one part of the roster could have any bearing on someone's place.
fn touches(changed: Part, before: World, after: World, id: Str) -> Bool {
  session = before.schedule.sessions[before.schedule.places[id].session]
  own = departments_of(before, id)
  match changed {
    :room(room) => session.room == room
    :presenter(presenter) => session.presenter == presenter
    :department(department) => own.has(department)
    :employee(other) => (departments_of(before, other) + departments_of(after, other)).any(
      department => own.has(department)
    )
    :several => true
  }
}

pub fn expect_untouched_places_stay(changed: Part, before: World, after: World) {
  still_holds = after.allows(before.schedule)
  var moved = 0, seated = after.schedule.places.count((id, _) => not before.schedule.places.has(id))
  for id, place in before.schedule.places {
    has_moved = after.schedule.places.get(id) is some(saved) and saved != place
    if still_holds or not touches(changed, before, after, id) {
      expect is_kept(before, after, id)
      moved += Int(has_moved)
    } else {
      seated += Int(has_moved)
    }
  }

  // An untouched place moves only to make room, and at most one does for each person.
  expect moved <= seated
}

fn has_transferred(before: World, after: World, id: Str) -> Bool {
  span = before.schedule.sessions[before.schedule.places[id].session].span
  before.department_during(id, span) != after.department_during(id, span)
}

// A place is dropped only if it can't be put back beside those that rank as high and were kept.
pub fn expect_no_needless_loss(before: World, after: World) {
  for id, place in before.schedule.places {
    if is_kept(before, after, id) { continue }
    own_rank = (rank(before, after, place), has_transferred(before, after, id))
    var restored = Schedule { ..after.schedule, places: Map() }
    for other, theirs in before.schedule.places {
      is_rival = is_kept(before, after, other)
        and (rank(before, after, theirs), has_transferred(before, after, other)) <= own_rank
        and after.allows(Schedule { ..after.schedule, places: Map.of_pairs([(other, theirs)]) })
      if other == id or is_rival { restored.places[other] = theirs }
    }

    expect not after.allows(restored)
  }
}

// Likewise for a session, which ranks as its best place does, or first of all once it's over.
pub fn expect_no_needless_cancellation(before: World, after: World) {
  expect after.schedule.sessions.all((id, session) => before.schedule.sessions.get(id) == session)
  for id, session in before.schedule.sessions {
    if after.schedule.sessions.has(id) { continue }
    var restored = Schedule { ..after.schedule, places: Map() }
    restored.sessions.retain(
      (other, _) => session_rank(before, after, other) <= session_rank(before, after, id)
    )
    restored.sessions[id] = session
    expect not after.allows(restored)
  }
}

fn session_rank(before: World, after: World, id: Int) -> (Bool, Bool, (Bool, Bool)) {
  places = before.schedule.places.values().filter(place => place.session == id)
  best = places.map(place => rank(before, after, place)).min() else movable
  (before.schedule.sessions[id].span.end > after.now, places.is_empty(), best)
}
