// What a change of roster may do to a schedule. Like the model, it only asks the proved audit
// what's allowed.
import ./model { World }
import ./random_rosters { Part }
import ./roster { Id }
import ./schedule { Place, Schedule }

// Where places compete, the lower rank wins.
fn rank(before: World, after: World, place: Place) -> (Bool, Bool) {
  (after.is_open(before.schedule.sessions[place.session]), not place.is_confirmed)
}

// The rank of a place that may be moved to make room for someone.
const movable = (true, true)

fn is_kept(before: World, after: World, id: Str) -> Bool {
  place = before.schedule.places[id]
  saved = after.schedule.places.get(id) else return false
  saved == place or rank(before, after, place) == movable
}

fn departments_of(world: World, id: Str) -> List<Text> {
  (world.roster.employees.get(id) else return []).shifts.map(shift => Text(copy shift.department))
}

// Whether a change to one part of the roster could have any bearing on someone's place.
fn touches(changed: Part, before: World, after: World, id: Str) -> Bool {
  session = before.schedule.sessions[before.schedule.places[id].session]
  own = departments_of(before, id)
  match changed {
    :room(room) => session.room == room
    :presenter(presenter) => session.presenter == presenter
    :department(department) => own.has(department)
    :employee(other) => (departments_of(before, other) + departments_of(after, other)).any(
      department => own.has(department)
    )
    :several => true
  }
}

pub fn expect_untouched_places_stay(changed: Part, before: World, after: World) {
  still_holds = after.allows(before.schedule)
  var moved = 0, seated = after.schedule.places.count((id, _) => not before.schedule.places.has(id))
  for id, place in before.schedule.places {
    has_moved = after.schedule.places.get(id) is some(saved) and saved != place
    if still_holds or not touches(changed, before, after, id) {
      expect is_kept(before, after, id)
      moved += Int(has_moved)
    } else {
      seated += Int(has_moved)
    }
  }

  // An untouched place moves only to make room, and at most one does for each person.
  expect moved <= seated
}

// This one doesn't ask the audit. Only these three things can cost someone a past place.
pub fn expect_past_places_stay(before: World, after: World) {
  for id, place in before.schedule.places {
    session = before.schedule.sessions[place.session]
    if session.span.end > after.now { continue }
    stays = after.roster.employees.get(id) is some(employee)
      and employee.languages.has(session.language)
      and employee.deadline >= session.span.end
    expect (after.schedule.places.get(id) == place) == stays
  }
}

fn has_transferred(before: World, after: World, id: Str) -> Bool {
  span = before.schedule.sessions[before.schedule.places[id].session].span
  before.department_during(id, span) != after.department_during(id, span)
}

// Whether a place was kept, or only moved to make room, and still holds where it was.
fn survives(before: World, after: World, id: Str) -> Bool {
  places = Map.of_pairs([(Id(copy id), before.schedule.places[id])])
  is_kept(before, after, id) and after.allows(Schedule { ..after.schedule, places })
}

// The sessions that are over or that these places are in, and nothing else.
fn only(before: World, after: World, people: [Id]) -> Schedule {
  var schedule = copy before.schedule
  schedule.places.retain((id, _) => people.has(id))
  used = schedule.places.values().map(place => place.session)
  schedule.sessions.retain((id, session) => session.span.end <= after.now or used.has(id))
  schedule
}

// A place is dropped only if it can't be put back, with its session, beside those that rank as high
// and were kept.
pub fn expect_no_needless_loss(before: World, after: World) {
  people = before.schedule.places.keys()
  for id in people {
    if is_kept(before, after, id) { continue }
    rivals = people.filter(other => {
      survives(before, after, other)
        and standing(before, after, other) <= standing(before, after, id)
    })

    expect not after.allows(only(before, after, rivals + [id]))
  }
}

fn standing(before: World, after: World, id: Str) -> ((Bool, Bool), Bool, Moment) {
  place = before.schedule.places[id]
  start = before.schedule.sessions[place.session].span.start
  (rank(before, after, place), has_transferred(before, after, id), start)
}

// Even with nobody in it, a session is canceled only for one that's in use, over or no later.
pub fn expect_no_needless_cancellation(before: World, after: World) {
  expect after.schedule.sessions.all((id, session) => before.schedule.sessions.get(id) == session)
  in_use =
    only(before, after, before.schedule.places.keys().filter(id => survives(before, after, id)))
  for id, session in before.schedule.sessions {
    if after.schedule.sessions.has(id) { continue }
    var restored = Schedule { ..after.schedule, places: Map() }
    restored.sessions.retain(
      (other, kept) => in_use.sessions.has(other) or kept.span.start <= session.span.start
    )
    restored.sessions[id] = session
    expect not after.allows(restored)
  }
}
