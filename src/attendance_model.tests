// What recording a sheet does, written out from README.md one person at a time.
import ./model { World }
import ./roster { Id }
import ./schedule { Mark, Place }

pub fn sheet_of(world: World, session: Int) -> List<Id> {
  world.marks.keys().filter(line => line.0 == session).map(line => line.1)
}

// The sessions where someone has this mark, earliest first.
pub fn marked_in(world: World, id: Id, mark: Mark) -> List<Int> {
  world.schedule.sessions.keys()
    .filter(session => world.marks.get((session, id)) == mark)
    .sorted_by(session => (world.schedule.sessions[session].span.end, session))
}

// The marks and places before any free seat is filled.
pub fn after_recording(take world: World, session: Int, present: [Id]) -> World {
  for id in sheet_of(world, session) {
    world.marks[(session, id)] = if present.has(id) { :present } else { :absent }
    employee = world.roster.employees[id]
    suitable = marked_in(world, id, :present).filter(each => {
      attended = world.schedule.sessions[each]
      employee.languages.has(attended.language) and employee.deadline >= attended.span.end
    })

    held = world.schedule.places.get(id)?.session
    if suitable.first() is some(earliest) {
      if held != earliest { world.schedule.places[id] = Place { session: earliest } }
    } else if held == session {
      world.schedule.places.retain((other, _) => other != id)
    }
  }

  world
}
