// What recording a sheet does, written out from README.md one person at a time.
import ./model { World }
import ./roster { Id }
import ./schedule { Mark, Place }

pub fn sheet_of(world: World, session: Int) -> List<Id> {
  world.marks.keys().filter(line => line.0 == session).map(line => line.1)
}

// The sessions where someone has this mark, earliest first.
pub fn marked_in(world: World, id: Id, mark: Mark) -> List<Int> {
  world.schedule.sessions.keys()
    .filter(session => world.marks.get((session, id)) == mark)
    .sorted_by(session => (world.schedule.sessions[session].span.start, session))
}

// The marks and places before any free seat is filled.
pub fn after_recording(take world: World, session: Int, present: [Id], walk_ins: [Id]) -> World {
  for id in world.roster.employees.keys() {
    line = (session, id)
    is_named = present.has(id) or walk_ins.has(id)
    if world.marks.has(line) and not world.walk_ins.has(line) {
      world.marks[line] = if is_named { :present } else { :absent }
    } else if is_named {
      world.marks[line] = :present
      world.walk_ins.add(line)
    } else if world.walk_ins.has(line) {
      world.marks.swap_remove(line)
      world.walk_ins.swap_remove(line)
    } else {
      continue
    }

    employee = world.roster.employees[id]
    suitable = marked_in(world, id, :present).filter(each => {
      attended = world.schedule.sessions[each]
      employee.languages.has(attended.language)
        and employee.deadline >= attended.span.end
        and world.at_work[(each, id)]
    })

    held = world.schedule.places.get(id)?.session
    if suitable.first() is some(earliest) {
      if held != earliest { world.schedule.places[id] = Place { session: earliest } }
    } else if held == session {
      world.schedule.places.retain((other, _) => other != id)
    }
  }

  world
}
