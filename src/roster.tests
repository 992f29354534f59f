import json { Tree }
import ./samples { clinic, hour, shift, worker }

fn is_accepted(shifts: List<Shift>) -> Bool {
  clinic([("ann", Employee { ..worker(0, 1), shifts })]).validate() catch _ { return false }
  true
}

test "shifts may touch and come in any order, but not overlap" {
  expect is_accepted([]) and is_accepted([shift(16, 24), shift(8, 16, "lab")])
  expect not is_accepted([shift(15, 24), shift(0, 2), shift(8, 16, "lab")])
  expect not is_accepted([shift(8, 16), shift(8, 16)])
}

test "a shift is in a known department, and lasts at most a week" {
  expect not is_accepted([shift(8, 16, "kitchen")])
  expect is_accepted([shift(0, 168)]) and not is_accepted([shift(0, 169)])
}

test "a roster has at most 10,000 employees" {
  var roster = clinic([])
  for i in 0..10_000 { roster.employees["e{i}"] = worker(8, 16) }
  roster.validate()
  roster.employees["extra"] = worker(8, 16)
  expect roster.validate() fails error.Error { status: 400, .. }
}

test "a roster has at most 250,000 shifts" {
  shifts = List.filled_by(250_000, i => shift(i, i + 1))
  expect is_accepted(shifts) and not is_accepted(shifts + [shift(-1, 0)])
}

// Each way to leave one member out of some JSON, at any depth, with that member's name.
fn omissions(tree: Tree) -> List<(Text, Tree)> {
  var found = List<(Text, Tree)>()
  match tree {
    :object(fields) => for i, name in fields.names {
      var shorter = copy tree
      _ = shorter.remove(name)
      found.push((name, shorter))
      for (inner_name, inner) in omissions(fields.values[i]) {
        _ = shorter.put(name, inner)
        found.push((inner_name, shorter))
      }
    }
    :list(items) => for item in items {
      found.extend(omissions(item).map(((name, inner)) => (name, Tree.list([inner]))))
    }
    else => {}
  }

  found
}

// A roster replaces the last one, so a field that quietly took a default would undo what it had.
test "only the settings and a department's periods may be left out of a roster" {
  var roster = clinic([("ann", worker(8, 16))])
  roster.departments["ward"].periods = [Period { start: hour(0), end: hour(8), minimum_staff: 1 }]
  optional = "settings session_minutes start_every_minutes travel_minutes notice_minutes periods"
  ids = "ward lab oak pat ann"
  whole = Tree.read_json(json.encode(roster)) else panic("it was just written")
  for (name, shorter) in omissions(whole) {
    is_read = json.try_decode<Roster>(shorter.json()) is not none
    expect (name, is_read) == (name, optional.words().has(name) or ids.words().has(name))
  }
}
