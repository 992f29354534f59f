import ./samples { clinic, shift, worker }

fn is_accepted(shifts: List<Shift>) -> Bool {
  clinic([("ann", Employee { ..worker(0, 1), shifts })]).validate() catch _ { return false }
  true
}

test "shifts may touch and come in any order, but not overlap" {
  expect is_accepted([]) and is_accepted([shift(16, 24), shift(8, 16, "lab")])
  expect not is_accepted([shift(15, 24), shift(0, 2), shift(8, 16, "lab")])
  expect not is_accepted([shift(8, 16), shift(8, 16)])
}

test "a shift is in a known department, and lasts at most a week" {
  expect not is_accepted([shift(8, 16, "kitchen")])
  expect is_accepted([shift(0, 168)]) and not is_accepted([shift(0, 169)])
}

test "a roster has at most 10,000 employees" {
  var roster = clinic([])
  for i in 0..10_000 { roster.employees["e{i}"] = worker(8, 16) }
  roster.validate()
  roster.employees["extra"] = worker(8, 16)
  expect roster.validate() fails error.Error { status: 400, .. }
}

test "a roster has at most 250,000 shifts" {
  shifts = List.filled_by(250_000, i => shift(i, i + 1))
  expect is_accepted(shifts) and not is_accepted(shifts + [shift(-1, 0)])
}
