import ./samples { hour, hours }

const ward = Department { site: "north", minimum_staff: 2, max_away: 2 }

test "a shortage is found when a colleague goes home partway through a briefing" {
  shifts = [hours(8, 16), hours(8, 16), hours(8, 12)]
  expect find_shortage(ward, shifts, [hours(10, 12)], hour(0)) is none
  expect find_shortage(ward, shifts, [hours(11, 13)], hour(0)) == hour(12)
  expect find_shortage(ward, shifts, [hours(11, 13)], hour(13)) is none
}

test "the limit on leaving together covers briefings that overlap" {
  shifts = List.filled(9, hours(8, 16))
  expect find_shortage(ward, shifts, [hours(8, 10), hours(8, 10), hours(10, 12)], hour(0)) is none
  expect find_shortage(ward, shifts, [hours(8, 10), hours(8, 10), hours(9, 11)], hour(0)) == hour(9)
}

test "a period replaces the usual minimum, and the highest of two applies" {
  night = Period { start: hour(0), end: hour(6), minimum_staff: 1 }
  rounds = Period { start: hour(3), end: hour(4), minimum_staff: 2 }
  department = Department { ..ward, periods: [rounds, night] }
  shifts = List.filled(2, hours(0, 8))
  expect find_shortage(department, shifts, [hours(0, 3)], hour(0)) is none
  expect find_shortage(department, shifts, [hours(2, 4)], hour(0)) == hour(3)
  expect find_shortage(department, shifts, [hours(5, 7)], hour(0)) == hour(6)
}

test "a department that's short with nobody away isn't a shortage" {
  expect find_shortage(ward, [hours(8, 16)], [], hour(0)) is none
}
