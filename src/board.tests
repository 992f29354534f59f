import random
import ./carry_over { open_board }
import ./planner
import ./plans
import ./random_rosters { random_roster }
import ./samples { clinic, hour, schedule_of, session_at, shift, worker }

test "options are the open sessions in a shift, in a language and by the deadline" {
  ann = Employee {
    ..worker(0, 1),
    deadline: hour(33),
    shifts: [shift(30, 38), shift(22, 24, "lab")],
  }

  sessions = [32, 33, 21, 22, 23, 24, 30].map(start => session_at(start)) + [session_at(31, "es")]
  saved = schedule_of(sessions.map(session => (session, List<Text>())))
  var roster = clinic([("ann", ann)])
  roster.settings.notice_minutes = 60
  board = open_board(Frozen.of(roster), saved, hour(22))
  expect board.options(0).map(option => (option.session, option.department))
    == [(5, some(1)), (7, some(0)), (1, some(0))]
}

test "the first free option is the first with no obstacle, as places come and go" (seed: u32) {
  var rng = random.new(seed)
  var board = open_board(Frozen.of(random_roster(edit rng)), Schedule {}, hour(0))
  plans.adopt(edit board, planner.propose(board))
  for _ in 0..100 {
    person = rng.below(board.seats.size)
    _ = board.unseat(person)
    free = board.options(person).filter(option => board.obstacle(option) is none)
    expect board.first_free(person) == free.first()
    expect board.first_free(person, except: free.first()) == free.get(1)
    if rng.below(4) > 0 and rng.choice(free) is some(option) { board.seat(person, Seat { option }) }
  }
}
