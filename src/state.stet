// The stored data, and the rules that every change to it has to pass.
import error
import server/saved_state { Tx }
import server/store
import ./access
import ./audit
import ./board { Board }
import ./roster { Roster }
import ./schedule { Schedule }

// Each table's key is, or begins with, a campaign's id. A roster is large and seldom changes, so
// it's kept apart from its schedule.
pub type State {
  pub rosters: store.Table<Text, Frozen<Roster>> = store.Table(),
  pub schedules: store.Table<Text, Frozen<Schedule>> = store.Table(),
}

pub State is store.Tables

pub const database = saved_state.Database<State>.new()

// Fails with 404 if there's no such campaign.
pub fn State.roster(self, campaign: Str) -> Frozen<Roster> { error.found(@rosters.get(campaign)) }

// A campaign has an empty schedule until one is saved.
pub fn State.schedule(self, campaign: Str) -> Frozen<Schedule> {
  @schedules.get(campaign) else Frozen.of(Schedule {})
}

pub fn State.board(self, campaign: Str, now: Moment) -> Board {
  Board.open(@roster(campaign), @schedule(campaign).value, now)
}

pub fn State.save(edit self, campaign: Str, board: Board) {
  @schedules.put(campaign, Frozen.of(board.schedule()))
}

pub State is saved_state.Stored {
  fn rules(before: State, after: State, edit tx: Tx) {
    // A new table won't compile until it's listed here.
    State { rosters, schedules } = after

    is_team = tx.role >= access.team_role
    team_loads = is_team or rosters.all_changes(before.rosters, (_, _, _) => false)
    tx.guard_rule("only the team changes a roster", team_loads)

    // A change to either a roster or its schedule can break these.
    var campaigns = Set<Text>()
    _ = rosters.all_changes(before.rosters, (id, _, _) => {
      campaigns.add(id)
      true
    })

    _ = schedules.all_changes(before.schedules, (id, _, _) => {
      campaigns.add(id)
      true
    })

    for campaign in campaigns {
      roster = rosters.get(campaign) else Frozen.of(Roster {})
      audit_campaign(roster.value, after.schedule(campaign).value, edit tx)
    }
  }
}

fn audit_campaign(roster: Roster, schedule: Schedule, edit tx: Tx) {
  tx.guard_rule("every place suits its holder", audit.places_suit(roster, schedule))
  tx.guard_rule("every session is real", audit.sessions_are_real(roster, schedule, tx.now))
  tx.guard_rule("no sessions clash", audit.nothing_clashes(roster, schedule, tx.now))
  tx.guard_rule("departments stay staffed", audit.departments_are_staffed(roster, schedule, tx.now))
}
