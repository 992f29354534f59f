// The stored data, and the rules that every change to it has to pass.
import error
import server/saved_state { Tx }
import server/store
import ./access
import ./roster { Roster }

// Each table's key is, or begins with, a campaign's id.
pub type State { pub rosters: store.Table<Text, Frozen<Roster>> = store.Table() }
pub State is store.Tables

pub const database = saved_state.Database<State>.new()

// Fails with 404 if there's no such campaign.
pub fn State.roster(self, campaign: Str) -> Frozen<Roster> { error.found(@rosters.get(campaign)) }

pub State is saved_state.Stored {
  fn rules(before: State, after: State, edit tx: Tx) {
    // A new table won't compile until it's listed here.
    State { rosters } = after

    is_team = tx.role >= access.team_role
    team_loads = is_team or rosters.all_changes(before.rosters, (_, _, _) => false)
    tx.guard_rule("only the team changes a roster", team_loads)
  }
}
