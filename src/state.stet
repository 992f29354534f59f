// The stored data, and the rules that every change to it has to pass.
import error
import server/saved_state { Tx }
import server/store
import ./access
import ./audit
import ./board { Board }
import ./carry_over { open_board }
import ./continuity { Change }
import ./past_shifts { PastShifts }
import ./roster { Roster }
import ./schedule { Schedule }

// The row lasts until its holder leaves the roster, so a revoked key only loses its hash. `tenure`
// tells them from anyone else who has had their id, and passes to each key that they're given.
pub data Key { hash: Text?, tenure: Text = "" }

pub data KeyIndexes { hash: store.Index<Text> }

pub KeyIndexes is store.Indexes<(Text, Text), Key> {
  fn add_keys(edit self, _holder: (Text, Text), key: Key) {
    if key.hash is some(hash) { @hash.add_unique(hash) }
  }
}

// Each table's key is, or begins with, a campaign's id. A roster is large and seldom changes, so
// it's kept apart from its schedule.
pub type State {
  pub rosters: store.Table<Text, Frozen<Roster>> = store.Table(),
  pub schedules: store.Table<Text, Frozen<Schedule>> = store.Table(),
  pub keys: store.Table<(Text, Text), Key, store.InMemory, KeyIndexes> = store.Table(),
  pub pasts: store.Table<Text, Frozen<PastShifts>> = store.Table(),
}

pub State is store.Tables

pub const database = saved_state.Database<State>.new()

// Fails with 404 if there's no such campaign.
pub fn State.roster(self, campaign: Str) -> Frozen<Roster> { error.found(@rosters.get(campaign)) }

// A campaign has an empty schedule until one is saved.
pub fn State.schedule(self, campaign: Str) -> Frozen<Schedule> {
  @schedules.get(campaign) else Frozen.of(Schedule {})
}

// A campaign has none until a roster changes a shift that has begun.
pub fn State.past(self, campaign: Str) -> Frozen<PastShifts> {
  @pasts.get(campaign) else Frozen.of(Map())
}

pub fn State.board(self, campaign: Str, now: Moment) -> Board {
  open_board(@roster(campaign), @schedule(campaign).value, now)
}

pub fn State.save(edit self, campaign: Str, board: Board) {
  @schedules.put(campaign, Frozen.of(board.schedule()))
}

pub fn State.remove_campaign(edit self, campaign: Str) {
  // A new table won't compile until it's listed here.
  State { rosters: _, schedules: _, keys: _, pasts: _ } = self
  @rosters.remove(campaign)
  @schedules.remove(campaign)
  @pasts.remove(campaign)
  _ = @keys.remove_range(:under(campaign))
}

// The caller's id of the employee that a key was issued for.
pub fn State.key_holder(self, hash: Str) -> Text? {
  ((campaign, employee), key) = try @keys.find(it => it.hash, hash)
  access.caller_id(campaign, employee, key.tenure)
}

fn State.is_on_roster(self, holder: (Text, Text)) -> Bool {
  (campaign, employee) = holder
  @rosters.get(campaign) is some(roster) and roster.employees.has(employee)
}

pub State is saved_state.Stored {
  // A key may have been revoked since its request began.
  fn check_caller(self, user: saved_state.AppUser, _now: Moment) {
    hash = user.key_hash else return
    if @key_holder(hash) is none { fail error.new(401, code: "key_revoked") }
  }

  fn rules(before: State, after: State, edit tx: Tx) {
    // A new table won't compile until it's listed here.
    State { rosters, schedules, keys, pasts } = after

    (reloaded, rescheduled) =
      (changed(before.rosters, rosters), changed(before.schedules, schedules))
    is_team = tx.role >= access.team_role
    tx.guard_rule("only the team changes a roster", is_team or reloaded.is_empty())
    tx.guard_rule(
      "only the team changes a key",
      is_team or keys.all_changes(before.keys, (_, _, _) => false),
    )

    tx.guard_rule("a saved roster is valid", rosters.all_changes(before.rosters, (_, _, saved) => {
      (saved else return true).validate() catch _ { return false }
      true
    }))

    // Otherwise, a leaver's key and replies would pass to the next person who's given their id.
    tx.guard_rule(
      "a key's holder is on the roster",
      keys.all_changes(before.keys, (holder, _, key) => key is none or after.is_on_roster(holder))
        and reloaded.all(
          campaign => keys.all().under(campaign).keys().all(holder => after.is_on_roster(holder))
        ),
    )

    tx.guard_rule(
      "past shifts change only with their roster",
      reloaded.has_all(changed(before.pasts, pasts)),
    )

    tx.guard_rule(
      "a leaver's past shifts go with them",
      reloaded.all(
        campaign => after.past(campaign).all((id, _) => after.is_on_roster((campaign, id)))
      ),
    )

    for campaign in reloaded.union(rescheduled) {
      roster = rosters.get(campaign) else Frozen.of(Roster.empty())
      schedule = after.schedule(campaign)
      past = after.past(campaign)
      audit_campaign(roster.value, past.value, schedule.value, edit tx)
      if not rosters.has(campaign) and not schedules.has(campaign) { continue }  // It was deleted.

      earlier = before.schedule(campaign)
      recorded = continuity.find_recorded(earlier.value, schedule.value)
      change = Change { roster, past, before: earlier, after: schedule, now: tx.now, recorded }
      check_any_change(change, edit tx)
      if reloaded.has(campaign) {
        check_new_roster(change, edit tx)
      } else if recorded is not none {
        check_recording(change, is_team, edit tx)
      } else {
        check_plan_or_switch(campaign, change, is_team, edit tx)
      }

      tx.guard_rule("a sheet keeps its people and their marks", change.keeps_the_sheets())
      tx.guard_rule("the briefed aren't booked again", change.keeps_the_briefed())
    }
  }
}

// The campaigns whose rows differ.
fn changed<V: Copy + Owned + Equal>(
  before: store.Table<Text, V>,
  after: store.Table<Text, V>,
) -> Set<Text> {
  var campaigns = Set<Text>()
  _ = after.all_changes(before, (campaign, _, _) => {
    campaigns.add(campaign)
    true
  })

  campaigns
}

fn audit_campaign(roster: Roster, past: PastShifts, schedule: Schedule, edit tx: Tx) {
  tx.guard_rule("every place suits its holder", audit.places_suit(roster, schedule, tx.now))
  tx.guard_rule("every session is real", audit.sessions_are_real(roster, schedule, tx.now))
  tx.guard_rule("no sessions clash", audit.nothing_clashes(roster, schedule, tx.now))
  tx.guard_rule("departments stay staffed", audit.departments_are_staffed(roster, schedule, tx.now))
  tx.guard_rule("every sheet has its session", audit.sheets_have_sessions(schedule))
  tx.guard_rule("a missed session is nobody's cover", audit.no_place_was_missed(schedule))
  tx.guard_rule(
    "a walk-in's cover is during their shift",
    audit.walk_ins_were_at_work(roster, past, schedule),
  )
}

fn check_any_change(change: Change, edit tx: Tx) {
  tx.guard_rule("a session stays as it was saved", change.keeps_the_record())
  tx.guard_rule("a session's id isn't reused", change.uses_fresh_ids())
  tx.guard_rule("a new session follows the settings", change.adds_sessions_as_set())
  tx.guard_rule("nobody joins a closed session", change.joins_only_open_sessions())
}

fn check_new_roster(change: Change, edit tx: Tx) {
  tx.guard_rule("a new roster confirms no place", change.chooser() is none)
  tx.guard_rule("a new roster records no sheet", change.recorded is none)
  tx.guard_rule("a new roster keeps just the sessions that hold", change.keeps_sessions_that_hold())
  tx.guard_rule("a new roster keeps the places that hold", change.keeps_places_that_hold())
}

fn check_recording(change: Change, is_team: Bool, edit tx: Tx) {
  tx.guard_rule("only the team records a sheet", is_team)
  tx.guard_rule("a recorded session is over", change.records_a_finished_session())
  tx.guard_rule("a recording keeps the sessions", change.after.sessions == change.before.sessions)
  tx.guard_rule("a recording confirms no place", change.chooser() is none)
  tx.guard_rule("a recording leaves other places alone", change.takes_only_the_places_it_should())
  tx.guard_rule("those who came have their earliest session", change.places_those_who_came())
}

fn check_plan_or_switch(campaign: Str, change: Change, is_team: Bool, edit tx: Tx) {
  tx.guard_rule("nobody loses a place", change.unseats_nobody())
  tx.guard_rule(
    "only the team adds or cancels a session",
    is_team or change.after.sessions == change.before.sessions,
  )

  // The team may act for one person at a time.
  chooser = change.chooser()
  may_choose = if chooser is some(id) {
    is_team or access.is_caller(tx.user_id, campaign, id)
  } else {
    true
  }

  tx.guard_rule(
    "a confirmed or closed place is its holder's choice",
    may_choose and change.is_chosen_only_by(chooser),
  )
}
