// The checks on how a saved schedule may change. Like the audit, which looks at one schedule alone,
// they share no logic with the code that builds schedules.
part sheet_checks

import ./audit
import ./past_shifts { PastShifts }
import ./roster { Id, Roster }
import ./schedule { Mark, Place, Schedule }

// One save of a campaign. `roster` and `past` are those that are in force after it.
pub data Change {
  roster: Frozen<Roster>,
  past: Frozen<PastShifts>,
  before: Frozen<Schedule>,
  after: Frozen<Schedule>,
  now: Moment,
  recorded: Int?,  // The session whose sheet it records
}

fn Change.is_open(self, schedule: Schedule, session_id: Int) -> Bool {
  schedule.sessions.get(session_id) is some(session)
    and session.span.start - @now >= 1m * @roster.settings.notice_minutes
}

// A place names its session by id, so editing a session would move everyone in it unnoticed.
pub fn Change.keeps_the_record(self) -> Bool {
  every id, session in @before.sessions {
    if @after.sessions.get(id) is some(saved) { saved == session } else { session.span.end > @now }
  }
}

// Otherwise, someone who chose from an old list of options could get a session that they never saw.
pub fn Change.uses_fresh_ids(self) -> Bool {
  @before.next_session_id <= @after.next_session_id and every id, _ in @after.sessions {
    @before.sessions.has(id) or @before.next_session_id <= id < @after.next_session_id
  }
}

// A session keeps its time and length for good, so it has to be added with the right ones.
pub fn Change.adds_sessions_as_set(self) -> Bool {
  settings = @roster.settings
  every id, session in @after.sessions {
    @before.sessions.has(id)
      or (session.span.length() == 1m * settings.session_minutes
        and session.span.start.micros() % (1m * settings.start_every_minutes).micros() == 0)
  }
}

pub fn Change.joins_only_open_sessions(self) -> Bool {
  every id, place in @after.places {
    (@before.places.get(id)?.session == place.session and @before.sessions.has(place.session))
      or @is_open(@after.value, place.session)
      or (@is_on_recorded_sheet(id) and @is_briefed(@after.value, id))
  }
}

// Nobody counts as covered by a briefing that has begun, unless they had that place already, or
// were on its sheet and are marked present, or are its walk-in. The audit relies on this when it
// skips the seats and staffing of a session that's over.
pub proof fn nobody_is_covered_after_the_fact(change: Change, id: Id) {
  require change.keeps_the_record(), change.joins_only_open_sessions(), change.keeps_the_sheets()
  claim if change.after.places.get(id) is some(place)
      and change.after.session_of(id) is some(session)
      and session.span.start < change.now {
    change.before.session_of(id) == session
      or (change.is_on_recorded_sheet(id)
        and change.mark(change.before.value, place.session, id) is not none
        and change.mark(change.after.value, place.session, id) is some(:present | :walked_in))
      or (change.recorded == place.session
        and change.mark(change.after.value, place.session, id) is some(:walked_in))
  }
}

// The service may move a place to make room only while it's provisional and its session is open.
fn Change.is_movable(self, place: Place) -> Bool {
  not place.is_confirmed and @is_open(@before.value, place.session)
}

pub fn Change.unseats_nobody(self) -> Bool {
  every id, _ in @before.places { @after.places.has(id) }
}

// Whether a person's new place is one that the service couldn't have given them by itself.
fn Change.takes_a_choice(self, id: Str, place: Place) -> Bool {
  earlier = @before.places.get(id) else return place.is_confirmed
  earlier != place and (place.is_confirmed or not @is_movable(earlier))
}

// The person who switched or confirmed their place, if anyone did.
pub fn Change.chooser(self) -> Id? {
  claim (result is none) == every id, place in @after.places {
    not place.is_confirmed or @before.places.get(id) == place
  }

  for id, place in @after.places {
    if place.is_confirmed and @before.places.get(id) != place { return id }
  }

  none
}

pub fn Change.is_chosen_only_by(self, chooser: Id?) -> Bool {
  every id, place in @after.places { not @takes_a_choice(id, place) or chooser == id }
}

// Whatever someone else chooses, I still have a place, and it isn't confirmed for me. If I've
// confirmed it, or its session has closed, it's in the same room at the same time.
pub proof fn others_cannot_disturb_a_place(change: Change, chooser: Id?, me: Id) {
  require change.keeps_the_record(), change.unseats_nobody(), change.is_chosen_only_by(chooser)
  require chooser != me
  claim if change.before.places.get(me) is some(place)
      and change.before.session_of(me) is some(session) {
    has_closed = session.span.start - change.now < 1m * change.roster.settings.notice_minutes
    change.after.places.get(me)?.is_confirmed == place.is_confirmed
      and if (place.is_confirmed or has_closed) and change.after.session_of(me) is some(saved) {
        saved == session
      }
  }
}

// A change of roster adds no session, and cancels one only if it can't be held beside the rest.
pub fn Change.keeps_sessions_that_hold(self) -> Bool {
  travel = 1m * @roster.settings.travel_minutes
  @after.sessions.all((id, _) => @before.sessions.has(id))
    and every id, session in @before.sessions {
      @after.sessions.has(id)
        or not audit.can_host(@roster.value, session, 0)
        or @after.sessions.any((_, other) => audit.clash(session, other, travel))
    }
}

// Where places compete, the one with the earlier rank wins.
type Rank = closed_and_confirmed | closed | confirmed | movable

fn Change.rank(self, place: Place) -> Rank {
  match (@is_open(@before.value, place.session), place.is_confirmed) {
    (false, true) => :closed_and_confirmed
    (false, false) => :closed
    (true, true) => :confirmed
    (true, false) => :movable
  }
}

fn Change.is_kept(self, id: Str, place: Place) -> Bool {
  @after.places.get(id) is some(saved) and (saved == place or @is_movable(place))
}

// A change of roster takes a place only if there's no longer room for it and its session, even with
// newcomers, all the places of a lower rank, and the sessions that only they need left out.
pub fn Change.keeps_places_that_hold(self) -> Bool {
  claim result == every rank: Rank { @keeps_places_of(rank) }

  Rank.all.all(rank => @keeps_places_of(rank))
}

fn Change.keeps_places_of(self, rank: Rank) -> Bool {
  var taken = copy @before.places
  taken.retain((id, place) => @rank(place) == rank and not @is_kept(id, place))
  taken.is_empty() or not audit.has_room_for_any(@roster.value, @rivals(rank), taken, @now)
}

// Once my session is over, my place stays whatever a roster says of shifts, departments, rooms or
// presenters.
pub proof fn a_past_place_stays(change: Change, me: Id) {
  require change.keeps_the_record(), change.keeps_places_that_hold()
  claim if change.before.session_of(me) is some(session)
      and session.span.end <= change.now
      and change.roster.employees.get(me) is some(employee)
      and employee.languages.has(session.language)
      and session.span.end <= employee.deadline {
    change.after.places.get(me) == change.before.places.get(me)
      and change.after.session_of(me) == session
  }

  if change.before.places.get(me) is some(place) {
    prove change.keeps_places_of(change.rank(place))
  }
}

// The places that could fairly have won against one of this rank, where they were before the
// change. Each canceled session is put back, unless one that they need is in its way.
fn Change.rivals(self, rank: Rank) -> Schedule {
  claim every id, session in @after.sessions { result.sessions.get(id) == session }

  var rivals = Schedule { ..@after.value, places: @before.places }
  rivals.places.retain((id, place) => {
    Int(@rank(place)) <= Int(rank)
      and @is_kept(id, place)
      and @roster.employees.get(id) is some(employee)
      and @after.sessions.get(place.session) is some(session)
      and audit.can_attend(@roster.value, employee, session, @now)
  })

  used = Set.of(rivals.places.values().map(place => place.session))
  var needed = copy @after.sessions
  needed.retain((id, session) => used.has(id) or session.span.end <= @now)
  travel = 1m * @roster.settings.travel_minutes
  for id, session in @before.sessions {
    if @after.sessions.has(id) { continue }
    if not needed.any((_, other) => audit.clash(session, other, travel)) {
      rivals.sessions[id] = session
    }
  }

  rivals
}
