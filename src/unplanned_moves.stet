// Refuses the moves that are sure to strand someone. Millions of moves can do harm for a few
// reasons, so each part of a switch is tried by itself, and only once.
//
// A move that isn't refused here is then tried in full. So it's always safe to answer that someone
// could be spared, and it's each answer that they couldn't that needs its reason.
part of unplanned

// The answers so far, for one chooser.
data KnownHarm {
  departures: Map<(Int, Option), Bool> = Map(),  // `strands_even_without`'s
  seats: Map<Int, Stranded?> = Map(),            // `stranded_by_seat`'s
  arrivals: Map<Option, Stranded?> = Map(),      // `stranded_by_arrival`'s
  time_gains: Map<(Int, Option), Bool> = Map(),  // `could_gain_time`'s
}

fn Unplanned.is_sure_to_strand(edit self, option: Option, move: Move<Option>) -> Bool {
  if @strands_even_without(move.person, option) { return true }

  // The other part of the switch is the mover's arrival. Its seat is tried first, since that's the
  // same for the movers of every department. Then the chooser stands in for the mover, so that the
  // answer does for all their colleagues.
  if @stranded_by_seat(move.to.session) is some(stranded)
      and not @could_be_spared(stranded, option, move) {
    return true
  }

  @stranded_by_arrival(move.to) is some(stranded) and not @could_be_spared(stranded, option, move)
}

// Whether the chooser's joining would strand someone even if the mover then needed no place. Giving
// the mover one could only take more.
fn Unplanned.strands_even_without(edit self, mover: Int, option: Option) -> Bool {
  if @known.departures.get((mover, option)) is some(strands) { return strands }
  strands = @stranded_by([leaving(mover), @joining(option)]) is not none
  @known.departures[(mover, option)] = strands
  strands
}

// Someone who'd be stranded if a seat in a session were taken, and with it the room and the
// presenter of one that's empty.
fn Unplanned.stranded_by_seat(edit self, session: Int) -> Stranded? {
  if @known.seats.get(session) is some(stranded) { return stranded }
  at_risk =
    @groups.relying_on(@chooser) + @groups.competing_for(@outlook, session, department: none)
  @outlook.reserve_seat(session)
  stranded = @groups.find_stranded(edit @outlook, at_risk)
  @outlook.undo()
  @known.seats[session] = stranded
  stranded
}

// Whether someone whom the mover's arrival alone would strand might not be by the whole switch.
// That differs in three ways: the chooser joins `option`, which only takes more; the mover leaves
// their old place; and the new one is provisional, so the mover could move again.
fn Unplanned.could_be_spared(
  edit self,
  stranded: Stranded,
  option: Option,
  move: Move<Option>,
) -> Bool {
  match stranded.owed {
    :own_session => @could_gain_time(stranded.person, move.person)
    :any_way_in => @could_gain_way(stranded.person, option, move)
  }
}

// Nobody moves for a session of someone's own, so it could only come from the place that the mover
// leaves, and would be near it. This looks there with nobody arriving, which can only find more.
fn Unplanned.could_gain_time(edit self, person: Int, mover: Int) -> Bool {
  vacated = @place_of(mover)
  near = @outlook.near(vacated.session)
  if not @works_during(person, near) { return false }  // A session has to be within their shift.
  if @known.time_gains.get((person, vacated)) is some(has_time) { return has_time }
  @outlook.make([leaving(mover)])
  has_time = @outlook.find_chance(person, during: near) is not none
  @outlook.undo()
  @known.time_gains[(person, vacated)] = has_time
  has_time
}

// A way in could come from the place that the mover leaves, or from their moving again.
fn Unplanned.could_gain_way(edit self, person: Int, option: Option, move: Move<Option>) -> Bool {
  vacated = @place_of(move.person)

  // The arrival was tried with the mover still in their old place. If the two overlap, that counted
  // them as away twice, so it shows nothing.
  counted_twice =
    @outlook.span_of(:existing(vacated)).overlaps(@outlook.span_of(:existing(move.to)))
  counted_twice
    or @frees_seat_or_room(vacated, option)
    or @frees_useful_absence(person, vacated, option)
    or @could_move_again_for(person, option, move)
}

// A way takes at most one seat in a session, so another is of use only if it was full. Its room and
// presenter are freed only by its last person. If the chooser joins that session, it frees neither.
fn Unplanned.frees_seat_or_room(self, vacated: Option, option: Option) -> Bool {
  sitting = @outlook.board.sittings[vacated.session]
  vacated.session != option.session and (sitting.is_full() or sitting.people.size == 1)
}

// Whether a way for a person could need the mover's department to spare one more, at the time of
// the place that the mover leaves.
fn Unplanned.frees_useful_absence(self, person: Int, vacated: Option, option: Option) -> Bool {
  spot = Spot.existing(vacated)
  (department, span) = (spot.department(), @outlook.span_of(spot))

  // Nothing is freed if the chooser is away from that department for all of that time instead.
  if option.department == department and @outlook.span_of(:existing(option)).contains(span) {
    return false
  }

  // A way takes at most two people from a department: this one, and whoever moves for them. So if
  // it could spare two already, it wasn't what kept them out.
  if @outlook.board.spare[department].during(span).people() >= 2 { return false }

  // One of those two has to be away then. Whoever moves would need a free seat or a free room, and
  // this person would need a shift in that department.
  @outlook.has_space_during(vacated.session)
    or @outlook.board.windows(person)
      .any(window => window.department == department and window.span.overlaps(span))
}

// Whether, after the whole switch, the mover could make room for a person too.
fn Unplanned.could_move_again_for(
  edit self,
  person: Int,
  option: Option,
  move: Move<Option>,
) -> Bool {
  // The mover is only in the way of sessions that overlap their own.
  if not @works_during(person, @outlook.span_of(:existing(move.to))) { return false }
  @outlook.make([moving(move), @joining(option)])
  could_move = @outlook.could_give_way(move.person, person)
  @outlook.undo()
  could_move
}

fn Unplanned.place_of(self, mover: Int) -> Option {
  (@outlook.board.seats[mover] else panic("whoever moves has a seat")).option
}

fn Unplanned.works_during(self, person: Int, span: Span) -> Bool {
  @outlook.board.employee(person).shifts.any(shift => shift.span().overlaps(span))
}
