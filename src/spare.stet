// How many more people a department can spare at each moment, as places are given and taken back.
import ./roster { Department, Period }
import ./span { Span }

// A step lasts until the next one. `above_minimum` is for the shifts alone, and may be negative. It
// isn't counted past `max_away + 1`, where it makes no difference, so a large department has few
// steps.
data Step { start: Moment, above_minimum: Int, away: Int = 0 }

// The steps are in order, and there's one in force at every moment of every shift.
pub type Spare { max_away: Int, steps: List<Step> }

pub fn Spare.of(department: Department, shifts: [Span]) -> Spare {
  var arrivals = Map<Moment, Int>()
  for shift in shifts {
    arrivals.get_or_insert(shift.start, 0) += 1
    arrivals.get_or_insert(shift.end, 0) -= 1
  }

  for period in department.periods {
    for at in [period.start, period.end] { _ = arrivals.get_or_insert(at, 0) }
  }

  var steps = List<Step>(), on_shift = 0, begun = Heap<Period>()
  var upcoming = department.periods.sorted_by(period => period.start).reversed()
  times = arrivals.keys().sorted()
  for start in times {
    on_shift += arrivals[start]
    while upcoming.last()?.start == start { begun.push(upcoming.pop() else break, is_higher) }
    while begun.peek() is some(period) and period.end <= start { begun.pop(is_higher) }
    minimum = begun.peek()?.minimum_staff else department.minimum_staff
    above_minimum = min(on_shift - minimum, department.max_away + 1)
    if steps.last()?.above_minimum != above_minimum or times.last() == start {
      steps.push(Step { start, above_minimum })
    }
  }

  Spare { max_away: department.max_away, steps }
}

fn is_higher(a: Period, b: Period) -> Bool { a.minimum_staff > b.minimum_staff }

// How many more people each rule would let go, for the whole of a span.
pub data Allowance { by_minimum: Int, by_limit: Int }

pub fn Allowance.people(self) -> Int { min(@by_minimum, @by_limit) }

// Like the methods below, this takes a span that's within one of the department's shifts.
pub fn Spare.during(self, span: Span) -> Allowance {
  var allowance = Allowance { by_minimum: Int.max_value(), by_limit: @max_away }
  for step in @steps[@step_at(span.start)..] {
    if step.start >= span.end { break }
    allowance.by_minimum = min(allowance.by_minimum, step.above_minimum - step.away)
    allowance.by_limit = min(allowance.by_limit, @max_away - step.away)
  }

  allowance
}

// The parts of a span in which one more person could be away, in order.
pub fn Spare.spare_times(self, span: Span) -> List<Span> { @parts_within(span, @max_away) }

// The same, if there were no `max_away`.
pub fn Spare.above_minimum(self, span: Span) -> List<Span> { @parts_within(span, Int.max_value()) }

fn Spare.parts_within(self, span: Span, max_away: Int) -> List<Span> {
  var parts = List<Span>()
  for i in @step_at(span.start)..@steps.size - 1 {
    step = @steps[i]
    if step.start >= span.end { break }
    if step.away >= min(step.above_minimum, max_away) { continue }
    (start, end) = (max(step.start, span.start), min(@steps[i + 1].start, span.end))
    if parts.last()?.end == start {
      parts[parts.size - 1].end = end
    } else {
      parts.push(Span { start, end })
    }
  }

  parts
}

// The numbers stay as they are at a moment of a shift, at least until this one.
pub fn Spare.next_change(self, at: Moment) -> Moment { @steps[@step_at(at) + 1].start }

pub fn Spare.add_away(edit self, span: Span, people: Int) {
  first = @split_at(span.start)
  end = @split_at(span.end)
  for i in first..end { @steps[i].away += people }
}

fn Spare.step_at(self, at: Moment) -> Int { @steps.partition_point(step => step.start <= at) - 1 }

// Returns the index of a step that starts exactly at `at`.
fn Spare.split_at(edit self, at: Moment) -> Int {
  index = @step_at(at)
  if @steps[index].start == at { return index }
  @steps.insert(index + 1, Step { ..@steps[index], start: at })
  index + 1
}
