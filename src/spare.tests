import ./roster { Period }
import ./samples { hour, hours }
import ./staffing

type Small = Int where 0 <= it <= 5
data Stretch { start: Small, extra: Small }

fn Stretch.span(self) -> Span { hours(@start, @start + @extra + 1) }

test "one more may leave exactly when the proved check finds no shortage" (
  minimum_staff: Small,
  max_away: Small,
  periods: [(Stretch, Small)],
  others: [Stretch],
  asked: [Stretch],
) {
  department = Department {
    site: "north",
    minimum_staff,
    max_away,
    periods: periods.map(((when, minimum)) => {
      Period { start: when.span().start, end: when.span().end, minimum_staff: minimum }
    }),
  }

  shifts = others.map(stretch => stretch.span()) + [hours(0, 11)]
  var spare = Spare.of(department, shifts), absences = List<Span>()
  for stretch in asked {
    span = stretch.span()
    is_safe = staffing.find_shortage(department, shifts, absences + [span], hour(0)) is none
    expect (spare.during(span).people() > 0) == is_safe
    expect spare.spare_times(hours(0, 11)).any(part => part.contains(span)) == is_safe
    expect spare.above_minimum(hours(0, 11)).any(part => part.contains(span))
      == (spare.during(span).by_minimum > 0)
    if is_safe {
      spare.add_away(span, 1)
      absences.push(span)
    } else if absences.pop() is some(last) {
      spare.add_away(last, -1)
    }
  }
}
