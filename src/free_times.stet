// The times at which a room and a presenter are both free. Thousands of people are asked about at
// once, so each day's times are worked out when they're first needed, and kept.
import ./hosts { Hosts }
import ./roster { Id, Language, Settings }
import ./span { Span }

pub type FreeTimes {
  hosts: Hosts,
  settings: Settings,
  by_day: Map<(Id, Language), Map<Moment, List<Span>>> = Map(),
}

pub fn FreeTimes.of(take hosts: Hosts, settings: Settings) -> FreeTimes {
  FreeTimes { hosts, settings }
}

// Every time within a span that a new session could have, in order.
pub fn FreeTimes.within(edit self, site: Str, language: Language, span: Span) -> List<Span> {
  edit known = @by_day.get_or_insert((site, language), Map())
  var found = List<Span>(), day = span.start.round_down(24h)
  while day < span.end {
    starts = Span { start: day, end: day + 24h }
    times = known.get_or_insert_by(day, () => {
      @settings.slots(Span { ..starts, end: starts.end + 1m * @settings.session_minutes })
        .filter(slot => starts.has(slot.start) and @hosts.can_add(site, language, slot))
    })

    found.extend(times.filter(slot => span.contains(slot)))
    day = starts.end
  }

  found
}
