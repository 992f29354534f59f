// A room's or a presenter's time.
import ./roster { Id, Settings }
import ./span { Span }

data Booking { site: Id, span: Span }

// Both lists are in order of their starts.
pub type Diary {
  available: List<Span>,  // None lies within another, so their ends are in order too.
  travel: Duration,
  bookings: List<Booking> = [],
  longest: Duration = 0s,  // No booking lasts longer.
}

pub fn Diary.of(available: [Span], travel: Duration) -> Diary {
  var kept = List<Span>()
  for span in available.sorted_by(span => span.start) {
    if not (kept.last() is some(last) and last.contains(span)) { kept.push(span) }
  }

  Diary { available: kept, travel }
}

pub fn Diary.book(edit self, site: Id, span: Span) {
  index = @bookings.partition_point(booking => booking.span.start <= span.start)
  @bookings.insert(index, Booking { site, span })
  @longest = max(@longest, span.length())
}

pub fn Diary.cancel(edit self, site: Id, span: Span) {
  _ = @bookings.remove(@bookings.find(Booking { site, span }) else panic("it was booked"))
}

pub fn Diary.is_free(self, site: Str, span: Span) -> Bool { @fit(site, span) is :free_until(_) }

// The first run of starts for which this is free, beginning within `starts`. With no site, it has
// to be free for any site.
pub fn Diary.first_free(self, site: Str?, settings: Settings, starts: Span) -> Span? {
  var slot = settings.first_slot(starts.start)
  while slot.start < starts.end {
    match @fit(site, slot) {
      :free_until(end) => return settings.starts(Span { ..slot, end })
      :busy_until(end) => slot = settings.first_slot(end)
      :unavailable => break
    }
  }

  none
}

// `unavailable` means that no later span of that length would fit either.
type Fit = free_until(Moment) | busy_until(Moment) | unavailable

fn Diary.fit(self, site: Str?, span: Span) -> Fit {
  window = @available.get(@available.partition_point(window => window.end < span.end))
    else return :unavailable
  if window.start > span.start { return :busy_until(window.start) }

  var end = window.end
  earliest = span.start - @travel - @longest
  for booking in @bookings[@bookings.partition_point(booking => booking.span.start <= earliest)..] {
    if booking.span.start - @travel >= end { break }
    taken = if site == booking.site { booking.span } else { booking.span.widened(@travel) }
    if taken.overlaps(span) { return :busy_until(taken.end) }
    if taken.start >= span.end { end = min(end, taken.start) }
  }

  :free_until(end)
}
