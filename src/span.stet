// Stretches of time.
import json { Json }

// A span includes its start and not its end, so one that starts as another ends doesn't overlap it.
pub data Span { start: Moment, end: Moment } where start < end, "has to end after it starts"
pub Span is Json

// Returns none if it would be empty.
pub fn Span.between(start: Moment, end: Moment) -> Span? {
  if start < end { Span { start, end } } else { none }
}

pub fn Span.length(self) -> Duration { @end - @start }

pub fn Span.has(self, at: Moment) -> Bool { @start <= at < @end }

pub fn Span.contains(self, inner: Span) -> Bool { @start <= inner.start and inner.end <= @end }

pub fn Span.overlaps(self, other: Span) -> Bool { @start < other.end and other.start < @end }

pub fn Span.intersection(self, other: Span) -> Span? {
  Span.between(max(@start, other.start), min(@end, other.end))
}

pub fn Span.widened(self, margin: Duration) -> Span {
  Span { start: @start - margin, end: @end + margin }
}
