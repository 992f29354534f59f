// Stretches of time.
import json { Json }

// A span includes its start and not its end, so one that starts as another ends doesn't overlap it.
pub data Span { start: Moment, end: Moment } where start < end, "has to end after it starts"
pub Span is Json

pub fn Span.length(self) -> Duration { @end - @start }

pub fn Span.has(self, at: Moment) -> Bool { @start <= at < @end }

pub fn Span.contains(self, inner: Span) -> Bool { @start <= inner.start and inner.end <= @end }

pub fn Span.overlaps(self, other: Span) -> Bool { @start < other.end and other.start < @end }
