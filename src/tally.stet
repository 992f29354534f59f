// Counts how many of a list of spans include a moment, by binary search.
import ./span { Span }

pub const end_of_time = Moment.checked_from_micros(1 << 59) else panic("it's in range")

pub spec fn people_at(spans: [Span], at: Moment) -> Int { spans.count(span => span.has(at)) }

pub type Tally { starts: List<Moment>, ends: List<Moment> }

// A count, which stays the same up to `until`.
pub data Reading { count: Int, until: Moment }

pub spec fn Tally.is_in_order(self) -> Bool { is_in_order(@starts) and is_in_order(@ends) }

pub spec fn Tally.counts(self, spans: [Span]) -> Bool {
  @is_in_order() and every at: Moment { @count_at(at) == people_at(spans, at) }
}

pub fn Tally.of(spans: [Span]) -> Tally {
  claim result.counts(spans)

  Tally {
    starts: in_order(spans.map(span => span.start)),
    ends: in_order(spans.map(span => span.end)),
  }
}

pub spec fn Tally.count_at(self, at: Moment) -> Int { passed(@starts, at) - passed(@ends, at) }

pub fn Tally.read(self, at: Moment) -> Reading {
  proved require @is_in_order()
  claim result.count == @count_at(at)
  claim every later: Moment {
    if at <= later < result.until { @count_at(later) == result.count }
  }

  (started, ended) = (read_passed(@starts, at), read_passed(@ends, at))
  Reading { count: started.count - ended.count, until: min(started.until, ended.until) }
}

spec fn is_in_order(times: [Moment]) -> Bool {
  every i in 0..times.size {
    every j in i..times.size { times[i] <= times[j] }
  }
}

spec fn passed(times: [Moment], at: Moment) -> Int { times.count(time => time <= at) }

fn in_order(take times: List<Moment>) -> List<Moment> {
  claim is_in_order(result)
  claim every at: Moment { passed(result, at) == passed(old times, at) }

  times.sort_by_int(time => time.micros())
  times
}

fn read_passed(times: [Moment], at: Moment) -> Reading {
  proved require is_in_order(times)
  claim result.count == passed(times, at)
  claim every later: Moment {
    if at <= later < result.until { passed(times, later) == result.count }
  }

  count = times.partition_point(time => time <= at)
  Reading { count, until: times.get(count) else end_of_time }
}

// Returns a moment that's in more than one of the spans, if there is one.
pub fn find_overlap(spans: [Span]) -> Moment? {
  claim if result is some(at) { people_at(spans, at) > 1 }
  claim if result is none {
    every at: Moment { people_at(spans, at) <= 1 }
  }

  tally = Tally.of(spans)
  var at = (try spans.min_by(span => span.start)).start
  while at < end_of_time {
    reading = tally.read(at)
    if reading.count > 1 { return at }
    at = reading.until
  }

  none
}
