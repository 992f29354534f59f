// Those who lack a place, by the site and the language of a session that they could come to.
import ./board { Board }
import ./roster { Id, Language }
import ./span { Span }

// A time when someone who lacks a place could come.
pub data Opening { person: Int, department: Int, span: Span }

// The openings at one site in one language, in order of their starts.
pub data Audience { site: Id, language: Language, openings: List<Opening>, longest: Duration }

// There's one for each site, and each language that's `spoken` by a presenter.
pub fn of(board: Board, spoken: Set<Language>) -> List<Audience> {
  var groups = Map<(Id, Language), List<Opening>>()
  for person in board.waiting() {
    windows = board.windows(person)
    for language in Set.of(board.employee(person).languages).intersection(spoken) {
      for window in windows {
        opening = Opening { person, department: window.department, span: window.span }
        groups.get_or_insert((window.site, language), []).push(opening)
      }
    }
  }

  // People with many languages make these large, so they're moved and not copied.
  groups.keys().map(((site, language)) => {
    var openings = replace(edit groups[(site, language)], [])
    openings.sort_by(opening => opening.span.start)
    longest = openings.map(opening => opening.span.length()).max() else panic("a group isn't empty")
    Audience { site, language, openings, longest }
  })
}

// Those that a session at this time would fit in, and that are accepted.
pub fn Audience.open_during(self, span: Span, accepts: fn(Opening) -> Bool) -> List<Opening> {
  first = @openings.partition_point(opening => opening.span.start < span.start - @longest)
  @openings[first..@started_by(span.start)].filter(
    opening => span.end <= opening.span.end and accepts(opening)
  )
}

pub fn Audience.starting_after(self, at: Moment) -> [Opening] { @openings[@started_by(at)..] }

fn Audience.started_by(self, at: Moment) -> Int {
  @openings.partition_point(opening => opening.span.start <= at)
}
