// The sessions that a plan could add, and the order in which they're tried.
import ./span { Span }

// A run of starts for which there was a room and a presenter for an audience. A session with any of
// those starts reaches at most `reach` people.
pub data Candidate { audience: Int, starts: Span, reach: Int }

// The best has the lowest rank.
pub fn rank(candidate: Candidate) -> (Int, Moment, Int) {
  (-candidate.reach, candidate.starts.start, candidate.audience)
}

fn is_better(a: Candidate, b: Candidate) -> Bool { rank(a) < rank(b) }

// The candidates that a pass has yet to try. Most come up only once, and a heap of them all is
// slow.
pub type Queue { surveyed: [Candidate], put_back: Heap<Candidate> = Heap() }

// These have to be in order of rank.
pub fn Queue.of(surveyed: [Candidate]) -> Queue { Queue { surveyed } }

pub fn Queue.pop(edit self) -> Candidate? {
  next = @surveyed.first() else return @put_back.pop(is_better)
  if @put_back.peek() is some(other) and is_better(other, next) { return @put_back.pop(is_better) }
  @surveyed = @surveyed[1..]
  next
}

pub fn Queue.push(edit self, candidate: Candidate) { @put_back.push(candidate, is_better) }
