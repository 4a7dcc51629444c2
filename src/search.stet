// Answers whether some faults, of which no two are rivals, add up to a number of points. Faults are
// known here only by their positions.
//
// The answer is exact. The problem is NP-hard, so a large and tangled set of rivals can be slow.
import bitset { BitSet }

pub data Candidate { points: Size, rivals: BitSet }

pub type Search { candidates: List<Candidate> }

pub fn Search.new(take candidates: List<Candidate>) -> Search { Search { candidates } }

// Returns the faults of `open` that can still be chosen once this one has been.
pub fn Search.after_choosing(self, at: Size, take open: BitSet) -> BitSet {
  open.remove(at)
  open.remove_all(@candidates[at].rivals)
  open
}

// Returns true if some of the `open` faults add up to exactly `points`.
pub fn Search.can_make(edit self, open: BitSet, points: Int) -> Bool {
  if points <= 0 { return points == 0 }

  var rest = copy open
  while rest.first_from(0) is some(first) {
    if @can_make(@after_choosing(first, copy rest), points - @candidates[first].points) {
      return true
    }

    rest.remove(first)
  }

  false
}
