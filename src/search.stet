// Answers whether some faults, of which no two are rivals, add up to a number of points. Faults are
// known here only by their positions.
//
// The answer is exact. The problem is NP-hard, so a large and tangled set of rivals can be slow.
import bitset { BitSet }

pub data Candidate { points: Size, rivals: BitSet }

pub type Search {
  candidates: List<Candidate>,               // in the order that they're searched
  places: List<Size>,                        // where each of the caller's faults is in that order
  dead_ends: Set<(List<u64>, Int)> = Set(),  // open faults, and points that they can't make
}

// Past this many, dead ends are forgotten. That costs time, and never changes an answer.
const max_dead_ends = 1 << 20

pub fn Search.new(candidates: [Candidate]) -> Search {
  order = search_order(candidates)
  var places = List.filled(order.size, Size(0))
  for place, at in order { places[at] = place }

  arranged = order.map(at => Candidate {
    ..candidates[at],
    rivals: rearranged(candidates[at].rivals, places),
  })

  Search { candidates: arranged, places }
}

fn rearranged(positions: BitSet, places: [Size]) -> BitSet {
  BitSet.of(positions.list().map(at => places[at]))
}

// Returns an order in which rivals are close together. The search then settles one group of rivals
// before it starts on the next, and so meets the same dead ends however it settled the others.
fn search_order(candidates: [Candidate]) -> List<Size> {
  var order = List<Size>(), placed = BitSet.new(), next = 0
  starts = List.filled_by(candidates.size, at => Size(at))
  for start in starts.sorted_by(at => candidates[at].rivals.count()) {
    if placed.add(start) { order.push(start) }
    while next < order.size {
      for rival in candidates[order[next]].rivals.iter() {
        if placed.add(rival) { order.push(rival) }
      }

      next += 1
    }
  }

  order
}

// Returns true if some of the `open` faults add up to exactly `points`.
pub fn Search.can_make(edit self, open: BitSet, points: Int) -> Bool {
  @explore(rearranged(open, @places), points)
}

fn Search.explore(edit self, open: BitSet, points: Int) -> Bool {
  if points <= 0 { return points == 0 }
  state = (copy open.key(), points)
  if @dead_ends.has(state) { return false }

  var rest = copy open
  while rest.first_from(0) is some(first) and @might_make(rest, points) {
    rest.remove(first)
    var compatible = copy rest
    compatible.remove_all(@candidates[first].rivals)
    if @explore(compatible, points - @candidates[first].points) { return true }
  }

  if @dead_ends.size >= max_dead_ends { @dead_ends = Set() }
  @dead_ends.add(state)
  false
}

// A quick test, which is only sure when it returns false. It splits the faults into groups whose
// members are all rivals, and takes at most one from each, ignoring rivals in other groups.
fn Search.might_make(self, open: BitSet, points: Size) -> Bool {
  var ungrouped = copy open, totals = BitSet.of([0])
  while ungrouped.first_from(0) is some(first) {
    before = copy totals
    var joinable = copy ungrouped
    while joinable.first_from(first) is some(member) {
      totals.add_all(raised(before, @candidates[member].points, points))
      ungrouped.remove(member)
      joinable.retain_all(@candidates[member].rivals)
    }

    if totals.has(points) { return true }
  }

  false
}

// Adds `amount` to each total. Those above `limit` may be left out.
fn raised(totals: BitSet, amount: Size, limit: Size) -> BitSet {
  words = totals.key()
  whole_words = amount / 64
  bits = amount % 64
  var moved = List.filled(whole_words + words.size + 1, u64(0))
  for at, word in words {
    moved[whole_words + at] |= word <<% bits
    if bits > 0 { moved[whole_words + at + 1] |= word >> (64 - bits) }
  }

  moved.truncate(limit / 64 + 1)
  BitSet.of_words(moved)
}
