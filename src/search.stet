// Finds faults, of which no two are rivals, that add up to a number of points. Faults are known
// here only by their positions.
//
// The search is exact. The problem is NP-hard, so a large and tangled set of rivals can be slow.
part proofs/search

import bitset { BitSet }

pub data Candidate { points: Size, rivals: BitSet }

// Each rival is another of the candidates, and the rivalry goes both ways.
pub spec fn are_mutual(candidates: [Candidate]) -> Bool {
  every at, candidate in candidates {
    every rival: Size {
      if candidate.rivals.has(rival) {
        rival < candidates.size and rival != at and candidates[rival].rivals.has(at)
      }
    }
  }
}

// The picks are all open, none is there twice, no two are rivals, and they add up to the points.
pub spec fn is_choice(candidates: [Candidate], open: BitSet, picks: [Size], points: Int) -> Bool {
  (every at in picks { at < candidates.size and open.has(at) })
    and (every j in 0..picks.size {
      every i in 0..j { picks[i] != picks[j] }
    })
    and (every a in picks {
      every b in picks { not candidates[a].rivals.has(b) }
    })
    and picks.sum(at => worth(candidates, at)) == points
}

pub spec fn is_dead_end(candidates: [Candidate], open: BitSet, points: Int) -> Bool {
  every picks: List<Size> { not is_choice(candidates, open, picks, points) }
}

pub spec fn worth(candidates: [Candidate], at: Size) -> Int {
  claim result >= 0

  candidates.get(at)?.points else 0
}

pub type Search {
  pub readonly given: List<Candidate>,       // in the caller's order
  candidates: List<Candidate>,               // in the order that they're searched
  places: List<Size>,                        // where each of the caller's faults is in that order
  order: List<Size>,                         // and which of them is at each place
  dead_ends: Set<(List<u64>, Int)> = Set(),  // open faults, and points that they can't make
}
  claim are_mutual(@given) and are_mutual(@candidates)
  claim are_inverse(@order, @places) and is_arranged(@candidates, @given, @order)
  claim every state in @dead_ends {
    every open: BitSet {
      if open.key() == state.0 { is_dead_end(@candidates, open, state.1) }
    }
  }

// Past this many, dead ends are forgotten. That costs time, and never changes an answer.
const max_dead_ends = 1 << 20

pub fn Search.new(take candidates: List<Candidate>) -> Search {
  proved require are_mutual(candidates)
  claim identical(result.given, candidates)

  order = strays_first(search_order(candidates), candidates)
  places = inverse(order, candidates.size)
  arranged = order.map(at => Candidate {
    ..candidates[at],
    rivals: rearranged(candidates[at].rivals, places),
  })

  Search { given: candidates, candidates: arranged, places, order }
}

fn inverse(order: [Size], count: Size) -> List<Size> {
  proved require lists_each_once(order, count)
  claim result.size == count and are_inverse(order, result)

  var places = List.filled(count, Size(0))
  for place, at in order { places[at] = place }

  proof pigeonhole_in_range(order, at => at, 0, count)
  proof pigeonhole_in_range(places, place => place, 0, order.size)
  places
}

fn rearranged(positions: BitSet, places: [Size]) -> BitSet {
  claim every place: Int {
    result.has(place) == any at in 0..places.size { positions.has(at) and places[at] == place }
  }

  BitSet.of(positions.list().map(at => places[at]))
}

// Returns an order in which rivals are close together. The search then settles one group of rivals
// before it starts on the next, and so meets the same dead ends however it settled the others.
fn search_order(candidates: [Candidate]) -> List<Size> {
  proved require are_mutual(candidates)
  claim lists_each_once(result, candidates.size)

  var order = List<Size>(), placed = BitSet.new(), next = 0
  starts = List.filled_by(candidates.size, at => Size(at))
  sorted = starts.sorted_by(at => candidates[at].rivals.count())
  for step, start in sorted {
    invariant lists_once(order, placed, candidates.size)
    invariant every done in sorted[..step] { placed.has(done) }

    if placed.add(start) { order.push(start) }
    while next < order.size {
      for rival in candidates[order[next]].rivals.iter() {
        if placed.add(rival) { order.push(rival) }
      }

      next += 1
    }
  }

  order
}

// Each stray that's moved to the front can double the work of a hard search.
const max_strays = 8

// Most faults' points may be multiples of some step, such as 5. Whether a total can be made then
// turns on the few strays, and `might_make` can't tell until they're settled. So they go first, or
// the search would try every choice of the others before it got to them.
fn strays_first(order: [Size], candidates: [Candidate]) -> List<Size> {
  proved require lists_each_once(order, candidates.size)
  claim lists_each_once(result, candidates.size)

  step = common_step(candidates.map(candidate => candidate.points))
  order.sorted_by(at => candidates[at].points % step == 0)
}

// Returns the largest number that divides all but a few of the points.
fn common_step(points: [Size]) -> Int {
  claim result >= 1

  // Testing a few of them first rules out most steps at little cost.
  sample = points.first_items(max_strays + 1)
  for step in reverse 2..=(points.max() else 0) {
    if sample.any(each => each % step == 0)
        and points.count(each => each % step != 0) <= max_strays {
      return step
    }
  }

  1
}

// Goes through the faults in this order, and keeps each one if the rest of the points can still be
// made. It always has a plan for making them, and each step keeps that or finds another.
pub fn Search.first_choice(edit self, order: [Size], points: Size) -> List<Size>? {
  claim identical(@given, old @given)
  claim if result is some(picks) { is_choice(@given, BitSet.of(order), picks, points) }
  claim if result is none { is_dead_end(@given, BitSet.of(order), points) }

  var chosen = List<Size>(), left: Int = points, open = BitSet.of(order)
  spec all = open
  var plan = try @find(open, points)
  for step, at in order {
    invariant is_choice(@given, all, chosen, points - left) and is_choice(@given, open, plan, left)
    invariant every other: Size {
      if open.has(other) {
        all.has(other)
          and order[step..].has(other)
          and every pick in chosen { pick != other and not @given[pick].rivals.has(other) }
      }
    }

    if not open.remove(at) or @given[at].points > left { continue }
    var still_open = copy open
    still_open.remove_all(@given[at].rivals)
    still_left = left - @given[at].points
    if plan.find(at) is some(planned) {
      _ = plan.remove(planned)
    } else {
      plan = @find(still_open, still_left) else continue
    }

    chosen.push(at)
    (open, left) = (still_open, still_left)
  }

  prove plan.is_empty()
  chosen
}

// Returns some of the `open` faults that add up to exactly `points`, or none if there aren't any.
pub fn Search.find(edit self, open: BitSet, points: Int) -> List<Size>? {
  claim identical(@given, old @given)
  claim if result is some(picks) { is_choice(@given, open, picks, points) }
  claim if result is none { is_dead_end(@given, open, points) }

  open_places = rearranged(open, @places)
  found = @explore(open_places, points)
  prove every picks: List<Size> {
    if is_choice(@given, open, picks, points) { found is not none }
  } by {
    prove is_choice(@candidates, open_places, picks.map(at => @places.get(at) else 0), points)
  }

  picks = try found
  picks.map(place => @order[place])
}

fn Search.explore(edit self, open: BitSet, points: Int) -> List<Size>? {
  claim identical(self, Search { ..old self, dead_ends: @dead_ends })
  claim if result is some(picks) { is_choice(@candidates, open, picks, points) }
  claim if result is none { is_dead_end(@candidates, open, points) }

  if points < 0 { return none }
  if points == 0 { return [] }
  state = (copy open.key(), points)
  if @dead_ends.has(state) { return none }

  var rest = copy open
  while rest.first_from(0) is some(first) and @might_make(rest, points) {
    invariant every at: Size {
      if rest.has(at) { open.has(at) }
    }

    invariant if is_dead_end(@candidates, rest, points) { is_dead_end(@candidates, open, points) }

    spec before = rest
    rest.remove(first)
    var compatible = copy rest
    compatible.remove_all(@candidates[first].rivals)
    if @explore(compatible, points - @candidates[first].points) is some(others) {
      return others + [first]
    }

    proof with_or_without(@candidates, before, first, rest, compatible, points)
  }

  prove every other: BitSet {
    if other.key() == open.key() { is_dead_end(@candidates, other, points) }
  } by {
    same_key(other, open)
  }

  if @dead_ends.size >= max_dead_ends { @dead_ends = Set() }
  @dead_ends.add(state)
  none
}

// A quick test, which is only sure when it returns false. It splits the faults into groups whose
// members are all rivals, and takes at most one from each, ignoring rivals in other groups.
fn Search.might_make(self, open: BitSet, points: Size) -> Bool {
  claim if points > 0 and not result { is_dead_end(@candidates, open, points) }

  var ungrouped = copy open, totals = BitSet.of([0])
  while ungrouped.first_from(0) is some(first) {
    invariant points == 0 or not totals.has(points)

    // Whatever a choice takes from the groups so far, its total is among these.
    invariant every picks: List<Size> {
      if is_choice(@candidates, open, picks, points) {
        totals.has(worth_outside(@candidates, picks, ungrouped))
      }
    }

    before = copy totals
    var joinable = copy ungrouped
    while joinable.first_from(first) is some(member) {
      invariant every at: Size {
        if joinable.has(at) { ungrouped.has(at) }
      }

      invariant every picks: List<Size> {
        if is_choice(@candidates, open, picks, points) {
          totals.has(worth_outside(@candidates, picks, ungrouped))
            and (before.has(worth_outside(@candidates, picks, ungrouped))
              or every at in picks { not joinable.has(at) })
        }
      }

      totals.add_all(raised(before, @candidates[member].points, points))
      spec with_member = ungrouped
      ungrouped.remove(member)
      prove every picks: List<Size> {
        if is_choice(@candidates, open, picks, points) {
          worth_outside(@candidates, picks, ungrouped)
            == worth_outside(@candidates, picks, with_member)
              + if picks.has(member) { worth(@candidates, member) } else { 0 }
        }
      } by {
        grouping_adds(@candidates, picks, with_member, member, ungrouped)
      }

      joinable.retain_all(@candidates[member].rivals)
    }

    if totals.has(points) { return true }
  }

  false
}

// Adds `amount` to each total. Those above `limit` may be left out.
fn raised(totals: BitSet, amount: Size, limit: Size) -> BitSet {
  claim every total: Size {
    if totals.has(total) and total + amount <= limit { result.has(total + amount) }
  }

  words = totals.key()
  whole_words = amount / 64
  bits = amount % 64
  var moved = List.filled(whole_words + words.size + 1, u64(0))
  for at, word in words {
    invariant every total in 0..64 * at {
      if has_bit(words, total) { has_bit(moved, total + amount) }
    }

    moved[whole_words + at] |= word <<% bits
    if bits > 0 { moved[whole_words + at + 1] |= word >> (64 - bits) }
  }

  moved.truncate(limit / 64 + 1)
  BitSet.of_words(moved)
}
