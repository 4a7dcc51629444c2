// Chooses each student's faults.
import bitset { BitSet }
import cursor
import random
import sha256
import ./lab { Fault }
import ./network
import ./search { Candidate, Search }

// One student's faults. Only this module can make one.
pub type Draw { pub readonly points: Size, pub readonly faults: List<Fault> }
  claim @faults.sum(fault => fault.points) == @points
  claim is_allowed(@faults)

// No fault is there twice, is forbidden by another, or could hide what another has changed.
pub spec fn is_allowed(faults: [Fault]) -> Bool {
  every i in 0..faults.size {
    every j in 0..faults.size {
      if i != j {
        faults[i].name != faults[j].name
          and not faults[i].avoids.has(faults[j].name)
          and not collide(faults[i], faults[j])
      }
    }
  }
}

spec fn collide(a: Fault, b: Fault) -> Bool {
  any ours in a.changes {
    any theirs in b.changes { network.clash(ours, theirs) }
  }
}

pub fn can_combine(a: Fault, b: Fault) -> Bool {
  a.name != b.name
    and not a.avoids.has(b.name)
    and not b.avoids.has(a.name)
    and not a.changes.any(ours => b.changes.any(theirs => ours.overlaps(theirs)))
}

// The faults to draw from.
pub type Deck { faults: List<Fault>, candidates: List<Candidate>, search: Search }

pub fn Deck.new(take faults: List<Fault>) -> Deck {
  var candidates = faults.map(fault => Candidate { points: fault.points, rivals: BitSet.new() })
  for i in 0..faults.size {
    for j in 0..i {
      if not can_combine(faults[i], faults[j]) {
        candidates[i].rivals.add(j)
        candidates[j].rivals.add(i)
      }
    }
  }

  Deck { faults, search: Search.new(candidates), candidates }
}

// Returns none if no allowed faults add up to `points`. Otherwise any that do may be drawn.
//
// It goes through the faults in a shuffled order, and keeps each one if the rest of the points can
// still be made. The search only advises, so a slip there can't make a draw break the rules.
pub fn Deck.draw(edit self, points: Size, seed: Str, student: Str) -> Draw? {
  claim if result is some(draw) { draw.points == points }

  var order = List.filled_by(@faults.size, at => Size(at)), rng = generator(seed, student)
  rng.shuffle(edit order)

  var chosen = List<Fault>(), left = points, open = BitSet.of(order)
  if not @search.can_make(open, points) { return none }
  for at in order {
    invariant chosen.sum(fault => fault.points) + left == points and is_allowed(chosen)

    fault = @faults[at]
    open.remove(at)
    if fault.points > left or not chosen.all(other => can_combine(fault, other)) { continue }

    var still_open = copy open
    still_open.remove_all(@candidates[at].rivals)
    if @search.can_make(still_open, left - fault.points) {
      chosen.push(fault)
      left -= fault.points
      open = still_open
    }
  }

  if left != 0 { panic("the search said that the points could be made") }
  Draw { points, faults: chosen }
}

// A student's numbers come from their own name, so the rest of the roster makes no difference.
fn generator(seed: Str, student: Str) -> random.Rng {
  var input = List<u8>()
  cursor.put_length_prefixed(edit input, seed.bytes)
  input.extend(student)
  random.new(sha256.sha256(input).load_le64(0))
}
