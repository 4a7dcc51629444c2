// Chooses each student's faults.
part proofs/draw

import bitset { BitSet }
import cursor
import random
import sha256
import ./lab { Fault }
import ./network
import ./search { Candidate, Search }

// One student's faults. Only this module can make one.
pub type Draw { pub readonly points: Size, pub readonly faults: List<Fault> }
  claim @faults.sum(fault => fault.points) == @points
  claim is_allowed(@faults)

// No fault is there twice, is forbidden by another, or could hide what another has changed.
pub spec fn is_allowed(faults: [Fault]) -> Bool {
  every i in 0..faults.size {
    every j in 0..faults.size {
      if i != j {
        faults[i].name != faults[j].name
          and not faults[i].avoids.has(faults[j].name)
          and not collide(faults[i], faults[j])
      }
    }
  }
}

pub spec fn are_allowed_from(deck: [Fault], faults: [Fault]) -> Bool {
  is_allowed(faults) and every fault in faults { deck.has(fault) }
}

pub spec fn is_draw_from(deck: [Fault], faults: [Fault], points: Int) -> Bool {
  are_allowed_from(deck, faults) and faults.sum(fault => fault.points) == points
}

spec fn collide(a: Fault, b: Fault) -> Bool {
  any ours in a.changes {
    any theirs in b.changes { network.clash(ours, theirs) }
  }
}

pub spec fn go_together(a: Fault, b: Fault) -> Bool {
  a.name != b.name
    and not a.avoids.has(b.name)
    and not b.avoids.has(a.name)
    and not collide(a, b)
    and not collide(b, a)
}

pub fn can_combine(a: Fault, b: Fault) -> Bool {
  claim result == go_together(a, b)

  a.name != b.name
    and not a.avoids.has(b.name)
    and not b.avoids.has(a.name)
    and not a.changes.any(ours => b.changes.any(theirs => ours.overlaps(theirs)))
}

// The faults to draw from.
pub type Deck { pub readonly faults: List<Fault>, search: Search }
  claim describe(@search.given, @faults)

pub fn Deck.new(take faults: List<Fault>) -> Deck {
  claim result.faults == faults

  Deck { search: Search.new(candidates_for(faults)), faults }
}

fn candidates_for(faults: [Fault]) -> List<Candidate> {
  claim describe(result, faults) and search.are_mutual(result)

  var candidates = faults.map(fault => Candidate { points: fault.points, rivals: BitSet.new() })
  for i in 0..faults.size {
    for j in 0..i {
      invariant has_pairs_before(i, j, candidates, faults)

      if not can_combine(faults[i], faults[j]) {
        candidates[i].rivals.add(j)
        candidates[j].rivals.add(i)
      }
    }
  }

  candidates
}

// Returns none if no allowed faults add up to `points`. Otherwise any that do may be drawn.
pub fn Deck.draw(edit self, points: Size, seed: Str, student: Str) -> Draw? {
  claim @faults == old @faults
  claim if result is some(draw) {
    draw.points == points and is_draw_from(@faults, draw.faults, points)
  }

  claim every faults: List<Fault> {
    if is_draw_from(@faults, faults, points) { result is not none }
  }

  var order = List.filled_by(@faults.size, at => Size(at)), rng = generator(seed, student)
  rng.shuffle(edit order)

  found = @search.first_choice(order, points)
  prove every faults: List<Fault> {
    if is_draw_from(@faults, faults, points) { found is not none }
  } by {
    draw_is_a_choice(@search.given, @faults, BitSet.of(order), faults, points)
  }

  picks = try found
  faults = picks.map(at => copy @faults[at])
  proof choice_is_a_draw(@search.given, @faults, BitSet.of(order), picks, faults, points)
  Draw { points, faults }
}

// A student's numbers come from their own name, so the rest of the roster makes no difference.
fn generator(seed: Str, student: Str) -> random.Rng {
  var input = List<u8>()
  cursor.put_length_prefixed(edit input, seed.bytes)
  input.extend(student)
  random.new(sha256.sha256(input).load_le64(0))
}
