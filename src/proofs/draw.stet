// The terms and lemmas that tie the faults to the search's candidates.
part of draw

spec fn describe(candidates: [Candidate], faults: [Fault]) -> Bool {
  candidates.size == faults.size and every i, fault in faults {
    candidates[i].points == fault.points and every j in 0..faults.size {
      candidates[i].rivals.has(j) == (i != j and not go_together(fault, faults[j]))
    }
  }
}

spec fn has_pairs_before(i: Int, j: Int, candidates: [Candidate], faults: [Fault]) -> Bool {
  candidates.size == faults.size and every a, fault in faults {
    candidates[a].points == fault.points and every b: Size {
      is_done = max(a, b) < i or (max(a, b) == i and min(a, b) < j)
      candidates[a].rivals.has(b)
        == (is_done and a != b and b < faults.size and not go_together(fault, faults[b]))
    }
  }
}

proof fn draw_is_a_choice(
  candidates: [Candidate],
  deck: [Fault],
  open: BitSet,
  faults: List<Fault>,
  points: Int,
) {
  require describe(candidates, deck) and is_draw_from(deck, faults, points)
  require every at in 0..deck.size { open.has(at) }

  claim not search.is_dead_end(candidates, open, points)

  spec picks = faults.map(fault => Size(deck.find(fault) else 0))
  prove every i, at in picks { at < deck.size and deck[at] == faults[i] }
}

// The prover can do without this, but then takes many times as long over `Deck.draw`.
proof fn choice_is_a_draw(
  candidates: [Candidate],
  deck: [Fault],
  open: BitSet,
  picks: [Size],
  faults: [Fault],
  points: Int,
) {
  require describe(candidates, deck) and search.is_choice(candidates, open, picks, points)
  require faults.size == picks.size and every i, at in picks { faults[i] == deck[at] }

  claim is_draw_from(deck, faults, points)
}
