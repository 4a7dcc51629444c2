// The terms and lemmas that the search's proofs use.
part of search

spec fn are_inverse(order: [Size], places: [Size]) -> Bool {
  order.size == places.size
    and (every place, at in order { at < places.size and places[at] == place })
    and (every at, place in places { place < order.size and order[place] == at })
}

spec fn is_arranged(arranged: [Candidate], given: [Candidate], order: [Size]) -> Bool {
  arranged.size == order.size and given.size == order.size and every place, at in order {
    at < given.size
      and arranged[place].points == given[at].points
      and every other in 0..order.size {
        arranged[place].rivals.has(other) == given[at].rivals.has(order[other])
      }
  }
}

spec fn lists_each_once(order: [Size], count: Int) -> Bool {
  (every at in order { at < count })
    and (every at in 0..count {
      any listed in order { listed == at }
    })
    and (every j in 0..order.size {
      every i in 0..j { order[i] != order[j] }
    })
}

spec fn lists_once(order: [Size], placed: BitSet, count: Int) -> Bool {
  (every at in order { at < count })
    and (every at: Size { placed.has(at) == order.has(at) })
    and (every j in 0..order.size {
      every i in 0..j { order[i] != order[j] }
    })
}

spec fn has_bit(words: [u64], n: Int) -> Bool {
  0 <= n < 64 * words.size and ((words[n / 64] >> (n % 64)) & 1) == 1
}

spec fn worth_outside(candidates: [Candidate], picks: [Size], others: BitSet) -> Int {
  claim 0 <= result <= picks.sum(at => worth(candidates, at))

  picks.sum(at => if others.has(at) { 0 } else { worth(candidates, at) })
}

proof fn grouping_adds(
  candidates: [Candidate],
  picks: [Size],
  before: BitSet,
  member: Size,
  after: BitSet,
) {
  require every j in 0..picks.size {
    every i in 0..j { picks[i] != picks[j] }
  }

  require before.has(member)
    and every at: Size { after.has(at) == (before.has(at) and at != member) }

  claim worth_outside(candidates, picks, after)
    == worth_outside(candidates, picks, before)
      + if picks.has(member) { worth(candidates, member) } else { 0 }
}

proof fn same_key(a: BitSet, b: BitSet) {
  require a.key() == b.key()

  claim every at: Size { a.has(at) == b.has(at) }
}

// A choice either leaves out `first`, or has it and none of its rivals.
proof fn with_or_without(
  candidates: [Candidate],
  open: BitSet,
  first: Size,
  rest: BitSet,
  compatible: BitSet,
  points: Int,
) {
  require first < candidates.size and 0 <= points <= Size.largest()
  require every at: Size { rest.has(at) == (open.has(at) and at != first) }
  require every at: Size {
    compatible.has(at) == (rest.has(at) and not candidates[first].rivals.has(at))
  }

  require is_dead_end(candidates, compatible, points - candidates[first].points)

  claim if is_dead_end(candidates, rest, points) { is_dead_end(candidates, open, points) }

  prove every picks: List<Size> {
    if is_choice(candidates, open, picks, points) { is_choice(candidates, rest, picks, points) }
  } by {
    if picks.find(first) is some(at) {
      prove is_choice(candidates, compatible, picks.without(at), points - candidates[first].points)
    }
  }
}
