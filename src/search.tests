type Place = Int where 0 <= it < 10
type Worth = Int where 1 <= it <= 150  // Sums of these cross several words of a bit set.

test "the search agrees with trying every subset" (
  worths: [Worth; 10],
  pairs: List<(Place, Place)>,
) {
  rivalries = pairs.filter(((a, b)) => a != b)
  var candidates = worths.map(points => Candidate { points, rivals: BitSet.new() })
  for (a, b) in rivalries {
    candidates[a].rivals.add(b)
    candidates[b].rivals.add(a)
  }

  var possible = Set<Int>()
  for mask in 0..1024 {
    picks = List.filled_by(10, at => at).filter(at => ((mask >> at) & 1) == 1)
    if not rivalries.any(((a, b)) => picks.has(a) and picks.has(b)) {
      possible.add(picks.sum(at => worths[at]))
    }
  }

  everything = BitSet.new().complement(10)
  var search = Search.new(candidates)
  for points in 0..=(worths.sum() + 1) {
    expect (search.find(everything, points) is not none) == possible.has(points)
  }
}
