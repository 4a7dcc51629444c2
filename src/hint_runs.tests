import random

fn run_of(letters: Str) -> Run { letters.char_list().map(letter => "{letter}") }

// Returns the runs that the search cuts the hints into.
fn pieces_found(hints: [Text], groups: [Group]) -> List<Run>? {
  var splitter = Splitter.new(hints, groups), pieces = List<Run>(), start = 0
  if not splitter.finish(0) { return none }
  for id in splitter.taken {
    end = start + splitter.runs[id].size
    pieces.push(hints[start..end])
    start = end
  }

  pieces
}

// Each hint is a letter here.
fn split_letters(hints: Str, groups: [List<Text>]) -> Text? {
  runs = try pieces_found(run_of(hints), groups.map(group => group.map(letters => run_of(letters))))
  runs.map(run => run.join("")).join(" ")
}

test "each group gives exactly one of its runs, which may be empty" {
  levels: List<Text> = ["ab", "a", ""]
  expect split_letters("aab", [levels, levels, levels]) == "a ab"
  expect split_letters("aaba", [levels, levels]) is none
  expect split_letters("abb", [levels, levels, levels]) is none
  expect split_letters("ab", [["ab", "a"], ["ab", "b"]]) == "a b"
  expect split_letters("", [levels]) == "" and split_letters("", [["a"]]) is none
}

// There are 2^80 ways to cut these hints.
test "cuts that give the same runs in another order aren't tried again" {
  (count, is_possible) = each((160, true), (161, false))
  levels: List<Text> = ["a", "aa"]
  expect (split_letters("a".repeat(count), List.filled(80, levels)) is not none) == is_possible
}

type Letter = a | b
type Letters = List<Letter> where it.size <= 3
type Levels = List<Letters> where it.size <= 3
type Groups = List<Levels> where it.size <= 4

// Returns each way to take one run from every group, in any order, without the empty runs.
fn every_way(groups: [Group]) -> Set<List<Run>> {
  var ways = Set<List<Run>>()
  last = groups.last() else return Set.of([List<Run>()])
  for way in every_way(groups[..groups.size - 1]) {
    for run in last {
      for at in 0..=way.size {
        ways.add(if run.is_empty() { way } else { way[..at] + [run] + way[at..] })
      }
    }
  }

  ways
}

test "hints are split exactly when trying every way can split them" (drawn: Groups) {
  groups = drawn.map(group => group.map(letters => letters.map(letter => copy letter.name)))
  ways = every_way(groups)
  possible = Set.of(ways.map(way => way.flat_map(run => run)))
  for size in 0..=6 {
    for bits in 0..1 << size {
      hints: List<Text> =
        List.filled_by(size, at => if ((bits >> at) & 1) == 0 { "a" } else { "b" })
      found = pieces_found(hints, groups)
      expect can_split(hints, groups) == (found is not none)
      match found {
        some(runs) => expect ways.has(runs) and runs.flat_map(run => run) == hints
        none => expect not possible.has(hints)
      }
    }
  }
}

type Faults = List<Letters> where it.size <= 8

test "each piece gets an owner of its own, whose run it is" (drawn: Faults, seed: u64) {
  runs = drawn.map(letters => letters.map(letter => copy letter.name))
  var shuffled = copy runs, rng = random.new(seed)
  rng.shuffle(edit shuffled)
  hints = shuffled.flat_map(run => run)

  order = split(hints, runs) else panic("the hints weren't split")
  expect order.sorted() == List.filled_by(runs.size, at => Size(at))
  expect order.flat_map(at => runs[at]) == hints
  expect split(hints + ["a"], runs) is none
}
