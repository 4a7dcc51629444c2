// Cuts a copy's hints into runs, which each came from one fault.
//
// Once the cuts are known, sharing the runs out is a matching, and takes no guesses however many
// faults have the same hints. So only the cuts are searched for.
import graph

// One fault's hints, in their order. It may be empty.
pub type Run = List<Text>

// Faults of which just one was planted, as the run that each would give.
pub type Group = List<Run>

// Returns true if one run from each group, in some order, gives these hints.
pub fn can_split(hints: [Text], groups: [Group]) -> Bool {
  var splitter = Splitter.new(hints, groups)
  splitter.finish(0)
}

// Cuts the hints into exactly these runs, and returns whose each piece is, as its position in
// `runs`. The empty ones come last.
pub fn split(hints: [Text], runs: [Run]) -> List<Size>? {
  claim if result is some(order) {
    has_no_repeats(order) and every at in order { at < runs.size }
  }

  var splitter = Splitter.new(hints, runs.map(run => [run]))
  if not splitter.finish(0) { return none }

  // The owners of equal runs could trade places, so they just take turns.
  var turns = List.filled(runs.size, splitter.taken.size)
  for turn, id in splitter.taken { turns[splitter.runs[id].owners.remove(0)] = turn }
  List.filled_by(runs.size, at => Size(at)).sorted_by(at => turns[at])
}

spec fn has_no_repeats(positions: [Size]) -> Bool {
  every j in 0..positions.size {
    every i in 0..j { positions[i] != positions[j] }
  }
}

// A run's position in a Splitter's `runs`.
type RunId = Int

// The runs that a group could give, or that could begin at one of the hints.
type Choice = List<RunId>

// The runs that the first hints have been cut into.
type Pieces = List<RunId>

// How many groups, or places in the hints, have each choice.
type Tally = Map<Choice, Int>

data KnownRun {
  size: Size,
  owners: List<Size> = [],  // the positions of the groups that have it
}

// A search for the cuts.
type Splitter {
  runs: List<KnownRun>,        // each different run that isn't empty
  choices: List<Choice>,       // one for each hint
  groups: Tally = Map(),       // all of the groups
  needed: Tally = Map(),       // the groups that have to give some hints
  taken: Pieces = [],          // the cuts so far, in the order of the hints
  tried: Set<Pieces> = Set(),  // each earlier value of `taken`, sorted
}

fn Splitter.new(hints: [Text], groups: [Group]) -> Splitter {
  runs = Set.of(groups.flat_map(group => group.filter(run => not run.is_empty())))
  var splitter = Splitter {
    runs: runs.map(run => KnownRun { size: run.size }),
    choices: choices_in(hints, runs),
  }

  for at, group in groups {
    choice = group.filter_map(run => runs.position(run))
    for id in choice { splitter.runs[id].owners.push(at) }
    splitter.groups.increment(choice)
    if not group.has([]) { splitter.needed.increment(choice) }
  }

  splitter
}

// Returns the runs that could begin at each hint, and leave a rest that can be cut too. The longest
// come first, since short ones are easier to fit in later.
fn choices_in(hints: [Text], runs: Set<Run>) -> List<Choice> {
  sizes = Set.of(runs.map(run => run.size)).keys().sorted()
  var choices = List.filled(hints.size, Choice())
  for start in reverse 0..hints.size {
    for size in reverse sizes {
      end = start + size
      if end > hints.size or (end < hints.size and choices[end].is_empty()) { continue }
      if runs.position(hints[start..end]) is some(id) { choices[start].push(id) }
    }
  }

  choices
}

// Past this many, what's been tried is forgotten. That costs time, and never changes an answer.
const max_tried = 1 << 16

// Goes on from the runs that are taken, which cover the hints before `start`. Returns true once
// they cover all of the hints, and can be shared out among the groups.
fn Splitter.finish(edit self, take start: Int) -> Bool {
  while @choices.get(start) is some([id]) {
    @taken.push(id)
    start += @runs[id].size
  }

  // The order of the runs so far makes no difference to the rest.
  if @tried.size == max_tried { @tried.clear() }
  if not @tried.add(@taken.sorted()) or not @may_finish(start) { return false }
  if start == @choices.size { return true }

  taken_count = @taken.size
  for id in copy @choices[start] {
    @taken.push(id)
    if @finish(start + @runs[id].size) { return true }
    @taken.truncate(taken_count)
  }

  false
}

// Each place where a run has to begin needs a group of its own, and each needed group needs a place
// of its own. Once all of the cuts are made that's enough, since if there are two such matchings,
// there's one that does both (the Mendelsohn-Dulmage theorem).
fn Splitter.may_finish(self, start: Int) -> Bool {
  var certain = Tally()
  for id in @taken { certain.increment([id]) }

  var possible = copy certain, cuts = Set.of([start]), last_cut = start
  for at in start..@choices.size {
    if not cuts.has(at) { continue }
    possible.increment(@choices[at])
    if at == last_cut { certain.increment(@choices[at]) }  // No earlier run reaches past it.
    for id in @choices[at] {
      cuts.add(at + @runs[id].size)
      last_cut = max(last_cut, at + @runs[id].size)
    }
  }

  @can_match(certain, @groups) and @can_match(@needed, possible)
}

// Returns true if each of the wanted can have a different one of the offered, with a run in common.
// It's a flow from the former, through the runs, to the latter.
fn Splitter.can_match(self, wanted: Tally, offered: Tally) -> Bool {
  source = @runs.size  // The first nodes are the runs.
  sink = source + 1
  var node = sink, edges = List<(Int, Int)>(), capacities = List<u32>()
  for choice, count in wanted {
    node += 1
    edges.append([(source, node)] + choice.map(id => (node, id)))
    capacities.grow_to(edges.size, u32(count))
  }

  for choice, count in offered {
    node += 1
    edges.append([(node, sink)] + choice.map(id => (id, node)))
    capacities.grow_to(edges.size, u32(count))
  }

  network = graph.Network.from_edges(node + 1, edges) else panic("there are under 2^30 edges")
  network.max_flow(source, sink, capacities).total == wanted.values().sum()
}
