// Cuts a copy's hints into runs, which each came from one fault.
//
// Once the cuts are known, sharing the runs out is a matching, and takes no guesses however many
// faults have the same hints. So only the cuts are searched for.
import graph

// One fault's hints, in their order. It may be empty.
pub type Run = List<Text>

// Returns one run from each group, in an order that gives these hints, or none if there's no way to
// choose them. The empty ones are left out.
pub fn split(hints: [Text], groups: [List<Run>]) -> List<Run>? {
  runs = Set.of(groups.flat_map(group => group.filter(run => not run.is_empty())))
  by_number = runs.keys()
  var splitter = Splitter {
    sizes: by_number.map(run => run.size),
    choices: choices_in(hints, runs),
  }

  for group in groups {
    numbers = group.filter_map(run => runs.position(run))
    splitter.groups.increment(numbers)
    if not group.has([]) { splitter.needed.increment(numbers) }
  }

  splitter.finish(0).map(found => found.map(number => copy by_number[number]))
}

// Returns the runs that could begin at each hint, and leave a rest that can be cut too. The longest
// come first, since short ones are easier to fit in later.
fn choices_in(hints: [Text], runs: Set<Run>) -> List<List<Int>> {
  sizes = Set.of(runs.map(run => run.size)).keys().sorted()
  var choices = List.filled(hints.size, List<Int>())
  for start in reverse 0..hints.size {
    for size in reverse sizes {
      end = start + size
      if end > hints.size or (end < hints.size and choices[end].is_empty()) { continue }
      if runs.position(hints[start..end]) is some(run) { choices[start].push(run) }
    }
  }

  choices
}

// How many groups, or places in the hints, have each choice of runs.
type Tally = Map<List<Int>, Int>

// It knows each run by a number, and has no empty one.
type Splitter {
  sizes: List<Int>,
  choices: List<List<Int>>,
  groups: Tally = Map(),
  needed: Tally = Map(),  // the groups that have to give some hints
  taken: List<Int> = [],
  tried: Set<List<Int>> = Set(),
}

// Past this many, what's been tried is forgotten. That costs time, and never changes an answer.
const max_tried = 1 << 16

// Goes on from the runs that are taken, which cover the hints before `start`.
fn Splitter.finish(edit self, take start: Int) -> List<Int>? {
  while @choices.get(start) is some([run]) {
    @taken.push(run)
    start += @sizes[run]
  }

  // The order of the runs so far makes no difference to the rest.
  if @tried.size == max_tried { @tried.clear() }
  if not @tried.add(@taken.sorted()) or not @may_finish(start) { return none }
  if start == @choices.size { return @taken }

  taken_count = @taken.size
  for run in copy @choices[start] {
    @taken.push(run)
    if @finish(start + @sizes[run]) is some(found) { return found }
    @taken.truncate(taken_count)
  }

  none
}

// Each place where a run has to begin needs a group of its own, and each needed group needs a place
// of its own. Once all of the cuts are made that's enough, since if there are two such matchings,
// there's one that does both (the Mendelsohn-Dulmage theorem).
fn Splitter.may_finish(self, start: Int) -> Bool {
  var certain = Tally()
  for run in @taken { certain.increment([run]) }

  var possible = copy certain, cuts = Set.of([start]), last_cut = start
  for at in start..@choices.size {
    if not cuts.has(at) { continue }
    possible.increment(@choices[at])
    if at == last_cut { certain.increment(@choices[at]) }  // No earlier run reaches past it.
    for run in @choices[at] {
      cuts.add(at + @sizes[run])
      last_cut = max(last_cut, at + @sizes[run])
    }
  }

  @can_match(certain, @groups) and @can_match(@needed, possible)
}

// Returns true if each of the wanted can have a different one of the offered, with a run in common.
// It's a flow from the former, through the runs, to the latter.
fn Splitter.can_match(self, wanted: Tally, offered: Tally) -> Bool {
  source = @sizes.size  // The first nodes are the runs.
  sink = source + 1
  var node = sink, edges = List<(Int, Int)>(), capacities = List<u32>()
  for runs, count in wanted {
    node += 1
    edges.append([(source, node)] + runs.map(run => (node, run)))
    capacities.grow_to(edges.size, u32(count))
  }

  for runs, count in offered {
    node += 1
    edges.append([(node, sink)] + runs.map(run => (run, node)))
    capacities.grow_to(edges.size, u32(count))
  }

  network = graph.Network.from_edges(node + 1, edges) else panic("there are under 2^30 edges")
  network.max_flow(source, sink, capacities).total == wanted.values().sum()
}
