// Works out which of a master's faults a copy was given, from its network and its hints alone.
//
// It takes a search, since two faults may make the same change, and one may do the work of two
// others. The audit goes on to compare the copy with the file that those faults would make.
import ./draw
import ./hint_runs { Group }
import ./lab { Fault, Lab }
import ./network { Change }

// Something that a fault leaves in a copy.
type Clue = change(Change) | hint(Text)

// The position of a change among all of those that the copy has.
type ChangeId = Int

// A fault whose clues are all in the copy.
data Suspect {
  fault: read Fault,
  clues: List<Clue>,
  change_ids: List<ChangeId>,  // sorted, so that faults with the same changes have the same first
}

// Returns faults that can be drawn together and would make this copy, in the order of its hints.
pub fn faults_in(student: Lab, master: Lab) -> List<Fault>? {
  claim if result is some(faults) { draw.are_allowed_from(master.faults.values(), faults) }

  if student.hints.first_items(master.hints.size) != master.hints { return none }
  hints = student.hints[master.hints.size..]
  changes = master.network.changes_to(student.network)
  unexplained = counted(clues(changes, hints))

  numbered = Set.of(changes)
  var suspects = List<Suspect>()
  for _, fault in master.faults {
    ids = fault.changes.filter_map(change => numbered.position(change.with_sorted_ends()))
    suspect = Suspect { fault, clues: clues(fault.changes, fault.hints), change_ids: ids.sorted() }
    if suspect.fits(unexplained) { suspects.push(suspect) }
  }

  var inquiry = Inquiry { hints, unexplained }
  inquiry.solve(suspects, List.filled_by(suspects.size, at => Size(at)))
}

fn clues(changes: [Change], hints: [Text]) -> List<Clue> {
  changes.map(change => Clue.change(change.with_sorted_ends())) + hints.map(hint => Clue.hint(hint))
}

fn counted(found: [Clue]) -> Map<Clue, Int> {
  var counts = Map<Clue, Int>()
  for clue in found { counts.increment(clue) }
  counts
}

fn Suspect.fits(self, unexplained: Map<Clue, Int>) -> Bool {
  @clues.all(clue => @clues.count(other => other == clue) <= (unexplained.get(clue) else 0))
}

type Inquiry {
  hints: [Text],
  unexplained: Map<Clue, Int>,
  chosen: List<Fault> = [],
  has_guessed_wrong: Bool = false,
}

// Explains the rest of the clues by the suspects whose positions are in `open`.
fn Inquiry.solve(edit self, suspects: [Suspect], take open: List<Size>) -> List<Fault>? {
  proved require draw.is_allowed(@chosen) and can_join(@chosen, suspects, open)
  claim if result is none { @chosen == old @chosen }
  claim if result is some(faults) {
    draw.is_allowed(faults) and every fault in faults {
      (old @chosen).has(fault) or any suspect in suspects { suspect.fault == fault }
    }
  }

  if @unexplained.all((_, count) => count == 0) { return in_order_of(@hints, @chosen) }

  while @next_to_try(suspects, open) is some(tried) {
    invariant @chosen == old @chosen and can_join(@chosen, suspects, open)

    open.retain(at => at != tried)
    suspect = suspects[tried]
    @chosen.push(suspect.fault)
    for clue in suspect.clues { @unexplained.get_or_insert(clue, 0) -= 1 }

    still_open = open.filter(at => {
      suspects[at].fits(@unexplained) and draw.can_combine(suspect.fault, suspects[at].fault)
    })

    if @solve(suspects, still_open) is some(faults) { return faults }
    for clue in suspect.clues { @unexplained.increment(clue) }
    _ = @chosen.pop()
    @has_guessed_wrong = true
  }

  none
}

spec fn can_join(chosen: [Fault], suspects: [Suspect], open: [Size]) -> Bool {
  every at in open {
    at < suspects.size and every fault in chosen { draw.go_together(fault, suspects[at].fault) }
  }
}

// Returns a suspect for the clue that has the fewest to spare, or none if the open ones can't
// explain the copy. So what's certain is settled first, and most copies need no guess at all.
fn Inquiry.next_to_try(self, suspects: [Suspect], open: [Size]) -> Size? {
  claim if result is some(at) { open.has(at) }

  var spare = Map<Clue, Int>()
  for clue, count in @unexplained {
    if count > 0 { spare[clue] = -count }
  }

  for at in open {
    for clue in suspects[at].clues { spare.increment(clue) }
  }

  entries = spare.entry_list()
  scarcest = try entries.min_by(entry => entry.value)
  if scarcest.value < 0 { return none }

  // Counts can't show that the hints' order is impossible, or that the suspects who'd give them
  // exclude each other, and without this every later guess would be tried first. It costs more than
  // a guess does, so it waits until one has gone wrong.
  is_worth_checking = scarcest.value > 0 and @has_guessed_wrong
  if is_worth_checking and not hint_runs.can_split(@hints, @groups(suspects, open)) { return none }

  open.first_where(at => suspects[at].clues.has(scarcest.key))
}

// Returns the hints that each chosen fault gives, and that each group of open suspects could. A
// group's suspects share their first change, so at most one of them was planted.
fn Inquiry.groups(self, suspects: [Suspect], open: [Size]) -> List<Group> {
  var groups = Map<ChangeId, Group>(), later = Set<ChangeId>()
  for at in open {
    ids = suspects[at].change_ids
    groups.get_or_insert(ids[0], []).push(suspects[at].fault.hints)
    later.extend(ids[1..])
  }

  // A group may give nothing, if a suspect in another one makes its change too.
  @chosen.map(fault => [fault.hints])
    + groups.map((id, runs) => if later.has(id) { runs + [[]] } else { runs })
}

// Returns the faults in an order that gives these hints, each fault's together.
fn in_order_of(hints: [Text], faults: [Fault]) -> List<Fault>? {
  claim if result is some(ordered) and draw.is_allowed(faults) {
    draw.are_allowed_from(faults, ordered)
  }

  order = try hint_runs.split(hints, faults.map(fault => fault.hints))
  order.map(at => copy faults[at])
}
