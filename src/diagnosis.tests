import random
import ./fixtures { built }

fn lab_of(lines: Str) -> Lab { built("title T\ndevice r router\n{lines}").lab }

fn names_found(student: Str, master: Str) -> Text? {
  faults = try faults_in(lab_of(student), lab_of(master))
  faults.map(fault => fault.name).join(" ")
}

const lookalikes = """
  fault x 1
    set r x bad
    avoid y
  fault y 1
    set r y bad
  fault loud-x 1
    set r x bad
    hint one
    hint two
    avoid y
  fault z 1
    set r z bad
    hint two

  """

test "faults that make the same change are told apart by their hints" {
  expect names_found("setting r x bad", lookalikes) == "x"
  expect names_found("setting r x bad\nhint one\nhint two", lookalikes) == "loud-x"
  expect names_found("setting r x bad\nhint one", lookalikes) is none
}

test "the faults come in the order of their hints, and each one's hints stay together" {
  changes = "setting r x bad\nsetting r z bad\n"
  expect names_found(changes + "hint two\nhint one\nhint two", lookalikes) == "z loud-x"
  expect names_found(changes + "hint one\nhint two\nhint two", lookalikes) == "loud-x z"
  expect names_found(changes + "hint two\nhint two\nhint one", lookalikes) is none
}

test "a forbidden pair's changes are allowed only if another fault makes them" {
  changes = "setting r x bad\nsetting r y bad"
  expect names_found(changes, lookalikes) is none
  expect names_found(changes, lookalikes + "fault both 1\n set r x bad\n set r y bad") == "both"
}

// A plain search would try each of the 2^60 ways to choose.
test "a copy is settled quickly when each change could be either of two faults" {
  master = List.filled_by(60, n => {
    "fault quiet{n} 1\n set r k{n} bad\nfault loud{n} 1\n set r k{n} bad\n hint look\n"
  })

  changes = List.filled_by(60, n => "setting r k{n} bad\n").join("")
  hint_count = each(0, 30, 60, 61)
  found = names_found(changes + "hint look\n".repeat(hint_count), master.join(""))
  expect found.map(names => names.count("loud")) == if hint_count <= 60 { hint_count } else { none }
}

// What a fault's hint speaks of. So it's shared by a PC's settings, by all PCs, or by both.
type Topic = key | pc | anything
type Level = List<Topic> where it.size <= 2
type Levels = List<Level> where 1 <= it.size <= 4

// Each of a PC's three settings is broken in the same way at each level.
fn hints_at(setting: Int, level: Level) -> List<Text> {
  level.map(topic => match topic {
    :key => "key{setting % 3}"
    :pc => "pc{setting / 3}"
    :anything => "look"
  })
}

type Edit = keep | remove(u8) | repeat(u8, u8)

fn edited(take hints: List<Text>, change: Edit) -> List<Text> {
  if hints.is_empty() { return hints }
  match change {
    :keep => {}
    :remove(at) => _ = hints.remove(Int(at) % hints.size)
    :repeat(from, to) =>
      hints.insert(Int(to) % (hints.size + 1), copy hints[Int(from) % hints.size])
  }

  hints
}

// The test's time limit is what stops a search that tries each way to give out the levels.
test "a copy of ten PCs is settled quickly, whatever its levels share and even with a hint edited" (
  levels: Levels,
  seed: u64,
  change: Edit,
) {
  var master = "", changes = "", runs = List<List<Text>>(), rng = random.new(seed)
  for setting in 0..30 {
    for at, level in levels {
      master.add("fault f{setting}-{at} 1\n set r k{setting} bad\n")
      for hint in hints_at(setting, level) { master.add(" hint {hint}\n") }
    }

    changes.add("setting r k{setting} bad\n")
    runs.push(hints_at(setting, levels[rng.below(levels.size)]))
  }

  rng.shuffle(edit runs)
  hints = edited(runs.flat_map(run => run), change)
  student = lab_of(changes + hints.map(hint => "hint {hint}\n").join(""))
  match faults_in(student, lab_of(master)) {
    some(faults) => expect faults.size == 30 and faults.flat_map(fault => fault.hints) == hints
    none => expect change is not :keep
  }
}

// So many faults on so few settings make the search guess wrong, and then rule guesses out.
test "a copy's faults are found when some do the work of several, or avoid each other" (seed: u64) {
  var master = "", rng = random.new(seed)
  for at in 0..20 {
    master.add("fault f{at} 1\n")
    for setting in Set.of(List.filled_by(1 + rng.below(2), _ => rng.below(6))) {
      master.add(" set r k{setting} bad\n")
    }

    for _ in 0..rng.below(3) { master.add(" hint h{rng.below(3)}\n") }
    if at > 0 and rng.below(4) == 0 { master.add(" avoid f{rng.below(at)}\n") }
  }

  lab = lab_of(master)
  var shuffled = lab.faults.values(), planted = List<Fault>()
  rng.shuffle(edit shuffled)
  for fault in shuffled {
    if planted.all(other => draw.can_combine(fault, other)) { planted.push(fault) }
  }

  network = lab.network.changed_by(planted.flat_map(fault => fault.changes))
  hints = planted.flat_map(fault => fault.hints)
  found = faults_in(Lab { network, hints }, lab) else panic("no faults were found")
  expect lab.network.changed_by(found.flat_map(fault => fault.changes)) == network
  expect found.flat_map(fault => fault.hints) == hints
}
