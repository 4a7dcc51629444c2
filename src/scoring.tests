import ./fixtures { built }
import ./lab { Lab }

const equipment = "title T\ndevice r router\nport r:a\nport r:b\nport r:c\n"

// The lines are separated by semicolons.
fn lab_of(lines: Str) -> Lab { built(equipment + lines.replace(";", "\n")).lab }

// Scores a student who was given all of the master's faults.
fn scored(master_lines: Str, lines: Str, penalty: Penalty = 1) -> Score {
  master = lab_of(master_lines)
  score(master.network, master.faults.values(), lab_of(lines).network, penalty)
}

test "an accepted setting needs the fault's other changes all in place or all undone" {
  master = "cable r:a r:b;fault f 3; unplug r:b r:a; plug r:c r:a; set r x bad; accept r x fair"
  (lines, points) = each(
    ("cable r:a r:b", 3),
    ("cable r:a r:b;setting r x bad", 0),
    ("cable r:a r:c", 0),
    ("cable r:a r:b;setting r x fair", 3),
    ("cable r:a r:c;setting r x fair", 3),
    ("setting r x fair", 0),
  )

  found = scored(master, lines)
  expect found.points == points and found.damage.is_empty()
}

test "an accepted value that the student was given repairs nothing" {
  master = "setting r y on;fault f 1; set r x bad; accept r x bad; accept r y on; accept r z bad;"
    + "fault g 2; set r z bad"
  expect scored(master, "setting r x bad;setting r y on;setting r z bad").points == 0
  expect scored(master, "setting r y on").points == 3
}

test "each piece of damage costs the penalty, however large, down to 0" {
  (penalty, points) = each((0, 9), (1, 6), (3, 0), (4, 0), (Int.max_value(), 0))
  expect scored("fault f 9; set r x bad", "device s pc;port s:a;cable s:a r:a", penalty).points
    == points
}

// The rest is a plain model of the rules in README.md under "Grading". It shares no code with the
// scoring. A network is a map from each thing that's there, such as "setting r x", to its value.
type Picture = Map<Text, Text>

table Wiring | cable: Str {
  loose      | ""
  ab         | "r:a r:b"
  ac         | "r:c r:a"
  bc         | "r:b r:c"
}

type Name = x | y | z
type Value = one | two | three
type Small = Int where 0 <= it <= 3

data Sketch { wiring: Wiring, values: [Value?; 3], spare_model: Value?, has_spare_port: Bool }
data Accept { is_first: Bool, name: Name, value: Value }

fn Sketch.picture(self) -> Picture {
  var picture = Map<Text, Text>()
  if @wiring is not :loose { picture["cable {@wiring.cable}"] = "" }
  for at, name in Name.all {
    if @values[at] is some(value) { picture["setting r {name.name}"] = value.name }
  }

  if @spare_model is some(model) { picture["device s"] = model.name }
  if @has_spare_port { picture["port r:d"] = "" }
  picture
}

fn lines_of(picture: Picture) -> Text { picture.map((thing, value) => "{thing} {value};").join("") }

fn differences(a: Picture, b: Picture) -> List<Text> {
  Set.of(a.keys() + b.keys()).keys().filter(thing => a.get(thing) != b.get(thing))
}

fn change_line(thing: Str, given: Picture) -> Text {
  (sort, rest) = thing.cut(' ')
  undo = if given.has(thing) { "" } else { "un" }
  verb = if sort == "cable" { "plug" } else { "set" }
  " {undo}{verb} {rest else ""} {given.get(thing) else ""};"
}

data ModelFault { points: Int, things: List<Text>, accepts: List<(Text, Text)> }

// The first fault makes the changes to the cables and to x, and the second those to y and z.
fn model_faults(working: Picture, given: Picture, accepts: [Accept]) -> List<ModelFault> {
  faults = [true, false].map(is_first => ModelFault {
    points: if is_first { 10 } else { 20 },
    things: differences(working, given)
      .filter(thing => is_first == (thing.starts_with("cable") or thing.ends_with("x"))),
    accepts: accepts
      .filter(accept => accept.is_first == is_first)
      .map(accept => ("setting r {accept.name.name}", "{accept.value.name}")),
  })

  faults.filter(fault => not fault.things.is_empty())
}

fn ModelFault.lines(self, given: Picture) -> Text {
  "fault f{@points} {@points};"
    + @things.map(thing => change_line(thing, given)).join("")
    + @accepts.map(((thing, value)) => " {thing.replace("setting", "accept")} {value};").join("")
}

fn ModelFault.counts(self, working: Picture, given: Picture, found: Picture) -> Bool {
  if @things.all(thing => found.get(thing) == working.get(thing)) { return true }
  for (accepted, value) in @accepts {
    if found.get(accepted) != value or given.get(accepted) == value { continue }
    for state in [given, working] {
      if @things.all(thing => thing == accepted or found.get(thing) == state.get(thing)) {
        return true
      }
    }
  }

  false
}

test "a score is the model's" (sketches: [Sketch; 3], accepts: [Accept; 4], penalty: Small) {
  working = sketches[0].picture()
  given = Sketch { ..sketches[0], wiring: sketches[1].wiring, values: sketches[1].values }.picture()
  faults = model_faults(working, given, accepts)
  master = lines_of(working) + faults.map(fault => fault.lines(given)).join("")
  expect scored(master, lines_of(given), penalty).points == 0
  expect scored(master, lines_of(working), penalty).points == faults.sum(fault => fault.points)

  for wiring in Wiring.all {
    found = Sketch { ..sketches[2], wiring }.picture()
    damage = differences(working, found).count(thing => not faults.any(fault => {
      fault.things.has(thing) or fault.accepts.has((thing, found.get(thing) else ""))
    }))

    earned = faults.filter(fault => fault.counts(working, given, found)).sum(fault => fault.points)
    actual = scored(master, lines_of(found), penalty)
    expect actual.is_repaired == faults.map(fault => fault.counts(working, given, found))
    expect actual.damage.size == damage
    expect actual.points == max(earned - penalty * damage, 0)
  }
}
