// A plain model of the rules, for small labs whose faults often clash or look alike. It writes each
// student's file as a source, and shares none of the code that draws, plants or audits.
import ./audit { Auditor }
import ./draw { Deck }
import ./fixtures { built }
import ./handout
import ./source

const devices = "title T\ndevice r router\nport r:a\nport r:b\nport r:c\nport r:d\n"
const working_lines: List<Text> = ["cable r:a r:b", "setting r x right"]

// One thing that a fault can do: the lines that say so, what it touches, and how it changes the
// lines of a student's copy.
table Part | lines: Str                       | touches: Str | removes: Str        | adds: Str {
  wrong_x  | " set r x wrong"                 | "x"          | "setting r x right" | "setting r x wrong"
  no_x     | " unset r x"                     | "x"          | "setting r x right" | ""
  extra_y  | " set r y on"                    | "y"          | ""                  | "setting r y on"
  loose    | " unplug r:b r:a"                | "ab"         | "cable r:a r:b"     | ""
  moved    | " plug r:c r:b\n unplug r:a r:b" | "abc"        | "cable r:a r:b"     | "cable r:b r:c"
  spare    | " plug r:d r:c"                  | "cd"         | ""                  | "cable r:c r:d"
}

type Hint = general | one | two
type Hints = List<Hint> where it.size <= 2
type Worth = Int where 1 <= it <= 3
type Place = Int where 0 <= it <= 7  // The last four name no fault.

data Sketch { first: Part, second: Part?, hints: Hints, points: Worth, avoids: Place }

fn Part.touches_same(self, other: Part) -> Bool {
  @touches.bytes.any(thing => other.touches.bytes.has(thing))
}

fn Sketch.parts(self) -> List<Part> {
  if @second is some(part) and not part.touches_same(@first) { [@first, part] } else { [@first] }
}

fn master_source(sketches: [Sketch]) -> Text {
  var lines = working_lines + ["hint general", "answer SECRET"]
  for at, sketch in sketches {
    lines.push("fault f{at} {sketch.points}\n answer SECRET{at}")
    for part in sketch.parts() { lines.push(part.lines) }
    for hint in sketch.hints { lines.push(" hint {hint.name}") }
    if sketch.avoids != at and sketch.avoids < sketches.size {
      lines.push(" avoid f{sketch.avoids}")
    }
  }

  devices + lines.join("\n")
}

fn is_allowed(sketches: [Sketch], picks: [Int]) -> Bool {
  not picks.any(i => picks.any(j => {
    clash = sketches[i].parts().any(a => sketches[j].parts().any(b => a.touches_same(b)))
    i != j and (clash or sketches[i].avoids == j)
  }))
}

// It's none if the faults clash so badly that they don't make a network.
fn copy_with(sketches: [Sketch], picks: [Int]) -> List<u8>? {
  parts = picks.flat_map(at => sketches[at].parts())
  var lines = working_lines.filter(line => not parts.any(part => part.removes == line))
  for part in parts { _ = lines.push_unique(part.adds) }

  hints = picks.flat_map(at => sketches[at].hints.map(hint => "hint {hint.name}"))
  source.build(devices + (lines.sorted() + ["hint general"] + hints).join("\n")) catch _ { none }
}

// Returns every ordered choice of some of the numbers below `count`.
fn every_sequence(count: Int) -> List<List<Int>> {
  var sequences: List<List<Int>> = [[]], next = 0
  while next < sequences.size {
    for at in 0..count {
      if not sequences[next].has(at) { sequences.push(sequences[next] + [at]) }
    }

    next += 1
  }

  sequences
}

test "a student gets the model's file, and is refused only if the model has none" (
  sketches: [Sketch; 4],
  seed: Text,
) {
  master = built(master_source(sketches))
  allowed = every_sequence(4).filter(picks => is_allowed(sketches, picks))
  var deck = Deck.new(master.lab.faults.values())
  for points in 0..=13 {
    choices = allowed.filter(picks => picks.sum(at => sketches[at].points) == points)
    match deck.draw(points, seed, "ann") {
      none => expect choices.is_empty()
      some(draw) => {
        names = draw.faults.map(fault => fault.name)
        picks = choices.first_where(picks => picks.map(at => "f{at}") == names)
          else panic("the model doesn't allow this draw")
        expect handout.student_file(master, draw) == copy_with(sketches, picks)
      }
    }
  }
}

test "a copy is clean exactly when the model could give it to a student" (sketches: [Sketch; 4]) {
  master = built(master_source(sketches))
  auditor = Auditor.new(master)
  sequences = every_sequence(4)
  possible = sequences
    .filter(picks => is_allowed(sketches, picks))
    .filter_map(picks => copy_with(sketches, picks))

  for file in sequences.filter_map(picks => copy_with(sketches, picks)) {
    expect auditor.findings(file).is_empty() == possible.has(file)
  }
}
