// A key that an export wrote, read back. Its answers and its words for the changes aren't kept,
// since the master's may have been reworded since then.
import codec
import ./draw { Deck }
import ./handout
import ./key
import ./lab { Fault }
import ./lab_file { LabFile }
import ./roster
import ./source
import ./wording

pub data KeyFile { seed: Text, points: Size, entries: List<Entry> }
pub data Entry { student: Text, fingerprint: Text, faults: List<ListedFault> }
pub data ListedFault { name: Text, points: Int }

pub data InvalidKey { message: Text }

// A student's faults, as the master has them now.
pub data Assignment { student: Text, faults: List<Fault> }

// Draws each student's faults again, and fails unless they and the file are as listed. The students
// and their faults keep the key's order.
pub fn KeyFile.assignments(self, master: LabFile) -> List<Assignment> {
  claim if succeeds {
    result.size == @entries.size and every at, assignment in result {
      draw.is_draw_from(master.lab.faults.values(), assignment.faults, @points)
        and @entries[at].lists(assignment)
    }
  }

  var deck = Deck.new(master.lab.faults.values()), assignments = List<Assignment>()
  for step, entry in @entries {
    invariant assignments.size == step

    drawn = deck.draw(@points, @seed, entry.student)
      else fail InvalidKey { message: "no allowed set of the master's faults makes its points" }

    assignments.push(entry.assignment(master, drawn.faults))
  }

  assignments
}

spec fn Entry.lists(self, assignment: Assignment) -> Bool {
  @student == assignment.student and are_listed(assignment.faults, @faults)
}

spec fn are_listed(faults: [Fault], listed: [ListedFault]) -> Bool {
  faults.size == listed.size and every at, fault in faults {
    fault.name == listed[at].name and fault.points == listed[at].points
  }
}

fn Entry.assignment(self, master: LabFile, drawn: [Fault]) -> Assignment {
  if key.fingerprint(handout.copy_with(master, drawn)) != @fingerprint {
    fail InvalidKey { message: "the master gives {@student} a different file" }
  }

  faults = as_listed(drawn, @faults)
    else fail InvalidKey { message: "the master gives {@student} faults of other names or points" }

  Assignment { student: @student, faults }
}

// Returns the faults in the order that they're listed, or none unless each is listed exactly once.
fn as_listed(drawn: [Fault], listed: [ListedFault]) -> List<Fault>? {
  claim if result is some(ordered) {
    are_listed(ordered, listed)
      and ordered.sum(fault => fault.points) == drawn.sum(fault => fault.points)
      and if draw.is_allowed(drawn) { draw.are_allowed_from(drawn, ordered) }
  }

  var left = copy drawn, ordered = List<Fault>()
  for wanted in listed {
    invariant ordered.sum(fault => fault.points) + left.sum(fault => fault.points)
      == drawn.sum(fault => fault.points)
    invariant if draw.is_allowed(drawn) {
      draw.are_allowed_from(drawn, ordered)
        and draw.are_allowed_from(drawn, left)
        and every a in ordered {
          every b in left { draw.go_together(a, b) }
        }
    }

    at = try left.find_where(fault => fault.name == wanted.name and fault.points == wanted.points)
    ordered.push(left.remove(at))
  }

  if left.is_empty() { ordered } else { none }
}

pub fn read(bytes: [u8]) -> KeyFile {
  text = bytes.utf8() else fail InvalidKey { message: "it isn't UTF-8 text" }
  var reader = Reader { lines: text.lines() }
  _ = reader.required("Key to ", rest => copy try rest.strip_suffix(". Keep it from students."))
  _ = reader.required("Master's SHA-256: ", parse_fingerprint)
  seed = reader.required("Seed: ", parse_word)
  points = reader.required("Points: ", digits => Size.of(try digits.parse_digits(10)))
  while reader.optional("Answer: ", parse_answer) is not none {}

  var entries: List<Entry> = [reader.entry()]
  while reader.peek() is not none { entries.push(reader.entry()) }
  check_students(entries.map(entry => entry.student))
  KeyFile { seed, points, entries }
}

fn check_students(students: [Text]) {
  var class = roster.Roster.new()
  for student in students {
    name = roster.name_on(student) else continue
    class.add(name) catch e { fail InvalidKey { message: e.message } }
  }

  // They differ if a roster would have trimmed a name, or skipped it.
  if class.students != students {
    fail InvalidKey { message: "it has a name that no roster could give" }
  }
}

type Reader { lines: List<Str>, at: Size = 0 }

fn Reader.entry(edit self) -> Entry {
  student = @required("", name => copy try name.strip_suffix(roster.extension))
  fingerprint = @required("  SHA-256: ", parse_fingerprint)
  var faults = List<ListedFault>()
  while @optional("  Fault ", parse_fault) is some(fault) {
    faults.push(fault)
    while @optional("    ", parse_detail) is not none {}
  }

  Entry { student, fingerprint, faults }
}

// Passes over blank lines, and returns the next one.
fn Reader.peek(edit self) -> Text? {
  while @lines.get(@at) is some(line) and line.is_blank() { @at += 1 }
  @lines.get(@at)
}

// Takes the next line if it has the prefix, and the rest of it can be parsed.
fn Reader.optional<T: Owned>(edit self, prefix: Str, parse: fn(Str) -> T?) -> T? {
  line = try @peek()
  value = try parse(try line.strip_prefix(prefix))
  @at += 1
  value
}

fn Reader.required<T: Owned>(edit self, prefix: Str, parse: fn(Str) -> T?) -> T {
  @optional(prefix, parse) else {
    message = if @peek() is none { "it ends too soon" } else { "line {@at + 1} isn't as expected" }
    fail InvalidKey { message }
  }
}

fn parse_fingerprint(text: Str) -> Text? {
  digest = try codec.from_hex(text)
  if digest.size == 32 { codec.hex(digest) } else { none }
}

fn parse_word(text: Str) -> Text? {
  words = source.split_words(text) catch _ { return none }
  if words is [word] { word } else { none }
}

// The closing quote tells an answer from the file of a student whose name begins "Answer: ".
fn parse_answer(text: Str) -> Text? {
  if text.ends_with("\"") { parse_word(text) } else { none }
}

// Reads text such as `"no dns", 1,200 points`.
fn parse_fault(text: Str) -> ListedFault? {
  (before, count) = (try text.trim_suffix("s").strip_suffix(" point")).cut_last(' ')
  name = try parse_word(try before.strip_suffix(","))
  ListedFault { name, points: try (try count).replace(",", "").parse_digits(10) }
}

// Reads a change, an accepted repair or an answer.
fn parse_detail(text: Str) -> Text? {
  if text.strip_prefix("Answer: ") is some(answer) { return parse_answer(answer) }
  if wording.is_change(text) or text.starts_with("Also accepted: ") { text } else { none }
}
