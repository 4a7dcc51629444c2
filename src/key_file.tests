import ./fixtures { built, draw_from }
import ./listing { word }

// Everyone gets both faults.
const master_source = """
  title T
  device r router
  port r:a
  port r:b
  port r:c
  cable r:a r:b
  answer "For all"
  fault moved 1
    unplug r:a r:b
    plug r:a r:c
  fault slow 1200
    set r speed 10
    accept r duplex full
    answer "Undo it"

  """

fn key_for(lines: Str, students: [Text], seed: Str = "spring", points: Size = 1201) -> Text {
  master = built(lines)
  var text = key.heading(master.lab, "", seed, points)
  for student in students {
    draw = draw_from(master.lab, points, seed, student)
    text.add(key.entry(master.lab, "{student}.lab", handout.student_file(master, draw), draw))
  }

  text
}

fn mistake_in(text: [u8]) -> Text {
  _ = read(text) catch e { return e.message }
  "none"
}

test "a key reads back, whatever its words and its students' names are" (text: Text, names: Text) {
  lines = master_source
    + "  answer {word(text)}\nanswer {word(text)}\n"
    + "fault {word("_" + text)} 5000\n  set r {word(text)} {word(text)}"
  students = roster.parse("ann\n" + names) catch _ { ["ann"] }
  found = read(key_for(lines, students, text, 5000))
  expect found.seed == text and found.points == 5000
  expect found.entries.map(entry => entry.student) == students
  expect found.entries.all(
    entry => entry.faults == [ListedFault { name: "_" + text, points: 5000 }]
  )
}

test "a student's name can look like any other line, and they may have no faults" {
  student = each("Answer: x", `Answer: "x" #`, "Fault a, 1 point", "Seed: x", "a.lab", `"Lee", Fay`)
  found = read(key_for(master_source, [student, "bo"], points: each(0, 1201)))
  expect found.entries.map(entry => entry.student) == [student, "bo"]
}

test "a key that was saved on Windows reads the same" {
  text = key_for(master_source, ["ann", "bo"])
  expect read("\u{feff}" + text.replace("\n", "\r\n") + "\r\n") == read(text)
}

test "a malformed key is refused" {
  text = key_for(master_source, ["ann", "bo"], points: 1200)
  expect mistake_in(text) == "none"
  expect mistake_in(concat([text, [0xff]])) == "it isn't UTF-8 text"
  expect mistake_in("") == "it ends too soon"
  expect mistake_in(key_for(master_source, [])) == "it ends too soon"
  expect mistake_in(text + "\ncy.lab\n") == "it ends too soon"
  expect mistake_in(master_source) == "line 1 isn't as expected"
  expect mistake_in(text.replace("Seed: spring", "Seed: a b")) == "line 3 isn't as expected"
  expect mistake_in(text.replace("Points: ", "Points: -")) == "line 4 isn't as expected"
  expect mistake_in(text.replace("  SHA-256: ", "  SHA-256: 00")) == "line 8 isn't as expected"
  expect mistake_in(text.replace("1,200", "many")) == "line 9 isn't as expected"
  expect mistake_in(text[..text.size - 4]) == "line 19 isn't as expected"
  expect mistake_in(text + "    stray\n") == "line 20 isn't as expected"
}

test "a key's names have to be ones that a roster could give" {
  text = key_for(master_source, ["ann", "bo"])
  expect mistake_in(text.replace("bo.lab", "Ann.lab")) == "Ann is listed twice"
  expect mistake_in(text.replace("bo.lab", "../bo.lab")).starts_with("a name can't begin")
  expect mistake_in(text.replace("bo.lab", each(".lab", " bo.lab", "#bo.lab")))
    == "it has a name that no roster could give"
  expect mistake_in(key_for(master_source, ["#bo", "ann", " Ann"])) == "Ann is listed twice"
  expect mistake_in(key_for(master_source, ["\u{feff}ann", "bo"])) == "none"
}

fn assigned(key_text: Str, lines: Str) -> List<Assignment> {
  master = built(lines) catch _ { panic("the master is invalid") }
  read(key_text).assignments(master)
}

fn mismatch(key_text: Str, lines: Str) -> Text {
  _ = assigned(key_text, lines) catch e { return e.message }
  "none"
}

test "a key outlasts changes to the master that no student would see" {
  lines = master_source.replace("Undo it", "Reworded").replace("duplex full", "duplex half")
  found = assigned(key_for(master_source, ["bo", "ann"]), lines + "section NOTE undecided hex 00")
  expect found.map(assignment => assignment.student) == ["bo", "ann"]
  expect found[0].faults.flat_map(fault => fault.accepts).map(setting => setting.value) == ["half"]
}

test "a key is refused if the master gives another file, or other names or points" {
  text = key_for(master_source, ["ann"])
  other_faults = "the master gives ann faults of other names or points"
  expect mismatch(text, master_source + each("hint new", "section NOTE safe hex 00"))
    == "the master gives ann a different file"
  expect mismatch(text, master_source.replace("fault slow", "fault crawl")) == other_faults
  expect mismatch(text, master_source.replace("moved 1", "moved 2").replace("1200", "1199"))
    == other_faults
  expect mismatch(text, master_source.replace("1200", "7"))
    == "no allowed set of the master's faults makes its points"
}

test "the key lists each of a student's faults once, and decides their order" {
  text = key_for(master_source, ["ann"])
  heading = text.cut_text("  Fault").0
  lines: List<Text> = ["", "  Fault moved, 1 point\n", "  Fault slow, 1,200 points\n"]
  picks: List<Int> = [each(0..3), each(0..3), each(0..3)]
  edited = heading + picks.map(at => lines[at]).join("")
  names = assigned(edited, master_source)[0].faults.map(fault => fault.name).join(" ") catch _ {
    "refused"
  }

  expect names == match picks.filter(at => at > 0) {
    [1, 2] => "moved slow"
    [2, 1] => "slow moved"
    else => "refused"
  }
}
