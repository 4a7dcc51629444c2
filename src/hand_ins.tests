fn file_for(student: Text, files: [Text]) -> Text? { choose([student], files).get(student) }

test "a renamed file is the student's name, in any case, and then separators and a digit or .lab" {
  file = each(
    "Ann.lab",
    "ann.LAB",
    "ann (1).lab",
    "ann-2.lab",
    "ANN_0x.Lab",
    "ann_1234_file.lab",
    "ann -_(9.lab",
    "ann(.lab",
    "ann .lab",
  )

  expect file_for("ann", [file]) == file
}

test "any other file isn't the student's" {
  file = each(
    "anna.lab",
    "ann2.lab",
    "ANN_x.Lab",
    "ann-v9.lab",
    "ann-é.lab",
    "ann ().lab",
    "ann-.lab.lab",
    "ann-\u{662}.lab",  // an Arabic digit
    "ann.v2.lab",
    "ann.lab.lab",
    "ann.lab.bak",
    "ann.lab ",
    "ann_lab",
    "old-ann.lab",
    "._ann.lab",
    " ann.lab",
    "ann\t.lab",
    "ann\u{a0}(1).lab",
    "an.lab",
    ".lab",
    "ann",
    "ann\u{301}.lab",
    "éé€",
  )

  expect file_for("ann", [file]) is none
}

test "names are compared as they are in a roster, even if that changes their size" {
  (student, file) = each(
    ("zoë", "ZOË.LAB"),
    ("zoë", "Zoe\u{308} (1).lab"),
    ("Zoe\u{308}", "zoë_.lab"),
    ("Straße", "STRASSE-2.lab"),
    ("Οδός", "ΟΔΌΣ_2B.lab"),
    ("Lee, Fay (b)", "lee, fay (B)(1).lab"),
  )

  expect file_for(student, [file]) == file
  expect file_for("zoë", ["zoe.lab"]) is none and file_for("zoe", ["zoe\u{308}.lab"]) is none
}

test "the exact name is used if it's there, and otherwise the last in byte order" {
  not_utf8 = system.decode_file_name(concat(["ann-1", [u8(0x80)], ".lab"]))
  (winner, loser): (Text, Text) = each(
    ("ann.lab", "ann_2.lab"),
    ("ann.lab", "ANN.lab"),
    ("ann-9.lab", "ann-10.lab"),
    ("ann (1).lab", "Ann (2).lab"),
    ("Ann.lab", "Ann (2).lab"),
    ("ann-1é.lab", not_utf8),
    (not_utf8, "ann-1z.lab"),
  )

  expect file_for("ann", [winner, loser]) == winner and file_for("ann", [loser, winner]) == winner
}

test "a file that fits two students belongs to the longer name, even if it isn't used" {
  students: List<Text> = each(["ann", "ann-marie"], ["ann-marie", "ann"])
  file = each("ann-marie.lab", "Ann-Marie.lab", "ann-marie_2.lab")
  expect choose(students, [file, "ann (1).lab", "ann-marie.lab"])
    == Map.of_pairs([("ann", "ann (1).lab"), ("ann-marie", "ann-marie.lab")])
  expect choose(students, [file]) == Map.of_pairs([("ann-marie", file)])
  expect choose(students, ["ann-maries.lab"]).is_empty()
}

test "a file that the longer name can't use doesn't pass to the shorter" {
  expect choose(["bo", "bo-2"], ["bo-2-final.lab"]).is_empty()
  expect file_for("bo", ["bo-2-final.lab"]) == "bo-2-final.lab"
}

test "a file is unused if it ends with .lab in any case, and wasn't chosen" {
  files: List<Text> = [".lab", "Ann.lab", "ann_2.lab", "bo.lab", "bo.lab.bak", "cy.LAB", "lab"]
  expect unused(files, choose(["ann", "bo"], files)) == [".lab", "Ann.lab", "cy.LAB"]
}

// With so few pieces, one name often begins another.
table Piece | text: Str {
  a         | "a"
  capital_a | "A"
  b         | "b"
  digit     | "2"
  space     | " "
  dash      | "-"
  low_line  | "_"
  bracket   | "("
  dot       | "."
}

table Ending | text: Str {
  lower      | ".lab"
  upper      | ".LAB"
  backup     | ".lab.bak"
}

type Pieces = List<Piece> where it.size <= 3

fn spelled(pieces: [Piece]) -> Text { "a" + pieces.map(piece => piece.text).join("") }

// The rules in README.md under "Renamed files", for ASCII.
fn fits(file: Str, student: Str) -> Bool {
  lowered = file.lower_ascii()
  rest = lowered.strip_prefix(student.lower_ascii()) else return false
  between = rest.strip_suffix(".lab") else return false
  between == "" or [" ", "-", "_", "("].any(start => between.starts_with(start))
}

fn is_usable(file: Str, student: Str) -> Bool {
  var rest = copy file.lower_ascii()[student.size..]
  while " -_(".has(rest[0]) { rest = copy rest[1..] }
  rest == ".lab" or "0123456789".has(rest[0])
}

fn modeled_file(student: Str, students: [Text], files: [Text]) -> Text? {
  if files.has("{student}.lab") { return "{student}.lab" }
  longer = students.filter(other => other.size > student.size)
  files
    .filter(file => fits(file, student) and not longer.any(other => fits(file, other)))
    .filter(file => is_usable(file, student))
    .max()
}

test "the choice agrees with a plain model" (class: List<Pieces>, folder: List<(Pieces, Ending)>) {
  var students = List<Text>()
  for pieces in class {
    name = copy spelled(pieces).trim()
    if not students.any(other => other.equals_no_case_ascii(name)) { students.push(name) }
  }

  files = folder.map(((pieces, ending)) => spelled(pieces) + ending.text)
  chosen = choose(students, files)
  for student in students {
    expect chosen.get(student) == modeled_file(student, students, files)
  }

  expect Set.of(chosen.values()).size == chosen.size
}
