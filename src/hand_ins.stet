// Decides, by names alone, which of the files in a folder is graded for each student.
import system
import unicode
import ./roster

// Returns the file of each student who has one.
pub fn choose(students: [Text], files: [Text]) -> Map<Text, Text> {
  claim every student, file in result { files.has(file) and is_only_for(file, student, students) }

  // NAME.lab is always used for its own student, and no file is used for two.
  claim every student in students {
    if files.has(roster.file_name(student)) { result.get(student) == roster.file_name(student) }
  }

  claim every student, file in result {
    every other, others_file in result {
      if file == others_file { student == other }
    }
  }

  owners = Owners.new(students)
  var chosen = Map<Text, Text>()
  for at, file in files {
    invariant every student, kept in chosen {
      owners.of(kept) == student and is_only_for(kept, student, students)
    }

    invariant every student in students {
      if files[..at].has(roster.file_name(student)) {
        chosen.get(student) == roster.file_name(student)
      }
    }

    student = owners.of(file) else continue
    prove is_only_for(file, student, students)
    if chosen.get(student) is some(earlier) and not is_preferred(file, earlier, student) {
      continue
    }

    chosen[student] = file
  }

  chosen
}

// The file begins with the student's name, no word follows that, and no longer name fits it.
spec fn is_only_for(file: Str, student: Str, students: [Text]) -> Bool {
  opaque

  file == roster.file_name(student) or any end in 0..=file.size - 4 {
    name_key_at(file, end) == unicode.name_key(student)
      and has_no_word_at(file, end)
      and every longer in end + 1..=file.size - 4 {
        every other in students { name_key_at(file, longer) != unicode.name_key(other) }
      }
  }
}

// The key of the name that the file begins with, if a name could end here.
spec fn name_key_at(file: Str, end: Int) -> Text? {
  name = try file.slice(0, end)
  can_end = end == file.size - 4 or (end < file.size and is_separator(file[end]))
  if can_end and unicode.trim(name) == name { unicode.name_key(name) } else { none }
}

spec fn has_no_word_at(file: Str, start: Int) -> Bool {
  start >= 0 and any next in start..=file.size - 4 {
    (next == file.size - 4 or file[next] is '0'..='9')
      and every at in start..next { is_separator(file[at]) }
  }
}

spec fn is_separator(byte: u8) -> Bool { byte is ' ' | '-' | '_' | '(' }

// Returns the lab files that weren't chosen for anyone.
pub fn unused(files: [Text], chosen: Map<Text, Text>) -> List<Text> {
  used = Set.of(chosen.values())
  files.filter(file => roster.stem(file) is not none and not used.has(file))
}

// A name that isn't UTF-8 is listed with escapes, which don't sort as its bytes do.
fn is_preferred(file: Str, other: Str, student: Str) -> Bool {
  exact = roster.file_name(student)
  other != exact and (file == exact or system.raw_name_bytes(other) < system.raw_name_bytes(file))
}

type Owners { by_file_name: Map<Text, Text>, by_name_key: Map<Text, Text> }
  claim every file, student in @by_file_name { file == roster.file_name(student) }
  claim every key, student in @by_name_key { key == unicode.name_key(student) }

spec fn Owners.knows(self, students: [Text]) -> Bool {
  every student in students { @by_name_key.has(unicode.name_key(student)) }
}

fn Owners.new(students: [Text]) -> Owners {
  claim every student in students {
    result.by_file_name.get(roster.file_name(student)) == student
  }

  claim result.knows(students)

  Owners {
    by_file_name: Map.of(students, student => (roster.file_name(student), student)),
    by_name_key: Map.of(students, student => (unicode.name_key(student), student)),
  }
}

const separators = ascii_set(" -_(")

// A file has one owner at most, who has the longest name that fits. Otherwise ann could be given
// the points for "ann-2 (1).lab". It has none if a word follows that name, since the word could be
// the rest of someone else's.
fn Owners.of(self, file: Str) -> Text? {
  claim if @by_file_name.get(file) is some(student) { result == student }
  claim every students: List<Text> {
    if result is some(student) and @knows(students) { is_only_for(file, student, students) }
  }

  if @by_file_name.get(file) is some(student) { return student }

  text = try roster.stem(file)
  for end in reverse 0..=text.size {
    invariant every longer in end + 1..=text.size {
      if name_key_at(file, longer) is some(key) { not @by_name_key.has(key) }
    }

    if end < text.size and not separators.has(text[end]) { continue }
    name = text[..end]

    // A name's key ignores the whitespace around it, but " ann.lab" doesn't begin with ann.
    if unicode.trim(name) != name { continue }
    student = @by_name_key.get(unicode.name_key(name)) else continue
    prove name_key_at(file, end) == unicode.name_key(student)

    next = text.bytes.skip(end, separators)
    if next < text.size and not text[next].is_digit() { return none }
    prove has_no_word_at(file, end)
    return student
  }

  none
}
