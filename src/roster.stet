// The class list, which has a student's name on each line.
import unicode

pub data InvalidRoster { line: Int, message: Text }

pub const extension = ".lab"

pub fn file_name(student: Str) -> Text { "{student}{extension}" }

// Returns what comes before .lab, which may be in any case.
pub fn stem(file: Str) -> Str? {
  claim if result is some(text) { text.size == file.size - 4 and file.starts_with(text) }

  ending = file.last_bytes(extension.size)
  if ending.lower_ascii() == extension { file.strip_suffix(ending) } else { none }
}

pub fn parse(text: Str) -> List<Text> {
  var class = Roster.new()
  for at, line in text.trim_prefix("\u{feff}").lines() {
    name = name_on(line) else continue
    class.add(name) catch e { fail InvalidRoster { line: at + 1, message: e.message } }
  }

  take class.students
}

// Blank lines, and those that begin with #, have no name.
pub fn name_on(line: Str) -> Str? {
  name = unicode.trim(line)
  if name.is_empty() or name.starts_with("#") { none } else { name }
}

// Students who can each have a file of their own in one folder.
pub type Roster { pub readonly students: List<Text> = [], name_keys: Set<Text> = Set() }

pub data InvalidName { message: Text }

pub fn Roster.new() -> Roster { Roster {} }

pub fn Roster.add(edit self, name: Str) {
  if not can_name_a_file(name) {
    message = "a name can't begin with a dot, or have a slash or a control character"
    fail InvalidName { message }
  }

  // Some disks would take Ann.lab and ann.lab for one file.
  if not @name_keys.add(unicode.name_key(name)) {
    fail InvalidName { message: "{name} is listed twice" }
  }

  @students.push(name)
}

fn can_name_a_file(name: Str) -> Bool {
  not name.starts_with(".")
    and not name.char_list().any(char => char is '/' | '\\' or char.is_unsafe_to_print())
}

test "names are trimmed, and comments and blank lines are skipped" {
  expect parse("\u{feff}Ann Lee \r\n\n  # late\n Zoë\n") == ["Ann Lee", "Zoë"]
}

test "a name has to be different from the others, and to stay in the folder" {
  expect parse("ann\n\nANN") fails InvalidRoster { line: 3, message: "ANN is listed twice" }
  expect parse(each("../ann", "a/b", "a\\b", ".ann", "a\tb")) fails InvalidRoster { line: 1, .. }
}
