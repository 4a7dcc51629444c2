// A master and a key give the answers away, so `build` and `export` look for students' files near
// the place where one would be saved.
part of main

// Why a place isn't safe. A class's drop box is a folder that can't be listed.
type Hazard = student_file(Text) | unlisted_folder

fn Hazard.message(self, secret: Str) -> Text {
  reason = match self {
    :student_file(path) => "has students' files, such as {path}"
    :unlisted_folder => "can't be listed, since it may have students' files"
  }

  "the {secret} can't go in a folder that {reason}"
}

// A master tells no more than its source, so it may go in any folder that has the source inside.
fn hazard_for_master(master: Path, source_file: Path) -> Hazard? {
  folder = folder_of(master)
  if has_inside(folder, source_file) { return none }
  hazard_near(folder, origin: source_file, ignored: master)
}

// A key tells more than its master does, namely who has which faults. So its folder is searched
// even if the master is there.
fn hazard_for_key(file: Path, master: Path) -> Hazard? {
  hazard_near(folder_of(file), origin: master, ignored: master)
}

fn folder_of(file: Path) -> Path { file_details.resolve_link(file).parent() else "." }

// Searches the folder and those above it, but stops below one that has the `origin` inside. That's
// the file that the secret is made from, so such a folder is the instructor's own. The master has
// to be `ignored`, since one with no faults and no answers looks like a student's file.
//
// It fails if the folder is missing, because an export could be about to make it.
fn hazard_near(take folder: Path, origin: Path, ignored: Path) -> Hazard? {
  var names = names_in(folder) else return :unlisted_folder
  loop {
    if student_file_in(folder, names, ignored) is some(name) {
      return :student_file("{io.real_path(folder)}/{name}")
    }

    above: Path = "{folder}/.."
    if has_inside(above, origin) or io.is_same_file(above, folder) { return none }
    folder = above
    names = names_in(folder) else []
  }
}

// Returns none if the instructor isn't allowed to list the folder.
fn names_in(folder: Path) -> List<Text>? {
  io.list_names(folder) catch io.Error { reason: :denied, .. } { none }
}

// A file that comes through a pipe is in no folder.
fn has_inside(folder: Path, file: Path) -> Bool {
  io.is_within(file, folder) catch io.Error { reason: :denied, .. } { false }
}

// What the instructor isn't allowed to read didn't come from one of their exports.
fn student_file_in(folder: Path, names: [Text], ignored: Path) -> Text? {
  for name in names {
    file: Path = "{folder}/{name}"
    if roster.stem(name) is none { continue }
    is_students = holds_student_file(file.any_links(), ignored) catch e {
      // A link that leads round in a loop is :invalid.
      if e.reason is :denied | :invalid { continue }
      fail e
    }

    if is_students { return name }
  }

  none
}

fn holds_student_file(file: Path, ignored: Path) -> Bool {
  io.stat(file)?.kind == :file
    and not io.is_same_file(file, ignored)
    and handout.looks_like_student_file(io.read(file))
}
