// A master and a key give the answers away, so `build` and `export` look for students' files near
// the place where one would be saved.
part of main

// A file that gives the answers away. Its origin is the file that it's made from, which is a source
// for a master, and a master for a key.
type Secret = master | key

fn check_place(secret: Secret, file: Path, origin: Path) {
  if student_file_near(secret, file, origin) is some(found) {
    refuse("the {secret.name} can't go in a folder that has students' files, such as {found}")
  }
}

// Returns a student's file that's in the secret's folder, or in one above it. The search ends below
// a folder that the origin is in too, since that one is the instructor's own. But a key's own
// folder is always searched, because a key tells more than its master: who has which faults.
//
// It fails if the secret's folder is missing, because an export could be about to make it, or can't
// be listed, as a class's drop box can't.
fn student_file_near(secret: Secret, file: Path, origin: Path) -> Text? {
  var folder: Path = file_details.resolve_link(file).parent() else "."
  if secret is :master and has_inside(folder, origin) { return none }

  var names = io.list_names(folder) catch io.Error { reason: :denied, .. } {
    reason = "can't be listed, since it may have students' files"
    refuse("the {secret.name} can't go in a folder that {reason}")
  }

  // A master with no faults and no answers looks like a student's file.
  master = if secret is :master { file } else { origin }
  loop {
    if student_file_in(folder, names, master) is some(name) {
      return "{io.real_path(folder)}/{name}"
    }

    above: Path = "{folder}/.."
    if has_inside(above, origin) or io.is_same_file(above, folder) { return none }
    folder = above
    names = io.list_names(folder) catch io.Error { reason: :denied, .. } { [] }
  }
}

// A file that comes through a pipe is in no folder.
fn has_inside(folder: Path, file: Path) -> Bool {
  io.is_within(file, folder) catch io.Error { reason: :denied, .. } { false }
}

// What the instructor isn't allowed to read didn't come from one of their exports.
fn student_file_in(folder: Path, names: [Text], master: Path) -> Text? {
  for name in names {
    file: Path = "{folder}/{name}"
    if roster.stem(name) is none { continue }
    is_students = holds_student_file(file.any_links(), master) catch e {
      // A link that leads round in a loop is :invalid.
      if e.reason is :denied | :invalid { continue }
      fail e
    }

    if is_students { return name }
  }

  none
}

fn holds_student_file(file: Path, master: Path) -> Bool {
  io.stat(file)?.kind == :file
    and not io.is_same_file(file, master)
    and handout.looks_like_student_file(io.read(file))
}
