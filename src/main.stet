// The command line, and all of the reading and writing of files.
import cli
import error
import file_details
import file_trees
import io
import printf
import system
import tasks
import ./audit { Auditor }
import ./container { Tag }
import ./draw { Deck, Draw }
import ./extras { Decision }
import ./grading { Grade }
import ./hand_ins
import ./handout
import ./key
import ./key_file { Assignment }
import ./lab { Fault }
import ./lab_file { LabFile }
import ./listing
import ./roster
import ./scoring { Penalty }
import ./source

// Makes students' copies of a network lab, each with its own faults and none of the answers.
type Command =
  | build(source: cli.File, Build)  // build a master file from a text source
  | show(file: cli.File)            // print a master or a student's copy as text
  // mark an unknown section safe, drop or undecided
  | mark(master: cli.File, tag: Text, decision: Decision)
  | export(master: cli.File, Export)  // write a file for each student, and a key
  | audit(copies: Copies, Audit)      // look for leftovers in copies of a lab
  | grade(master: cli.File, Grading)  // score the files that students hand in

type Copies = List<cli.File> where it.size > 0

data Build {
  out: cli.File,  // the master file to write
  replace: Bool,  // replace it if it exists
}

data Export {
  roster: cli.File,  // a student's name on each line
  seed: Text,        // any text, which decides who gets which faults
  points: Size,      // the difficulty, which each student's faults add up to
  out: cli.File,     // a new folder for the students' files
  key: cli.File,     // a new file for the key, outside that folder
}

data Audit {
  master: cli.File,  // the master that they were made from
}

data Grading {
  key: cli.File,         // the key that the export wrote
  folder: cli.File,      // the folder that has each student's NAME.lab, perhaps renamed
  penalty: Penalty = 1,  // the points that each piece of damage costs
  csv: Bool,             // print only the scores, as CSV
}

Command is cli.Cli
Build is cli.Cli { out as "-o --out MASTER" }
Export is cli.Cli { out as "-o --out FOLDER" }
Audit is cli.Cli
Grading is cli.Cli { folder as "--in FOLDER" }

// The command won't do what was asked, for this reason.
data Refusal { message: Text }

// Whatever the command, a file with answers is saved only where no student's file was found. The
// only other files that are written are the students' own, and a master that's marked in place.
claim before io.update_private(path, _) { student_file_near(file: path) returned none }
claim never uses io.update except [mark]

claim never uses files except [
  files.read,
  io.update_private,
  io.update,
  file_trees.save_tree_with,
  add_file,
]

fn main() -> u8 {
  command = cli.read<Command>("labmaker") catch e { return cli.report(e) }
  run(command) catch e {
    match e {
      Refusal(refusal) => report(1, refusal.message)
      handout.Blocked(blocked) => report(1, blocked.message())
      io.Error(failure) => report(2, "{failure}")
      error.Error(failure) => report(2, "{failure.detail()}")
    }
  }
}

fn run(command: Command) -> u8 {
  match command {
    :build(source_file, options) => build(source_file, options)
    :show(file) => show(file)
    :mark(master, tag, decision) => mark(master, tag, decision)
    :export(master, options) => export(master, options)
    :audit(copies, options) => return audit_copies(copies, options.master)
    :grade(master, options) => grade_class(master, options)
  }

  0
}

fn build(source_file: cli.File, options: Build) {
  master = source.build(io.read_text(source_file.path())) catch source.InvalidSource(e) {
    line = e.line.map(number => ":{number}") else ""
    refuse("{source_file}{line}: {e.message}")
  }

  out = options.out.path()
  if io.is_same_file(source_file.path(), out) { refuse("the master can't replace its source") }
  check_place(:master, out, source_file.path())
  var lost = List<Tag>()
  io.update_private(out, existing => {
    claim if succeeds and existing is some(bytes) { extras.keeps_drops(bytes, result) }

    if existing is some(bytes) and bytes != master and not options.replace {
      refuse("{options.out} exists. To replace it, add --replace")
    }

    // Other runs are kept out here, so a section can't be dropped between the check and the save.
    (before, after) = (extras.in_file(existing else []), extras.in_file(master))
    undone = extras.undone_drops(before, after)
    if not undone.is_empty() {
      advice = "Change the source, or use mark to change the master"
      refuse("the source marks safe what {options.out} drops: {undone.join(", ")}. {advice}")
    }

    lost = extras.lost_tags(before, after)
    copy master
  })

  for tag in lost {
    tell("warning: section {tag} was in the old master, and isn't in the new one")
  }
}

fn show(file: cli.File) { print(listing.of_file(read_lab(file))) }

fn mark(master: cli.File, tag: Str, decision: Decision) {
  io.update(master.path(), existing => {
    bytes = existing else fail io.error(master.path(), :missing)
    marked = extras.with_mark(container.decode(bytes), tag, decision) catch e {
      refuse("{master}: {e.message()}")
    }

    container.encode(marked else refuse("{master} has no unknown section {tag}"))
  })
}

fn export(master_file: cli.File, options: Export) {
  // Each file that's written is a copy of the master that was read, at the points that were asked.
  claim before add_file(_, _, file) {
    any lab_file.read(bytes) returned master {
      is_assignment(file, master, options.points)
        and any io.read(from) returned stored { from == master_file.path() and stored == bytes }
    }
  }

  // The key is saved only after both checks of its place have passed.
  claim before save_key(file, _) {
    file == options.key
      and io.is_within(options.key.path(), options.out.path()) returned false
      and student_file_near(file: options.key.path()) returned none
  }

  master_bytes = io.read(master_file.path())
  master = parse_lab(master_file, master_bytes)
  handout.check_decided(master.extras)
  warn_of_quoted_answers(master)
  draws = draw_for_class(master, read_roster(options.roster), options)

  out = options.out.path()
  if io.is_within(options.key.path(), out) { refuse("the key can't go in the students' folder") }
  check_place(:key, options.key.path(), master_file.path())

  // The folder appears whole or not at all, and only once the key has been saved.
  file_trees.save_tree_with(out, folder_options, folder => {
    claim if succeeds { save_key returned _ }

    // From here on, other exports to this folder are kept out. One may have just finished, though,
    // and then this one mustn't leave a key to files that nobody has.
    if io.exists(out) { fail io.error(out, :exists) }

    var key_text = key.heading(master.lab, master_bytes, options.seed, options.points)
    for student, draw in draws {
      name = roster.file_name(student)
      file = handout.student_file(master, draw)
      add_file(edit folder, name, file)
      key_text.add(key.entry(master.lab, name, file, draw))
    }

    save_key(options.key, key_text)
  })

  print("Wrote {draws.size.with_noun("student file", "student files")} and the key.\n")
}

spec fn is_assignment(file: [u8], master: LabFile, points: Int) -> Bool {
  (every extra in master.extras { extra.decision is not :undecided }) and any planted: List<Fault> {
    draw.is_draw_from(master.lab.faults.values(), planted, points)
      and handout.is_copy(file, master, planted)
  }
}

// Nothing else may add to the students' folder, or the claims on `export` wouldn't cover it.
claim never uses file_trees.TreeWriter.add_file except [add_file]
claim never uses add_file except [export]

fn add_file(edit folder: file_trees.TreeWriter, name: Str, file: [u8]) {
  folder.add_file(name, add => add(file))
}

// A file that gives the answers away. Its origin is the file that it's made from, which is a source
// for a master, and a master for a key.
type Secret = master | key

fn check_place(secret: Secret, file: Path, origin: Path) {
  if student_file_near(secret, file, origin) is some(found) {
    refuse("the {secret.name} can't go in a folder that has students' files, such as {found}")
  }
}

// Returns a student's file that's in the secret's folder, or in one above it. The search ends below
// a folder that the origin is in too, since that one is the instructor's own. But a key's own
// folder is always searched, because a key tells more than its master: who has which faults.
//
// It fails if the secret's folder is missing, because an export could be about to make it, or can't
// be listed, as a class's drop box can't.
fn student_file_near(secret: Secret, file: Path, origin: Path) -> Text? {
  var folder: Path = file_details.resolve_link(file).parent() else "."
  if secret is :master and has_inside(folder, origin) { return none }

  var names = io.list_names(folder) catch io.Error { reason: :denied, .. } {
    reason = "can't be listed, since it may have students' files"
    refuse("the {secret.name} can't go in a folder that {reason}")
  }

  // A master with no faults and no answers looks like a student's file.
  master = if secret is :master { file } else { origin }
  loop {
    if student_file_in(folder, names, master) is some(name) {
      return "{io.real_path(folder)}/{name}"
    }

    above: Path = "{folder}/.."
    if has_inside(above, origin) or io.is_same_file(above, folder) { return none }
    folder = above
    names = io.list_names(folder) catch io.Error { reason: :denied, .. } { [] }
  }
}

// A file that comes through a pipe is in no folder.
fn has_inside(folder: Path, file: Path) -> Bool {
  io.is_within(file, folder) catch io.Error { reason: :denied, .. } { false }
}

// What the instructor isn't allowed to read didn't come from one of their exports.
fn student_file_in(folder: Path, names: [Text], master: Path) -> Text? {
  for name in names {
    file: Path = "{folder}/{name}"
    if roster.stem(name) is none { continue }
    is_students = holds_student_file(file.any_links(), master) catch e {
      // A link that leads round in a loop is :invalid.
      if e.reason is :denied | :invalid { continue }
      fail e
    }

    if is_students { return name }
  }

  none
}

fn holds_student_file(file: Path, master: Path) -> Bool {
  io.stat(file)?.kind == :file
    and not io.is_same_file(file, master)
    and handout.looks_like_student_file(io.read(file))
}

// It's only a warning, since a mark is the instructor's decision, and a short answer can turn up in
// a large section by chance.
fn warn_of_quoted_answers(master: LabFile) {
  for finding in Auditor.new(master).warnings() { tell("warning: {finding.message()}") }
}

const folder_options = system.TreeOptions {
  max_total_bytes: Size.largest(),
  max_entries: Size.largest(),
  mode: 0o666,
}

fn read_roster(file: cli.File) -> List<Text> {
  text = io.read_text(file.path())
  students = roster.parse(text) catch e { refuse("{file}:{e.line}: {e.message}") }
  if students.is_empty() { refuse("{file} lists no students") }
  students
}

fn draw_for_class(master: LabFile, students: [Text], options: Export) -> Map<Text, Draw> {
  claim if succeeds {
    (every student in students { result.has(student) }) and every _, drawn in result {
      draw.is_draw_from(master.lab.faults.values(), drawn.faults, options.points)
    }
  }

  // An export is refused for its points only if no allowed faults make them.
  claim every faults: List<Fault> {
    if draw.is_draw_from(master.lab.faults.values(), faults, options.points) { succeeds }
  }

  var deck = Deck.new(master.lab.faults.values()), draws = Map<Text, Draw>()
  for student in students {
    draws[student] = deck.draw(options.points, options.seed, student) else {
      refuse(
        "no allowed set of faults adds up to exactly {options.points.with_noun("point", "points")}"
      )
    }
  }

  draws
}

// The same key may be there already, from an export that was stopped before its folder appeared.
fn save_key(file: cli.File, text: Str) {
  io.update_private(file.path(), existing => {
    if existing is some(bytes) and bytes != text.bytes {
      refuse("{file} exists, and isn't this export's key")
    }

    copy text.bytes
  })
}

// Goes on past a copy that can't be opened, and returns the exit code.
fn audit_copies(copies: [cli.File], master_file: cli.File) -> u8 {
  master = read_lab(master_file)
  auditor = Auditor.new(master)
  var exit_code: u8 = 0
  for file in copies {
    bytes = io.read(file.path()) catch e {
      exit_code = report(2, "{e}")
      continue
    }

    findings = auditor.findings(bytes)
    name = printf.replace_control_chars(file.text())
    if findings.is_empty() { print("{name}: clean\n") } else { exit_code = max(exit_code, 1) }
    for finding in findings {
      print("{name}: {printf.replace_control_chars(finding.message())}\n")
    }
  }

  exit_code
}

fn grade_class(master_file: cli.File, options: Grading) {
  claim never uses files except [files.read]

  // A student is graded only on the file that was chosen for them, from all that the folder lists.
  claim before grade_hand_in(_, name, _, assignment, _) {
    any hand_ins.choose(students, files) returned choice {
      choice.get(assignment.student) == name
        and students.has(assignment.student)
        and any io.Folder.list_names returned listed { listed == files }
    }
  }

  master = read_lab(master_file)
  key_bytes = io.read(options.key.path())
  folder = io.Folder.open_to_read(options.folder.path())
  names = folder.list_names()
  assignments = key_file.read(key_bytes).assignments(master) catch e {
    refuse("{options.key}: the key can't be used: {e.message}")
  }

  chosen = hand_ins.choose(assignments.map(assignment => assignment.student), names)
  for name in hand_ins.unused(names, chosen) { tell("warning: {name} wasn't graded") }
  if options.csv { print(grading.csv_header) }
  limits = limits_for_hand_in(master)
  for assignment in assignments {
    student = assignment.student
    file = chosen.get(student)
    grade = if file is some(name) {
      tasks.isolated(limits, () => {
        grade_hand_in(folder, name, master, assignment, options.penalty)
      }) catch tasks.StopReport(stop) {
        tell("warning: gave up on {name}: {stop}")
        Grade { status: :unreadable }
      }
    } else {
      Grade { status: :missing }
    }

    out_of = assignment.faults.sum(fault => fault.points)
    print(
      if options.csv { grade.csv_row(student, out_of) } else { grade.text(student, out_of, file) }
    )
  }
}

// A small crafted file could use all of the memory, or hours of work, and so stop the rest of the
// class. The limits grow with the master, to leave room for its own copies however large they are.
fn limits_for_hand_in(master: LabFile) -> tasks.Limits {
  bytes_per_field = 100  // roughly, besides its text
  unpacked = master.records.sum(record => record.fields.sum(text => bytes_per_field + text.size))
    + master.extras.sum(extra => extra.section.body.size)

  scale = 1 + unpacked / (32 << 20)
  tasks.Limits { cpu: :total(10s * scale), memory: scale << 30 }
}

// A Folder follows no link, which could lead to a classmate's work, and opens no pipe.
fn grade_hand_in(
  folder: io.Folder,
  name: Str,
  master: LabFile,
  assignment: Assignment,
  penalty: Penalty,
) -> Grade {
  proved require handout.can_plant(master.lab, assignment.faults)

  // Points come only from grading this file, by the student's own faults.
  claim before io.Folder.read(_, path, _) { path == name }
  claim before grading.grade(working, planted, bytes, cost) {
    working == master.lab.network
      and planted == assignment.faults
      and cost == penalty
      and any io.Folder.read returned stored { stored == bytes }
  }

  claim result.points == 0 or any grading.grade returned grade { grade == result }

  // A file that can be read gets the grade of its bytes, whatever its name is.
  claim not (io.Folder.read returned _) or any grading.grade returned grade { grade == result }

  bytes = folder.read(name) catch e {
    if e.reason is :link { tell("warning: {name} is a link, so it isn't read") }
    return Grade { status: if e.reason is :missing { :missing } else { :unreadable } }
  }

  grading.grade(master.lab.network, assignment.faults, bytes, penalty)
}

fn read_lab(file: cli.File) -> LabFile { parse_lab(file, io.read(file.path())) }

fn parse_lab(file: cli.File, bytes: [u8]) -> LabFile {
  lab_file.read(bytes) catch e { refuse("{file}: {e.message()}") }
}

// Fails if the text is lost, except that a closed pipe ends the program quietly.
fn print(text: Str) { io.with_stdout(add => add(text.bytes)) }

fn refuse(message: Str) -> never { fail Refusal { message } }

fn report(exit_code: u8, message: Str) -> u8 {
  tell(message)
  exit_code
}

// Messages quote names from files, which mustn't be able to control the terminal.
fn tell(message: Str) {
  io.print_error("labmaker: {printf.replace_control_chars(message)}")
}
