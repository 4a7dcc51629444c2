// The command line, and what the commands share. The commands are parts of this module, because no
// other module may read or write files (package.stet).
part commands/audit, commands/build, commands/export, commands/grade, commands/mark
part commands/secret_places

import cli
import error
import file_details
import file_trees
import io
import printf
import system
import tasks
import ./audit { Auditor }
import ./container { Tag }
import ./draw { Deck, Draw }
import ./extras { Decision }
import ./grading { Grade }
import ./hand_ins
import ./handout
import ./key
import ./key_file { Assignment }
import ./lab { Fault }
import ./lab_file { LabFile }
import ./listing
import ./quoting
import ./rebuild
import ./roster
import ./scoring { Penalty }
import ./source

// Makes students' copies of a network lab, each with its own faults and none of the answers.
type Command =
  | build(source: cli.File, Build)  // build a master file from a text source
  | show(file: cli.File)            // print a master or a student's copy as text
  // mark an unknown section safe, drop or undecided
  | mark(master: cli.File, tag: Text, decision: Decision)
  | export(master: cli.File, Export)  // write a file for each student, and a key
  | audit(copies: Copies, Audit)      // look for leftovers in copies of a lab
  | grade(master: cli.File, Grading)  // score the files that students hand in

type Copies = List<cli.File> where it.size > 0

data Build {
  out: cli.File,  // the master file to write
  replace: Bool,  // replace it if it exists
}

data Export {
  roster: cli.File,  // a student's name on each line
  seed: Text,        // any text, which decides who gets which faults
  points: Size,      // the difficulty, which each student's faults add up to
  out: cli.File,     // a new folder for the students' files
  key: cli.File,     // a new file for the key, outside that folder
}

data Audit {
  master: cli.File,  // the master that they were made from
}

data Grading {
  key: cli.File,         // the key that the export wrote
  folder: cli.File,      // the folder that has each student's NAME.lab, perhaps renamed
  penalty: Penalty = 1,  // the points that each piece of damage costs
  csv: Bool,             // print only the scores, as CSV
}

Command is cli.Cli
Build is cli.Cli { out as "-o --out MASTER" }
Export is cli.Cli { out as "-o --out FOLDER" }
Audit is cli.Cli
Grading is cli.Cli { folder as "--in FOLDER" }

// The command won't do what was asked, for this reason.
data Refusal { message: Text }

// Whatever the command, a file with answers is saved only where no student's file was found. The
// only other files that are written are the students' own, and a master that's marked in place.
claim before io.update_private(path, _) {
  hazard_for_master(master: path) returned none or hazard_for_key(file: path) returned none
}

claim never uses io.update except [mark]

claim never uses files except [
  files.read,
  io.update_private,
  io.update,
  file_trees.save_tree_with,
  add_file,
]

// Nothing else may add to the students' folder, or the claims on `export` wouldn't cover it.
claim never uses file_trees.TreeWriter.add_file except [add_file]
claim never uses add_file except [export]

fn main() -> u8 {
  command = cli.read<Command>("labmaker") catch e { return cli.report(e) }
  run(command) catch e {
    match e {
      Refusal(refusal) => report(1, refusal.message)
      handout.Blocked(blocked) => report(1, blocked.message())
      io.Error(failure) => report(2, "{failure}")
      error.Error(failure) => report(2, "{failure.detail()}")
    }
  }
}

fn run(command: Command) -> u8 {
  match command {
    :build(source_file, options) => build(source_file, options)
    :show(file) => show(file)
    :mark(master, tag, decision) => mark(master, tag, decision)
    :export(master, options) => export(master, options)
    :audit(copies, options) => return audit_copies(copies, options.master)
    :grade(master, options) => grade_class(master, options)
  }

  0
}

fn show(file: cli.File) { print(listing.of_file(read_lab(file))) }

fn read_lab(file: cli.File) -> LabFile { parse_lab(file, io.read(file.path())) }

fn parse_lab(file: cli.File, bytes: [u8]) -> LabFile {
  lab_file.read(bytes) catch e { refuse("{file}: {e.message()}") }
}

// Fails if the text is lost, except that a closed pipe ends the program quietly.
fn print(text: Str) { io.with_stdout(add => add(text.bytes)) }

fn refuse(message: Str) -> never { fail Refusal { message } }

fn report(exit_code: u8, message: Str) -> u8 {
  tell(message)
  exit_code
}

// Messages quote names from files, which mustn't be able to control the terminal.
fn tell(message: Str) {
  io.print_error("labmaker: {printf.replace_control_chars(message)}")
}
