// The command line, and all of the reading and writing of files.
import cli
import io
import printf
import ./container
import ./extras { Decision }
import ./lab_file { LabFile }
import ./listing
import ./source

// Makes students' copies of a network lab, each with its own faults and none of the answers.
type Command =
  | build(source: cli.File, Build)  // build a master file from a text source
  | show(file: cli.File)            // print a master or a student's copy as text
  // say whether students get an unknown section
  | mark(master: cli.File, tag: Text, decision: Decision)

data Build {
  out: cli.File,  // the master file to write
  replace: Bool,  // replace it if it exists
}

Command is cli.Cli
Build is cli.Cli { out as "-o --out MASTER" }

// The command won't do what was asked, for this reason.
data Refusal { message: Text }

fn main() -> u8 {
  command = cli.read<Command>("labmaker") catch e { return cli.report(e) }
  run(command) catch e {
    match e {
      Refusal(refusal) => {
        tell(refusal.message)
        1
      }
      io.Error(failure) => {
        tell(failure.unquoted())
        2
      }
    }
  }
}

fn run(command: Command) -> u8 {
  match command {
    :build(source_file, options) => build(source_file, options)
    :show(file) => io.write_stdout(listing.of_file(read_lab(file)))
    :mark(master, tag, decision) => mark(master, tag, decision)
  }

  0
}

fn build(source_file: cli.File, options: Build) {
  master = source.build(io.read_text(source_file.path())) catch source.InvalidSource(e) {
    line = e.line.map(number => ":{number}") else ""
    refuse("{source_file}{line}: {e.message}")
  }

  out = options.out.path()
  if io.is_same_file(source_file.path(), out) { refuse("the master can't replace its source") }
  io.update_private(out, existing => {
    if existing is some(bytes) and bytes != master and not options.replace {
      refuse("{options.out} exists. To replace it, add --replace")
    }

    copy master
  })
}

fn mark(master: cli.File, tag: Str, decision: Decision) {
  io.update(master.path(), existing => {
    bytes = existing else fail io.error(master.path(), :missing)
    marked = extras.with_mark(container.decode(bytes), tag, decision) catch e {
      refuse("{master}: {e.message()}")
    }

    container.encode(marked else refuse("{master} has no unknown section {tag}"))
  })
}

fn read_lab(file: cli.File) -> LabFile {
  bytes = io.read(file.path())
  lab_file.read(bytes) catch e { refuse("{file}: {e.message()}") }
}

fn refuse(message: Str) -> never { fail Refusal { message } }

// Messages quote names from files, which mustn't be able to control the terminal.
fn tell(message: Str) {
  io.print_error("labmaker: {printf.replace_control_chars(message)}")
}
