// These tests, and those in commands/, run the real main on a simulated machine. This file has the
// helpers that they share.
import server/scenarios { CommandResult, read_file_bytes, run_command, write_file }
import ./fixtures { example }

// Runs a test's commands on a machine that has the example's source, its master and a roster.
fn with_master(scene: fn()) {
  scenarios.run(
    main,
    autostart: false,
    files: [("lab.txt", example), ("class", "ann\nbo\n")],
    () => {
      expect run_command("build lab.txt -o master.lab") == CommandResult {}
      scene()
    },
  )
}

fn refusal(message: Str) -> CommandResult {
  CommandResult { exit_code: 1, stderr: "labmaker: {message}\n" }
}

fn contents(path: Str) -> List<u8> { read_file_bytes(path) else panic("there's no such file") }

// Adds a section to the master, or changes one, as another program would.
fn put_section(tag: container.Tag, body: [u8]) {
  sections = container.decode(contents("master.lab"))
  others = sections.filter(section => section.tag != tag)
  write_file("master.lab", container.encode(others + [container.Section { tag, body }]))
}

fn export_command(
  out: Str = "out",
  key_file: Str = "key",
  points: Int = 5,
  seed: Str = "spring",
) -> Text {
  "export master.lab --roster class --seed {seed} --points {points} -o {out} --key {key_file}"
}

const rebuild_command = "build lab.txt -o master.lab --replace"

fn loss_warning(tag: Str) -> Text {
  "labmaker: warning: section {tag} was in the old master, and isn't in the new one\n"
}

fn edited(text: Str, edits: [(Text, Text)]) -> Text {
  var result = copy text
  for (before, after) in edits {
    expect result.count(before) == 1
    result = result.replace(before, after)
  }

  result
}

// What a name in a folder can be. The first four lead to a file.
type Entry = file | link | link_outside | link_to_link | dangling_link | link_to_itself | folder

fn put_entry(entry: Entry, bytes: [u8]) {
  write_file("far/file", bytes)
  write_file("near/file", bytes)
  file_details.make_symlink("../far/file", "near/link")
  match entry {
    :file => write_file("near/x.lab", bytes)
    :link => file_details.make_symlink("file", "near/x.lab")
    :link_outside => file_details.make_symlink("../far/file", "near/x.lab")
    :link_to_link => file_details.make_symlink("link", "near/x.lab")
    :dangling_link => file_details.make_symlink("../far/gone", "near/x.lab")
    :link_to_itself => file_details.make_symlink("x.lab", "near/x.lab")
    :folder => write_file("near/x.lab/file", bytes)
  }
}

test "show prints a lab file, and refuses anything else" with scenarios {
  with_master(() => {
    shown = run_command("show master.lab")
    expect shown.exit_code == 0 and shown.stdout.starts_with("title \"Branch office\"\n")
    expect shown.stdout.contains("\nfault no-dns 2\n  unset pc2 dns\n")
    expect run_command("show lab.txt") == refusal("lab.txt: it isn't a lab file")
  })
}

test "a lab with unknown sections goes through build, mark, export, show, audit and build again"
    with scenarios {
  without_icon = """
    title "Two hosts"
    task "Make pc1 reach pc2."
    device pc1 pc
    device pc2 pc
    port pc1:eth0
    port pc2:eth0
    port pc2:eth1
    cable pc2:eth0 pc1:eth0
    setting pc2 firewall off
    setting pc1:eth0 mtu 1500
    hint "Start at the bottom."
    fault wrong-port 2
      unplug pc1:eth0 pc2:eth0
      plug pc2:eth1 pc1:eth0
      hint "Look at the link lights."
      answer "Move the cable to pc2:eth0."
    fault blocked 3
      set pc2 firewall on
      avoid wrong-port
    section NOTE drop text "Marking notes"

    """

  shown = """
    title "Two hosts"

    task "Make pc1 reach pc2."

    device pc1 pc
    device pc2 pc

    port pc1:eth0
    port pc2:eth0
    port pc2:eth1

    cable pc1:eth0 pc2:eth1

    setting pc1:eth0 mtu 1500
    setting pc2 firewall off

    hint "Start at the bottom."
    hint "Look at the link lights."

    section ICON undecided hex ff00

    """

  audited = """
    out/bo.lab: clean
    master.lab: section FALT is only for the instructor
    master.lab: section FSET is only for the instructor
    master.lab: section FUNP is only for the instructor
    master.lab: section FPLG is only for the instructor
    master.lab: section FAVD is only for the instructor
    master.lab: section FHNT is only for the instructor
    master.lab: section FANS is only for the instructor
    master.lab: unknown section NOTE isn't one that the master marks safe
    master.lab: section MARK is only for the instructor
    master.lab: the pool has a string that no student's record uses: "wrong-port"
    master.lab: the pool has a string that no student's record uses: "2"
    master.lab: the pool has a string that no student's record uses: "Look at the link lights."
    master.lab: the pool has a worked answer: "Move the cable to pc2:eth0."
    master.lab: the pool has a string that no student's record uses: "blocked"
    master.lab: the pool has a string that no student's record uses: "3"
    master.lab: the pool has a string that no student's record uses: "on"
    lab.txt: can't be checked, because it isn't a lab file

    """

  with_master(() => {
    write_file("lab.txt", without_icon + "section ICON undecided hex ff00\n")
    write_file("class", "# Monday\nann\n\nbo\n")
    expect run_command(rebuild_command) == CommandResult {}
    expect run_command(export_command(points: 2))
      == refusal("export is blocked until each unknown section is marked safe or drop: ICON")
    expect run_command("mark master.lab ICON safe") == CommandResult {}
    expect run_command(export_command(points: 5))
      == refusal("no allowed set of faults adds up to exactly 5 points")
    expect run_command(export_command(points: 2))
      == CommandResult { stdout: "Wrote 2 student files and the key.\n" }
    expect run_command("show out/ann.lab") == CommandResult { stdout: shown }
    expect run_command("audit --master master.lab out/bo.lab master.lab lab.txt")
      == CommandResult { exit_code: 1, stdout: audited }

    write_file("lab.txt", without_icon)
    expect run_command(rebuild_command) == CommandResult { stderr: loss_warning("ICON") }
  })
}
