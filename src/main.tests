// These tests run the real main on a simulated machine.
import server/scenarios {
  CommandResult, check_all_or_nothing, check_concurrent, read_file, read_file_bytes, run_command,
  write_file,
}

const example: Str = embed "../examples/branch-office.txt"

// Runs a test's commands on a machine that has the example's source and its master.
fn with_master(scene: fn()) {
  scenarios.run(main, autostart: false, files: [("lab.txt", example)], () => {
    expect run_command("build lab.txt -o master.lab") == CommandResult {}
    scene()
  })
}

fn refusal(message: Str) -> CommandResult {
  CommandResult { exit_code: 1, stderr: "labmaker: {message}\n" }
}

test "build replaces a different master only when it's told to, and never its source"
    with scenarios {
  with_master(() => {
    expect run_command("build lab.txt -o master.lab") == CommandResult {}
    write_file("new.txt", "title New")
    expect run_command("build new.txt -o master.lab")
      == refusal("master.lab exists. To replace it, add --replace")
    expect read_file_bytes("master.lab") == source.build(example)
    expect run_command("build new.txt -o master.lab --replace") == CommandResult {}
    expect read_file_bytes("master.lab") == source.build("title New")
    expect run_command("build new.txt -o ./new.txt --replace")
      == refusal("the master can't replace its source")
  })
}

test "build says what's wrong, and writes nothing" with scenarios {
  with_master(() => {
    write_file("bad.txt", "title T\nport \u{1b}:a")
    expect run_command("build bad.txt -o bad.lab")
      == refusal("bad.txt:2: there's no device \u{fffd}")
    expect run_command("build gone.txt -o bad.lab")
      == CommandResult { exit_code: 2, stderr: "labmaker: gone.txt: no such file or folder\n" }
    expect read_file_bytes("bad.lab") is none
  })
}

test "show prints a lab file, and refuses anything else" with scenarios {
  with_master(() => {
    shown = run_command("show master.lab")
    expect shown.exit_code == 0 and shown.stdout.starts_with("title \"Branch office\"\n")
    expect shown.stdout.contains("\nfault no-dns 2\n  unset pc2 dns\n")
    expect run_command("show lab.txt") == refusal("lab.txt: it isn't a lab file")
  })
}

// Adds a section to the master, or changes one, as another program would.
fn put_section(tag: container.Tag, body: Str) {
  sections = container.decode(read_file_bytes("master.lab") else panic("there's no master"))
  others = sections.filter(section => section.tag != tag)
  write_file(
    "master.lab",
    container.encode(others + [container.Section { tag, body: copy body.bytes }]),
  )
}

test "mark records a decision in the master" with scenarios {
  with_master(() => {
    put_section("NOTE", "hello")
    expect run_command("show master.lab").stdout.ends_with("NOTE undecided text \"hello\"\n")
    expect run_command("mark master.lab NOTE safe") == CommandResult {}
    expect run_command("show master.lab").stdout.ends_with("NOTE safe text \"hello\"\n")
    expect run_command("mark master.lab ANSW safe")
      == refusal("master.lab has no unknown section ANSW")
    expect run_command("mark lab.txt NOTE safe") == refusal("lab.txt: it isn't a lab file")
    expect run_command("mark gone.lab NOTE safe").exit_code == 2
  })
}

test "a mark isn't lost to another command at the same time" with scenarios {
  other = each("mark master.lab ICON drop", "build lab.txt -o master.lab --replace")
  with_master(() => {
    put_section("NOTE", "hello")
    put_section("ICON", "picture")
    check_concurrent("mark master.lab NOTE safe", other, reads: ["show master.lab"])
  })
}

test "a crash leaves the old master or the new one" with scenarios {
  command = each("mark master.lab NOTE safe", "build lab.txt -o master.lab --replace")
  with_master(() => {
    put_section("NOTE", "hello")
    check_all_or_nothing(command, reads: ["show master.lab"])
  })
}
