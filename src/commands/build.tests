import codec
import sha256
import server/scenarios {
  CommandResult, check_concurrent, read_file_bytes, run_command, write_file,
}
import ../fixtures { example }

fn undrop_refusal(tags: Str) -> CommandResult {
  advice = "Change the source, or use mark to change the master"
  refusal("the source marks safe what master.lab drops: {tags}. {advice}")
}

test "build replaces a different master only when it's told to, and never its source"
    with scenarios {
  with_master(() => {
    expect run_command("build lab.txt -o master.lab") == CommandResult {}
    write_file("new.txt", "title New")
    expect run_command("build new.txt -o master.lab")
      == refusal("master.lab exists. To replace it, add --replace")
    expect read_file_bytes("master.lab") == source.build(example)
    expect run_command("build new.txt -o master.lab --replace") == CommandResult {}
    expect read_file_bytes("master.lab") == source.build("title New")
    expect run_command("build new.txt -o ./new.txt --replace")
      == refusal("the master can't replace its source")
  })
}

test "build says what's wrong, and writes nothing" with scenarios {
  with_master(() => {
    write_file("bad.txt", "title T\nport \u{1b}:a")
    expect run_command("build bad.txt -o bad.lab")
      == refusal("bad.txt:2: there's no device \u{fffd}")
    expect run_command("build gone.txt -o bad.lab")
      == CommandResult { exit_code: 2, stderr: "labmaker: \"gone.txt\": no such file or folder\n" }
    expect read_file_bytes("bad.lab") is none
  })
}

// The example has every kind of record. If two kinds swapped tags, the proofs would still hold, and
// an older master's answers could be read as hints.
test "the example's master has the same bytes in every release" with scenarios {
  with_master(() => {
    expect codec.hex(sha256.sha256(contents("master.lab")))
      == "224efef1d3a75e04a0eed4df8349f2f2b043a13de9ab9a22b1b966b847697674"
  })
}

test "building again is refused if the source marks a dropped section safe, until that's changed"
    with scenarios {
  with_master(() => {
    write_file("lab.txt", example + "section NOTE safe text secret")
    expect run_command(rebuild_command) == CommandResult {}
    expect run_command("mark master.lab NOTE drop") == CommandResult {}
    before = contents("master.lab")

    write_file("lab.txt", example + "answer Reworded\nsection NOTE safe text secret")
    expect run_command(rebuild_command) == undrop_refusal("NOTE")
    expect contents("master.lab") == before

    expect run_command("mark master.lab NOTE safe") == CommandResult {}
    expect run_command(rebuild_command) == CommandResult {}
  })
}

test "building again warns of a section that another program added" with scenarios {
  with_master(() => {
    put_section("ICON", "picture")
    expect run_command("mark master.lab ICON safe") == CommandResult {}
    expect run_command(rebuild_command) == CommandResult { stderr: loss_warning("ICON") }
    expect contents("master.lab") == source.build(example)
  })
}

// What the old master and the new source each say of one tag. With none, they have no such section.
data Rebuilt { before: Decision?, after: Decision?, is_reworded: Bool }

fn section_line(tag: Str, decision: Decision?, body: Str) -> Text {
  decision.map(chosen => "section {tag} {chosen.name} text {body}\n") else ""
}

test "building again is refused exactly when it would undo a drop, and warns of each lost tag" (
  cases: [Rebuilt; 3],
) with scenarios {
  var old_source = "title Old\n", new_source = "title New\n", undone = List<Text>(), stderr = ""
  for at, case in cases {
    tag = "TAG{at}"
    old_source.add(section_line(tag, case.before, "first"))
    new_source.add(section_line(tag, case.after, if case.is_reworded { "second" } else { "first" }))
    if case.before == :drop and case.after == :safe { undone.push(tag) }
    if case.before is not none and case.after is none { stderr.add(loss_warning(tag)) }
  }

  with_master(() => {
    write_file("master.lab", source.build(old_source))
    write_file("lab.txt", new_source)
    result = run_command(rebuild_command)
    if undone.is_empty() {
      expect result == CommandResult { stderr }
      expect contents("master.lab") == source.build(new_source)
    } else {
      expect result == undrop_refusal(undone.join(", "))
      expect contents("master.lab") == source.build(old_source)
    }
  })
}

test "a damaged master drops nothing, and nor does a mark that has lapsed" with scenarios {
  with_master(() => {
    write_file("lab.txt", "title T\nsection NOTE safe text secret")
    write_file("master.lab", source.build("title T\nsection NOTE drop text secret"))
    if each(false, true) {
      put_section("NOTE", "changed")
    } else {
      write_file("master.lab", contents("master.lab")[..20])
    }

    expect run_command(rebuild_command) == CommandResult {}
  })
}

test "an answer that's reworded in what show prints keeps the sections, their marks and the key"
    with scenarios {
  with_master(() => {
    put_section("ICON", "picture")
    put_section("NOTE", "secret")
    expect run_command("mark master.lab ICON safe") == CommandResult {}
    expect run_command("mark master.lab NOTE drop") == CommandResult {}
    expect run_command(export_command()).exit_code == 0

    reworded = edited(run_command("show master.lab").stdout, [("is unplugged", "has no cable")])
    write_file("lab.txt", reworded)
    expect run_command(rebuild_command) == CommandResult {}
    expect run_command("show master.lab").stdout == reworded
    expect run_command("grade master.lab --key key --in out").exit_code == 0
  })
}

test "a drop isn't undone by a build at the same time" with scenarios {
  commands: List<Text> = [rebuild_command, "mark master.lab NOTE drop"]
  first = each(0, 1)
  with_master(() => {
    write_file("master.lab", source.build("title Old\nsection NOTE safe text secret"))
    write_file("lab.txt", "title New\nsection NOTE safe text secret")
    check_concurrent(commands[first], commands[1 - first], reads: ["show master.lab"])
    expect run_command("show master.lab").stdout.contains("NOTE drop")
  })
}
