import server/scenarios {
  CommandResult, check_concurrent, read_file, read_file_bytes, run_command, write_file,
}

test "the key can't go among an earlier export's files" with scenarios {
  key_file = each("out/key", "out/keys/late", "out/keys/../key")
  with_master(() => {
    expect run_command(export_command()).exit_code == 0
    write_file("out/keys/note", "")
    refused = run_command(export_command("late", key_file))
    expect refused.exit_code == 1
      and refused.stderr.starts_with("labmaker: the key can't go in a folder that has students'")
      and refused.stderr.ends_with("/out/ann.lab\n")
    expect read_file(key_file) is none and read_file_bytes("late/ann.lab") is none
  })
}

test "a master can't be built among an export's files" with scenarios {
  out = each("out/master.lab", "out/spare/master.lab", "out/bo.lab --replace")
  with_master(() => {
    expect run_command(export_command()).exit_code == 0
    write_file("out/spare/note", "")
    before = contents("out/bo.lab")
    refused = run_command("build lab.txt -o {out}")
    expect refused.exit_code == 1
      and refused.stderr.starts_with("labmaker: the master can't go in a folder that has students'")
      and refused.stderr.ends_with("/out/ann.lab\n")
    expect read_file_bytes("out/master.lab") is none
      and read_file_bytes("out/spare/master.lab") is none
      and contents("out/bo.lab") == before
  })
}

test "a master can be built beside its source whatever else is there, and over its own first draft"
    with scenarios {
  with_master(() => {
    expect run_command(export_command()).exit_code == 0
    write_file("handed-in.lab", contents("out/ann.lab"))
    expect run_command("build lab.txt -o next.lab") == CommandResult {}

    write_file("masters/draft.lab", source.build("title Plain"))
    expect run_command("build lab.txt -o masters/draft.lab --replace") == CommandResult {}
  })
}

test "the key can go beside masters, and below the master's folder whatever that holds"
    with scenarios {
  with_master(() => {
    write_file("other.lab", contents("master.lab"))
    write_file("notes.lab", "not a lab file")
    write_file("master.lab", source.build("title Plain"))
    expect run_command(export_command(points: 0)).exit_code == 0

    write_file("handed-in.lab", contents("out/ann.lab"))
    write_file("keys/note", "")
    expect run_command(export_command("late", "keys/late", points: 0)).exit_code == 0
    expect run_command(export_command("later", "key2", points: 0)).exit_code == 1
  })
}

test "the key and the master can't go beside bo.LAB, or in a class's folder that can't be listed"
    with scenarios {
  (secret, command) =
    each(("key", export_command("late", "out/secret")), ("master", "build lab.txt -o out/secret"))

  with_master(() => {
    write_file("class", "bo")
    expect run_command(export_command()).exit_code == 0
    reason = if each(false, true) {
      io.rename("out/bo.lab", "out/bo.LAB")
      "has students' files, such as /here/out/bo.LAB"
    } else {
      file_details.chmod("out", 0o300)
      "can't be listed, since it may have students' files"
    }

    expect run_command(command) == refusal("the {secret} can't go in a folder that {reason}")
    expect read_file_bytes("out/secret") is none and read_file_bytes("late/bo.lab") is none
  })
}

type Secret = master | key

// The secret goes in the folder `own`.
table Place | path: Str {
  own       | "top/own"
  above     | "top"
  elsewhere | "side"
}

data Layout {
  secret: Secret,
  origin: Place,
  students_file: Place,
  capitals: [Bool; 3],  // in the ending of the student's file
  can_list_own: Bool,
  can_list_above: Bool,
}

fn Layout.is_refused(self) -> Bool {
  if @secret is :master and @origin is :own { return false }
  not @can_list_own
    or @students_file is :own
    or (@students_file is :above and @can_list_above and @origin is :elsewhere)
}

test "a secret is saved exactly when its folder is known to be clear, and none is seen above" (
  layout: Layout,
) with scenarios {
  ending = List.filled_by(3, at => (if layout.capitals[at] { "LAB" } else { "lab" })[at..at + 1])
  origin = "{layout.origin.path}/origin"
  with_master(() => {
    expect run_command(export_command()).exit_code == 0
    write_file("top/own/note", "")
    write_file("{layout.students_file.path}/bo.{ending.join("")}", contents("out/bo.lab"))
    write_file(origin, contents(if layout.secret is :key { "master.lab" } else { "lab.txt" }))
    if not layout.can_list_own { file_details.chmod("top/own", 0o300) }
    if not layout.can_list_above { file_details.chmod("top", 0o300) }

    result = run_command(match layout.secret {
      :key => export_command("late", "top/own/secret").replace("master.lab", origin)
      :master => "build {origin} -o top/own/secret"
    })

    expect result.exit_code == if layout.is_refused() { 1 } else { 0 }
    expect (read_file_bytes("top/own/secret") is none) == layout.is_refused()
    if layout.is_refused() { expect read_file_bytes("late/bo.lab") is none }
  })
}

test "a place is refused exactly when a name there opens a student's file, however it leads to it"
    with scenarios {
  entry = each(Entry.all)
  original = each("out/ann.lab", "master.lab", "lab.txt")
  command = each(export_command("late", "near/key"), "build lab.txt -o near/new.lab")
  with_master(() => {
    expect run_command(export_command()).exit_code == 0
    put_entry(entry, contents(original))
    result = run_command(command)
    if original == "out/ann.lab" and Int(entry) < 4 {
      expect result.exit_code == 1 and result.stderr.ends_with("/near/x.lab\n")
    } else {
      expect result.exit_code == 0 and result.stderr == ""
    }
  })
}

test "the key can't go in a folder that another export is making" with scenarios {
  commands = [export_command("late", "out/key"), export_command()]
  first = each(0, 1)
  with_master(() => check_concurrent(commands[first], commands[1 - first]))
}
