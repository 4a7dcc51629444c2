import codec
import sha256
import server/scenarios {
  CommandResult, check_all_or_nothing, check_concurrent, read_file, read_file_bytes, run_command,
  write_file,
}
import ../fixtures { example }

fn expect_no_export() {
  expect read_file_bytes("out/ann.lab") is none and read_file("key") is none
}

test "export writes each student's faults, and a key that matches" with scenarios {
  with_master(() => {
    expect run_command(export_command())
      == CommandResult { stdout: "Wrote 2 student files and the key.\n" }
    key_text = read_file("key") else ""
    digest = codec.hex(sha256.sha256(contents("out/bo.lab")))
    expect key_text.contains("bo.lab\n  SHA-256: {digest}\n  Fault narrow-mask, 4 points\n")
    expect key_text.ends_with("The server is unplugged. Join web:eth0 to r1:dmz.\"\n")

    shown = run_command("show out/bo.lab").stdout
    expect shown.contains("setting r1:lan address 10.0.1.1/29\n")
    expect shown.count("\ncable ") == 3 and not shown.contains("cable r1:dmz")
  })
}

// If this changes, an instructor can't make a lost file again from its master and its seed.
test "the example's export has the same bytes in every release" with scenarios {
  with_master(() => {
    expect run_command(export_command()).exit_code == 0
    expect ["ann", "bo"].map(name => codec.hex(sha256.sha256(contents("out/{name}.lab")))) == [
      "b79cd9990898864304ce68aa0d63671017ccb4a58721b6d857a531c4fa4c296b",
      "9c643d2c530773cfbe5b92d06607db973c487054cf71ebb6afdb88defdc9a39f",
    ]
  })
}

test "a change to the roster doesn't change anyone else's file" with scenarios {
  with_master(() => {
    expect run_command(export_command()).exit_code == 0
    write_file("class", "late\nbo\nann")
    expect run_command(export_command("again", "key2")).exit_code == 0
    for name in ["ann", "bo"] {
      expect contents("again/{name}.lab") == contents("out/{name}.lab")
    }
  })
}

test "an unknown section blocks export until it's marked, and again if it changes" with scenarios {
  blocked = refusal("export is blocked until each unknown section is marked safe or drop: ICON")
  with_master(() => {
    put_section("ICON", "picture")
    expect run_command(export_command()) == blocked
    expect_no_export()

    expect run_command("mark master.lab ICON safe") == CommandResult {}
    expect run_command(export_command("kept", "key1")).exit_code == 0
    expect contents("kept/ann.lab").contains("picture")

    put_section("ICON", "solution")
    expect run_command(export_command()) == blocked
    expect run_command("mark master.lab ICON drop") == CommandResult {}
    expect run_command(export_command()).exit_code == 0
    expect not contents("out/ann.lab").contains("solution")
  })
}

test "an export that's refused writes nothing" with scenarios {
  with_master(() => {
    // All six faults add up to 15, but the best that's allowed is 10.
    expect run_command(export_command(points: 11))
      == refusal("no allowed set of faults adds up to exactly 11 points")
    expect run_command(export_command(key_file: "./out/key"))
      == refusal("the key can't go in the students' folder")
    expect run_command(export_command(key_file: "master.lab"))
      == refusal("master.lab exists, and isn't this export's key")
    expect contents("master.lab") == source.build(example)

    write_file("class", "ann\nAnn")
    expect run_command(export_command()) == refusal("class:2: Ann is listed twice")
    write_file("class", "")
    expect run_command(export_command()) == refusal("class lists no students")
    expect_no_export()
  })
}

test "an earlier export is never replaced" with scenarios {
  with_master(() => {
    expect run_command(export_command()).exit_code == 0
    before = (contents("key"), contents("out/ann.lab"))
    expect run_command(export_command(key_file: "key2", points: 10))
      == CommandResult { exit_code: 2, stderr: "labmaker: \"out\": it already exists\n" }
    expect run_command(export_command("out2", points: 10))
      == refusal("key exists, and isn't this export's key")
    expect (contents("key"), contents("out/ann.lab")) == before
    expect read_file("key2") is none and read_file_bytes("out2/ann.lab") is none
  })
}

// The key is compared too, once the work is finished. A folder that had appeared without its key
// would fail this, since a second run couldn't finish it.
test "after a crash there are all of the students' files and their key, or no files"
    with scenarios {
  with_master(() => check_all_or_nothing(export_command(), reads: [
    "show out/ann.lab", "show out/bo.lab",
  ]))
}

test "two exports at once don't mix their files or their keys" with scenarios {
  other = each(export_command(key_file: "key2", points: 10), export_command("out2", points: 10))
  with_master(() => check_concurrent(export_command(), other, busy: ["busy"]))
}
