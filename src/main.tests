// These tests run the real main on a simulated machine.
import codec
import sha256
import server/scenarios {
  CommandResult, check_all_or_nothing, check_concurrent, read_file, read_file_bytes, run_command,
  write_file,
}
import ./fixtures { example }

// Runs a test's commands on a machine that has the example's source, its master and a roster.
fn with_master(scene: fn()) {
  scenarios.run(
    main,
    autostart: false,
    files: [("lab.txt", example), ("class", "ann\nbo\n")],
    () => {
      expect run_command("build lab.txt -o master.lab") == CommandResult {}
      scene()
    },
  )
}

fn refusal(message: Str) -> CommandResult {
  CommandResult { exit_code: 1, stderr: "labmaker: {message}\n" }
}

test "build replaces a different master only when it's told to, and never its source"
    with scenarios {
  with_master(() => {
    expect run_command("build lab.txt -o master.lab") == CommandResult {}
    write_file("new.txt", "title New")
    expect run_command("build new.txt -o master.lab")
      == refusal("master.lab exists. To replace it, add --replace")
    expect read_file_bytes("master.lab") == source.build(example)
    expect run_command("build new.txt -o master.lab --replace") == CommandResult {}
    expect read_file_bytes("master.lab") == source.build("title New")
    expect run_command("build new.txt -o ./new.txt --replace")
      == refusal("the master can't replace its source")
  })
}

test "build says what's wrong, and writes nothing" with scenarios {
  with_master(() => {
    write_file("bad.txt", "title T\nport \u{1b}:a")
    expect run_command("build bad.txt -o bad.lab")
      == refusal("bad.txt:2: there's no device \u{fffd}")
    expect run_command("build gone.txt -o bad.lab")
      == CommandResult { exit_code: 2, stderr: "labmaker: \"gone.txt\": no such file or folder\n" }
    expect read_file_bytes("bad.lab") is none
  })
}

test "show prints a lab file, and refuses anything else" with scenarios {
  with_master(() => {
    shown = run_command("show master.lab")
    expect shown.exit_code == 0 and shown.stdout.starts_with("title \"Branch office\"\n")
    expect shown.stdout.contains("\nfault no-dns 2\n  unset pc2 dns\n")
    expect run_command("show lab.txt") == refusal("lab.txt: it isn't a lab file")
  })
}

// Adds a section to the master, or changes one, as another program would.
fn put_section(tag: container.Tag, body: Str) {
  sections = container.decode(contents("master.lab"))
  others = sections.filter(section => section.tag != tag)
  write_file(
    "master.lab",
    container.encode(others + [container.Section { tag, body: copy body.bytes }]),
  )
}

test "mark records a decision in the master" with scenarios {
  with_master(() => {
    put_section("NOTE", "hello")
    expect run_command("show master.lab").stdout.ends_with("NOTE undecided text \"hello\"\n")
    expect run_command("mark master.lab NOTE safe") == CommandResult {}
    expect run_command("show master.lab").stdout.ends_with("NOTE safe text \"hello\"\n")
    expect run_command("mark master.lab ANSW safe")
      == refusal("master.lab has no unknown section ANSW")
    expect run_command("mark lab.txt NOTE safe") == refusal("lab.txt: it isn't a lab file")
    expect run_command("mark gone.lab NOTE safe").exit_code == 2
  })
}

const rebuild_command = "build lab.txt -o master.lab --replace"

test "building again is refused if the source marks a dropped section safe, until that's changed"
    with scenarios {
  with_master(() => {
    write_file("lab.txt", example + "section NOTE safe text secret")
    expect run_command(rebuild_command) == CommandResult {}
    expect run_command("mark master.lab NOTE drop") == CommandResult {}
    before = contents("master.lab")

    write_file("lab.txt", example + "answer Reworded\nsection NOTE safe text secret")
    expect run_command(rebuild_command) == undrop_refusal("NOTE")
    expect contents("master.lab") == before

    expect run_command("mark master.lab NOTE safe") == CommandResult {}
    expect run_command(rebuild_command) == CommandResult {}
  })
}

fn undrop_refusal(tags: Str) -> CommandResult {
  advice = "Change the source, or use mark to change the master"
  refusal("the source marks safe what master.lab drops: {tags}. {advice}")
}

test "building again warns of a section that another program added" with scenarios {
  with_master(() => {
    put_section("ICON", "picture")
    expect run_command("mark master.lab ICON safe") == CommandResult {}
    expect run_command(rebuild_command) == CommandResult { stderr: loss_warning("ICON") }
    expect contents("master.lab") == source.build(example)
  })
}

fn loss_warning(tag: Str) -> Text {
  "labmaker: warning: section {tag} was in the old master, and isn't in the new one\n"
}

// What the old master and the new source each say of one tag. With none, they have no such section.
data Rebuilt { before: Decision?, after: Decision?, is_reworded: Bool }

fn section_line(tag: Str, decision: Decision?, body: Str) -> Text {
  decision.map(chosen => "section {tag} {chosen.name} text {body}\n") else ""
}

test "building again is refused exactly when it would undo a drop, and warns of each lost tag" (
  cases: [Rebuilt; 3],
) with scenarios {
  var old_source = "title Old\n", new_source = "title New\n", undone = List<Text>(), stderr = ""
  for at, case in cases {
    tag = "TAG{at}"
    old_source.add(section_line(tag, case.before, "first"))
    new_source.add(section_line(tag, case.after, if case.is_reworded { "second" } else { "first" }))
    if case.before == :drop and case.after == :safe { undone.push(tag) }
    if case.before is not none and case.after is none { stderr.add(loss_warning(tag)) }
  }

  with_master(() => {
    write_file("master.lab", source.build(old_source))
    write_file("lab.txt", new_source)
    result = run_command(rebuild_command)
    if undone.is_empty() {
      expect result == CommandResult { stderr }
      expect contents("master.lab") == source.build(new_source)
    } else {
      expect result == undrop_refusal(undone.join(", "))
      expect contents("master.lab") == source.build(old_source)
    }
  })
}

test "a damaged master drops nothing, and nor does a mark that has lapsed" with scenarios {
  with_master(() => {
    write_file("lab.txt", "title T\nsection NOTE safe text secret")
    write_file("master.lab", source.build("title T\nsection NOTE drop text secret"))
    if each(false, true) {
      put_section("NOTE", "changed")
    } else {
      write_file("master.lab", contents("master.lab")[..20])
    }

    expect run_command(rebuild_command) == CommandResult {}
  })
}

test "an answer that's reworded in what show prints keeps the sections, their marks and the key"
    with scenarios {
  with_master(() => {
    put_section("ICON", "picture")
    put_section("NOTE", "secret")
    expect run_command("mark master.lab ICON safe") == CommandResult {}
    expect run_command("mark master.lab NOTE drop") == CommandResult {}
    expect run_command(export_command()).exit_code == 0

    reworded = edited(run_command("show master.lab").stdout, [("is unplugged", "has no cable")])
    write_file("lab.txt", reworded)
    expect run_command(rebuild_command) == CommandResult {}
    expect run_command("show master.lab").stdout == reworded
    expect run_command("grade master.lab --key key --in out").exit_code == 0
  })
}

test "a drop isn't undone by a build at the same time" with scenarios {
  commands: List<Text> = [rebuild_command, "mark master.lab NOTE drop"]
  first = each(0, 1)
  with_master(() => {
    write_file("master.lab", source.build("title Old\nsection NOTE safe text secret"))
    write_file("lab.txt", "title New\nsection NOTE safe text secret")
    check_concurrent(commands[first], commands[1 - first], reads: ["show master.lab"])
    expect run_command("show master.lab").stdout.contains("NOTE drop")
  })
}

test "a mark isn't lost to another command at the same time" with scenarios {
  other = each("mark master.lab ICON drop", "build lab.txt -o master.lab --replace")
  with_master(() => {
    put_section("NOTE", "hello")
    put_section("ICON", "picture")
    check_concurrent("mark master.lab NOTE safe", other, reads: ["show master.lab"])
  })
}

test "a crash leaves the old master or the new one" with scenarios {
  command = each("mark master.lab NOTE safe", "build lab.txt -o master.lab --replace")
  with_master(() => {
    put_section("NOTE", "hello")
    check_all_or_nothing(command, reads: ["show master.lab"])
  })
}

fn export_command(
  out: Str = "out",
  key_file: Str = "key",
  points: Int = 5,
  seed: Str = "spring",
) -> Text {
  "export master.lab --roster class --seed {seed} --points {points} -o {out} --key {key_file}"
}

fn contents(path: Str) -> List<u8> { read_file_bytes(path) else panic("there's no such file") }

fn expect_no_export() {
  expect read_file_bytes("out/ann.lab") is none and read_file("key") is none
}

test "export writes each student's faults, and a key that matches" with scenarios {
  with_master(() => {
    expect run_command(export_command())
      == CommandResult { stdout: "Wrote 2 student files and the key.\n" }
    key_text = read_file("key") else ""
    digest = codec.hex(sha256.sha256(contents("out/bo.lab")))
    expect key_text.contains("bo.lab\n  SHA-256: {digest}\n  Fault narrow-mask, 4 points\n")
    expect key_text.ends_with("The server is unplugged. Join web:eth0 to r1:dmz.\"\n")

    shown = run_command("show out/bo.lab").stdout
    expect shown.contains("setting r1:lan address 10.0.1.1/29\n")
    expect shown.count("\ncable ") == 3 and not shown.contains("cable r1:dmz")
  })
}

// The example has every kind of record. If two kinds swapped tags, the proofs would still hold, and
// an older master's answers could be read as hints.
test "the example's master has the same bytes in every release" with scenarios {
  with_master(() => {
    expect codec.hex(sha256.sha256(contents("master.lab")))
      == "224efef1d3a75e04a0eed4df8349f2f2b043a13de9ab9a22b1b966b847697674"
  })
}

// If this changes, an instructor can't make a lost file again from its master and its seed.
test "the example's export has the same bytes in every release" with scenarios {
  with_master(() => {
    expect run_command(export_command()).exit_code == 0
    expect ["ann", "bo"].map(name => codec.hex(sha256.sha256(contents("out/{name}.lab")))) == [
      "b79cd9990898864304ce68aa0d63671017ccb4a58721b6d857a531c4fa4c296b",
      "9c643d2c530773cfbe5b92d06607db973c487054cf71ebb6afdb88defdc9a39f",
    ]
  })
}

test "a change to the roster doesn't change anyone else's file" with scenarios {
  with_master(() => {
    expect run_command(export_command()).exit_code == 0
    write_file("class", "late\nbo\nann")
    expect run_command(export_command("again", "key2")).exit_code == 0
    for name in ["ann", "bo"] {
      expect contents("again/{name}.lab") == contents("out/{name}.lab")
    }
  })
}

test "an unknown section blocks export until it's marked, and again if it changes" with scenarios {
  blocked = refusal("export is blocked until each unknown section is marked safe or drop: ICON")
  with_master(() => {
    put_section("ICON", "picture")
    expect run_command(export_command()) == blocked
    expect_no_export()

    expect run_command("mark master.lab ICON safe") == CommandResult {}
    expect run_command(export_command("kept", "key1")).exit_code == 0
    expect contents("kept/ann.lab").contains("picture")

    put_section("ICON", "solution")
    expect run_command(export_command()) == blocked
    expect run_command("mark master.lab ICON drop") == CommandResult {}
    expect run_command(export_command()).exit_code == 0
    expect not contents("out/ann.lab").contains("solution")
  })
}

test "an export that's refused writes nothing" with scenarios {
  with_master(() => {
    // All six faults add up to 15, but the best that's allowed is 10.
    expect run_command(export_command(points: 11))
      == refusal("no allowed set of faults adds up to exactly 11 points")
    expect run_command(export_command(key_file: "./out/key"))
      == refusal("the key can't go in the students' folder")
    expect run_command(export_command(key_file: "master.lab"))
      == refusal("master.lab exists, and isn't this export's key")
    expect contents("master.lab") == source.build(example)

    write_file("class", "ann\nAnn")
    expect run_command(export_command()) == refusal("class:2: Ann is listed twice")
    write_file("class", "")
    expect run_command(export_command()) == refusal("class lists no students")
    expect_no_export()
  })
}

test "an earlier export is never replaced" with scenarios {
  with_master(() => {
    expect run_command(export_command()).exit_code == 0
    before = (contents("key"), contents("out/ann.lab"))
    expect run_command(export_command(key_file: "key2", points: 10))
      == CommandResult { exit_code: 2, stderr: "labmaker: \"out\": it already exists\n" }
    expect run_command(export_command("out2", points: 10))
      == refusal("key exists, and isn't this export's key")
    expect (contents("key"), contents("out/ann.lab")) == before
    expect read_file("key2") is none and read_file_bytes("out2/ann.lab") is none
  })
}

test "the key can't go among an earlier export's files" with scenarios {
  key_file = each("out/key", "out/keys/late", "out/keys/../key")
  with_master(() => {
    expect run_command(export_command()).exit_code == 0
    write_file("out/keys/note", "")
    refused = run_command(export_command("late", key_file))
    expect refused.exit_code == 1
      and refused.stderr.starts_with("labmaker: the key can't go in a folder that has students'")
      and refused.stderr.ends_with("/out/ann.lab\n")
    expect read_file(key_file) is none and read_file_bytes("late/ann.lab") is none
  })
}

test "a master can't be built among an export's files" with scenarios {
  out = each("out/master.lab", "out/spare/master.lab", "out/bo.lab --replace")
  with_master(() => {
    expect run_command(export_command()).exit_code == 0
    write_file("out/spare/note", "")
    before = contents("out/bo.lab")
    refused = run_command("build lab.txt -o {out}")
    expect refused.exit_code == 1
      and refused.stderr.starts_with("labmaker: the master can't go in a folder that has students'")
      and refused.stderr.ends_with("/out/ann.lab\n")
    expect read_file_bytes("out/master.lab") is none
      and read_file_bytes("out/spare/master.lab") is none
      and contents("out/bo.lab") == before
  })
}

test "a master can be built beside its source whatever else is there, and over its own first draft"
    with scenarios {
  with_master(() => {
    expect run_command(export_command()).exit_code == 0
    write_file("handed-in.lab", contents("out/ann.lab"))
    expect run_command("build lab.txt -o next.lab") == CommandResult {}

    write_file("masters/draft.lab", source.build("title Plain"))
    expect run_command("build lab.txt -o masters/draft.lab --replace") == CommandResult {}
  })
}

test "the key can go beside masters, and below the master's folder whatever that holds"
    with scenarios {
  with_master(() => {
    write_file("other.lab", contents("master.lab"))
    write_file("notes.lab", "not a lab file")
    write_file("master.lab", source.build("title Plain"))
    expect run_command(export_command(points: 0)).exit_code == 0

    write_file("handed-in.lab", contents("out/ann.lab"))
    write_file("keys/note", "")
    expect run_command(export_command("late", "keys/late", points: 0)).exit_code == 0
    expect run_command(export_command("later", "key2", points: 0)).exit_code == 1
  })
}

test "the key and the master can't go beside bo.LAB, or in a class's folder that can't be listed"
    with scenarios {
  (secret, command) =
    each(("key", export_command("late", "out/secret")), ("master", "build lab.txt -o out/secret"))

  with_master(() => {
    write_file("class", "bo")
    expect run_command(export_command()).exit_code == 0
    reason = if each(false, true) {
      io.rename("out/bo.lab", "out/bo.LAB")
      "has students' files, such as /here/out/bo.LAB"
    } else {
      file_details.chmod("out", 0o300)
      "can't be listed, since it may have students' files"
    }

    expect run_command(command) == refusal("the {secret} can't go in a folder that {reason}")
    expect read_file_bytes("out/secret") is none and read_file_bytes("late/bo.lab") is none
  })
}

type Secret = master | key

// The secret goes in the folder `own`.
table Place | path: Str {
  own       | "top/own"
  above     | "top"
  elsewhere | "side"
}

data Layout {
  secret: Secret,
  origin: Place,
  students_file: Place,
  capitals: [Bool; 3],  // in the ending of the student's file
  can_list_own: Bool,
  can_list_above: Bool,
}

fn Layout.is_refused(self) -> Bool {
  if @secret is :master and @origin is :own { return false }
  not @can_list_own
    or @students_file is :own
    or (@students_file is :above and @can_list_above and @origin is :elsewhere)
}

test "a secret is saved exactly when its folder is known to be clear, and none is seen above" (
  layout: Layout,
) with scenarios {
  ending = List.filled_by(3, at => (if layout.capitals[at] { "LAB" } else { "lab" })[at..at + 1])
  origin = "{layout.origin.path}/origin"
  with_master(() => {
    expect run_command(export_command()).exit_code == 0
    write_file("top/own/note", "")
    write_file("{layout.students_file.path}/bo.{ending.join("")}", contents("out/bo.lab"))
    write_file(origin, contents(if layout.secret is :key { "master.lab" } else { "lab.txt" }))
    if not layout.can_list_own { file_details.chmod("top/own", 0o300) }
    if not layout.can_list_above { file_details.chmod("top", 0o300) }

    result = run_command(match layout.secret {
      :key => export_command("late", "top/own/secret").replace("master.lab", origin)
      :master => "build {origin} -o top/own/secret"
    })

    expect result.exit_code == if layout.is_refused() { 1 } else { 0 }
    expect (read_file_bytes("top/own/secret") is none) == layout.is_refused()
    if layout.is_refused() { expect read_file_bytes("late/bo.lab") is none }
  })
}

// What a name in a folder can be. The first four lead to a file.
type Entry = file | link | link_outside | link_to_link | dangling_link | link_to_itself | folder

fn put_entry(entry: Entry, bytes: [u8]) {
  write_file("far/file", bytes)
  write_file("near/file", bytes)
  file_details.make_symlink("../far/file", "near/link")
  match entry {
    :file => write_file("near/x.lab", bytes)
    :link => file_details.make_symlink("file", "near/x.lab")
    :link_outside => file_details.make_symlink("../far/file", "near/x.lab")
    :link_to_link => file_details.make_symlink("link", "near/x.lab")
    :dangling_link => file_details.make_symlink("../far/gone", "near/x.lab")
    :link_to_itself => file_details.make_symlink("x.lab", "near/x.lab")
    :folder => write_file("near/x.lab/file", bytes)
  }
}

test "a place is refused exactly when a name there opens a student's file, however it leads to it"
    with scenarios {
  entry = each(Entry.all)
  original = each("out/ann.lab", "master.lab", "lab.txt")
  command = each(export_command("late", "near/key"), "build lab.txt -o near/new.lab")
  with_master(() => {
    expect run_command(export_command()).exit_code == 0
    put_entry(entry, contents(original))
    result = run_command(command)
    if original == "out/ann.lab" and Int(entry) < 4 {
      expect result.exit_code == 1 and result.stderr.ends_with("/near/x.lab\n")
    } else {
      expect result.exit_code == 0 and result.stderr == ""
    }
  })
}

test "the key can't go in a folder that another export is making" with scenarios {
  commands = [export_command("late", "out/key"), export_command()]
  first = each(0, 1)
  with_master(() => check_concurrent(commands[first], commands[1 - first]))
}

// The key is compared too, once the work is finished. A folder that had appeared without its key
// would fail this, since a second run couldn't finish it.
test "after a crash there are all of the students' files and their key, or no files"
    with scenarios {
  with_master(() => check_all_or_nothing(export_command(), reads: [
    "show out/ann.lab", "show out/bo.lab",
  ]))
}

test "two exports at once don't mix their files or their keys" with scenarios {
  other = each(export_command(key_file: "key2", points: 10), export_command("out2", points: 10))
  with_master(() => check_concurrent(export_command(), other, busy: ["busy"]))
}

test "audit reports on every copy, and its exit code is the worst of them" with scenarios {
  with_master(() => {
    expect run_command(export_command()).exit_code == 0
    expect run_command("audit out/ann.lab out/bo.lab --master master.lab")
      == CommandResult { stdout: "out/ann.lab: clean\nout/bo.lab: clean\n" }

    write_file("padded", concat([contents("out/ann.lab"), "!"]))
    padded = "padded: can't be checked, because it has 1 byte after its end\n"
    expect run_command("audit padded out/bo.lab --master master.lab")
      == CommandResult { exit_code: 1, stdout: padded + "out/bo.lab: clean\n" }
    expect run_command("audit gone padded --master master.lab") == CommandResult {
      exit_code: 2,
      stdout: padded,
      stderr: "labmaker: \"gone\": no such file or folder\n",
    }

    write_file("bare", source.build(`title "Branch office"`))
    expect run_command("audit bare --master master.lab") == CommandResult {
      exit_code: 1,
      stdout: "bare: no allowed set of the master's faults gives this network and these hints\n",
    }

    itself = run_command("audit master.lab --master master.lab")
    expect itself.exit_code == 1
      and itself.stdout.contains("section ANSW is only for the instructor")
    expect itself.stdout.contains(`the pool has a worked answer: "pc2 has no name server.`)
  })
}

test "a safe section that quotes an answer is exported with a warning, and fails the audit"
    with scenarios {
  finding = "section HELP is marked safe, but quotes a worked answer\n"
  with_master(() => {
    put_section("HELP", "Psst. pc2 has no name server. Set it to 10.0.2.10.")
    expect run_command("mark master.lab HELP safe") == CommandResult {}
    exported = run_command(export_command())
    expect exported.exit_code == 0 and exported.stderr == "labmaker: warning: {finding}"
    expect run_command("audit out/bo.lab --master master.lab")
      == CommandResult { exit_code: 1, stdout: "out/bo.lab: {finding}" }
  })
}

test "a safe section can't hide an answer in UTF-16 or in JSON" with scenarios {
  finding = "section NOTE is marked safe, but quotes a worked answer\n"
  answer = `Run "no mtu" on r.`
  body = each(
    answer.bytes.flat_map(byte => [byte, 0]),
    answer.bytes.flat_map(byte => [0, byte]),
    copy `{"note": "Run \"no mtu\" on r."}`.bytes,
  )

  with_master(() => {
    lines = "answer {listing.quoted(answer)}\nsection NOTE safe hex {codec.hex(body)}"
    write_file("master.lab", source.build(example + lines))
    exported = run_command(export_command())
    expect exported.exit_code == 0 and exported.stderr == "labmaker: warning: {finding}"
    expect run_command("audit out/bo.lab --master master.lab")
      == CommandResult { exit_code: 1, stdout: "out/bo.lab: {finding}" }
  })
}

// The example's key for the seed "autumn", as the program wrote it before it could grade.
const older_key: Str = embed "../test/older-key.txt"
const grade_command = "grade master.lab --key key --in in"

fn edited(text: Str, edits: [(Text, Text)]) -> Text {
  var result = copy text
  for (before, after) in edits {
    expect result.count(before) == 1
    result = result.replace(before, after)
  }

  result
}

// Hands in the example's working network, with these edits.
fn hand_in(student: Str, edits: [(Text, Text)] = []) {
  write_file("in/{student}.txt", edited(example.cut_text("\nanswer").0, edits))
  expect run_command("build in/{student}.txt -o in/{student}.lab") == CommandResult {}
}

// Since the export, the master has had an answer reworded and three repairs accepted.
fn with_hand_ins(scene: fn()) {
  with_master(() => {
    write_file("key", older_key)
    write_file("master.lab", source.build(edited(example, [
      ("is unplugged", "has no cable"),
      ("unset pc2 dns", "unset pc2 dns\n  accept pc2 dns 10.0.2.1"),
      ("avoid wrong-vlan", "avoid wrong-vlan\n  accept sw1:p3 vlan 10"),
      ("avoid wrong-gateway", "avoid wrong-gateway\n  accept r1:lan address 10.0.1.1/25"),
    ])))

    hand_in("ann", [
      ("Branch office", "Branch office, repaired"),
      ("pc1:eth0 sw1:p1", "sw1:p1 pc1:eth0"),
      ("pc2:eth0 sw1:p2", "pc2:eth0 sw1:p3"),
      ("vlan 99", "vlan 10"),
    ])

    hand_in("bo", [
      ("cable pc2:eth0 sw1:p2", ""),
      ("pc2 dns 10.0.2.10", "pc2 dns 10.0.2.1"),
      ("10.0.1.1/24", "10.0.1.1/25"),
      ("vlan 99", "vlan 10"),
    ])

    hand_in("carla", [
      ("sw1 switch", "sw1 \"cheap hub\"\ndevice laptop pc\nport laptop:eth0"),
      ("r1:dmz web:eth0", "web:eth0 r1:dmz\ncable sw1:p3 laptop:eth0"),
      ("pc2 dns 10.0.2.10", "pc2 dns 8.8.8.8"),
      ("setting web gateway 10.0.2.1", ""),
    ])

    hand_in("dev", [("setting pc2 dns 10.0.2.10", `answer "Put sw1:p8 in VLAN 10."`)])
    write_file("in/eve.lab", "I fixed the mask and the cable.\n")
    write_file("in/final-copy.lab", "Not from anyone in the key.\n")
    scene()
  })
}

fn not_graded(files: [Text]) -> Text {
  files.map(file => "labmaker: warning: {file} wasn't graded\n").join("")
}

const stray_warning = not_graded(["final-copy.lab"])

test "grade scores each student in an older key, and says why" with scenarios {
  stdout = """
    ann: 5 of 5
      Repaired wrong-gateway, 2 points
      Repaired wrong-socket, 3 points
    bo: 1 of 5
      Repaired no-dns, 2 points
      Unrepaired wrong-socket, 3 points
      Damage: Setting r1:lan address is 10.0.1.1/25, and should be 10.0.1.1/24
    carla: 0 of 5
      Repaired loose-cable, 1 point
      Unrepaired no-dns, 2 points
      Repaired wrong-gateway, 2 points
      Damage: Device laptop shouldn't be there
      Damage: Device sw1 is "cheap hub", and should be switch
      Damage: Port laptop:eth0 shouldn't be there
      Damage: Setting web gateway is unset, and should be 10.0.2.1
      Damage: The cable from laptop:eth0 to sw1:p3 shouldn't be there
    dev: 0 of 5, has answers
    eve: 0 of 5, unreadable
    Lee, Fay: 0 of 5, missing

    """

  with_hand_ins(() => {
    expect run_command(grade_command) == CommandResult { stdout, stderr: stray_warning }
  })
}

test "grade prints CSV, and takes another penalty" with scenarios {
  stdout = """
    student,score,out_of,status
    ann,5,5,graded
    bo,2,5,graded
    carla,3,5,graded
    dev,0,5,has answers
    eve,0,5,unreadable
    "Lee, Fay",0,5,missing

    """

  with_hand_ins(() => {
    expect run_command("{grade_command} --penalty 0 --csv")
      == CommandResult { stdout, stderr: stray_warning }
  })
}

test "grade gives no scores if any part of the key is wrong" with scenarios {
  (text, reason) = each(
    (older_key.replace("autumn", "winter"), "the master gives ann a different file"),
    (older_key.replace("9c643d2c", "00000000"), "the master gives eve a different file"),
    (older_key + "stray", "line 68 isn't as expected"),
  )

  with_hand_ins(() => {
    write_file("key", text)
    for option in ["", " --csv"] {
      expect run_command(grade_command + option) == refusal("key: the key can't be used: {reason}")
    }
  })
}

test "grade exits with 2 for a wrong penalty, or if it can't read the master, the key or the folder"
    with scenarios {
  command = each(
    "{grade_command} --penalty -1",
    "{grade_command} --penalty 0.5",
    "grade gone --key key --in in",
    "grade master.lab --key gone --in in",
    "grade master.lab --key key --in gone",
    "grade master.lab --key key --in lab.txt",
  )

  with_hand_ins(() => {
    result = run_command(command)
    expect result.exit_code == 2 and result.stdout == ""
  })
}

test "a link to a classmate's work earns nothing, and nor does a folder" with scenarios {
  with_master(() => {
    write_file("class", "ann\nbo\ncy")
    expect run_command(export_command()).exit_code == 0
    hand_in("cy")
    file_details.make_symlink("cy.lab", "in/ann.lab")
    write_file("in/bo.lab/file", "")
    expect run_command("{grade_command} --csv") == CommandResult {
      stdout: "student,score,out_of,status\nann,0,5,unreadable\nbo,0,5,unreadable\ncy,5,5,graded\n",
      stderr: "labmaker: warning: ann.lab is a link, so it isn't read\n",
    }
  })
}

const two_hosts = """
  title "Two hosts"
  device pc1 pc
  device pc2 pc
  port pc1:eth0
  port pc2:eth0
  cable pc1:eth0 pc2:eth0
  setting pc1 dns 10.0.2.10
  setting pc2 mtu 1500

  """

// Exports a lab with one fault to these students, and hands in files that aren't labs.
fn with_two_hosts(students: Str, not_labs: [Text], scene: fn()) {
  fault = "fault no-dns 2\n  unset pc1 dns\n  answer \"Set the name server.\"\n"
  with_master(() => {
    write_file("master.lab", source.build(two_hosts + fault))
    write_file("class", students)
    expect run_command(export_command(points: 2)).exit_code == 0
    for name in not_labs { write_file("in/{name}", "not a lab\n") }
    scene()
  })
}

const five_students = "ann\nbo\ncarla\ndev\nzoë\n"

test "grade finds renamed files and names them, and warns of the rest" with scenarios {
  stdout = """
    ann: 2 of 2
      From "ann (2).lab"
      Repaired no-dns, 2 points
    bo: 1 of 2
      Repaired no-dns, 2 points
      Damage: Setting pc2 mtu is 9000, and should be 1500
    carla: 0 of 2, unreadable
      From Carla.lab
    dev: 0 of 2, missing
    zoë: 1 of 2
      From ZOË.LAB
      Repaired no-dns, 2 points
      Damage: Setting pc2 mtu is 9000, and should be 1500

    """

  rows = """
    student,score,out_of,status
    ann,2,2,graded
    bo,1,2,graded
    carla,0,2,unreadable
    dev,0,2,missing
    zoë,1,2,graded

    """

  unused: List<Text> = ["ann (1).lab", "bo_final.lab", "devon.lab", "old-dev.lab"]
  with_two_hosts(five_students, unused + ["Carla.lab", "dev.lab.bak"], () => {
    write_file("in/ann (2).lab", source.build(two_hosts))
    for name in ["bo.lab", "ZOË.LAB"] {
      write_file("in/{name}", source.build(two_hosts.replace("1500", "9000")))
    }

    stderr = not_graded(unused)
    expect run_command(grade_command) == CommandResult { stdout, stderr }
    expect run_command("{grade_command} --csv") == CommandResult { stdout: rows, stderr }
  })
}

test "grade takes the exact name or else the last in byte order, whatever the files hold"
    with scenarios {
  stdout = """
    ann: 0 of 2, unreadable
      From ann-9.lab
    bo: 0 of 2, unreadable
      From bo(2).Lab
    carla: 0 of 2, unreadable
    dev: 0 of 2, missing
    zoë: 0 of 2, unreadable
      From zoë_.lab

    """

  unused: List<Text> = ["ann-10.lab", "ann-v10.lab", "ann-v9.lab", "carla_2.lab", "dev2.LAB"]
  with_two_hosts(five_students, ["ann-9.lab", "bo(2).Lab", "carla.lab", "zoë_.lab"], () => {
    for name in unused { write_file("in/{name}", source.build(two_hosts)) }
    expect run_command(grade_command) == CommandResult { stdout, stderr: not_graded(unused) }
  })
}

test "a student isn't given the file of a classmate whose name begins with theirs" with scenarios {
  file = each("ann-marie.lab", "Ann-Marie (1).lab")
  with_two_hosts("ann\nann-marie", [], () => {
    write_file("in/{file}", source.build(two_hosts))
    expect run_command("{grade_command} --csv") == CommandResult {
      stdout: "student,score,out_of,status\nann,0,2,missing\nann-marie,2,2,graded\n",
    }
  })
}

test "a renamed file gets the grade and the warning that it would under the exact name"
    with scenarios {
  entry = each(Entry.all)
  original = each("repaired", "out/ann.lab", "master.lab", "lab.txt")
  command = "grade master.lab --key key --in near"
  with_two_hosts("ann", [], () => {
    write_file("repaired", source.build(two_hosts))
    put_entry(entry, contents(original))
    io.rename("near/x.lab", "near/ann.lab")
    exact = run_command(command)
    io.rename("near/ann.lab", "near/Ann_2.LAB")
    (heading, some(details)) = exact.stdout.cut('\n') else panic("nothing was printed")
    expect run_command(command) == CommandResult {
      stdout: "{heading}\n  From Ann_2.LAB\n{details}",
      stderr: exact.stderr.replace("ann.lab", "Ann_2.LAB"),
    }
  })
}

test "a file's name can't forge a line of the grades, or control the terminal" with scenarios {
  with_two_hosts("ann", ["ann \u{1b}.lab", "ann_1\nbo: 2 of 2\u{1b}.lab"], () => {
    expect run_command(grade_command) == CommandResult {
      stdout: "ann: 0 of 2, unreadable\n  From \"ann_1\\nbo: 2 of 2\\u001b.lab\"\n",
      stderr: not_graded(["ann \u{fffd}.lab"]),
    }
  })
}

test "a student isn't given a file whose name goes on with a word, which may be a classmate's"
    with scenarios {
  with_two_hosts("Ann\nAnn Lee", [], () => {
    write_file("in/Ann_Lee.lab", source.build(two_hosts))
    expect run_command("{grade_command} --csv") == CommandResult {
      stdout: "student,score,out_of,status\nAnn,0,2,missing\nAnn Lee,0,2,missing\n",
      stderr: not_graded(["Ann_Lee.lab"]),
    }
  })
}

test "a late student's file doesn't take the place of a student's own" with scenarios {
  with_two_hosts("ann", ["ann-marie.lab"], () => {
    write_file("in/ann (1).lab", source.build(two_hosts))
    expect run_command(grade_command) == CommandResult {
      stdout: "ann: 2 of 2\n  From \"ann (1).lab\"\n  Repaired no-dns, 2 points\n",
      stderr: not_graded(["ann-marie.lab"]),
    }
  })
}

test "grade uses the files whose names go on with a digit, and only for the longest name"
    with scenarios {
  stdout = """
    ann: 0 of 2, unreadable
      From "ann (1).lab"
    Ann Lee: 0 of 2, missing
    bo: 0 of 2, missing
    bo-2: 0 of 2, missing
    carla: 0 of 2, unreadable
      From Carla_1234_file.lab
    dev: 0 of 2, missing

    """

  students = "ann\nAnn Lee\nbo\nbo-2\ncarla\ndev"
  unused: List<Text> = ["Ann_Lee.lab", "ann-marie.lab", "bo-2-final.lab", "dev_final.lab"]
  with_two_hosts(students, unused + ["ann (1).lab", "Carla_1234_file.lab"], () => {
    expect run_command(grade_command) == CommandResult { stdout, stderr: not_graded(unused) }
  })
}

test "a lab with unknown sections goes through build, mark, export, show, audit and build again"
    with scenarios {
  without_icon = """
    title "Two hosts"
    task "Make pc1 reach pc2."
    device pc1 pc
    device pc2 pc
    port pc1:eth0
    port pc2:eth0
    port pc2:eth1
    cable pc2:eth0 pc1:eth0
    setting pc2 firewall off
    setting pc1:eth0 mtu 1500
    hint "Start at the bottom."
    fault wrong-port 2
      unplug pc1:eth0 pc2:eth0
      plug pc2:eth1 pc1:eth0
      hint "Look at the link lights."
      answer "Move the cable to pc2:eth0."
    fault blocked 3
      set pc2 firewall on
      avoid wrong-port
    section NOTE drop text "Marking notes"

    """

  shown = """
    title "Two hosts"

    task "Make pc1 reach pc2."

    device pc1 pc
    device pc2 pc

    port pc1:eth0
    port pc2:eth0
    port pc2:eth1

    cable pc1:eth0 pc2:eth1

    setting pc1:eth0 mtu 1500
    setting pc2 firewall off

    hint "Start at the bottom."
    hint "Look at the link lights."

    section ICON undecided hex ff00

    """

  audited = """
    out/bo.lab: clean
    master.lab: section FALT is only for the instructor
    master.lab: section FSET is only for the instructor
    master.lab: section FUNP is only for the instructor
    master.lab: section FPLG is only for the instructor
    master.lab: section FAVD is only for the instructor
    master.lab: section FHNT is only for the instructor
    master.lab: section FANS is only for the instructor
    master.lab: unknown section NOTE isn't one that the master marks safe
    master.lab: section MARK is only for the instructor
    master.lab: the pool has a string that no student's record uses: "wrong-port"
    master.lab: the pool has a string that no student's record uses: "2"
    master.lab: the pool has a string that no student's record uses: "Look at the link lights."
    master.lab: the pool has a worked answer: "Move the cable to pc2:eth0."
    master.lab: the pool has a string that no student's record uses: "blocked"
    master.lab: the pool has a string that no student's record uses: "3"
    master.lab: the pool has a string that no student's record uses: "on"
    lab.txt: can't be checked, because it isn't a lab file

    """

  with_master(() => {
    write_file("lab.txt", without_icon + "section ICON undecided hex ff00\n")
    write_file("class", "# Monday\nann\n\nbo\n")
    expect run_command(rebuild_command) == CommandResult {}
    expect run_command(export_command(points: 2))
      == refusal("export is blocked until each unknown section is marked safe or drop: ICON")
    expect run_command("mark master.lab ICON safe") == CommandResult {}
    expect run_command(export_command(points: 5))
      == refusal("no allowed set of faults adds up to exactly 5 points")
    expect run_command(export_command(points: 2))
      == CommandResult { stdout: "Wrote 2 student files and the key.\n" }
    expect run_command("show out/ann.lab") == CommandResult { stdout: shown }
    expect run_command("audit --master master.lab out/bo.lab master.lab lab.txt")
      == CommandResult { exit_code: 1, stdout: audited }

    write_file("lab.txt", without_icon)
    expect run_command(rebuild_command) == CommandResult { stderr: loss_warning("ICON") }
  })
}
