import server/scenarios { CommandResult, run_command, write_file }
import ../fixtures { example }

// The example's key for the seed "autumn", as the program wrote it before it could grade.
const older_key: Str = embed "../../test/older-key.txt"
const grade_command = "grade master.lab --key key --in in"

// Hands in the example's working network, with these edits.
fn hand_in(student: Str, edits: [(Text, Text)] = []) {
  write_file("in/{student}.txt", edited(example.cut_text("\nanswer").0, edits))
  expect run_command("build in/{student}.txt -o in/{student}.lab") == CommandResult {}
}

// Since the export, the master has had an answer reworded and three repairs accepted.
fn with_hand_ins(scene: fn()) {
  with_master(() => {
    write_file("key", older_key)
    write_file("master.lab", source.build(edited(example, [
      ("is unplugged", "has no cable"),
      ("unset pc2 dns", "unset pc2 dns\n  accept pc2 dns 10.0.2.1"),
      ("avoid wrong-vlan", "avoid wrong-vlan\n  accept sw1:p3 vlan 10"),
      ("avoid wrong-gateway", "avoid wrong-gateway\n  accept r1:lan address 10.0.1.1/25"),
    ])))

    hand_in("ann", [
      ("Branch office", "Branch office, repaired"),
      ("pc1:eth0 sw1:p1", "sw1:p1 pc1:eth0"),
      ("pc2:eth0 sw1:p2", "pc2:eth0 sw1:p3"),
      ("vlan 99", "vlan 10"),
    ])

    hand_in("bo", [
      ("cable pc2:eth0 sw1:p2", ""),
      ("pc2 dns 10.0.2.10", "pc2 dns 10.0.2.1"),
      ("10.0.1.1/24", "10.0.1.1/25"),
      ("vlan 99", "vlan 10"),
    ])

    hand_in("carla", [
      ("sw1 switch", "sw1 \"cheap hub\"\ndevice laptop pc\nport laptop:eth0"),
      ("r1:dmz web:eth0", "web:eth0 r1:dmz\ncable sw1:p3 laptop:eth0"),
      ("pc2 dns 10.0.2.10", "pc2 dns 8.8.8.8"),
      ("setting web gateway 10.0.2.1", ""),
    ])

    hand_in("dev", [("setting pc2 dns 10.0.2.10", `answer "Put sw1:p8 in VLAN 10."`)])
    write_file("in/eve.lab", "I fixed the mask and the cable.\n")
    write_file("in/final-copy.lab", "Not from anyone in the key.\n")
    scene()
  })
}

fn not_graded(files: [Text]) -> Text {
  files.map(file => "labmaker: warning: {file} wasn't graded\n").join("")
}

const stray_warning = not_graded(["final-copy.lab"])

const two_hosts = """
  title "Two hosts"
  device pc1 pc
  device pc2 pc
  port pc1:eth0
  port pc2:eth0
  cable pc1:eth0 pc2:eth0
  setting pc1 dns 10.0.2.10
  setting pc2 mtu 1500

  """

// Exports a lab with one fault to these students, and hands in files that aren't labs.
fn with_two_hosts(students: Str, not_labs: [Text], scene: fn()) {
  fault = "fault no-dns 2\n  unset pc1 dns\n  answer \"Set the name server.\"\n"
  with_master(() => {
    write_file("master.lab", source.build(two_hosts + fault))
    write_file("class", students)
    expect run_command(export_command(points: 2)).exit_code == 0
    for name in not_labs { write_file("in/{name}", "not a lab\n") }
    scene()
  })
}

const five_students = "ann\nbo\ncarla\ndev\nzoë\n"

test "grade scores each student in an older key, and says why" with scenarios {
  stdout = """
    ann: 5 of 5
      Repaired wrong-gateway, 2 points
      Repaired wrong-socket, 3 points
    bo: 1 of 5
      Repaired no-dns, 2 points
      Unrepaired wrong-socket, 3 points
      Damage: Setting r1:lan address is 10.0.1.1/25, and should be 10.0.1.1/24
    carla: 0 of 5
      Repaired loose-cable, 1 point
      Unrepaired no-dns, 2 points
      Repaired wrong-gateway, 2 points
      Damage: Device laptop shouldn't be there
      Damage: Device sw1 is "cheap hub", and should be switch
      Damage: Port laptop:eth0 shouldn't be there
      Damage: Setting web gateway is unset, and should be 10.0.2.1
      Damage: The cable from laptop:eth0 to sw1:p3 shouldn't be there
    dev: 0 of 5, has answers
    eve: 0 of 5, unreadable
    Lee, Fay: 0 of 5, missing

    """

  with_hand_ins(() => {
    expect run_command(grade_command) == CommandResult { stdout, stderr: stray_warning }
  })
}

test "grade prints CSV, and takes another penalty" with scenarios {
  stdout = """
    student,score,out_of,status
    ann,5,5,graded
    bo,2,5,graded
    carla,3,5,graded
    dev,0,5,has answers
    eve,0,5,unreadable
    "Lee, Fay",0,5,missing

    """

  with_hand_ins(() => {
    expect run_command("{grade_command} --penalty 0 --csv")
      == CommandResult { stdout, stderr: stray_warning }
  })
}

test "grade gives no scores if any part of the key is wrong" with scenarios {
  (text, reason) = each(
    (older_key.replace("autumn", "winter"), "the master gives ann a different file"),
    (older_key.replace("9c643d2c", "00000000"), "the master gives eve a different file"),
    (older_key + "stray", "line 68 isn't as expected"),
  )

  with_hand_ins(() => {
    write_file("key", text)
    for option in ["", " --csv"] {
      expect run_command(grade_command + option) == refusal("key: the key can't be used: {reason}")
    }
  })
}

test "grade exits with 2 for a wrong penalty, or if it can't read the master, the key or the folder"
    with scenarios {
  command = each(
    "{grade_command} --penalty -1",
    "{grade_command} --penalty 0.5",
    "grade gone --key key --in in",
    "grade master.lab --key gone --in in",
    "grade master.lab --key key --in gone",
    "grade master.lab --key key --in lab.txt",
  )

  with_hand_ins(() => {
    result = run_command(command)
    expect result.exit_code == 2 and result.stdout == ""
  })
}

test "a link to a classmate's work earns nothing, and nor does a folder" with scenarios {
  with_master(() => {
    write_file("class", "ann\nbo\ncy")
    expect run_command(export_command()).exit_code == 0
    hand_in("cy")
    file_details.make_symlink("cy.lab", "in/ann.lab")
    write_file("in/bo.lab/file", "")
    expect run_command("{grade_command} --csv") == CommandResult {
      stdout: "student,score,out_of,status\nann,0,5,unreadable\nbo,0,5,unreadable\ncy,5,5,graded\n",
      stderr: "labmaker: warning: ann.lab is a link, so it isn't read\n",
    }
  })
}

test "grade finds renamed files and names them, and warns of the rest" with scenarios {
  stdout = """
    ann: 2 of 2
      From "ann (2).lab"
      Repaired no-dns, 2 points
    bo: 1 of 2
      Repaired no-dns, 2 points
      Damage: Setting pc2 mtu is 9000, and should be 1500
    carla: 0 of 2, unreadable
      From Carla.lab
    dev: 0 of 2, missing
    zoë: 1 of 2
      From ZOË.LAB
      Repaired no-dns, 2 points
      Damage: Setting pc2 mtu is 9000, and should be 1500

    """

  rows = """
    student,score,out_of,status
    ann,2,2,graded
    bo,1,2,graded
    carla,0,2,unreadable
    dev,0,2,missing
    zoë,1,2,graded

    """

  unused: List<Text> = ["ann (1).lab", "bo_final.lab", "devon.lab", "old-dev.lab"]
  with_two_hosts(five_students, unused + ["Carla.lab", "dev.lab.bak"], () => {
    write_file("in/ann (2).lab", source.build(two_hosts))
    for name in ["bo.lab", "ZOË.LAB"] {
      write_file("in/{name}", source.build(two_hosts.replace("1500", "9000")))
    }

    stderr = not_graded(unused)
    expect run_command(grade_command) == CommandResult { stdout, stderr }
    expect run_command("{grade_command} --csv") == CommandResult { stdout: rows, stderr }
  })
}

test "grade takes the exact name or else the last in byte order, whatever the files hold"
    with scenarios {
  stdout = """
    ann: 0 of 2, unreadable
      From ann-9.lab
    bo: 0 of 2, unreadable
      From bo(2).Lab
    carla: 0 of 2, unreadable
    dev: 0 of 2, missing
    zoë: 0 of 2, unreadable
      From zoë_.lab

    """

  unused: List<Text> = ["ann-10.lab", "ann-v10.lab", "ann-v9.lab", "carla_2.lab", "dev2.LAB"]
  with_two_hosts(five_students, ["ann-9.lab", "bo(2).Lab", "carla.lab", "zoë_.lab"], () => {
    for name in unused { write_file("in/{name}", source.build(two_hosts)) }
    expect run_command(grade_command) == CommandResult { stdout, stderr: not_graded(unused) }
  })
}

// The files that a class hands in, and what `grade` prints for them.
data Uploads {
  students: Text,
  repaired: List<Text> = [],
  not_labs: List<Text> = [],
  options: Text = "",
  lines: List<Text>,
  unused: List<Text> = [],
}

test "a file is graded only for the longest name that fits, and never if a word follows that"
    with scenarios {
  header = "student,score,out_of,status"
  strays: List<Text> = ["Ann_Lee.lab", "ann-marie.lab", "bo-2-final.lab", "dev_final.lab"]
  longer_names = ["ann-marie.lab", "Ann-Marie (1).lab"].map(file => Uploads {
    students: "ann\nann-marie",
    repaired: [file],
    options: " --csv",
    lines: [header, "ann,0,2,missing", "ann-marie,2,2,graded"],
  })

  classmates_word = Uploads {
    students: "Ann\nAnn Lee",
    repaired: ["Ann_Lee.lab"],
    options: " --csv",
    lines: [header, "Ann,0,2,missing", "Ann Lee,0,2,missing"],
    unused: ["Ann_Lee.lab"],
  }

  late_student = Uploads {
    students: "ann",
    repaired: ["ann (1).lab"],
    not_labs: ["ann-marie.lab"],
    lines: ["ann: 2 of 2", `  From "ann (1).lab"`, "  Repaired no-dns, 2 points"],
    unused: ["ann-marie.lab"],
  }

  words_and_digits = Uploads {
    students: "ann\nAnn Lee\nbo\nbo-2\ncarla\ndev",
    not_labs: strays + ["ann (1).lab", "Carla_1234_file.lab"],
    lines: [
      "ann: 0 of 2, unreadable",
      `  From "ann (1).lab"`,
      "Ann Lee: 0 of 2, missing",
      "bo: 0 of 2, missing",
      "bo-2: 0 of 2, missing",
      "carla: 0 of 2, unreadable",
      "  From Carla_1234_file.lab",
      "dev: 0 of 2, missing",
    ],
    unused: strays,
  }

  uploads = each(longer_names + [classmates_word, late_student, words_and_digits])
  with_two_hosts(uploads.students, uploads.not_labs, () => {
    for name in uploads.repaired { write_file("in/{name}", source.build(two_hosts)) }
    expect run_command(grade_command + uploads.options) == CommandResult {
      stdout: uploads.lines.join("\n") + "\n",
      stderr: not_graded(uploads.unused),
    }
  })
}

test "a renamed file gets the grade and the warning that it would under the exact name"
    with scenarios {
  entry = each(Entry.all)
  original = each("repaired", "out/ann.lab", "master.lab", "lab.txt")
  command = "grade master.lab --key key --in near"
  with_two_hosts("ann", [], () => {
    write_file("repaired", source.build(two_hosts))
    put_entry(entry, contents(original))
    io.rename("near/x.lab", "near/ann.lab")
    exact = run_command(command)
    io.rename("near/ann.lab", "near/Ann_2.LAB")
    (heading, some(details)) = exact.stdout.cut('\n') else panic("nothing was printed")
    expect run_command(command) == CommandResult {
      stdout: "{heading}\n  From Ann_2.LAB\n{details}",
      stderr: exact.stderr.replace("ann.lab", "Ann_2.LAB"),
    }
  })
}

test "a file's name can't forge a line of the grades, or control the terminal" with scenarios {
  with_two_hosts("ann", ["ann \u{1b}.lab", "ann_1\nbo: 2 of 2\u{1b}.lab"], () => {
    expect run_command(grade_command) == CommandResult {
      stdout: "ann: 0 of 2, unreadable\n  From \"ann_1\\nbo: 2 of 2\\u001b.lab\"\n",
      stderr: not_graded(["ann \u{fffd}.lab"]),
    }
  })
}
