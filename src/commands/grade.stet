// `grade` scores the files that a class hands in.
part of main

fn grade_class(master_file: cli.File, options: Grading) {
  claim never uses files except [files.read]

  // A student is graded only on the file that was chosen for them, from all that the folder lists.
  claim before grade_hand_in(_, name, _, assignment, _) {
    any hand_ins.choose(students, files) returned choice {
      choice.get(assignment.student) == name
        and students.has(assignment.student)
        and any io.Folder.list_names returned listed { listed == files }
    }
  }

  class = read_class(master_file, options)
  chosen = choose_hand_ins(class)
  if options.csv { print(grading.csv_header) }
  for assignment in class.assignments {
    file = chosen.get(assignment.student)
    grade = match file {
      some(name) => grade_in_isolation(class, name, assignment, options.penalty)
      none => Grade { status: :missing }
    }

    print_grade(grade, assignment, file, options.csv)
  }
}

// All that's known before any hand-in is opened.
data Class {
  master: LabFile,
  assignments: List<Assignment>,  // in the key's order
  folder: io.Folder,
  file_names: List<Text>,
  limits: tasks.Limits,  // for each hand-in
}

fn read_class(master_file: cli.File, options: Grading) -> Class {
  master = read_lab(master_file)
  key_bytes = io.read(options.key.path())
  folder = io.Folder.open_to_read(options.folder.path())
  file_names = folder.list_names()
  assignments = key_file.read(key_bytes).assignments(master) catch e {
    refuse("{options.key}: the key can't be used: {e.message}")
  }

  limits = limits_for_hand_in(master)
  Class { master, assignments, folder, file_names, limits }
}

// Returns the file of each student who has one, and warns of the lab files that are left over.
fn choose_hand_ins(class: Class) -> Map<Text, Text> {
  students = class.assignments.map(assignment => assignment.student)
  chosen = hand_ins.choose(students, class.file_names)
  for name in hand_ins.unused(class.file_names, chosen) { tell("warning: {name} wasn't graded") }
  chosen
}

fn print_grade(grade: Grade, assignment: Assignment, file: Str?, as_csv: Bool) {
  student = assignment.student
  out_of = assignment.faults.sum(fault => fault.points)
  print(if as_csv { grade.csv_row(student, out_of) } else { grade.text(student, out_of, file) })
}

fn grade_in_isolation(class: Class, name: Str, assignment: Assignment, penalty: Penalty) -> Grade {
  proved require handout.can_plant(class.master.lab, assignment.faults)

  tasks.isolated(class.limits, () => {
    grade_hand_in(class.folder, name, class.master, assignment, penalty)
  }) catch tasks.StopReport(stop) {
    tell("warning: gave up on {name}: {stop}")
    Grade { status: :unreadable }
  }
}

// A small crafted file could use all of the memory, or hours of work, and so stop the rest of the
// class. The limits grow with the master, to leave room for its own copies however large they are.
fn limits_for_hand_in(master: LabFile) -> tasks.Limits {
  bytes_per_field = 100  // roughly, besides its text
  unpacked = master.records.sum(record => record.fields.sum(text => bytes_per_field + text.size))
    + master.extras.sum(extra => extra.section.body.size)

  scale = 1 + unpacked / (32 << 20)
  tasks.Limits { cpu: :total(10s * scale), memory: scale << 30 }
}

// A Folder follows no link, which could lead to a classmate's work, and opens no pipe.
fn grade_hand_in(
  folder: io.Folder,
  name: Str,
  master: LabFile,
  assignment: Assignment,
  penalty: Penalty,
) -> Grade {
  proved require handout.can_plant(master.lab, assignment.faults)

  // Points come only from grading this file, by the student's own faults.
  claim before io.Folder.read(_, path, _) { path == name }
  claim before grading.grade(working, planted, bytes, cost) {
    working == master.lab.network
      and planted == assignment.faults
      and cost == penalty
      and any io.Folder.read returned stored { stored == bytes }
  }

  claim result.points == 0 or any grading.grade returned grade { grade == result }

  // A file that can be read gets the grade of its bytes, whatever its name is.
  claim not (io.Folder.read returned _) or any grading.grade returned grade { grade == result }

  bytes = folder.read(name) catch e {
    if e.reason is :link { tell("warning: {name} is a link, so it isn't read") }
    return Grade { status: if e.reason is :missing { :missing } else { :unreadable } }
  }

  grading.grade(master.lab.network, assignment.faults, bytes, penalty)
}
