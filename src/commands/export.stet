// `export` writes a file for each student, and the key.
part of main

fn export(master_file: cli.File, options: Export) {
  // Each file that's written is a copy of the master that was read, at the points that were asked.
  claim before add_file(_, _, file) {
    any lab_file.read(bytes) returned master {
      is_assignment(file, master, options.points)
        and any io.read(from) returned stored { from == master_file.path() and stored == bytes }
    }
  }

  // The key is saved only after both checks of its place have passed.
  claim before save_key(file, _) {
    file == options.key
      and io.is_within(options.key.path(), options.out.path()) returned false
      and hazard_for_key(file: options.key.path()) returned none
  }

  master_bytes = io.read(master_file.path())
  master = parse_lab(master_file, master_bytes)
  handout.check_decided(master.extras)
  warn_of_leaks(master)
  draws = draw_for_class(master, read_roster(options.roster), options)

  out = options.out.path()
  if io.is_within(options.key.path(), out) { refuse("the key can't go in the students' folder") }
  if hazard_for_key(options.key.path(), master_file.path()) is some(hazard) {
    refuse(hazard.message("key"))
  }

  // The folder appears whole or not at all, and only once the key has been saved.
  file_trees.save_tree_with(out, folder_options, folder => {
    claim if succeeds { save_key returned _ }

    // From here on, other exports to this folder are kept out. One may have just finished, though,
    // and then this one mustn't leave a key to files that nobody has.
    if io.exists(out) { fail io.error(out, :exists) }

    var key_text = key.heading(master.lab, master_bytes, options.seed, options.points)
    for student, draw in draws {
      name = roster.file_name(student)
      file = handout.student_file(master, draw)
      add_file(edit folder, name, file)
      key_text.add(key.entry(master.lab, name, file, draw))
    }

    save_key(options.key, key_text)
  })

  print("Wrote {draws.size.with_noun("student file", "student files")} and the key.\n")
}

spec fn is_assignment(file: [u8], master: LabFile, points: Int) -> Bool {
  (every extra in master.extras { extra.decision is not :undecided }) and any planted: List<Fault> {
    draw.is_draw_from(master.lab.faults.values(), planted, points)
      and handout.is_copy(file, master, planted)
  }
}

fn add_file(edit folder: file_trees.TreeWriter, name: Str, file: [u8]) {
  folder.add_file(name, add => add(file))
}

// It's only a warning, since a mark is the instructor's decision, and a short answer can turn up in
// a large section by chance.
fn warn_of_leaks(master: LabFile) {
  for leak in quoting.possible_leaks(master) { tell("warning: {leak.message()}") }
}

const folder_options = system.TreeOptions {
  max_total_bytes: Size.largest(),
  max_entries: Size.largest(),
  mode: 0o666,
}

fn read_roster(file: cli.File) -> List<Text> {
  text = io.read_text(file.path())
  students = roster.parse(text) catch e { refuse("{file}:{e.line}: {e.message}") }
  if students.is_empty() { refuse("{file} lists no students") }
  students
}

fn draw_for_class(master: LabFile, students: [Text], options: Export) -> Map<Text, Draw> {
  claim if succeeds {
    (every student in students { result.has(student) }) and every _, drawn in result {
      draw.is_draw_from(master.lab.faults.values(), drawn.faults, options.points)
    }
  }

  // An export is refused for its points only if no allowed faults make them.
  claim every faults: List<Fault> {
    if draw.is_draw_from(master.lab.faults.values(), faults, options.points) { succeeds }
  }

  var deck = Deck.new(master.lab.faults.values()), draws = Map<Text, Draw>()
  for student in students {
    draws[student] = deck.draw(options.points, options.seed, student) else {
      refuse(
        "no allowed set of faults adds up to exactly {options.points.with_noun("point", "points")}"
      )
    }
  }

  draws
}

// The same key may be there already, from an export that was stopped before its folder appeared.
fn save_key(file: cli.File, text: Str) {
  io.update_private(file.path(), existing => {
    if existing is some(bytes) and bytes != text.bytes {
      refuse("{file} exists, and isn't this export's key")
    }

    copy text.bytes
  })
}
