// `build` makes a master from its source.
part of main

fn build(source_file: cli.File, options: Build) {
  master = source.build(io.read_text(source_file.path())) catch source.InvalidSource(e) {
    line = e.line.map(number => ":{number}") else ""
    refuse("{source_file}{line}: {e.message}")
  }

  out = options.out.path()
  if io.is_same_file(source_file.path(), out) { refuse("the master can't replace its source") }
  if hazard_for_master(out, source_file.path()) is some(hazard) { refuse(hazard.message("master")) }

  lost = save_master(master, options) catch rebuild.Objection(objection) {
    refuse(objection.message("{options.out}"))
  }

  for tag in lost {
    tell("warning: section {tag} was in the old master, and isn't in the new one")
  }
}

// Returns the tags of the sections that are lost. The old master is checked while other runs are
// kept out, so that `mark` can't drop a section between the check and the save.
//
// It takes a List because a slice would cost an extra copy of a large master.
fn save_master(master: List<u8>, options: Build) -> List<Tag> {
  var lost = List<Tag>()
  io.update_private(options.out.path(), existing => {
    claim if succeeds and existing is some(bytes) { rebuild.keeps_drops(bytes, result) }

    lost = rebuild.check(existing, master, options.replace)
    copy master
  })

  lost
}
