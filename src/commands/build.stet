// `build` makes a master from its source.
part of main

fn build(source_file: cli.File, options: Build) {
  master = source.build(io.read_text(source_file.path())) catch source.InvalidSource(e) {
    line = e.line.map(number => ":{number}") else ""
    refuse("{source_file}{line}: {e.message}")
  }

  out = options.out.path()
  if io.is_same_file(source_file.path(), out) { refuse("the master can't replace its source") }
  if hazard_for_master(out, source_file.path()) is some(hazard) { refuse(hazard.message("master")) }
  var lost = List<Tag>()
  io.update_private(out, existing => {
    claim if succeeds and existing is some(bytes) { extras.keeps_drops(bytes, result) }

    if existing is some(bytes) and bytes != master and not options.replace {
      refuse("{options.out} exists. To replace it, add --replace")
    }

    // Other runs are kept out here, so a section can't be dropped between the check and the save.
    (before, after) = (extras.in_file(existing else []), extras.in_file(master))
    undone = extras.undone_drops(before, after)
    if not undone.is_empty() {
      advice = "Change the source, or use mark to change the master"
      refuse("the source marks safe what {options.out} drops: {undone.join(", ")}. {advice}")
    }

    lost = extras.lost_tags(before, after)
    copy master
  })

  for tag in lost {
    tell("warning: section {tag} was in the old master, and isn't in the new one")
  }
}
