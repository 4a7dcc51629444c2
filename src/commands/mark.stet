// `mark` records in a master whether students get one of its unknown sections.
part of main

fn mark(master: cli.File, tag: Str, decision: Decision) {
  io.update(master.path(), existing => {
    bytes = existing else fail io.error(master.path(), :missing)
    marked = extras.with_mark(container.decode(bytes), tag, decision) catch e {
      refuse("{master}: {e.message()}")
    }

    container.encode(marked else refuse("{master} has no unknown section {tag}"))
  })
}
