import server/scenarios { CommandResult, check_all_or_nothing, check_concurrent, run_command }

test "mark records a decision in the master" with scenarios {
  with_master(() => {
    put_section("NOTE", "hello")
    expect run_command("show master.lab").stdout.ends_with("NOTE undecided text \"hello\"\n")
    expect run_command("mark master.lab NOTE safe") == CommandResult {}
    expect run_command("show master.lab").stdout.ends_with("NOTE safe text \"hello\"\n")
    expect run_command("mark master.lab ANSW safe")
      == refusal("master.lab has no unknown section ANSW")
    expect run_command("mark lab.txt NOTE safe") == refusal("lab.txt: it isn't a lab file")
    expect run_command("mark gone.lab NOTE safe").exit_code == 2
  })
}

test "a mark isn't lost to another command at the same time" with scenarios {
  other = each("mark master.lab ICON drop", "build lab.txt -o master.lab --replace")
  with_master(() => {
    put_section("NOTE", "hello")
    put_section("ICON", "picture")
    check_concurrent("mark master.lab NOTE safe", other, reads: ["show master.lab"])
  })
}

test "a crash leaves the old master or the new one" with scenarios {
  command = each("mark master.lab NOTE safe", "build lab.txt -o master.lab --replace")
  with_master(() => {
    put_section("NOTE", "hello")
    check_all_or_nothing(command, reads: ["show master.lab"])
  })
}
