import codec
import server/scenarios { CommandResult, run_command, write_file }
import ../fixtures { example }

test "audit reports on every copy, and its exit code is the worst of them" with scenarios {
  with_master(() => {
    expect run_command(export_command()).exit_code == 0
    expect run_command("audit out/ann.lab out/bo.lab --master master.lab")
      == CommandResult { stdout: "out/ann.lab: clean\nout/bo.lab: clean\n" }

    write_file("padded", concat([contents("out/ann.lab"), "!"]))
    padded = "padded: can't be checked, because it has 1 byte after its end\n"
    expect run_command("audit padded out/bo.lab --master master.lab")
      == CommandResult { exit_code: 1, stdout: padded + "out/bo.lab: clean\n" }
    expect run_command("audit gone padded --master master.lab") == CommandResult {
      exit_code: 2,
      stdout: padded,
      stderr: "labmaker: \"gone\": no such file or folder\n",
    }

    write_file("bare", source.build(`title "Branch office"`))
    expect run_command("audit bare --master master.lab") == CommandResult {
      exit_code: 1,
      stdout: "bare: no allowed set of the master's faults gives this network and these hints\n",
    }

    itself = run_command("audit master.lab --master master.lab")
    expect itself.exit_code == 1
      and itself.stdout.contains("section ANSW is only for the instructor")
    expect itself.stdout.contains(`the pool has a worked answer: "pc2 has no name server.`)
  })
}

test "a safe section that quotes an answer in any form gets a warning, and fails the audit"
    with scenarios {
  answer = `Run "no mtu" on r.`
  body = each(
    copy "Psst. pc2 has no name server. Set it to 10.0.2.10.".bytes,  // one of the example's own
    answer.bytes.flat_map(byte => [byte, 0]),
    answer.bytes.flat_map(byte => [0, byte]),
    copy `{"note": "Run \"no mtu\" on r."}`.bytes,
  )

  lines = example + "answer {listing.quoted(answer)}\n"
  is_in_source = each(false, true)
  finding = "section HELP is marked safe, but quotes a worked answer\n"
  with_master(() => {
    if is_in_source {
      write_file("master.lab", source.build(lines + "section HELP safe hex {codec.hex(body)}"))
    } else {
      write_file("master.lab", source.build(lines))
      put_section("HELP", body)
      expect run_command("mark master.lab HELP safe") == CommandResult {}
    }

    exported = run_command(export_command())
    expect exported.exit_code == 0 and exported.stderr == "labmaker: warning: {finding}"
    expect run_command("audit out/bo.lab --master master.lab")
      == CommandResult { exit_code: 1, stdout: "out/bo.lab: {finding}" }
  })
}
