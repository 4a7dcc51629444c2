// `audit` reports the leftovers in each copy.
part of main

// Goes on past a copy that can't be opened, and returns the exit code.
fn audit_copies(copies: [cli.File], master_file: cli.File) -> u8 {
  master = read_lab(master_file)
  auditor = Auditor.new(master)
  var exit_code: u8 = 0
  for file in copies {
    bytes = io.read(file.path()) catch e {
      exit_code = report(2, "{e}")
      continue
    }

    findings = auditor.findings(bytes)
    name = printf.replace_control_chars(file.text())
    if findings.is_empty() { print("{name}: clean\n") } else { exit_code = max(exit_code, 1) }
    for finding in findings {
      print("{name}: {printf.replace_control_chars(finding.message())}\n")
    }
  }

  exit_code
}
