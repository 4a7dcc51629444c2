import ./fixtures { built, damaged }
import ./source

const working_lines = """
  title T
  device r router
  device "old pc" pc
  port r:a
  port "old pc:a"
  cable r:a "old pc:a"
  setting r acl unset
  setting r mtu 1500

  """

const fault_source = "fault \"too slow\" 1200\n  set r speed 10\n"

fn graded_bytes(hand_in: [u8]) -> Grade {
  master = built(working_lines + fault_source).lab
  grade(master.network, master.faults.values(), hand_in, 1)
}

fn graded(lines: Str) -> Grade { graded_bytes(source.build(lines)) }

test "each sort of damage is put in the key's words, and sorted" {
  lines = """
    title T
    device r "cheap hub"
    device Z pc
    port r:a
    port Z:a
    cable r:a Z:a
    setting r mtu ""
    setting r:a mode unset
    """

  expect graded(lines).text("ann", 1200, "ann.lab") == """
    ann: 1190 of 1200
      Repaired "too slow", 1,200 points
      Damage: Device "old pc" is missing
      Damage: Device Z shouldn't be there
      Damage: Device r is "cheap hub", and should be router
      Damage: Port "old pc:a" is missing
      Damage: Port Z:a shouldn't be there
      Damage: Setting r acl is unset, and should be "unset"
      Damage: Setting r mtu is "", and should be 1500
      Damage: Setting r:a mode is "unset", and should be unset
      Damage: The cable from "old pc:a" to r:a is missing
      Damage: The cable from Z:a to r:a shouldn't be there

    """
}

test "only the first 20 pieces of damage are shown, but all of them count" {
  (count, last) = each((20, "Damage: Device d20 shouldn't be there"), (21, "And 1 more"))
  devices = List.filled_by(count, at => "device d{(count - at).zero_pad(2)} pc\n")
  found = graded(working_lines + devices.join(""))
  expect found.points == 1200 - count and found.details.size == 1 + count
  expect found.details[1] == "Damage: Device d01 shouldn't be there"
  expect found.details.last() == last
}

test "the title, tasks, hints, unknown sections and any order don't matter" {
  lines = working_lines
    .replace("title T", "title Mine\ntask t\nhint h")
    .replace(`r:a "old pc:a"`, `"old pc:a" r:a`)

  section = "\nsection NOTE {each("undecided", "safe", "drop")} hex 00"
  expect graded(lines.lines().reversed().join("\n") + section) == graded(working_lines)
  expect graded(working_lines).points == 1200
}

test "a file with a fault or an answer scores 0, as does one that isn't a lab" {
  expect graded(working_lines + each(fault_source, "answer A")) == Grade { status: :has_answers }
  expect graded_bytes(each("", working_lines)) == Grade { status: :unreadable }
}

test "a name is quoted in a row only if it has a comma or a double quote" {
  (name, cell) = each(("Ann Lee", "Ann Lee"), ("Lee, Fay", `"Lee, Fay"`), (`A "B"`, `"A ""B"""`))
  expect Grade { status: :has_answers }.csv_row(name, 1200) == "{cell},0,1200,has answers\n"
}

test "a damaged file can't crash the grading" (position: u16, new_byte: u8) {
  file = damaged(source.build(working_lines), position, new_byte)
  expect 0 <= graded_bytes(file).points <= 1200
}
