import codec
import ./fixtures { built, damaged, draw_from, example }
import ./source

const master_source = """
  title T
  device r router
  setting r mtu 1500
  setting r speed 100
  hint shared
  answer shared
  answer SECRET
  fault slow 1
    set r speed 10
    hint crawl
  fault tiny 2
    set r mtu 9
    hint fragments
  section ICON safe text picture
  section NOTE drop text private
  """

const icon = Section { tag: "ICON", body: copy "picture".bytes }

// The records of a student who gets the fault `slow`.
const slow_copy = """
  title T
  device r router
  setting r mtu 1500
  setting r speed 10
  hint shared
  hint crawl

  """

const quoted_answer = Finding.leak(Leak { tag: "HELP", kind: :answer })
const quoted_repair = Finding.leak(Leak { tag: "HELP", kind: :repair })

// Returns export's warnings, as the findings that they foretell.
fn warnings(master: LabFile) -> List<Finding> {
  quoting.possible_leaks(master).map(leak => Finding.leak(leak))
}

fn audited(bytes: [u8], master_text: Str = master_source) -> List<Finding> {
  master = built(master_text)
  Auditor.new(master).findings(bytes)
}

fn file_with(lines: Str, section: Section) -> List<u8> {
  container.encode(container.decode(source.build(lines)) + [section])
}

fn audited_with(section: Section) -> List<Finding> { audited(file_with(slow_copy, section)) }

fn audited_with_pooled(text: Str) -> List<Finding> {
  var sections = container.decode(source.build(slow_copy))
  sections[0].body.append(concat([[u8(text.size)], text]))
  audited(container.encode(sections))
}

fn example_copy(master: LabFile, points: Size, seed: Str) -> List<u8> {
  handout.student_file(master, draw_from(master.lab, points, seed))
}

test "every export of the example is clean" (seed: Text) {
  master = built(example)
  for points in 0..=10 {
    expect Auditor.new(master).findings(example_copy(master, points, seed)) == []
  }
}

test "an answer that's also a hint isn't a leftover" {
  expect audited(file_with(slow_copy, icon)) == []
}

test "the master itself isn't clean" {
  found = audited(source.build(master_source))
  for tag in ["ANSW", "FALT", "FSET", "FHNT", "MARK"] { expect found.has(:instructor_section(tag)) }
  expect found.has(:answer_text("SECRET")) and found.has(:unused_text("slow"))
}

test "a string that's left in the pool is found" {
  expect audited_with_pooled("SECRET") == [:answer_text("SECRET")]
  expect audited_with_pooled("100") == [:unused_text("100")]
}

test "an answer or a fault's name is found inside a student's record" {
  expect audited(source.build(slow_copy + "hint SECRET")) == [:answer_text("SECRET")]
  expect audited(source.build(slow_copy + "hint slow")) == [:private_text("slow")]
  expect audited(source.build(slow_copy + `hint "A SECRET"`)) == [:private_text("A SECRET")]
}

test "the right value in another record, or another fault's hint, is found" {
  expect audited(source.build(slow_copy + "setting r router 100"))
    == [:stray_record(Record { kind: :setting, fields: ["r", "router", "100"] })]
  expect audited(source.build(slow_copy + "hint fragments"))
    == [:stray_record(Record { kind: :hint, fields: ["fragments"] })]
  expect audited(source.build(slow_copy + "hint crawl\n".repeat(20))) == [:too_many_records]
}

test "an accepted repair is found as a record, in the pool or as a setting" {
  master = master_source.replace("hint crawl", "hint crawl\n  accept r duplex full")
  expect audited(file_with(slow_copy, icon), master) == []

  found = audited(source.build(master), master)
  expect found.has(:instructor_section("FAC+")) and found.has(:unused_text("full"))
  expect audited(file_with(slow_copy + "setting r duplex full", icon), master)
    == [:private_text("duplex"), :private_text("full")]
}

test "an unknown section has to be one that's marked safe, and to quote no answer" {
  expect audited_with(Section { tag: "ICON", body: "picture".bytes }) == []
  expect audited_with(Section { tag: "ICON", body: "changed".bytes })
    == [:uncleared_section("ICON")]
  expect audited_with(Section { tag: "NOTE", body: "private".bytes })
    == [:uncleared_section("NOTE")]

  help = file_with(slow_copy, Section { tag: "HELP", body: "The SECRET is out".bytes })
  expect audited(help, master_source + "\nsection HELP safe text \"The SECRET is out\"")
    == [quoted_answer]
  expect audited(source.build(slow_copy)) == [:missing_section("ICON")]
}

test "a safe section can't quote an answer just because some other student gets that text" {
  answer = each("fragments", "100")  // The other fault's hint, and the value that this one replaces
  master = master_source + "\nanswer {answer}\nsection HELP safe text \"It's {answer}\""
  help = Section { tag: "HELP", body: copy "It's {answer}".bytes }
  file = container.encode(container.decode(source.build(slow_copy)) + [icon, help])
  expect audited(file, master) == [quoted_answer]
}

test "a quoted answer is warned of unless all get it anyway, and found unless this student does" {
  (answer, has_warning, has_finding) = each(
    ("SECRET", true, true),
    ("fragments", true, true),
    ("100", true, true),
    ("crawl", true, false),
    ("shared", false, false),
    ("router", false, false),
  )

  text = master_source + "\nanswer {answer}\nsection HELP safe text \"It's {answer}\""
  master = built(text)
  auditor = Auditor.new(master)
  file = handout.copy_with(master, master.lab.faults.values()[..1])
  found: List<Finding> = [quoted_answer]
  expect warnings(master) == if has_warning { found } else { [] }
  expect auditor.findings(file) == if has_finding { found } else { [] }
}

test "a safe section that quotes an accepted repair is warned of and found, but its value alone isn't" {
  (body, is_found) = each(("Also accepted: r duplex full", true), ("The room is full", false))
  lines = master_source.replace("hint crawl", "hint crawl\n  accept r duplex full")
  master = built(lines + "\nsection HELP safe text \"{body}\"")
  auditor = Auditor.new(master)
  found: List<Finding> = if is_found { [quoted_repair] } else { [] }
  expect warnings(master) == found
  expect auditor.findings(handout.copy_with(master, [])) == found
}

type Form = exact | little_endian | big_endian | escaped

fn written(text: Str, form: Form) -> List<u8> {
  units = text.char_list().flat_map(char => code_units(Int(char)))
  match form {
    :exact => copy text.bytes
    :little_endian => units.flat_map(unit => [u8(unit % 256), u8(unit / 256)])
    :big_endian => units.flat_map(unit => [u8(unit / 256), u8(unit % 256)])
    :escaped => {
      shown = quoted(text)
      copy shown.bytes[1..shown.size - 1]
    }
  }
}

fn code_units(code: Int) -> List<Int> {
  above = code - 0x1_0000
  if above < 0 { [code] } else { [0xd800 + above / 1024, 0xdc00 + above % 1024] }
}

// Returns export's warnings, and the audit of a copy that has the lab's one fault. The lines come
// just below that fault, and the body is a safe section's.
fn verdicts(lines: Str, body: [u8]) -> (List<Finding>, List<Finding>) {
  text = "title T\ndevice r router\nfault slow 1\n  set r speed 10\n{lines}"
  master = built("{text}\nsection HELP safe hex {codec.hex(body)}")
  auditor = Auditor.new(master)
  (warnings(master), auditor.findings(handout.copy_with(master, master.lab.faults.values())))
}

test "any answer or repair is treated alike in each form, wherever it is in a section" (
  drawn: Text,
  before: List<u8>,
  after: List<u8>,
) {
  text = drawn + each("!?", " \"é\\\n\u{9b}\u{1f4a1}")
  word = listing.word(text)
  answer: List<Finding> = [quoted_answer]
  repair: List<Finding> = [quoted_repair]
  for form in Form.all {
    body = before + written(text, form) + after
    expect verdicts("answer {word}", body) == (answer, answer)
    expect verdicts("  answer {word}", body) == (answer, answer)
    expect verdicts("  hint {word}\nanswer {word}", written(text, form)) == (answer, [])
    expect verdicts("  accept r k {word}", written("r k {word}", form)) == (repair, repair)
  }
}

test "in no form is part of an answer a leftover, or an answer that everyone gets anyway" {
  text = `Run "no mtu" on r.`
  form = each(Form.all)
  expect verdicts("answer {quoted(text)}", written(text.trim_suffix("."), form)) == ([], [])
  expect verdicts("hint {quoted(text)}\nanswer {quoted(text)}", written(text, form)) == ([], [])
}

test "an answer is reported ahead of a repair, and a repair even if a hint has its text" {
  lines = "  accept r k v\nanswer SECRET\nhint \"r k v\""
  expect verdicts(lines, "r k v SECRET") == ([quoted_answer], [quoted_answer])
  expect verdicts(lines + "\nhint SECRET", "r k v SECRET") == ([quoted_repair], [quoted_repair])
}

test "an order that points at the fault is found" {
  reordered = "title T\ndevice r router\nsetting r speed 100\nsetting r mtu 9\n"
  expect audited(file_with(reordered + "hint shared\nhint fragments", icon)) == [:unusual_layout]
}

// Audits a copy of the example that has no faults, once its lines have been edited.
fn audited_after(change: fn(edit List<Text>)) -> List<Finding> {
  master = built(example)
  var lines = listing.of_file(lab_file.read(example_copy(master, 0, ""))).lines().map(l => copy l)
  change(edit lines)
  file = source.build(lines.join("\n"))
  Auditor.new(master).findings(file)
}

fn put_setting(edit lines: List<Text>, slot: Str, value: Str) {
  for edit line in lines {
    if line.starts_with("setting {slot} ") { line = "setting {slot} {value}" }
  }
}

test "a copy with parts missing, repeated or out of order isn't clean" {
  expect audited_after(_ => {}) == []
  expect audited_after(lines => lines.truncate(1)) == [:no_such_draw]
  expect audited_after(lines => lines.retain(line => not line.starts_with("task")))
    == [:unusual_layout]
  expect audited_after(lines => lines.extend(lines.filter(line => line.starts_with("hint"))))
    == [:no_such_draw]
  expect audited_after(lines => {
    first = lines.find_where(line => line.starts_with("device")) else panic("there's no device")
    lines[first..first + 5].reverse()
  }) == [:unusual_layout]
}

test "a copy with a forbidden pair isn't clean, though each of its faults is" {
  (has_gateway, has_mask) = (each(false, true), each(false, true))
  found = audited_after(lines => {
    if has_gateway { put_setting(edit lines, "pc1 gateway", "10.0.1.254") }
    if has_mask { put_setting(edit lines, "r1:lan address", "10.0.1.1/29") }
  })

  expect found == if has_gateway and has_mask { [:no_such_draw] } else { [] }
}

test "a copy with half of a fault, or a fault without its hint, isn't clean" {
  removed = each("cable pc2:eth0 sw1:p2", "setting pc2 dns 10.0.2.10")
  expect audited_after(lines => lines.retain(line => line != removed)) == [:no_such_draw]
}

test "a copy that can't be read isn't clean" {
  expect audited(concat([source.build(slow_copy), "SECRET"])) == [:unreadable(:trailing_bytes(6))]
  expect audited("") == [:unreadable(:not_a_lab)]
}

test "a damaged file can't crash the audit, or bring it a string from outside the master" (
  is_master: Bool,
  position: u16,
  new_byte: u8,
) {
  master_bytes = source.build(example + "section ICON safe text picture")
  master = lab_file.read(master_bytes)
  original = if is_master { master_bytes } else { example_copy(master, 10, "seed") }
  file = damaged(original, position, new_byte)

  _ = listing.of_file(lab_file.read(file)) catch _ { "" }
  if Auditor.new(master).findings(file).is_empty() {
    strings = pool.from_sections(container.decode(file)).strings
    expect not is_master and strings.all(text => example.contains(text))
  }
}
