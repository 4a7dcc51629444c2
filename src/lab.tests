import ./records { Kind }

// Each line is a kind's name and then the record's fields.
fn records_of(lines: [Text]) -> List<Record> {
  lines.map(line => {
    words = line.words().map(word => copy word)
    Record { kind: Kind.from_name(words[0]) else panic("not a kind"), fields: copy words[1..] }
  })
}

const base: List<Text> = ["title T", "device r router", "fault f 2", "fault_set f r mtu 9"]

fn mistake_in(line: Str) -> Text {
  _ = from_records(records_of(base + [line])) catch e {
    expect e.at == base.size
    return e.message
  }

  "none"
}

test "records may refer to later ones, and a fault unplugs before it plugs" {
  lab = from_records(records_of([
    "fault_plug f r:a r:c",
    "fault_unplug f r:a r:b",
    "fault_hint f look",
    "fault_answer f move",
    "fault f 3",
    "cable r:a r:b",
    "port r:a",
    "port r:b",
    "port r:c",
    "device r router",
    "hint one",
    "hint two",
    "answer all",
    "task fix",
    "title T",
  ]))

  changes: List<Change> = [:unplug("r:a", "r:b"), :plug("r:a", "r:c")]
  expect lab.faults.values() == [Fault { name: "f", points: 3, changes, hints: ["look"] }]
  expect lab.answers == [Answer { fault: none, text: "all" }, Answer { fault: "f", text: "move" }]
  expect lab.title == "T" and lab.tasks == ["fix"] and lab.hints == ["one", "two"]
}

test "a lab has one title" {
  expect from_records([]) fails InvalidLab { at: none, .. }
  expect mistake_in("title U") == "a lab needs exactly one title"
}

test "a mistake in a fault is reported at its record" {
  expect mistake_in("fault f 1") == "there's already a fault f"
  expect mistake_in("fault g 1") == "a fault needs at least one set, unset, unplug or plug"
  expect mistake_in("fault g {each("0", "-1", "1.5", "65536", "99999999999999999999")}")
    == "points are a whole number from 1 to 65535"
  expect mistake_in("fault_hint g look") == "there's no fault g"
  expect mistake_in("fault_avoid f g") == "there's no fault g"
  expect mistake_in("fault_avoid f f") == "a fault can't avoid itself"
  expect mistake_in("fault_set f r mtu 8") == "this fault already changes that"
}

test "an accepted setting belongs to a fault, and to a device or a port" {
  expect mistake_in("fault_accept f r speed 10") == "none"
  expect mistake_in("fault_accept g r mtu 1400") == "there's no fault g"
  expect mistake_in("fault_accept f r:a mtu 1400") == "there's no device or port r:a"
}
