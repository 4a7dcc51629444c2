const icon = Section { tag: "ICON", body: [1, 2] }
const note = Section { tag: "NOTE", body: [3] }

fn marked(sections: [Section], tag: Str, decision: Decision) -> List<Section> {
  with_mark(sections, tag, decision) else panic("there's no such section")
}

fn decisions(sections: [Section]) -> List<Decision> {
  from_sections(sections).map(extra => extra.decision)
}

test "a mark is for one section, and the latest one counts" {
  expect decisions([icon, note]) == [:undecided, :undecided]
  first = marked([icon, note], "NOTE", :safe)
  expect decisions(first) == [:undecided, :safe]
  second = marked(marked(first, "ICON", :safe), "NOTE", :drop)
  expect decisions(second) == [:safe, :drop]
  expect second.size == 3 and second[..2] == [icon, note]
}

test "a mark lapses when its section changes" {
  var sections = marked([icon], "ICON", each(:safe, :drop))
  sections[0].body.push(0)
  expect decisions(sections) == [:undecided]
}

test "only an unknown section can be marked" {
  sections = marked([Section { tag: "ANSW", body: [] }, icon], "ICON", :safe)
  expect with_mark(sections, each("ANSW", "MARK", "NOTE", "icon"), :safe) is none
}

test "damaged marks are refused" {
  var sections = marked([icon], "ICON", :safe)
  _ = sections[1].body.pop()
  expect from_sections(sections) fails :damaged_section("MARK")
  sections[1].body.push(3)
  expect from_sections(sections) fails :damaged_section("MARK")
}
