test "records share their strings, worked by hand" {
  records = [
    Record { kind: :device, fields: ["r1", "router"] },
    Record { kind: :device, fields: ["r2", "router"] },
    Record { kind: :answer, fields: ["r2"] },
  ]

  expect pack(records).sections() == [
    Section { tag: "STRS", body: concat([[2], "r1", [6], "router", [2], "r2"]) },
    Section { tag: "DEVS", body: [0, 1, 2, 1] },
    Section { tag: "ANSW", body: [2] },
  ]
}

test "records read back, grouped by kind" (drawn: List<(Kind, [Text; 4])>) {
  records = drawn.map(((kind, texts)) => Record { kind, fields: copy texts[..kind.field_count] })
  expect from_sections(pack(records).sections()).records()
    == records.sorted_by(record => Int(record.kind))
}

test "every kind has a tag of its own" {
  kind = each(Kind.all)
  expect kind_with_tag(kind.tag) == kind and kind.tag != pool_tag
}

test "a pool has to be there, whole and in UTF-8" {
  expect from_sections([]) fails :no_pool
  expect from_sections([Section { tag: "STRS", body: [2, 'a'] }]) fails :damaged_section("STRS")
  expect from_sections([Section { tag: "STRS", body: [1, 0xff] }]) fails :damaged_section("STRS")
}

test "a record has to be whole, and to point into the pool" {
  pool = Section { tag: "STRS", body: [1, 'a'] }
  expect from_sections([pool, Section { tag: "DEVS", body: [0] }]) fails :damaged_section("DEVS")
  expect from_sections([pool, Section { tag: "DEVS", body: [0, 1] }]) fails :damaged_section("DEVS")
}
