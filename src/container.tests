fn sample() -> List<u8> {
  encode([Section { tag: "ABCD", body: [1, 2] }, Section { tag: "ef01", body: [] }])
}

test "the layout, worked by hand" {
  // The checksum comes from Python's zlib.crc32.
  expect sample()
    == concat(["NLAB", [1, 2], "ABCD", [2, 1, 2], "ef01", [0], [0xa0, 0xf3, 0xff, 0xc4]])
}

test "sections read back" (bodies: List<List<u8>>) {
  var sections = List<Section>()
  for at, body in bodies { sections.push(Section { tag: at.zero_pad(4), body }) }
  expect decode(encode(sections)) == sections
}

test "a file that's cut short anywhere is refused" {
  file = sample()
  expect decode(file[..each(0..4)]) fails :not_a_lab
  expect decode(file[..each(4..file.size)]) fails :cut_short
}

test "a change to any one bit is noticed" {
  var file = sample()
  file[each(0..file.size)] ^= u8(1) << each(0..8)
  expect decode(file) fails _
}

test "each kind of damage is named" {
  section = Section { tag: "ABCD", body: [] }
  expect decode(encode([section, section])) fails :repeated_section("ABCD")
  expect decode(concat([sample(), "answer"])) fails :trailing_bytes(6)
  expect decode(concat(["NLAB", [2]])) fails :other_version(2)
  expect decode(concat(["NLAB", [1, 1], "AB/D", [0]])) fails :bad_tag
  expect decode(concat(["NLAB", [1, 0], [0, 0, 0, 0]])) fails :bad_checksum
}
