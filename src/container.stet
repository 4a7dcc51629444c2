// The outer layer of a lab file: a header, tagged sections and a checksum. See FORMAT.md.
import crc
import cursor
import leb128

const magic = "NLAB"
const version: u8 = 1

// An older file may use any letters and digits for an unknown section, so the tag that was added
// for accepted repairs has a character that those can't.
pub type Tag = Text
  where it.size == 4 and (it == "FAC+" or it.bytes.all(byte => byte.is_letter() or byte.is_digit()))

pub data Section { tag: Tag, body: List<u8> }

// Why some bytes can't be read as a lab file.
pub type Unreadable =
  | not_a_lab
  | other_version(u8)
  | cut_short
  | bad_checksum
  | bad_tag
  | repeated_section(Tag)
  | no_pool
  | damaged_section(Tag)
  | trailing_bytes(Size)
  | invalid_lab(Text)

pub fn Unreadable.message(self) -> Text {
  match self {
    :not_a_lab => "it isn't a lab file"
    :other_version(found) => "it has format version {found}, and only {version} is supported"
    :cut_short => "it's cut short or damaged"
    :bad_checksum => "it's damaged: its checksum is wrong"
    :bad_tag => "it's damaged: a section's tag isn't four letters or digits"
    :repeated_section(tag) => "it has section {tag} twice"
    :no_pool => "it has no string pool"
    :damaged_section(tag) => "its section {tag} is damaged"
    :trailing_bytes(count) => "it has {count.with_noun("byte", "bytes")} after its end"
    :invalid_lab(reason) => "its records don't fit together: {reason}"
  }
}

// A file with these sections, as FORMAT.md lays it out.
pub spec fn file_bytes(sections: [Section]) -> List<u8> {
  checked = header_bytes(sections.size) + sections.flat_map(section_bytes)
  sum = crc.crc32_of(0, checked)
  checked + [u8.wrap(sum), u8.wrap(sum >> 8), u8.wrap(sum >> 16), u8.wrap(sum >> 24)]
}

spec fn header_bytes(count: Int) -> List<u8> {
  require count >= 0

  "NLAB".bytes + [1] + leb128.encoding(count)
}

spec fn section_bytes(section: Section) -> List<u8> { section.tag.bytes + with_size(section.body) }

pub spec fn with_size(bytes: [u8]) -> List<u8> { leb128.encoding(bytes.size) + bytes }

pub spec fn has_distinct_tags(sections: [Section]) -> Bool {
  every j in 0..sections.size {
    every i in 0..j { sections[i].tag != sections[j].tag }
  }
}

pub fn encode(sections: [Section]) -> List<u8> {
  claim result == file_bytes(sections)

  var file = copy magic.bytes
  file.push(version)
  leb128.put(edit file, u64(sections.size))
  for at, section in sections {
    invariant file == header_bytes(sections.size) + sections[..at].flat_map(section_bytes)

    file.extend(section.tag)
    cursor.put_length_prefixed(edit file, section.body)
  }

  file.put_le32(crc.crc32(0, file))
  file
}

pub fn decode(file: [u8]) -> List<Section> {
  claim if succeeds { has_distinct_tags(result) }

  // No section is lost, added or changed on the way back.
  claim every sections: List<Section> {
    if file == file_bytes(sections) and has_distinct_tags(sections) {
      succeeds and result == sections
    }
  }

  if not file.starts_with(magic) { fail Unreadable.not_a_lab }
  read_sections(file) catch cursor.Error(_) { fail Unreadable.cut_short }
}

fn read_sections(file: [u8]) -> List<Section> {
  claim if succeeds { has_distinct_tags(result) }
  claim every written: List<Section> {
    if file == file_bytes(written) and has_distinct_tags(written) { succeeds and result == written }
  }

  var input = cursor.new(file)
  _ = input.bytes(magic.size)
  found_version = input.u8()
  if found_version != version { fail Unreadable.other_version(found_version) }

  var sections = List<Section>(), tags = Set<Tag>()
  count = input.varint_size()
  for at in 0..count {
    invariant sections.size == at and has_distinct_tags(sections)
    invariant every section in sections { tags.has(section.tag) }
    invariant every tag in tags {
      any section in sections { section.tag == tag }
    }

    invariant every written: List<Section> {
      if file == file_bytes(written) and has_distinct_tags(written) {
        count == written.size
          and sections == written[..at]
          and file == header_bytes(count) + written[..at].flat_map(section_bytes) + input.rest
      }
    }

    section = read_section(edit input)
    if not tags.add(section.tag) { fail Unreadable.repeated_section(section.tag) }
    sections.push(section)
  }

  checksum = crc.crc32(0, file[..input.position()])
  if input.le32() != checksum { fail Unreadable.bad_checksum }
  if not input.is_at_end() { fail Unreadable.trailing_bytes(input.remaining()) }
  sections
}

fn read_section(edit input: cursor.Cursor) -> Section {
  claim every section: Section {
    if (old input.rest).starts_with(section_bytes(section)) {
      succeeds and result == section and old input.rest == section_bytes(section) + input.rest
    }
  }

  tag = parse_tag(input.bytes(4)) else fail Unreadable.bad_tag
  Section { tag, body: copy input.length_prefixed() }
}

pub fn parse_tag(bytes: [u8]) -> Tag? { Tag.of(copy try bytes.utf8()) }
