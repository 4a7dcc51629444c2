// The outer layer of a lab file: a header, tagged sections and a checksum. See FORMAT.md.
import crc
import cursor
import leb128

const magic = "NLAB"
const version: u8 = 1

pub type Tag = Text where it.size == 4 and it.bytes.all(byte => byte.is_letter() or byte.is_digit())

pub data Section { tag: Tag, body: List<u8> }

// Why some bytes can't be read as a lab file.
pub type Unreadable =
  | not_a_lab
  | other_version(u8)
  | cut_short
  | bad_checksum
  | bad_tag
  | repeated_section(Tag)
  | no_pool
  | damaged_section(Tag)
  | trailing_bytes(Size)
  | invalid_lab(Text)

pub fn Unreadable.message(self) -> Text {
  match self {
    :not_a_lab => "it isn't a lab file"
    :other_version(found) => "it has format version {found}, and only {version} is supported"
    :cut_short => "it's cut short or damaged"
    :bad_checksum => "it's damaged: its checksum is wrong"
    :bad_tag => "it's damaged: a section's tag isn't four letters or digits"
    :repeated_section(tag) => "it has section {tag} twice"
    :no_pool => "it has no string pool"
    :damaged_section(tag) => "its section {tag} is damaged"
    :trailing_bytes(count) => "it has {count.with_noun("byte", "bytes")} after its end"
    :invalid_lab(reason) => "its records don't fit together: {reason}"
  }
}

pub fn encode(sections: [Section]) -> List<u8> {
  var file = copy magic.bytes
  file.push(version)
  leb128.put(edit file, u64(sections.size))
  for section in sections {
    file.extend(section.tag)
    cursor.put_length_prefixed(edit file, section.body)
  }

  file.put_le32(crc.crc32(0, file))
  file
}

pub fn decode(file: [u8]) -> List<Section> {
  if not file.starts_with(magic) { fail Unreadable.not_a_lab }
  read_sections(file) catch cursor.Error(_) { fail Unreadable.cut_short }
}

fn read_sections(file: [u8]) -> List<Section> {
  var input = cursor.new(file)
  _ = input.bytes(magic.size)
  found_version = input.u8()
  if found_version != version { fail Unreadable.other_version(found_version) }

  var sections = List<Section>(), tags = Set<Tag>()
  for _ in 0..input.varint_size() {
    tag = parse_tag(input.bytes(4)) else fail Unreadable.bad_tag
    if not tags.add(tag) { fail Unreadable.repeated_section(tag) }
    sections.push(Section { tag, body: copy input.length_prefixed() })
  }

  checksum = crc.crc32(0, file[..input.position()])
  if input.le32() != checksum { fail Unreadable.bad_checksum }
  if not input.is_at_end() { fail Unreadable.trailing_bytes(input.remaining()) }
  sections
}

pub fn parse_tag(bytes: [u8]) -> Tag? { Tag.of(copy try bytes.utf8()) }
