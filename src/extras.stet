// Sections that this program doesn't know, and what the instructor has decided about each.
import cursor
import sha256
import ./container { Section, Tag, Unreadable }
import ./pool
import ./records

pub const marks_tag = "MARK"

pub table Decision | code: u8 {
  undecided        | 0
  safe             | 1
  drop             | 2
}

pub data Extra { section: Section, decision: Decision }

// A mark is for a section with exactly these contents. If another program changes them, the
// instructor has to look again.
data Mark { tag: Tag, digest: List<u8>, decision: Decision }

const digest_size = 32

fn digest_of(section: Section) -> List<u8> { copy sha256.sha256(section.body)[..] }

pub fn is_known(tag: Str) -> Bool {
  tag == pool.pool_tag or tag == marks_tag or records.kind_with_tag(tag) is not none
}

pub fn is_instructors(tag: Str) -> Bool {
  tag == marks_tag or (records.kind_with_tag(tag) is some(kind) and kind.scope is not :everyone)
}

// Returns every unknown section of a file.
pub fn from_sections(sections: [Section]) -> List<Extra> {
  claim if succeeds {
    every section in sections {
      is_known(section.tag) or any extra in result { extra.section == section }
    }
  }

  marks = read_marks(sections)
  sections
    .filter(section => not is_known(section.tag))
    .map(section => Extra { section, decision: decision_on(section, marks) })
}

fn decision_on(section: Section, marks: Map<Tag, Mark>) -> Decision {
  mark = marks.get(section.tag) else return :undecided
  if mark.digest == digest_of(section) { mark.decision } else { :undecided }
}

fn read_marks(sections: [Section]) -> Map<Tag, Mark> {
  var marks = Map<Tag, Mark>()
  section = sections.first_where(section => section.tag == marks_tag) else return marks
  var input = cursor.new(section.body)
  while not input.is_at_end() {
    mark = read_mark(edit input) catch _ { none }
    if mark is not some(found) { fail Unreadable.damaged_section(marks_tag) }
    marks[found.tag] = found
  }

  marks
}

fn read_mark(edit input: cursor.Cursor) -> Mark? {
  tag = try container.parse_tag(input.bytes(4))
  digest = copy input.bytes(digest_size)
  code = input.u8()
  Mark { tag, digest, decision: try Decision.all.first_where(decision => decision.code == code) }
}

// Returns the section that records these decisions.
pub fn marks_section(extras: [Extra]) -> Section {
  var body = List<u8>()
  for extra in extras {
    body.extend(extra.section.tag)
    body.extend(digest_of(extra.section))
    body.push(extra.decision.code)
  }

  Section { tag: marks_tag, body }
}

// Returns the file with this decision recorded, or none if it has no such unknown section. The
// other sections keep their bytes, since they may belong to another program.
pub fn with_mark(sections: [Section], tag: Str, decision: Decision) -> List<Section>? {
  var extras = from_sections(sections)
  at = try extras.find_where(extra => extra.section.tag == tag)
  extras[at].decision = decision
  sections.filter(section => section.tag != marks_tag) + [marks_section(extras)]
}
