// Sections that this program doesn't know, and what the instructor has decided about each.
import cursor
import sha256
import ./container { Section, Tag, Unreadable }
import ./pool
import ./records

pub const marks_tag = "MARK"

pub table Decision | code: u8 {
  undecided        | 0
  safe             | 1
  drop             | 2
}

pub data Extra { section: Section, decision: Decision }

// A mark is for a section with exactly these contents. If another program changes them, the
// instructor has to look again.
data Mark { tag: Tag, digest: List<u8>, decision: Decision }

const digest_size = 32

fn digest_of(section: Section) -> List<u8> {
  claim result == sha256.sha256_of(section.body)

  copy sha256.sha256(section.body)[..]
}

// What a file says about one of its unknown sections, in the numbers that FORMAT.md gives.
pub spec fn decision_in(sections: [Section], section: Section) -> Decision {
  marks = sections.first_where(other => other.tag == "MARK") else return :undecided
  last_decision(marks.body, section)
}

// Only the last mark for a tag counts.
spec fn last_decision(marks: [u8], section: Section) -> Decision {
  mark = last_mark(marks, section.tag) else return :undecided
  if mark == mark_bytes(section, 1) {
    :safe
  } else if mark == mark_bytes(section, 2) {
    :drop
  } else {
    :undecided
  }
}

spec fn last_mark(marks: [u8], tag: Str) -> [u8]? {
  claim if result is some(mark) {
    any at in 0..marks.size { appears_at(marks, mark, at) }
  }

  if marks.size < 37 { return none }
  mark = marks[marks.size - 37..]
  prove appears_at(marks, mark, marks.size - 37)
  if mark[..4] == tag.bytes { mark } else { last_mark(marks[..marks.size - 37], tag) }
}

spec fn mark_bytes(section: Section, code: u8) -> List<u8> {
  section.tag.bytes + sha256.sha256_of(section.body) + [code]
}

spec fn Mark.bytes(self) -> List<u8> { @tag.bytes + @digest + [@decision.code] }

pub fn is_known(tag: Str) -> Bool {
  tag == pool.pool_tag or tag == marks_tag or records.kind_with_tag(tag) is not none
}

pub fn is_instructors(tag: Str) -> Bool {
  tag == marks_tag or (records.kind_with_tag(tag) is some(kind) and kind.scope is not :everyone)
}

// Returns every unknown section of a file.
pub fn from_sections(sections: [Section]) -> List<Extra> {
  claim if succeeds {
    every section in sections {
      is_known(section.tag) or any extra in result { extra.section == section }
    }
  }

  claim if succeeds and container.has_distinct_tags(sections) {
    container.has_distinct_tags(result.map(extra => extra.section))
  }

  claim if succeeds {
    every extra in result {
      sections.has(extra.section)
        and not is_known(extra.section.tag)
        and extra.decision == decision_in(sections, extra.section)
    }
  }

  // No section is safe unless the file has a mark with its tag, its hash and the code for safe.
  claim if succeeds {
    every extra in result {
      if extra.decision is :safe {
        any marks in sections {
          marks.tag == "MARK" and any at in 0..marks.body.size {
            appears_at(marks.body, mark_bytes(extra.section, 1), at)
          }
        }
      }
    }
  }

  body = sections.first_where(section => section.tag == marks_tag)?.body[..] else []
  marks = read_marks(body)
  sections
    .filter(section => not is_known(section.tag))
    .map(section => Extra { section, decision: decision_on(section, marks) })
}

fn decision_on(section: Section, marks: Map<Tag, Mark>) -> Decision {
  claim every body: List<u8> {
    if are_last_in(body, marks) { result == last_decision(body, section) }
  }

  mark = marks.get(section.tag) else return :undecided
  if mark.digest == digest_of(section) { mark.decision } else { :undecided }
}

spec fn are_last_in(body: [u8], marks: Map<Tag, Mark>) -> Bool {
  every tag: Tag {
    match marks.get(tag) {
      some(mark) =>
        last_mark(body, tag) == mark.bytes() and mark.tag == tag and mark.digest.size == 32
      none => last_mark(body, tag) is none
    }
  }
}

fn read_marks(body: [u8]) -> Map<Tag, Mark> {
  claim if succeeds { are_last_in(body, result) }

  var marks = Map<Tag, Mark>(), input = cursor.new(body)
  while not input.is_at_end() {
    invariant input.rest.size <= body.size and input.rest == body[body.size - input.rest.size..]
    invariant are_last_in(body[..body.size - input.rest.size], marks)

    mark = read_mark(edit input) catch _ { none }
    if mark is not some(found) { fail Unreadable.damaged_section(marks_tag) }
    marks[found.tag] = found
  }

  marks
}

fn read_mark(edit input: cursor.Cursor) -> Mark? {
  claim if succeeds and result is some(mark) {
    mark.digest.size == 32 and old input.rest == mark.bytes() + input.rest
  }

  tag = try container.parse_tag(input.bytes(4))
  digest = copy input.bytes(digest_size)
  code = input.u8()
  Mark { tag, digest, decision: try Decision.all.first_where(decision => decision.code == code) }
}

// Returns the section that records these decisions.
pub fn marks_section(extras: [Extra]) -> Section {
  claim result.tag == "MARK"
  claim if container.has_distinct_tags(extras.map(extra => extra.section)) {
    every extra in extras { last_decision(result.body, extra.section) == extra.decision }
  }

  var body = List<u8>()
  for at, extra in extras {
    invariant if container.has_distinct_tags(extras.map(each => each.section)) {
      every done in extras[..at] {
        last_mark(body, done.section.tag) == mark_bytes(done.section, done.decision.code)
      }
    }

    body.extend(extra.section.tag)
    body.extend(digest_of(extra.section))
    body.push(extra.decision.code)
  }

  Section { tag: marks_tag, body }
}

// Returns the file with this decision recorded, or none if it has no such unknown section. The
// other sections keep their bytes, since they may belong to another program.
pub fn with_mark(sections: [Section], tag: Str, decision: Decision) -> List<Section>? {
  // The decision is recorded, and no other section's changes.
  claim if succeeds and result is some(marked) and container.has_distinct_tags(sections) {
    every section in sections {
      if not is_known(section.tag) {
        decision_in(marked, section)
          == if section.tag == tag { decision } else { decision_in(sections, section) }
      }
    }
  }

  var extras = from_sections(sections)
  at = try extras.find_where(extra => extra.section.tag == tag)
  extras[at].decision = decision
  sections.filter(section => section.tag != marks_tag) + [marks_section(extras)]
}
