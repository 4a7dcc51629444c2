// The rules for building a master over a file that's already there.
import ./container { Section, Tag }
import ./extras { Extra }

// Why the old file has to stay.
pub type Objection = needs_replace | undoes_drops(List<Tag>)

pub fn Objection.message(self, file: Str) -> Text {
  match self {
    :needs_replace => "{file} exists. To replace it, add --replace"
    :undoes_drops(tags) => {
      advice = "Change the source, or use mark to change the master"
      "the source marks safe what {file} drops: {tags.join(", ")}. {advice}"
    }
  }
}

// Fails unless the master may take the existing file's place. Returns the tags of the unknown
// sections that would be lost.
pub fn check(existing: [u8]?, master: [u8], may_replace: Bool) -> List<Tag> {
  claim if succeeds and existing is some(bytes) { keeps_drops(bytes, master) }

  old_file = existing else return []
  if old_file != master and not may_replace { fail Objection.needs_replace }

  (before, after) = (extras_in(old_file), extras_in(master))
  undone = undone_drops(before, after)
  if not undone.is_empty() { fail Objection.undoes_drops(undone) }
  lost_tags(before, after)
}

// No tag that the first file drops is safe in the second, whatever their sections hold.
pub spec fn keeps_drops(before: [u8], after: [u8]) -> Bool {
  every was in extras_in(before) {
    every now in extras_in(after) {
      if was.section.tag == now.section.tag and was.decision is :drop { now.decision is not :safe }
    }
  }
}

// Returns a file's unknown sections. One that's damaged, or isn't a lab file, has none.
fn extras_in(bytes: [u8]) -> List<Extra> {
  claim every sections: List<Section> {
    if bytes == container.file_bytes(sections)
        and container.has_distinct_tags(sections)
        and extras.from_sections(sections) returns found {
      result == found
    }
  }

  extras.from_sections(container.decode(bytes)) catch _ { [] }
}

// Returns the tags that were dropped before, and are safe after.
fn undone_drops(before: [Extra], after: [Extra]) -> List<Tag> {
  safe = Set.of(after.filter(extra => extra.decision is :safe).map(extra => extra.section.tag))
  before
    .filter(extra => extra.decision is :drop and safe.has(extra.section.tag))
    .map(extra => extra.section.tag)
}

fn lost_tags(before: [Extra], after: [Extra]) -> List<Tag> {
  kept = Set.of(after.map(extra => extra.section.tag))
  before.map(extra => extra.section.tag).filter(tag => not kept.has(tag))
}
