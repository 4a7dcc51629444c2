// A master or a student's copy, read from its bytes and checked.
import ./container { Section, Unreadable }
import ./extras { Extra }
import ./lab { Lab }
import ./pool { Pooled }
import ./records { Record }

pub type LabFile {
  pub readonly records: List<Record>,
  pub readonly lab: Lab,
  pub readonly extras: List<Extra>,
}
  claim @lab.is_sound() and @lab.has_no_empty_fault() and @lab.is_made_of(@records)
  claim container.has_distinct_tags(@extras.map(extra => extra.section))
  claim every extra in @extras { not extras.is_known(extra.section.tag) }

pub fn read(bytes: [u8]) -> LabFile {
  // It has the records that the bytes hold, and every unknown section, with the decision on it.
  claim every sections: List<Section>, stored: Pooled {
    if succeeds and bytes == container.file_bytes(sections) and stored.is_stored_in(sections) {
      pool.spells_all(stored.rows_in(sections), stored.strings, result.records)
        and (every extra in result.extras {
          sections.has(extra.section)
            and extra.decision == extras.decision_in(sections, extra.section)
        })
        and every section in sections {
          extras.is_known(section.tag) or any extra in result.extras { extra.section == section }
        }
    }
  }

  sections = container.decode(bytes)
  records = pool.from_sections(sections).records()
  checked = lab.from_records(records) catch e { fail Unreadable.invalid_lab(e.message) }
  LabFile { records, lab: checked, extras: extras.from_sections(sections) }
}
