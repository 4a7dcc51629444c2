// A master or a student's copy, read from its bytes and checked.
import ./container { Unreadable }
import ./extras { Extra }
import ./lab { Lab }
import ./pool
import ./records { Record }

pub data LabFile { records: List<Record>, lab: Lab, extras: List<Extra> }

pub fn read(bytes: [u8]) -> LabFile {
  sections = container.decode(bytes)
  records = pool.from_sections(sections).records()
  checked = lab.from_records(records) catch e { fail Unreadable.invalid_lab(e.message) }
  LabFile { records, lab: checked, extras: extras.from_sections(sections) }
}
