// What a student's file has to be, down to its bytes, for claims to use. It calls none of the code
// that writes one.
part of handout

// They're the lab's own faults, and are allowed together.
pub spec fn can_plant(lab: Lab, planted: [Fault]) -> Bool {
  draw.is_allowed(planted) and every fault in planted { lab.faults.values().has(fault) }
}

// The file holds the records for a student with these faults, the safe sections, and nothing else.
pub spec fn is_copy(file: [u8], master: LabFile, planted: [Fault]) -> Bool {
  any records: List<Record>, others: List<Section> {
    has_students_parts(records, others, master, planted) and stores(file, records, others)
  }
}

spec fn has_students_parts(
  records: [Record],
  others: [Section],
  master: LabFile,
  planted: [Fault],
) -> Bool {
  (every record: Record {
    records.has(record) == is_for_student(master.lab, planted, record)
  })
    and every section: Section {
      others.has(section) == master.extras.has(Extra { section, decision: :safe })
    }
}

spec fn is_for_student(lab: Lab, planted: [Fault], record: Record) -> Bool {
  fields = record.fields
  changes = changes_of(planted)
  match record.kind {
    :title => fields[0] == lab.title
    :task => lab.tasks.has(fields[0])
    :device => lab.network.models.get(fields[0]) == fields[1]
    :port => lab.network.ports.has(fields[0])
    :cable =>
      fields[0] < fields[1] and network.leaves_cable(lab.network, changes, fields[0], fields[1])
    :setting => network.leaves_setting(
      lab.network,
      changes,
      Slot { owner: fields[0], key: fields[1] },
      fields[2],
    )
    :hint => lab.hints.has(fields[0]) or any fault in planted { fault.hints.has(fields[0]) }
    else => false
  }
}

spec fn changes_of(planted: [Fault]) -> List<Change> { planted.flat_map(fault => fault.changes) }

// The file's bytes are a pool, these records and these other sections.
spec fn stores(file: [u8], records: [Record], others: [Section]) -> Bool {
  any pooled: Pooled, sections: List<Section> {
    is_layout_of(pooled, sections, records, others) and file == container.file_bytes(sections)
  }
}

spec fn is_layout_of(
  pooled: Pooled,
  sections: [Section],
  records: [Record],
  others: [Section],
) -> Bool {
  pooled.is_stored_in(sections)
    and pool.spells_all(pooled.rows, pooled.strings, records)
    and (every text in pooled.strings {
      any record in records { record.fields.has(text) }
    })
    and (every other in others { sections.has(other) })
    and every section in sections {
      section.tag == pool.pool_tag
        or others.has(section)
        or any record in records { section.tag == record.kind.tag }
    }
}

proof fn can_take_all(working: Network, planted: [Fault]) {
  require draw.is_allowed(planted) and every fault in planted { working.can_take(fault.changes) }

  claim working.can_take(changes_of(planted))

  if planted.last() is some(last) {
    earlier = planted[..planted.size - 1]
    can_take_all(working, earlier)
    network.can_take_both(working, changes_of(earlier), last.changes)
  }
}
