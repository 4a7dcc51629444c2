// What a student's file has to be, down to its bytes, for claims to use. It calls none of the code
// that writes one.
part of handout

// They're the lab's own faults, and are allowed together.
pub spec fn can_plant(lab: Lab, planted: [Fault]) -> Bool {
  draw.are_allowed_from(lab.faults.values(), planted)
}

// The file holds the records for a student with these faults, the safe sections, and nothing else.
pub spec fn is_copy(file: [u8], master: LabFile, planted: [Fault]) -> Bool {
  any records: List<Record>, others: List<Section> {
    has_students_parts(records, others, master, planted) and stores(file, records, others)
  }
}

spec fn has_students_parts(
  records: [Record],
  others: [Section],
  master: LabFile,
  planted: [Fault],
) -> Bool {
  (every record: Record {
    records.has(record) == is_for_student(master.lab, planted, record)
  })
    and every section: Section {
      others.has(section) == master.extras.has(Extra { section, decision: :safe })
    }
}

spec fn is_for_student(lab: Lab, planted: [Fault], record: Record) -> Bool {
  fields = record.fields
  changes = changes_of(planted)
  match record.kind {
    :title => fields[0] == lab.title
    :task => lab.tasks.has(fields[0])
    :device => lab.network.models.get(fields[0]) == fields[1]
    :port => lab.network.ports.has(fields[0])
    :cable =>
      fields[0] < fields[1] and network.leaves_cable(lab.network, changes, fields[0], fields[1])
    :setting => network.leaves_setting(
      lab.network,
      changes,
      Slot { owner: fields[0], key: fields[1] },
      fields[2],
    )
    :hint => lab.hints.has(fields[0]) or any fault in planted { fault.hints.has(fields[0]) }
    else => false
  }
}

pub spec fn changes_of(planted: [Fault]) -> List<Change> {
  planted.flat_map(fault => fault.changes)
}

// The file's bytes are a pool, these records and these other sections.
spec fn stores(file: [u8], records: [Record], others: [Section]) -> Bool {
  any pooled: Pooled, sections: List<Section> {
    is_layout_of(pooled, sections, records, others) and file == container.file_bytes(sections)
  }
}

spec fn is_layout_of(
  pooled: Pooled,
  sections: [Section],
  records: [Record],
  others: [Section],
) -> Bool {
  pooled.is_stored_in(sections)
    and pool.spells_all(pooled.rows, pooled.strings, records)
    and (every text in pooled.strings {
      any record in records { record.fields.has(text) }
    })
    and (every other in others { sections.has(other) })
    and every section in sections {
      section.tag == pool.pool_tag
        or others.has(section)
        or any record in records { section.tag == record.kind.tag }
    }
}

// Whoever opens a copy finds no section that's the instructor's or isn't marked safe, and no string
// that only the answers, the faults' names or other faults use.
pub proof fn a_copy_has_no_leftover(file: [u8], master: LabFile, planted: [Fault]) {
  require can_plant(master.lab, planted) and is_copy(file, master, planted)

  claim every section in container.decode(file) { is_students_section(master, section) }
  claim every text in pool.from_sections(container.decode(file)).strings {
    is_students_text(master.records, planted, text)
  }

  prove every records: List<Record>, others: List<Section>, pooled: Pooled, sections: List<Section> {
    if has_students_parts(records, others, master, planted)
        and is_layout_of(pooled, sections, records, others) {
      (every section in sections { is_students_section(master, section) })
        and every text in pooled.strings { is_students_text(master.records, planted, text) }
    }
  } by {
    prove every record in records {
      every text in record.fields { is_students_text(master.records, planted, text) }
    } by {
      texts_have_sources(master, planted, record)
    }
  }
}

spec fn is_students_section(master: LabFile, section: Section) -> Bool {
  section.tag is "STRS" | "TITL" | "TASK" | "DEVS" | "PORT" | "CABL" | "SETS" | "HINT"
    or master.extras.has(Extra { section, decision: :safe })
}

spec fn is_students_text(sources: [Record], planted: [Fault], text: Text) -> Bool {
  any source in sources { gives_student(source, planted, text) }
}

// This record of the master is a reason for a student with these faults to have the text.
spec fn gives_student(source: Record, planted: [Fault], text: Text) -> Bool {
  match source.kind {
    :title | :task | :device | :port | :cable | :setting | :hint => source.fields.has(text)
    :fault_set | :fault_plug | :fault_hint => source.fields[1..].has(text)
      and any fault in planted { fault.name == source.fields[0] }
    else => false
  }
}

proof fn texts_have_sources(master: LabFile, planted: [Fault], record: Record) {
  require can_plant(master.lab, planted) and is_for_student(master.lab, planted, record)

  claim every text in record.fields { is_students_text(master.records, planted, text) }

  fields = record.fields

  // Any record that the lab itself has is one of the master's. The rest come from the faults.
  if not master.lab.says(record) {
    prove every fault in planted { master.lab.faults.get(fault.name) == fault }
    prove every fault in planted {
      if gives_record(fault, record) {
        every text in fields { is_students_text(master.records, planted, text) }
      }
    } by {
      source = fault_record(fault, record)
      said_texts_have_sources(master, planted, source)
    }

    prove any fault in planted { gives_record(fault, record) }
  }
}

spec fn gives_record(fault: Fault, record: Record) -> Bool {
  record.kind is :setting | :cable | :hint and fault.says(fault_record(fault, record))
}

// The record by which a fault would give a student this one.
spec fn fault_record(fault: Fault, record: Record) -> Record {
  fields = record.fields
  match record.kind {
    :setting => Record { kind: :fault_set, fields: [fault.name, fields[0], fields[1], fields[2]] }
    :cable if fault.changes.has(:plug(fields[0], fields[1])) => Record {
      kind: :fault_plug,
      fields: [fault.name, fields[0], fields[1]],
    }
    :cable => Record { kind: :fault_plug, fields: [fault.name, fields[1], fields[0]] }
    else => Record { kind: :fault_hint, fields: [fault.name, fields[0]] }
  }
}

proof fn said_texts_have_sources(master: LabFile, planted: [Fault], said: Record) {
  require master.lab.says(said)

  claim every text: Text {
    if gives_student(said, planted, text) { is_students_text(master.records, planted, text) }
  }
}

pub proof fn can_take_all(working: Network, planted: [Fault]) {
  require draw.is_allowed(planted) and every fault in planted { working.can_take(fault.changes) }

  claim working.can_take(changes_of(planted))

  if planted.last() is some(last) {
    earlier = planted[..planted.size - 1]
    can_take_all(working, earlier)
    network.can_take_both(working, changes_of(earlier), last.changes)
  }
}
