// Makes a student's file. It's written afresh from what a student may see, and not by removing
// things from the master, so whatever isn't named here is left out.
part handout_rules

import ./container { Section, Tag }
import ./draw { Draw }
import ./extras { Extra }
import ./lab { Fault, Lab }
import ./lab_file { LabFile }
import ./network { Change, Network, Slot }
import ./pool { Pooled }
import ./records { Kind, Record }

// The instructor hasn't decided about these unknown sections.
pub data Blocked { tags: List<Tag> }

pub fn Blocked.message(self) -> Text {
  "export is blocked until each unknown section is marked safe or drop: {@tags.join(", ")}"
}

pub fn student_file(master: LabFile, draw: Draw) -> List<u8> {
  claim fails == master.extras.any(extra => extra.decision is :undecided)
  claim if succeeds and can_plant(master.lab, draw.faults) { is_copy(result, master, draw.faults) }
  claim if succeeds { result == copy_with(master, draw.faults) }

  check_decided(master.extras)
  copy_with(master, draw.faults)
}

// Not one byte of a student's file depends on the answers, or on the faults that weren't drawn.
pub proof fn answers_leave_no_trace(master: LabFile, other: LabFile, draw: Draw) {
  require identical(other.lab, Lab {
    ..master.lab,
    answers: other.lab.answers,
    faults: other.lab.faults,
  })

  require other.extras == master.extras
  require master.extras.all(extra => extra.decision is not :undecided)

  claim student_file(master, draw) == student_file(other, draw)
}

// Two students whose faults leave the same network and the same hints get the same bytes. So a file
// doesn't show which faults were planted, or even how many.
pub proof fn faults_leave_no_trace(master: LabFile, first: [Fault], second: [Fault]) {
  require faulty_network(master.lab.network, first) == faulty_network(master.lab.network, second)
  require hints_of(first) == hints_of(second)

  claim copy_with(master, first) == copy_with(master, second)

  network.records_hide_changes(
    faulty_network(master.lab.network, first),
    faulty_network(master.lab.network, second),
  )
}

// Nor does one byte depend on the repairs that are accepted for the student's own faults.
pub proof fn repairs_leave_no_trace(master: LabFile, planted: [Fault], bare: [Fault]) {
  require bare == planted.map(fault => Fault { ..fault, accepts: [] })

  claim copy_with(master, planted) == copy_with(master, bare)

  prove changes_of(planted) == changes_of(bare)

  // Besides its changes, a copy takes only the hints from a fault.
  prove planted.flat_map(fault => fault.hints) == bare.flat_map(fault => fault.hints)
}

// Returns true for a lab file, from any master, that has none of the instructor's sections.
pub fn looks_like_student_file(bytes: [u8]) -> Bool {
  claim every master: LabFile, planted: List<Fault> {
    if is_copy(bytes, master, planted) { result }
  }

  sections = container.decode(bytes) catch _ { return false }
  not sections.any(section => extras.is_instructors(section.tag))
}

pub fn check_decided(extras: [Extra]) {
  claim fails == extras.any(extra => extra.decision is :undecided)

  undecided = extras.filter(extra => extra.decision is :undecided)
  if not undecided.is_empty() {
    fail Blocked { tags: undecided.map(extra => extra.section.tag) }
  }
}

// Returns the unknown sections that students get.
pub fn marked_safe(extras: [Extra]) -> List<Section> {
  claim every section: Section {
    result.has(section) == extras.has(Extra { section, decision: :safe })
  }

  claim if container.has_distinct_tags(extras.map(extra => extra.section)) {
    container.has_distinct_tags(result)
  }

  extras.filter(extra => extra.decision is :safe).map(extra => extra.section)
}

// Returns the file with these faults, leaving out any section that's undecided.
pub fn copy_with(master: LabFile, planted: [Fault]) -> List<u8> {
  claim if can_plant(master.lab, planted) { is_copy(result, master, planted) }

  // This repeats the code, so that the lemmas can see what the file depends on.
  claim result == encode(student_records(master.lab, planted), marked_safe(master.extras))

  records = student_records(master.lab, planted)
  safe = marked_safe(master.extras)
  file = encode(records, safe)
  prove if can_plant(master.lab, planted) {
    has_students_parts(records, safe, master, planted) and stores(file, records, safe)
  }

  file
}

fn encode(records: List<Record>, others: List<Section>) -> List<u8> {
  claim if container.has_distinct_tags(others)
      and every section in others { not extras.is_known(section.tag) } {
    stores(result, records, others)
  }

  pooled = pool.pack(records)
  sections = pooled.sections() + others
  prove if container.has_distinct_tags(others)
      and every section in others { not extras.is_known(section.tag) } {
    is_layout_of(pooled, sections, records, others)
  }

  container.encode(sections)
}

// A fault's hints become plain ones, which don't name it.
fn student_records(lab: Lab, planted: [Fault]) -> List<Record> {
  claim if lab.is_sound() and can_plant(lab, planted) {
    every record: Record { result.has(record) == is_for_student(lab, planted, record) }
  }

  // This repeats the code, so that the lemmas can see what the records depend on.
  claim result == with_texts(lab, faulty_network(lab.network, planted).records(), hints_of(planted))

  with_texts(lab, faulty_network(lab.network, planted).records(), hints_of(planted))
}

fn with_texts(lab: Lab, take network_records: List<Record>, fault_hints: [Text]) -> List<Record> {
  text_records(:title, [lab.title])
    + text_records(:task, lab.tasks)
    + network_records
    + text_records(:hint, lab.hints + fault_hints)
}

fn text_records(kind: Kind, texts: [Text]) -> List<Record> {
  require kind.field_count == 1
  claim every record: Record {
    result.has(record) == (record.kind == kind and texts.has(record.fields[0]))
  }

  texts.map(text => Record { kind, fields: [text] })
}

fn hints_of(planted: [Fault]) -> List<Text> {
  claim every text: Text {
    result.has(text) == any fault in planted { fault.hints.has(text) }
  }

  planted.flat_map(fault => fault.hints)
}

pub fn faulty_network(working: Network, planted: [Fault]) -> Network {
  claim identical(result.models, working.models) and identical(result.ports, working.ports)

  // It has each fault, which the working network hasn't, and it differs in nothing else.
  claim if working.has_whole_cables()
      and draw.is_allowed(planted)
      and every fault in planted { working.can_take(fault.changes) } {
    result.is_changed(working, changes_of(planted))
      and result.has_whole_cables()
      and every change in changes_of(planted) { result.has(change) and not working.has(change) }
  } by {
    can_take_all(working, planted)
    network.every_change_shows(working, changes_of(planted), result)
  }

  working.changed_by(planted.flat_map(fault => fault.changes))
}
