// Makes a student's file. It's written afresh from what a student may see, and not by removing
// things from the master, so whatever isn't named here is left out.
import ./container { Section, Tag }
import ./draw { Draw }
import ./extras { Extra }
import ./lab { Fault, Lab }
import ./lab_file { LabFile }
import ./network { Network }
import ./pool { Pooled }
import ./records { Record }

// The instructor hasn't decided about these unknown sections.
pub data Blocked { tags: List<Tag> }

pub fn Blocked.message(self) -> Text {
  "export is blocked until each unknown section is marked safe or drop: {@tags.join(", ")}"
}

pub fn student_file(master: LabFile, draw: Draw) -> List<u8> {
  claim fails == master.extras.any(extra => extra.decision is :undecided)
  claim if succeeds {
    result == encode(master.lab, draw.faults, safe_sections(master.extras))
  }

  encode(master.lab, draw.faults, safe_sections(master.extras))
}

// Not one byte of a student's file depends on the answers, or on the faults that weren't drawn.
pub proof fn answers_leave_no_trace(master: LabFile, other: LabFile, draw: Draw) {
  require identical(other.lab, Lab {
    ..master.lab,
    answers: other.lab.answers,
    faults: other.lab.faults,
  })

  require other.extras == master.extras
  require master.extras.all(extra => extra.decision is not :undecided)

  claim student_file(master, draw) == student_file(other, draw)
}

// Returns true for a lab file, from any master, that has none of the instructor's sections.
pub fn looks_like_student_file(bytes: [u8]) -> Bool {
  sections = container.decode(bytes) catch _ { return false }
  not sections.any(section => extras.is_instructors(section.tag))
}

// Returns the unknown sections that students get.
pub fn safe_sections(extras: [Extra]) -> List<Section> {
  claim fails == extras.any(extra => extra.decision is :undecided)
  claim if succeeds {
    every section in result { extras.has(Extra { section, decision: :safe }) }
  }

  claim if succeeds {
    every extra in extras {
      if extra.decision is :safe { result.has(extra.section) }
    }
  }

  undecided = extras.filter(extra => extra.decision is :undecided)
  if not undecided.is_empty() {
    fail Blocked { tags: undecided.map(extra => extra.section.tag) }
  }

  extras.filter(extra => extra.decision is :safe).map(extra => extra.section)
}

pub fn encode(lab: Lab, planted: [Fault], safe: [Section]) -> List<u8> {
  // The file holds nothing else, so the claims on `contents` and `safe_sections` cover all of it.
  claim result == container.encode(contents(lab, planted).sections() + safe)

  container.encode(contents(lab, planted).sections() + safe)
}

fn contents(lab: Lab, planted: [Fault]) -> Pooled {
  claim every row in result.rows { row.kind.scope is :everyone }
  claim every text in result.strings { is_for_student(lab, planted, text) }

  pool.pack(student_records(lab, planted))
}

spec fn is_for_student(lab: Lab, planted: [Fault], text: Text) -> Bool {
  text == lab.title
    or lab.tasks.has(text)
    or lab.hints.has(text)
    or (any fault in planted { fault.hints.has(text) })
    or faulty_network(lab.network, planted).mentions(text)
}

// A fault's hints become plain ones, which don't name it.
fn student_records(lab: Lab, planted: [Fault]) -> List<Record> {
  claim every record in result { record.kind.scope is :everyone }
  claim every record in result {
    every text in record.fields { is_for_student(lab, planted, text) }
  }

  title: List<Record> = [Record { kind: :title, fields: [lab.title] }]
  tasks = lab.tasks.map(task => Record { kind: :task, fields: [task] })
  hints = lab.hints + planted.flat_map(fault => fault.hints)
  title
    + tasks
    + faulty_network(lab.network, planted).records()
    + hints.map(hint => Record { kind: :hint, fields: [hint] })
}

fn faulty_network(working: Network, planted: [Fault]) -> Network {
  working.changed_by(planted.flat_map(fault => fault.changes))
}
