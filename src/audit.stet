// Looks for leftovers in a copy. It accepts only what the master could give to a student, so a copy
// of another lab, or of an older master, isn't called clean.
import ./container { Section, Tag }
import ./diagnosis
import ./extras { Extra }
import ./handout
import ./lab { Fault }
import ./lab_file { LabFile }
import ./listing { quoted }
import ./network { Network }
import ./pool { Pooled }
import ./quoting { Leak, Quote }
import ./records { Record }

pub type Finding =
  | unreadable(container.Unreadable)
  | instructor_section(Tag)
  | uncleared_section(Tag)
  | leak(Leak)
  | answer_text(Text)
  | unused_text(Text)
  | private_text(Text)
  | stray_record(Record)
  | too_many_records
  | no_such_draw
  | missing_section(Tag)
  | unusual_layout

pub fn Finding.message(self) -> Text {
  match self {
    :unreadable(reason) => "can't be checked, because {reason.message()}"
    :instructor_section(tag) => "section {tag} is only for the instructor"
    :uncleared_section(tag) => "unknown section {tag} isn't one that the master marks safe"
    :leak(leak) => leak.message()
    :answer_text(text) => "the pool has a worked answer: {quoted(text)}"
    :unused_text(text) => "the pool has a string that no student's record uses: {quoted(text)}"
    :private_text(text) => "the pool has a string that the master gives no student: {quoted(text)}"
    :stray_record(record) =>
      "a record doesn't belong in this copy: {listing.line(record.kind, record.fields).trim_end()}"
    :too_many_records => "it has more records than the master"
    :no_such_draw => "no allowed set of the master's faults gives this network and these hints"
    :missing_section(tag) => "section {tag} is marked safe, but isn't in this copy"
    :unusual_layout =>
      "it isn't laid out as an export is: something is missing, repeated or out of order"
  }
}

// What a master allows, worked out once for any number of copies.
pub type Auditor {
  pub readonly master: read LabFile,
  public_texts: Set<Text>,  // those that some student could get
  secret_answers: Set<Text>,
  quotes: List<Quote>,
}
  claim quoting.has_every_answer(@quotes, @master)

// It's a student's file for some faults that the master allows together, and no section in it
// quotes an answer that this student doesn't get anyway.
spec fn is_clean(bytes: [u8], master: LabFile) -> Bool {
  (any planted: List<Fault> {
    handout.can_plant(master.lab, planted)
      and handout.is_copy(bytes, master, planted)
      // So nothing can hide in the order of its records, or in a repeat of one.
      and bytes == handout.copy_with(master, planted)
  })
    and every extra in master.extras {
      if extra.decision is :safe {
        given = pool.from_sections(container.decode(bytes)).strings
        quoting.keeps_secrets(extra.section, master, given)
      }
    }
}

pub fn Auditor.new(master: LabFile) -> Auditor {
  claim identical(result.master, master)

  public_texts = texts_students_see(master.records)
  answers = master.lab.answers.map(answer => answer.text).filter(text => not text.is_empty())
  secret_answers = Set.of(answers.filter(text => not public_texts.has(text)))
  Auditor { master, public_texts, secret_answers, quotes: quoting.quotes_in(master) }
}

fn texts_students_see(sources: [Record]) -> Set<Text> {
  var texts = Set<Text>()
  for record in sources {
    if as_student_sees(record) is some(seen) { texts.extend(seen.fields) }
  }

  texts
}

// Returns what one of the master's records becomes in a copy, or none if no copy has it.
fn as_student_sees(record: Record) -> Record? {
  fields = record.fields
  match record.kind {
    :title | :task | :device | :port | :setting | :hint => record
    :cable => Record { kind: :cable, fields: fields.sorted() }
    :fault_set => Record { kind: :setting, fields: copy fields[1..] }
    :fault_plug => Record { kind: :cable, fields: fields[1..].sorted() }
    :fault_hint => Record { kind: :hint, fields: copy fields[1..] }
    :answer | :fault | :fault_unset | :fault_unplug | :fault_avoid | :fault_accept
      | :fault_answer => none
  }
}

// Returns nothing if the copy is clean.
pub fn Auditor.findings(self, bytes: [u8]) -> List<Finding> {
  claim if result.is_empty() { is_clean(bytes, @master) }

  @inspect(bytes) catch reason { [:unreadable(reason)] }
}

fn Auditor.inspect(self, bytes: [u8]) -> List<Finding> {
  claim if succeeds and result.is_empty() { is_clean(bytes, @master) }

  sections = container.decode(bytes)
  pooled = pool.from_sections(sections)
  found = sections.filter_map(section => @check_section(section, pooled)) + @check_strings(pooled)
  if not found.is_empty() { return found }
  prove every section in sections { @check_section(section, pooled) is none }

  // This keeps a small file from unpacking into a huge one, by using a long string many times.
  if pooled.rows.size > @master.records.size { return [:too_many_records] }

  student = lab_file.read(bytes)
  allowed = @allowed_records(student.lab.network)
  strays = student.records.filter(record => not allowed.has(record))
  if not strays.is_empty() { return strays.map(record => Finding.stray_record(record)) }

  planted = diagnosis.faults_in(student.lab, @master.lab) else return [:no_such_draw]
  missing = handout.marked_safe(@master.extras).filter(section => not sections.has(section))
  if not missing.is_empty() {
    return missing.map(section => Finding.missing_section(section.tag))
  }

  prove every extra in @master.extras {
    if extra.decision is :safe {
      quoting.keeps_secrets(extra.section, @master, pooled.strings)
    }
  } by {
    prove sections.has(extra.section)
  }

  // The checks above say what's wrong. This one decides, and leaves no room to hide anything, even
  // in the order of things or in how numbers are spelled.
  if bytes == handout.copy_with(@master, planted) { [] } else { [:unusual_layout] }
}

fn Auditor.check_section(self, section: Section, pooled: Pooled) -> Finding? {
  claim if result is none and not extras.is_known(section.tag) {
    quoting.keeps_secrets(section, @master, pooled.strings)
  }

  tag = section.tag
  if extras.is_instructors(tag) { return :instructor_section(tag) }
  if extras.is_known(tag) { return none }
  if not @master.extras.has(Extra { section, decision: :safe }) { return :uncleared_section(tag) }
  quoting.leak_in(@quotes, tag, pooled.strings).map(leak => Finding.leak(leak))
}

fn Auditor.check_strings(self, pooled: Pooled) -> List<Finding> {
  var is_used = List.filled(pooled.strings.size, false)
  for row in pooled.rows {
    if row.kind.scope is not :everyone { continue }
    for place in row.places { is_used[place] = true }
  }

  var found = List<Finding>()
  for place, text in pooled.strings {
    if @secret_answers.has(text) {
      found.push(:answer_text(text))
    } else if not is_used[place] {
      found.push(:unused_text(text))
    } else if not @public_texts.has(text) {
      found.push(:private_text(text))
    }
  }

  found
}

// A fault's records belong in a copy only if its network has that fault.
fn Auditor.allowed_records(self, network: Network) -> Set<Record> {
  planted = Set.of(@master.lab.faults.filter_map((name, fault) => {
    if fault.changes.all(change => network.shows(change)) { name } else { none }
  }))

  Set.of(@master.records.filter_map(record => {
    if record.kind.scope is :fault and not planted.has(record.fields[0]) {
      none
    } else {
      as_student_sees(record)
    }
  }))
}
