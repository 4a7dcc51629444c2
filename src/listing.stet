// Writes a lab file as the source that would build it.
import codec
import json
import ./extras { Extra }
import ./lab_file { LabFile }
import ./records { Kind, Record }

pub fn of_file(file: LabFile) -> Text {
  var fault_lines = Map<Text, Text>()
  for record in file.records {
    if record.kind.scope is :fault {
      fault_lines.get_or_insert(record.fields[0], "")
        .add("  " + line(record.kind, record.fields[1..]))
    }
  }

  var text = "", previous: Kind? = none
  for record in file.records {
    if record.kind.scope is :fault { continue }
    if previous is some(kind) and (kind != record.kind or kind is :fault) { text.add("\n") }
    text.add(line(record.kind, record.fields))
    if record.kind is :fault {
      text.add(fault_lines.get(record.fields[0]) else panic("a fault has a change"))
    }

    previous = record.kind
  }

  for extra in file.extras { text.add("\n" + section_line(extra)) }

  text
}

// A section is shown as text if it can be, so that the instructor can judge whether it's safe.
fn section_line(extra: Extra) -> Text {
  body = extra.section.body
  contents = if body.utf8() is some(text) { "text {quoted(text)}" } else { "hex {codec.hex(body)}" }
  "section {extra.section.tag} {extra.decision.name} {contents}\n"
}

pub fn line(kind: Kind, fields: [Text]) -> Text { "{kind.keyword} {fields.map(word).join(" ")}\n" }

// Returns the text as one word of a source, in a form that's safe to show in a terminal.
pub fn word(text: Str) -> Text {
  is_bare = not text.is_empty() and text.char_list().all(is_bare_char)
  if is_bare { text } else { quoted(text) }
}

fn is_bare_char(char: Char) -> Bool {
  not (char is '"' | '#' or char.is_space() or char.is_unsafe_to_print())
}

pub fn quoted(text: Str) -> Text {
  var safe = ""
  for char in json.quote(text).chars {
    if char.is_unsafe_to_print() { safe.add(escaped(Int(char))) } else { safe.push_char(char) }
  }

  safe
}

// JSON writes a code point above 16 bits as a surrogate pair.
fn escaped(code: Int) -> Text {
  if code < 0x1_0000 { return "\\u{code.hex(4)}" }
  offset = code - 0x1_0000
  "\\u{(0xd800 + (offset >> 10)).hex(4)}\\u{(0xdc00 + (offset & 0x3ff)).hex(4)}"
}
