// A lab as text, with a record on each line. The lines that belong to a fault are indented below
// it.
import codec
import json
import scan
import ./container { Section }
import ./extras { Decision, Extra }
import ./lab
import ./pool
import ./records { Kind, Mistake, Record }

// `line` is none if the mistake is something that's missing.
pub data InvalidSource { line: Int?, message: Text }

// Returns the bytes of the master file.
pub fn build(text: Str) -> List<u8> {
  var parser = Parser {}
  for at, line in text.trim_prefix("\u{feff}").lines() {
    parser.add_line(line, at + 1) catch e {
      fail InvalidSource { line: at + 1, message: e.message }
    }
  }

  _ = lab.from_records(parser.records) catch e {
    fail InvalidSource { line: e.at.map(at => parser.line_numbers[at]), message: e.message }
  }

  var sections = pool.pack(parser.records).sections() + parser.extras.map(extra => extra.section)
  if not parser.extras.is_empty() { sections.push(extras.marks_section(parser.extras)) }
  container.encode(sections)
}

type Parser {
  records: List<Record> = [],
  line_numbers: List<Int> = [],  // one for each record
  extras: List<Extra> = [],
  open_fault: Text? = none,  // the fault that an indented line would belong to
}

const blank = ascii_set(" \t")

fn Parser.add_line(edit self, line: Str, number: Int) {
  words = split_words(line)
  keyword = words.first() else return

  is_indented = blank.has(line[0])
  if keyword == "section" {
    if is_indented { fail Mistake { message: "section can't be indented" } }
    return @add_section(words[1..])
  }

  kind = kind_of_line(keyword, is_indented)
  var fields = copy words[1..]
  if is_indented {
    fault = @open_fault else fail Mistake { message: "an indented line has to be below a fault" }
    fields.insert(0, fault)
  }

  if fields.size != kind.field_count {
    fail Mistake { message: "expected {keyword} {kind.operands}, with quotes around any spaces" }
  }

  if not is_indented {
    @open_fault = if kind is :fault { fields[0] } else { none }
  }

  @records.push(Record { kind, fields })
  @line_numbers.push(number)
}

fn Parser.add_section(edit self, operands: [Text]) {
  extra = parse_section(operands)
    else fail Mistake { message: "expected section TAG undecided|safe|drop text|hex CONTENTS" }

  tag = extra.section.tag
  if extras.is_known(tag) or @extras.any(other => other.section.tag == tag) {
    fail Mistake { message: "the tag {tag} is taken" }
  }

  @extras.push(extra)
  @open_fault = none
}

fn parse_section(operands: [Text]) -> Extra? {
  [tag, decision, encoding, contents] = operands else return none
  body = match encoding {
    "text" => copy contents.bytes
    "hex" => try codec.from_hex(contents)
    else => return none
  }

  section = Section { tag: try container.parse_tag(tag), body }
  Extra { section, decision: try Decision.from_name(decision) }
}

fn kind_of_line(keyword: Str, is_indented: Bool) -> Kind {
  kinds = Kind.all.filter(kind => kind.keyword == keyword)
  if kinds.is_empty() {
    fail Mistake { message: "a line can't begin with {keyword}" }
  }

  kinds.first_where(kind => (kind.scope is :fault) == is_indented) else {
    advice = if is_indented { "can't be indented" } else { "has to be indented below a fault" }
    fail Mistake { message: "{keyword} {advice}" }
  }
}

const word_ends = ascii_set(" \t\"")
const string_stops = ascii_set("\"\\")

// A word is bare, or a JSON string. A # where a word could begin starts a comment.
pub fn split_words(line: Str) -> List<Text> {
  var input = scan.new(line), words = List<Text>()
  loop {
    input.skip_while(blank)
    match input.peek_byte() {
      none | some('#') => return words
      some('"') => words.push(read_string(edit input))
      else => words.push(input.eat_until_one_of(word_ends))
    }

    if input.peek_byte() is some(next) and not blank.has(next) {
      fail Mistake { message: "quotes have to go around a whole word" }
    }
  }
}

fn read_string(edit input: scan.Scanner) -> Text {
  start = input.offset()
  _ = input.eat("\"")
  loop {
    _ = input.eat_until_one_of(string_stops)
    stop = input.next() else fail Mistake { message: "a quote is left open" }
    if stop == '"' { break }
    _ = input.next()  // It's escaped, so it can't end the string.
  }

  json.try_decode<Text>(input.text_since(start)) else fail Mistake {
    message: `in quotes, write \\ for a backslash, \t for a tab and \n for a new line`,
  }
}
