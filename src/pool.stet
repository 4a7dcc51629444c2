// Records as a file stores them: each string once, in a pool, and each field as a place in the
// pool.
import cursor
import leb128
import ./container { Section, Unreadable }
import ./records { Kind, Record, kind_with_tag }

pub const pool_tag = "STRS"

// A record whose fields are places in the pool.
pub data Row { kind: Kind, places: List<Size> } where places.size == kind.field_count

pub type Pooled { pub readonly strings: List<Text>, pub readonly rows: List<Row> }
  claim point_into(@rows, @strings.size)

spec fn point_into(rows: [Row], pool_size: Int) -> Bool {
  every row in rows { row.points_into(pool_size) }
}

spec fn Row.points_into(self, pool_size: Int) -> Bool {
  every place in @places { place < pool_size }
}

// The rows are these records, in their order.
pub spec fn spells_all(rows: [Row], strings: [Text], records: [Record]) -> Bool {
  rows.size == records.size and every at, row in rows { spells(row, strings, records[at]) }
}

spec fn spells(row: Row, strings: [Text], record: Record) -> Bool {
  row.kind == record.kind and every at, place in row.places {
    place < strings.size and strings[place] == record.fields[at]
  }
}

// The sections hold this pool and these records as FORMAT.md lays them out, with no other byte.
// There may be sections of other sorts among them.
pub spec fn Pooled.is_stored_in(self, sections: [Section]) -> Bool {
  container.has_distinct_tags(sections)
    and has_tag(sections, pool_tag)
    and (every row in @rows { has_tag(sections, row.kind.tag) })
    and every section in sections { @agrees_with(section) }
}

pub spec fn Pooled.agrees_with(self, section: Section) -> Bool {
  (if section.tag == pool_tag { section.body == @strings.flat_map(string_bytes) })
    and every kind: Kind {
      if section.tag == kind.tag { section.body == of_kind(@rows, kind).flat_map(row_bytes) }
    }
}

spec fn has_tag(sections: [Section], tag: Str) -> Bool {
  any section in sections { section.tag == tag }
}

spec fn string_bytes(text: Text) -> List<u8> { container.with_size(text.bytes) }

spec fn row_bytes(row: Row) -> List<u8> { row.places.flat_map(place_bytes) }

spec fn place_bytes(place: Size) -> List<u8> { leb128.encoding(place) }

pub spec fn of_kind(rows: [Row], kind: Kind) -> List<Row> { rows.filter(row => row.kind == kind) }

// Builds a new pool, in the order that the records first use its strings.
pub fn pack(records: [Record]) -> Pooled {
  // Nothing gets into the pool unless one of these records uses it.
  claim every text in result.strings {
    any record in records { record.fields.has(text) }
  }

  claim spells_all(result.rows, result.strings, records)

  var place_of = Map<Text, Size>(), rows = List<Row>()
  for record in records { rows.push(row_for(record, edit place_of)) }

  Pooled { strings: place_of.keys(), rows }
}

spec fn is_numbered(place_of: Map<Text, Size>) -> Bool {
  every at, entry in place_of.entry_list() { entry.value == at }
}

// Adds any of the record's strings that aren't in the pool yet.
fn row_for(record: Record, edit place_of: Map<Text, Size>) -> Row {
  proved require is_numbered(place_of)
  claim is_numbered(place_of) and spells(result, place_of.keys(), record)
  claim (old place_of).keys().is_prefix_of(place_of.keys())
  claim every text, _ in place_of { (old place_of).has(text) or record.fields.has(text) }

  var places = List<Size>()
  for text in record.fields {
    next_place = place_of.size
    places.push(place_of.get_or_insert(text, next_place))
  }

  Row { kind: record.kind, places }
}

pub fn Pooled.records(self) -> List<Record> {
  claim spells_all(@rows, @strings, result)

  @rows.map(row => Record { kind: row.kind, fields: row.places.map(place => @strings[place]) })
}

// Returns the pool's section, and one for each kind of record that there is.
pub fn Pooled.sections(self) -> List<Section> {
  claim @is_stored_in(result)
  claim every section in result {
    section.tag == pool_tag or any row in @rows { section.tag == row.kind.tag }
  }

  var sections: List<Section> = [Section { tag: pool_tag, body: write_strings(@strings) }]
  for at, kind in Kind.all {
    invariant container.has_distinct_tags(sections)
    invariant every section in sections {
      section.tag == pool_tag
        or any row in @rows { section.tag == row.kind.tag and Int(row.kind) < at }
    }

    invariant every row in @rows {
      if Int(row.kind) < at { has_tag(sections, row.kind.tag) }
    }

    body = write_rows(@rows, kind)
    if not body.is_empty() { sections.push(Section { tag: kind.tag, body }) }
  }

  sections
}

fn write_strings(strings: [Text]) -> List<u8> {
  claim result == strings.flat_map(string_bytes)

  var body = List<u8>()
  for text in strings { cursor.put_length_prefixed(edit body, text.bytes) }
  body
}

fn write_rows(rows: [Row], kind: Kind) -> List<u8> {
  claim result == of_kind(rows, kind).flat_map(row_bytes)
  claim result.is_empty() == every row in rows { row.kind != kind }

  var body = List<u8>()
  for row in rows {
    if row.kind == kind { write_row(edit body, row) }
  }

  body
}

fn write_row(edit body: List<u8>, row: Row) {
  claim body == old body + row_bytes(row) and body.size > old body.size

  for place in row.places { leb128.put(edit body, u64(place)) }
}

// Reads the pool and the records, and passes over any other section.
pub fn from_sections(sections: [Section]) -> Pooled {
  // No string or record is lost, added, changed or taken for another kind.
  claim every stored: Pooled {
    if stored.is_stored_in(sections) {
      succeeds and result.strings == stored.strings and result.rows == stored.rows_in(sections)
    }
  }

  pool = sections.first_where(section => section.tag == pool_tag) else fail Unreadable.no_pool
  strings = read_strings(pool.body) else fail Unreadable.damaged_section(pool.tag)

  var rows = List<Row>()
  for at, section in sections {
    invariant every stored: Pooled {
      if stored.is_stored_in(sections) { rows == stored.rows_in(sections[..at]) }
    }

    kind = kind_with_tag(section.tag) else continue
    found = read_rows(kind, section.body, strings.size)
    prove every stored: Pooled {
      if stored.is_stored_in(sections) { found == stored.rows_with_tag(section.tag) }
    } by {
      prove strings == stored.strings and stored.agrees_with(section)
      prove spell_body(of_kind(stored.rows, kind), kind, section.body, strings.size)
    }

    rows.append(found else fail Unreadable.damaged_section(section.tag))
  }

  Pooled { strings, rows }
}

// The rows, a section's at a time.
pub spec fn Pooled.rows_in(self, sections: [Section]) -> List<Row> {
  sections.flat_map(section => @rows_with_tag(section.tag))
}

spec fn Pooled.rows_with_tag(self, tag: Str) -> List<Row> {
  if kind_with_tag(tag) is some(kind) { of_kind(@rows, kind) } else { [] }
}

fn read_strings(body: [u8]) -> List<Text>? {
  claim every written: List<Text> {
    if body == written.flat_map(string_bytes) { result == written }
  }

  var input = cursor.new(body), strings = List<Text>()
  while not input.is_at_end() {
    invariant every written: List<Text> {
      if body == written.flat_map(string_bytes) {
        strings.is_prefix_of(written)
          and input.rest == written[strings.size..].flat_map(string_bytes)
      }
    }

    strings.push(try read_string(edit input))
  }

  strings
}

fn read_string(edit input: cursor.Cursor) -> Text? {
  claim every text: Text {
    if (old input.rest).starts_with(string_bytes(text)) {
      result == text and old input.rest == string_bytes(text) + input.rest
    }
  }

  bytes = input.length_prefixed() catch _ { return none }
  copy try bytes.utf8()
}

fn read_rows(kind: Kind, body: [u8], pool_size: Size) -> List<Row>? {
  claim if result is some(rows) {
    point_into(rows, pool_size) and every row in rows { row.kind == kind }
  }

  claim every written: List<Row> {
    if spell_body(written, kind, body, pool_size) { result == written }
  }

  var input = cursor.new(body), rows = List<Row>()
  while not input.is_at_end() {
    invariant every written: List<Row> {
      if spell_body(written, kind, body, pool_size) {
        rows.is_prefix_of(written) and input.rest == written[rows.size..].flat_map(row_bytes)
      }
    }

    rows.push(try read_row(kind, edit input, pool_size))
  }

  rows
}

spec fn spell_body(rows: [Row], kind: Kind, body: [u8], pool_size: Int) -> Bool {
  body == rows.flat_map(row_bytes)
    and point_into(rows, pool_size)
    and every row in rows { row.kind == kind }
}

fn read_row(kind: Kind, edit input: cursor.Cursor, pool_size: Size) -> Row? {
  claim if result is some(row) { row.kind == kind and row.points_into(pool_size) }
  claim every row: Row {
    if row.kind == kind
        and row.points_into(pool_size)
        and (old input.rest).starts_with(row_bytes(row)) {
      result == row and old input.rest == row_bytes(row) + input.rest
    }
  }

  var places = List<Size>()
  for at in 0..kind.field_count {
    invariant places.size == at and every place in places { place < pool_size }
    invariant every row: Row {
      if row.kind == kind and (old input.rest).starts_with(row_bytes(row)) {
        places == row.places[..at] and old input.rest == places.flat_map(place_bytes) + input.rest
      }
    }

    place = try read_place(edit input)
    if place >= pool_size { return none }
    places.push(place)
  }

  Row { kind, places }
}

fn read_place(edit input: cursor.Cursor) -> Size? {
  claim every place: Size {
    if (old input.rest).starts_with(place_bytes(place)) {
      result == place and old input.rest == place_bytes(place) + input.rest
    }
  }

  input.varint_size() catch _ { none }
}
