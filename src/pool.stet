// Records as a file stores them: each string once, in a pool, and each field as a place in the
// pool.
import cursor
import leb128
import ./container { Section, Unreadable }
import ./records { Kind, Record, kind_with_tag }

pub const pool_tag = "STRS"

// A record whose fields are places in the pool.
pub data Row { kind: Kind, places: List<Size> } where places.size == kind.field_count

pub type Pooled { pub readonly strings: List<Text>, pub readonly rows: List<Row> }

// Builds a new pool, in the order that the records first use its strings.
pub fn pack(records: [Record]) -> Pooled {
  // Nothing gets into the pool unless one of these records uses it.
  claim every text in result.strings {
    any record in records { record.fields.has(text) }
  }

  claim every row in result.rows {
    any record in records { record.kind == row.kind }
  }

  var place_of = Map<Text, Size>(), rows = List<Row>()
  for record in records {
    var places = List<Size>()
    for text in record.fields {
      next_place = place_of.size
      places.push(place_of.get_or_insert(text, next_place))
    }

    rows.push(Row { kind: record.kind, places })
  }

  Pooled { strings: place_of.keys(), rows }
}

pub fn Pooled.records(self) -> List<Record> {
  @rows.map(row => Record { kind: row.kind, fields: row.places.map(place => @strings[place]) })
}

// Returns the pool's section, and one for each kind of record that there is.
pub fn Pooled.sections(self) -> List<Section> {
  var pool = List<u8>()
  for text in @strings { cursor.put_length_prefixed(edit pool, text.bytes) }

  var sections: List<Section> = [Section { tag: pool_tag, body: pool }]
  for kind in Kind.all {
    var body = List<u8>()
    for row in @rows {
      if row.kind != kind { continue }
      for place in row.places { leb128.put(edit body, u64(place)) }
    }

    if not body.is_empty() { sections.push(Section { tag: kind.tag, body }) }
  }

  sections
}

// Reads the pool and the records, and passes over any other section.
pub fn from_sections(sections: [Section]) -> Pooled {
  pool = sections.first_where(section => section.tag == pool_tag) else fail Unreadable.no_pool
  strings = read_strings(pool.body) else fail Unreadable.damaged_section(pool.tag)

  var rows = List<Row>()
  for section in sections {
    kind = kind_with_tag(section.tag) else continue
    found = read_rows(kind, section.body, strings.size)
    rows.append(found else fail Unreadable.damaged_section(section.tag))
  }

  Pooled { strings, rows }
}

fn read_strings(body: [u8]) -> List<Text>? {
  var input = cursor.new(body), strings = List<Text>()
  while not input.is_at_end() {
    bytes = input.length_prefixed() catch _ { return none }
    strings.push(try bytes.utf8())
  }

  strings
}

fn read_rows(kind: Kind, body: [u8], pool_size: Size) -> List<Row>? {
  var input = cursor.new(body), rows = List<Row>()
  while not input.is_at_end() {
    var places = List<Size>()
    for _ in 0..kind.field_count {
      place = input.varint_size() catch _ { return none }
      if place >= pool_size { return none }
      places.push(place)
    }

    rows.push(Row { kind, places })
  }

  rows
}
