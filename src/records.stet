// The records that a lab is made of. A source file and a binary file hold the same records.

// Who may have a kind of record. Those of a `fault` have that fault's name as their first field,
// and only the instructor may have them.
pub type Scope = everyone | instructor | fault

// Files and checks take the kinds in this order, so a record only refers to kinds above its own.
pub table Kind | tag: Str | keyword: Str | field_count: Size | operands: Str     | scope: Scope {
  title        | "TITL"   | "title"      | 1                 | "TEXT"            | :everyone
  task         | "TASK"   | "task"       | 1                 | "TEXT"            | :everyone
  device       | "DEVS"   | "device"     | 2                 | "NAME MODEL"      | :everyone
  port         | "PORT"   | "port"       | 1                 | "DEVICE:PORT"     | :everyone
  cable        | "CABL"   | "cable"      | 2                 | "PORT PORT"       | :everyone
  setting      | "SETS"   | "setting"    | 3                 | "OWNER KEY VALUE" | :everyone
  hint         | "HINT"   | "hint"       | 1                 | "TEXT"            | :everyone
  answer       | "ANSW"   | "answer"     | 1                 | "TEXT"            | :instructor
  fault        | "FALT"   | "fault"      | 2                 | "NAME POINTS"     | :instructor
  fault_set    | "FSET"   | "set"        | 4                 | "OWNER KEY VALUE" | :fault
  fault_unset  | "FUNS"   | "unset"      | 3                 | "OWNER KEY"       | :fault
  fault_unplug | "FUNP"   | "unplug"     | 3                 | "PORT PORT"       | :fault
  fault_plug   | "FPLG"   | "plug"       | 3                 | "PORT PORT"       | :fault
  fault_avoid  | "FAVD"   | "avoid"      | 2                 | "FAULT"           | :fault
  fault_accept | "FAC+"   | "accept"     | 4                 | "OWNER KEY VALUE" | :fault
  fault_hint   | "FHNT"   | "hint"       | 2                 | "TEXT"            | :fault
  fault_answer | "FANS"   | "answer"     | 2                 | "TEXT"            | :fault
}

pub data Record { kind: Kind, fields: List<Text> } where fields.size == kind.field_count

pub fn kind_with_tag(tag: Str) -> Kind? {
  claim every kind: Kind { (result == kind) == (kind.tag == tag) }

  Kind.all.first_where(kind => kind.tag == tag)
}

// A record doesn't fit with the others. The message says why.
pub data Mistake { message: Text }
