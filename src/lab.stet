// A whole lab, put together from its records and checked. A student's copy is a lab with no faults
// and no answers.
import ./network { Change, Network, Setting, Slot }
import ./records { Kind, Mistake, Record }

pub const max_points = 65_535

pub type Points = Int where 1 <= it <= max_points

pub data Fault {
  name: Text,
  points: Points,
  changes: List<Change> = [],  // Its cables are unplugged before any are plugged in.
  avoids: List<Text> = [],
  accepts: List<Setting> = [],  // Each of these repairs it alone.
  hints: List<Text> = [],
}

// A worked answer to one fault, or else to the whole exercise.
pub data Answer { fault: Text?, text: Text }

pub data Lab {
  title: Text = "",
  tasks: List<Text> = [],
  network: Network = Network.new(),
  hints: List<Text> = [],
  faults: Map<Text, Fault> = Map(),  // by name
  answers: List<Answer> = [],
}

// Each fault alters the working network, and would leave a whole one.
pub spec fn Lab.is_sound(self) -> Bool {
  @network.has_whole_cables()
    and every name, fault in @faults { fault.name == name and @network.can_take(fault.changes) }
}

pub spec fn Lab.has_no_empty_fault(self) -> Bool {
  every _, fault in @faults { fault.changes.size > 0 }
}

// The lab has all that the records say, each in its place, and nothing else.
pub spec fn Lab.is_made_of(self, records: [Record]) -> Bool {
  every record: Record {
    @says(record) == any source in records { means_same(source, record) }
  }
}

pub spec fn Lab.says(self, record: Record) -> Bool {
  fields = record.fields
  match record.kind {
    :title => @title == fields[0]
    :task => @tasks.has(fields[0])
    :device => @network.models.get(fields[0]) == fields[1]
    :port => @network.ports.has(fields[0])
    :cable => @network.peers.get(fields[0]) == fields[1]
    :setting => @network.settings.get(Slot { owner: fields[0], key: fields[1] }) == fields[2]
    :hint => @hints.has(fields[0])
    :answer => @answers.has(Answer { fault: none, text: fields[0] })
    :fault_answer => @answers.has(Answer { fault: fields[0], text: fields[1] })
    else => @faults.get(fields[0]) is some(fault) and fault.says(record)
  }
}

pub spec fn Fault.says(self, record: Record) -> Bool {
  fields = record.fields
  match record.kind {
    :fault => parse_points(fields[1]) == @points
    :fault_set => @changes.has(:set(Slot { owner: fields[1], key: fields[2] }, fields[3]))
    :fault_unset => @changes.has(:unset(Slot { owner: fields[1], key: fields[2] }))
    :fault_unplug => @changes.has(:unplug(fields[1], fields[2]))
    :fault_plug => @changes.has(:plug(fields[1], fields[2]))
    :fault_avoid => @avoids.has(fields[1])
    :fault_accept =>
      @accepts.has(Setting { slot: Slot { owner: fields[1], key: fields[2] }, value: fields[3] })
    :fault_hint => @hints.has(fields[1])
    else => false
  }
}

// A cable can be written from either end, and a number with leading zeros.
pub spec fn means_same(a: Record, b: Record) -> Bool {
  a.kind == b.kind and match a.kind {
    :cable => a.fields == b.fields or a.fields == [b.fields[1], b.fields[0]]
    :fault => a.fields[0] == b.fields[0] and parse_points(a.fields[1]) == parse_points(b.fields[1])
    else => a.fields == b.fields
  }
}

// `at` is the position of the record that's wrong, or none if one is missing.
pub data InvalidLab { at: Size?, message: Text }

// The records may come in any order, but those of one kind keep theirs.
pub fn from_records(records: [Record]) -> Lab {
  claim if succeeds { result.is_sound() }
  claim if succeeds { result.is_made_of(records) }
  claim if succeeds { result.has_no_empty_fault() }

  first_title = records.find_where(record => record.kind is :title)
  last_title = records.find_last_where(record => record.kind is :title)
  if first_title is not some(title_at) or first_title != last_title {
    fail InvalidLab { at: last_title, message: "a lab needs exactly one title" }
  }

  var lab = Lab { title: records[title_at].fields[0] }
  order = in_order_of_kind(records)
  for step, at in order {
    invariant lab.faults.is_empty()
      or (step > 0 and Int(records[order[step - 1]].kind) >= Int(Kind.fault))
    invariant every record: Record {
      if record.kind is not :title {
        lab.says(record) == any done in order[..step] { means_same(records[done], record) }
      }
    }

    invariant every name, _ in lab.faults {
      any record in records { record.kind is :fault and record.fields[0] == name }
    }

    lab.add(records[at]) catch e { fail InvalidLab { at, message: e.message } }
  }

  for at, record in records {
    if record.kind is :fault and lab.fault(record.fields[0]).changes.is_empty() {
      fail InvalidLab { at, message: "a fault needs at least one set, unset, unplug or plug" }
    }
  }

  lab
}

// Returns the records' positions.
fn in_order_of_kind(records: [Record]) -> List<Int> {
  claim every at in result { 0 <= at < records.size }
  claim every at in 0..records.size { result.has(at) }
  claim every step in 1..result.size {
    Int(records[result[step - 1]].kind) <= Int(records[result[step]].kind)
  }

  List.filled_by(records.size, at => at).sorted_by(at => Int(records[at].kind))
}

// The network has to be finished before any fault is checked against it.
fn Lab.add(edit self, record: Record) {
  proved require @faults.is_empty() or Int(record.kind) >= Int(Kind.fault)
  claim if Int(record.kind) < Int(Kind.fault) { @faults.is_empty() }
  claim @title == old @title
  claim every name, _ in @faults {
    (old @faults).has(name) or (record.kind is :fault and record.fields[0] == name)
  }

  claim if succeeds and (old self).is_sound() { @is_sound() }
  claim every other: Record {
    if succeeds and other.kind is not :title {
      @says(other) == ((old self).says(other) or means_same(record, other))
    }
  }

  fields = record.fields
  name = fields[0]
  if record.kind.scope is :fault { @check_fault_exists(name) }

  match record.kind {
    :title => {}  // The lab begins with it.
    :task => @tasks.push(fields[0])
    :device => @network.add_device(name, fields[1])
    :port => @network.add_port(name)
    :cable => @network.add_cable(fields[0], fields[1])
    :setting => @network.add_setting(Slot { owner: name, key: fields[1] }, fields[2])
    :hint => @hints.push(fields[0])
    :answer => @answers.push(Answer { fault: none, text: fields[0] })
    :fault => @add_fault(name, fields[1])
    :fault_set => @add_change(name, :set(Slot { owner: fields[1], key: fields[2] }, fields[3]))
    :fault_unset => @add_change(name, :unset(Slot { owner: fields[1], key: fields[2] }))
    :fault_unplug => @add_change(name, :unplug(fields[1], fields[2]))
    :fault_plug => @add_change(name, :plug(fields[1], fields[2]))
    :fault_avoid => @add_avoid(name, fields[1])
    :fault_accept => @add_accept(name, Slot { owner: fields[1], key: fields[2] }, fields[3])
    :fault_hint => @fault(name).hints.push(fields[1])
    :fault_answer => @answers.push(Answer { fault: name, text: fields[1] })
  }
}

fn Lab.add_fault(edit self, name: Str, digits: Str) {
  if @faults.has(name) { fail Mistake { message: "there's already a fault {name}" } }
  points = parse_points(digits)
    else fail Mistake { message: "points are a whole number from 1 to {max_points}" }

  @faults[name] = Fault { name, points }
}

fn parse_points(digits: Str) -> Points? { Points.of(try digits.parse_digits(10)) }

fn Lab.add_change(edit self, name: Str, change: Change) {
  @network.check_change(change, @fault(name).changes)
  @fault(name).changes.push(change)
}

fn Lab.add_avoid(edit self, name: Str, other: Str) {
  @check_fault_exists(other)
  if other == name { fail Mistake { message: "a fault can't avoid itself" } }
  @fault(name).avoids.push(other)
}

fn Lab.add_accept(edit self, name: Str, slot: Slot, value: Str) {
  @network.check_owner(slot)
  @fault(name).accepts.push(Setting { slot, value })
}

fn Lab.check_fault_exists(self, name: Str) {
  if not @faults.has(name) { fail Mistake { message: "there's no fault {name}" } }
}

fn Lab.fault(self, name: Str) -> edit Fault {
  @faults.get(name) else panic("a fault is added before its parts")
}
