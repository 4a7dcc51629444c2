// A whole lab, put together from its records and checked. A student's copy is a lab with no faults
// and no answers.
import ./network { Change, Network, Slot }
import ./records { Mistake, Record }

pub const max_points = 65_535

pub type Points = Int where 1 <= it <= max_points

pub data Fault {
  name: Text,
  points: Points,
  changes: List<Change> = [],  // Its cables are unplugged before any are plugged in.
  avoids: List<Text> = [],
  hints: List<Text> = [],
}

// A worked answer to one fault, or else to the whole exercise.
pub data Answer { fault: Text?, text: Text }

pub data Lab {
  title: Text = "",
  tasks: List<Text> = [],
  network: Network = Network.new(),
  hints: List<Text> = [],
  faults: Map<Text, Fault> = Map(),  // by name
  answers: List<Answer> = [],
}

// `at` is the position of the record that's wrong, or none if one is missing.
pub data InvalidLab { at: Size?, message: Text }

// The records may come in any order, but those of one kind keep theirs.
pub fn from_records(records: [Record]) -> Lab {
  if records.count(record => record.kind is :title) != 1 {
    at = records.find_last_where(record => record.kind is :title)
    fail InvalidLab { at, message: "a lab needs exactly one title" }
  }

  var lab = Lab {}
  for at in List.filled_by(records.size, at => at).sorted_by(at => Int(records[at].kind)) {
    lab.add(records[at]) catch e { fail InvalidLab { at, message: e.message } }
  }

  for at, record in records {
    if record.kind is :fault and lab.fault(record.fields[0]).changes.is_empty() {
      fail InvalidLab { at, message: "a fault needs at least one set, unset, unplug or plug" }
    }
  }

  lab
}

fn Lab.add(edit self, record: Record) {
  fields = record.fields
  name = fields[0]
  if record.kind.scope is :fault { @check_fault_exists(name) }

  match record.kind {
    :title => @title = fields[0]
    :task => @tasks.push(fields[0])
    :device => @network.add_device(name, fields[1])
    :port => @network.add_port(name)
    :cable => @network.add_cable(fields[0], fields[1])
    :setting => @network.add_setting(Slot { owner: name, key: fields[1] }, fields[2])
    :hint => @hints.push(fields[0])
    :answer => @answers.push(Answer { fault: none, text: fields[0] })
    :fault => @add_fault(name, fields[1])
    :fault_set => @add_change(name, :set(Slot { owner: fields[1], key: fields[2] }, fields[3]))
    :fault_unset => @add_change(name, :unset(Slot { owner: fields[1], key: fields[2] }))
    :fault_unplug => @add_change(name, :unplug(fields[1], fields[2]))
    :fault_plug => @add_change(name, :plug(fields[1], fields[2]))
    :fault_avoid => @add_avoid(name, fields[1])
    :fault_hint => @fault(name).hints.push(fields[1])
    :fault_answer => @answers.push(Answer { fault: name, text: fields[1] })
  }
}

fn Lab.add_fault(edit self, name: Str, digits: Str) {
  if @faults.has(name) { fail Mistake { message: "there's already a fault {name}" } }
  points = parse_points(digits)
    else fail Mistake { message: "points are a whole number from 1 to {max_points}" }

  @faults[name] = Fault { name, points }
}

fn parse_points(digits: Str) -> Points? { Points.of(try digits.parse_digits(10)) }

fn Lab.add_change(edit self, name: Str, change: Change) {
  @network.check_change(change, @fault(name).changes)
  @fault(name).changes.push(change)
}

fn Lab.add_avoid(edit self, name: Str, other: Str) {
  @check_fault_exists(other)
  if other == name { fail Mistake { message: "a fault can't avoid itself" } }
  @fault(name).avoids.push(other)
}

fn Lab.check_fault_exists(self, name: Str) {
  if not @faults.has(name) { fail Mistake { message: "there's no fault {name}" } }
}

fn Lab.fault(self, name: Str) -> edit Fault {
  @faults.get(name) else panic("a fault is added before its parts")
}
