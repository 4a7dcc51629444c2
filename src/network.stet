// Devices, ports, cables and settings, and the changes that a fault can make to them.
part network_rules

import ./records { Mistake, Record }

// Where a setting is kept. Its owner is a device or a port.
pub data Slot { owner: Text, key: Text }

pub data Setting { slot: Slot, value: Text }

pub type Change = set(Slot, Text) | unset(Slot) | unplug(Text, Text) | plug(Text, Text)

pub type Network {
  pub readonly models: Map<Text, Text> = Map(),  // by the device's name
  pub readonly ports: Set<Text> = Set(),
  pub readonly peers: Map<Text, Text> = Map(),  // A cable is here twice, once from each end.
  pub readonly settings: Map<Slot, Text> = Map(),
}

pub fn Network.new() -> Network { Network {} }

pub fn Network.add_device(edit self, name: Str, model: Str) {
  if name.is_empty() or name.has(':') { refuse("a device's name can't be empty or have a colon") }
  if @models.has(name) { refuse("there's already a device {name}") }
  @models[name] = model
}

pub fn Network.add_port(edit self, port: Str) {
  (device, name) = port.cut(':')
  if (name else "").is_empty() { refuse("a port is written DEVICE:PORT, as in r1:eth0") }
  if not @models.has(device) { refuse("there's no device {device}") }
  if not @ports.add(port) { refuse("there's already a port {port}") }
}

pub fn Network.add_cable(edit self, a: Str, b: Str) {
  claim if (old self).has_whole_cables() { @has_whole_cables() }

  @check_ends(a, b)
  for port in [a, b] {
    if @peers.has(port) { refuse("{port} already has a cable") }
  }

  @apply(:plug(a, b))
}

pub fn Network.add_setting(edit self, slot: Slot, value: Str) {
  @check_owner(slot)
  if @settings.has(slot) { refuse("{slot.owner} already has a setting {slot.key}") }
  @apply(:set(slot, value))
}

// Fails unless a fault that has made the `earlier` changes can make this one too.
pub fn Network.check_change(self, change: Change, earlier: [Change]) {
  claim if succeeds and @can_take(earlier) { @can_take(earlier + [change]) }

  match change {
    :set(slot, _) | :unset(slot) => @check_owner(slot)
    :unplug(a, b) | :plug(a, b) => @check_ends(a, b)
  }

  // A student would be given points to find something that isn't there.
  if @shows(change) {
    refuse("this would change nothing, since the network is already like that")
  }

  for other in earlier {
    is_replugging = other is :unplug(_, _) and change is :plug(_, _)
    if other.overlaps(change) and not is_replugging { refuse("this fault already changes that") }
  }

  if change is :plug(a, b) {
    for port in [a, b] {
      if @peers.has(port) and not earlier.any(other => other.uses_port(port)) {
        refuse("{port} has a cable, which this fault would have to unplug")
      }
    }
  }
}

pub fn Network.check_owner(self, slot: Slot) {
  if not @models.has(slot.owner) and not @ports.has(slot.owner) {
    refuse("there's no device or port {slot.owner}")
  }
}

fn Network.check_ends(self, a: Str, b: Str) {
  for port in [a, b] {
    if not @ports.has(port) { refuse("there's no port {port}") }
  }

  if a == b { refuse("a cable needs two different ports") }
}

fn refuse(message: Str) { fail Mistake { message } }

// Returns true if the network is as the change would leave it.
pub fn Network.shows(self, change: Change) -> Bool {
  claim result == @has(change)

  match change {
    :set(slot, value) => @settings.get(slot) == value
    :unset(slot) => not @settings.has(slot)
    :unplug(a, b) => @peers.get(a) != b
    :plug(a, b) => @peers.get(a) == b
  }
}

// Returns the network with these changes made.
pub fn Network.changed_by(self, changes: [Change]) -> Network {
  claim identical(result.models, @models) and identical(result.ports, @ports)
  claim if is_in_order(changes) { result.is_changed(self, changes) }

  var network = copy self
  for at, change in changes {
    invariant if is_in_order(changes) { network.is_changed(self, changes[..at]) }

    network.apply(change)
  }

  network
}

fn Network.apply(edit self, change: Change) {
  match change {
    :set(slot, value) => @settings[slot] = value
    :unset(slot) => _ = @settings.swap_remove(slot)
    :unplug(a, b) => {
      _ = @peers.swap_remove(a)
      _ = @peers.swap_remove(b)
    }
    :plug(a, b) => {
      @peers[a] = b
      @peers[b] = a
    }
  }
}

// Returns the changes that would give this network the other's cables and settings.
pub fn Network.changes_to(self, other: Network) -> List<Change> {
  var changes = List<Change>()
  for slot, _ in @settings {
    if not other.settings.has(slot) { changes.push(:unset(slot)) }
  }

  for slot, value in other.settings {
    if @settings.get(slot) != value { changes.push(:set(slot, value)) }
  }

  for a, b in @peers {
    if a < b and other.peers.get(a) != b { changes.push(:unplug(a, b)) }
  }

  for a, b in other.peers {
    if a < b and @peers.get(a) != b { changes.push(:plug(a, b)) }
  }

  changes
}

pub fn Change.with_sorted_ends(self) -> Change {
  match self {
    :unplug(a, b) if b < a => :unplug(b, a)
    :plug(a, b) if b < a => :plug(b, a)
    else => self
  }
}

// Returns true if the two change the same setting or the same port, so that one could hide the
// other.
pub fn Change.overlaps(self, other: Change) -> Bool {
  claim result == clash(self, other)

  prove if self is :unplug(a, b) | :plug(a, b) { @touches_port(a) and @touches_port(b) }
  match self {
    :set(slot, _) | :unset(slot) => other.uses_slot(slot)
    :unplug(a, b) | :plug(a, b) => other.uses_port(a) or other.uses_port(b)
  }
}

fn Change.uses_slot(self, wanted: Slot) -> Bool {
  match self {
    :set(slot, _) | :unset(slot) => slot == wanted
    :unplug(_, _) | :plug(_, _) => false
  }
}

fn Change.uses_port(self, port: Str) -> Bool {
  match self {
    :set(_, _) | :unset(_) => false
    :unplug(a, b) | :plug(a, b) => a == port or b == port
  }
}

// Cables and settings are sorted, since one that came last, or whose ends were the other way round,
// would show a student where a fault was planted.
pub fn Network.records(self) -> List<Record> {
  claim every record: Record { result.has(record) == @has_record(record) }

  // This repeats the code, so that `records_hide_changes` can use the order of the parts.
  claim result
    == equipment_records(@models, @ports) + cable_records(@peers) + setting_records(@settings)

  equipment_records(@models, @ports) + cable_records(@peers) + setting_records(@settings)
}

fn equipment_records(models: Map<Text, Text>, ports: Set<Text>) -> List<Record> {
  claim every record: Record { result.has(record) == is_equipment_of(models, ports, record) }

  devices = models.map((name, model) => Record { kind: :device, fields: [name, model] })
  devices + ports.map(port => Record { kind: :port, fields: [port] })
}

fn cable_records(peers: Map<Text, Text>) -> List<Record> {
  claim is_sorted(result)
  claim every record: Record { result.has(record) == is_cable_of(peers, record) }

  in_order(peers.filter_map((a, b) => if a < b {
    Record { kind: :cable, fields: [a, b] }
  } else {
    none
  }))
}

fn setting_records(settings: Map<Slot, Text>) -> List<Record> {
  claim is_sorted(result)
  claim every record: Record { result.has(record) == is_setting_of(settings, record) }

  in_order(settings.map((slot, value) => Record {
    kind: :setting,
    fields: [slot.owner, slot.key, value],
  }))
}

fn in_order(take records: List<Record>) -> List<Record> {
  records.sort_with((a, b) => a.fields < b.fields)
  records
}
