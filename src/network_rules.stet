// What it means to change a network, for claims to use. It calls none of the code that it checks.
part of network

pub spec fn Change.touches_slot(self, slot: Slot) -> Bool {
  (self is :set(own, _) and own == slot) or self == :unset(slot)
}

spec fn Change.touches_port(self, port: Text) -> Bool {
  self is :unplug(a, b) | :plug(a, b) and (port == a or port == b)
}

// Some setting or some port is touched by both.
pub spec fn clash(first: Change, second: Change) -> Bool {
  (any slot: Slot { first.touches_slot(slot) and second.touches_slot(slot) })
    or (any port: Text { first.touches_port(port) and second.touches_port(port) })
}

// Each cable joins two different ports, and is there from both of its ends.
pub spec fn Network.has_whole_cables(self) -> Bool {
  every a, b in @peers { a != b and @peers.get(b) == a }
}

// The network is as the change would leave it.
pub spec fn Network.has(self, change: Change) -> Bool {
  match change {
    :set(slot, value) => @settings.get(slot) == value
    :unset(slot) => @settings.get(slot) is none
    :unplug(a, b) => @peers.get(a) != b
    :plug(a, b) => @peers.get(a) == b
  }
}

// Nothing is changed twice, except that a port may be unplugged and then plugged in.
pub spec fn is_in_order(changes: [Change]) -> Bool {
  every j in 0..changes.size {
    every i in 0..j {
      not clash(changes[i], changes[j])
        or (changes[i] is :unplug(_, _) and changes[j] is :plug(_, _))
    }
  }
}

// Each of the changes alters this network, and a new cable goes only to ports that are free by
// then.
pub spec fn Network.can_take(self, changes: [Change]) -> Bool {
  is_in_order(changes)
    and (every change in changes { not @has(change) })
    and every change in changes {
      if change is :plug(a, b) { a != b and @is_freed(a, changes) and @is_freed(b, changes) }
    }
}

spec fn Network.is_freed(self, port: Text, changes: [Change]) -> Bool {
  not @peers.has(port)
    or any change in changes { change is :unplug(_, _) and change.touches_port(port) }
}

// It has the working network's devices and ports. Each of its settings and cables either comes from
// a change, or is the working network's and no change touches it. It has all of those.
pub spec fn Network.is_changed(self, working: Network, changes: [Change]) -> Bool {
  identical(@models, working.models)
    and identical(@ports, working.ports)
    and (every slot: Slot, value: Text {
      (@settings.get(slot) == value) == leaves_setting(working, changes, slot, value)
    })
    and (every a: Text, b: Text { (@peers.get(a) == b) == leaves_cable(working, changes, a, b) })
}

pub spec fn leaves_setting(working: Network, changes: [Change], slot: Slot, value: Text) -> Bool {
  changes.has(:set(slot, value))
    or (working.settings.get(slot) == value
      and every change in changes { not change.touches_slot(slot) })
}

pub spec fn leaves_cable(working: Network, changes: [Change], a: Text, b: Text) -> Bool {
  changes.has(:plug(a, b))
    or changes.has(:plug(b, a))
    or (working.peers.get(a) == b and every change in changes { not change.touches_port(a) })
}

// No change is hidden by another, and none leaves a cable with one end.
pub proof fn every_change_shows(working: Network, changes: [Change], faulty: Network) {
  require working.has_whole_cables() and working.can_take(changes)
  require faulty.is_changed(working, changes)

  claim every change in changes { faulty.has(change) }
  claim faulty.has_whole_cables()

  prove every at in 0..changes.size { faulty.has(changes[at]) } by {
    one_change_shows(working, changes, faulty, at)
  }
}

proof fn one_change_shows(working: Network, changes: [Change], faulty: Network, at: Int) {
  require working.has_whole_cables() and working.can_take(changes)
  require faulty.is_changed(working, changes) and 0 <= at < changes.size

  claim faulty.has(changes[at])

  match changes[at] {
    :set(slot, value) => prove leaves_setting(working, changes, slot, value)
    :unset(slot) => if faulty.settings.get(slot) is some(value) {
      prove changes[at].touches_slot(slot)
      prove not leaves_setting(working, changes, slot, value)
    }
    :unplug(a, b) => prove not leaves_cable(working, changes, a, b)
    :plug(a, b) => prove leaves_cable(working, changes, a, b)
  }
}

pub proof fn can_take_both(working: Network, first: [Change], second: [Change]) {
  require working.can_take(first) and working.can_take(second)
  require every a in first {
    every b in second { not clash(a, b) }
  }

  claim working.can_take(first + second)
}

// The record is one of the network's devices, ports, cables or settings.
pub spec fn Network.has_record(self, record: Record) -> Bool {
  is_equipment_of(@models, @ports, record)
    or is_cable_of(@peers, record)
    or is_setting_of(@settings, record)
}

spec fn is_equipment_of(models: Map<Text, Text>, ports: Set<Text>, record: Record) -> Bool {
  (record.kind is :device and models.get(record.fields[0]) == record.fields[1])
    or (record.kind is :port and ports.has(record.fields[0]))
}

spec fn is_cable_of(peers: Map<Text, Text>, record: Record) -> Bool {
  record.kind is :cable
    and record.fields[0] < record.fields[1]
    and peers.get(record.fields[0]) == record.fields[1]
}

spec fn is_setting_of(settings: Map<Slot, Text>, record: Record) -> Bool {
  record.kind is :setting
    and settings.get(Slot { owner: record.fields[0], key: record.fields[1] }) == record.fields[2]
}

spec fn is_sorted(records: [Record]) -> Bool {
  records.strictly_sorted((a, b) => a.fields < b.fields)
}

// The records don't show which cables and settings were changed, or in what order.
pub proof fn records_hide_changes(a: Network, b: Network) {
  require identical(a.models, b.models) and identical(a.ports, b.ports)
  require a.peers == b.peers and a.settings == b.settings

  claim a.records() == b.records()

  same_members_sorted(cable_records(a.peers), cable_records(b.peers), (x, y) => x.fields < y.fields)
  prove cable_records(a.peers) == cable_records(b.peers)
  prove equipment_records(a.models, a.ports) == equipment_records(b.models, b.ports)
  same_members_sorted(
    setting_records(a.settings),
    setting_records(b.settings),
    (x, y) => x.fields < y.fields,
  )
}
