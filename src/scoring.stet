// Scores the network that one student hands in.
import ./handout
import ./lab { Fault }
import ./network { Change, Network, Setting, Slot }

// The points that each piece of damage costs.
pub type Penalty = Int where it >= 0, "can't be negative"

// Something that two networks can differ in. A cable's ends are in byte order.
pub type Item = device(Text) | port(Text) | cable(Text, Text) | setting(Slot)

pub data Score {
  points: Int,
  is_repaired: List<Bool>,  // one for each planted fault
  damage: Set<Item>,
}

pub fn score(working: Network, planted: [Fault], found: Network, penalty: Penalty) -> Score {
  given = handout.faulty_network(working, planted)
  var earned = 0, is_repaired = List<Bool>()
  for fault in planted {
    counts = has_repair(fault, working, given, found)
    if counts { earned += fault.points }
    is_repaired.push(counts)
  }

  damage = damage_in(found, working, planted)
  cost = i128(penalty) * damage.size
  Score { points: Int(max(earned - cost, 0)), is_repaired, damage }
}

fn has_repair(fault: Fault, working: Network, given: Network, found: Network) -> Bool {
  are_undone(fault.changes, working, found) or fault.accepts.any(setting => {
    repair = Change.set(setting.slot, setting.value)
    if not found.shows(repair) or given.shows(repair) { return false }
    others = fault.changes.filter(change => item_of(change) != :setting(setting.slot))
    others.all(change => found.shows(change)) or are_undone(others, working, found)
  })
}

fn are_undone(changes: [Change], working: Network, found: Network) -> Bool {
  changes.all(change => not item_of(change).differs(working, found))
}

fn damage_in(found: Network, working: Network, planted: [Fault]) -> Set<Item> {
  changed = Set.of(planted.flat_map(fault => fault.changes).map(item_of))
  accepted = Set.of(
    planted
      .flat_map(fault => fault.accepts)
      .filter(setting => found.settings.get(setting.slot) == setting.value)
      .map(setting => Item.setting(setting.slot))
  )

  Set.of((items_in(working) + items_in(found)).filter(item => {
    item.differs(working, found) and not changed.has(item) and not accepted.has(item)
  }))
}

fn items_in(network: Network) -> List<Item> {
  network.models.map((name, _) => Item.device(name))
    + network.ports.map(port => Item.port(port))
    + network.peers.filter_map((a, b) => if a < b { Item.cable(a, b) } else { none })
    + network.settings.map((slot, _) => Item.setting(slot))
}

fn item_of(change: Change) -> Item {
  match change.with_sorted_ends() {
    :set(slot, _) | :unset(slot) => :setting(slot)
    :unplug(a, b) | :plug(a, b) => :cable(a, b)
  }
}

fn Item.differs(self, working: Network, found: Network) -> Bool {
  match self {
    :device(name) => working.models.get(name) != found.models.get(name)
    :port(name) => working.ports.has(name) != found.ports.has(name)
    :cable(a, b) => (working.peers.get(a) == b) != (found.peers.get(a) == b)
    :setting(slot) => working.settings.get(slot) != found.settings.get(slot)
  }
}
