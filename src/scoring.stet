// Scores the network that one student hands in.
part scoring_rules

import ./draw
import ./handout
import ./lab { Fault }
import ./network { Change, Network, Setting, Slot }

// The points that each piece of damage costs.
pub type Penalty = Int where it >= 0, "can't be negative"

// Something that two networks can differ in. A cable's ends are in byte order.
pub type Item = device(Text) | port(Text) | cable(Text, Text) | setting(Slot)

pub data Score {
  points: Int,
  is_repaired: List<Bool>,  // one for each planted fault
  damage: Set<Item>,
}

pub fn score(working: Network, planted: [Fault], found: Network, penalty: Penalty) -> Score {
  proved require can_score(working, planted) and found.has_whole_cables()
  claim is_score(result.points, working, planted, found, penalty)

  given = handout.faulty_network(working, planted)
  var earned = 0, is_repaired = List<Bool>()
  for at, fault in planted {
    // So far, exactly the faults that count as repaired have earned their points.
    invariant earned == points_earned(planted[..at], working, planted, found)

    counts = has_repair(fault, working, given, found)
    if counts { earned += fault.points }
    is_repaired.push(counts)
  }

  damage = damage_in(found, working, planted)
  cost = i128(penalty) * damage.size
  Score { points: Int(max(earned - cost, 0)), is_repaired, damage }
}

// Nobody earns a point by doing nothing, whichever repairs are accepted.
pub proof fn untouched_scores_nothing(
  points: Int,
  working: Network,
  planted: [Fault],
  found: Network,
  penalty: Penalty,
) {
  require can_score(working, planted) and is_score(points, working, planted, found, penalty)
  require found.is_changed(working, handout.changes_of(planted))

  claim points == 0

  handout.can_take_all(working, planted)
  network.every_change_shows(working, handout.changes_of(planted), found)
  prove every fault in planted { not counts_as_repaired(fault, working, planted, found) } by {
    prove handout.changes_of(planted).has(fault.changes[0])
  }
}

pub proof fn working_scores_full_marks(
  points: Int,
  working: Network,
  planted: [Fault],
  found: Network,
  penalty: Penalty,
) {
  require is_score(points, working, planted, found, penalty) and found == working

  claim points == planted.sum(fault => fault.points)

  prove every fault in planted { counts_as_repaired(fault, working, planted, found) }
  prove points_earned(planted, working, planted, found) == planted.sum(fault => fault.points)
  prove every item: Item { not is_damage(item, working, planted, found) }
}

fn has_repair(fault: Fault, working: Network, given: Network, found: Network) -> Bool {
  proved require working.has_whole_cables() and found.has_whole_cables()
  claim every planted: List<Fault> {
    if given.is_changed(working, handout.changes_of(planted)) {
      result == counts_as_repaired(fault, working, planted, found)
    }
  }

  are_undone(fault.changes, working, found) or fault.accepts.any(setting => {
    has_setting(found, setting)
      and not has_setting(given, setting)
      and are_others_whole(setting.slot, fault.changes, working, found)
  })
}

fn has_setting(network: Network, setting: Setting) -> Bool {
  network.settings.get(setting.slot) == setting.value
}

fn are_others_whole(slot: Slot, changes: [Change], working: Network, found: Network) -> Bool {
  proved require working.has_whole_cables() and found.has_whole_cables()
  claim result == is_whole_apart_from(slot, changes, working, found)

  others = changes.filter(change => item_of(change) != :setting(slot))
  others.all(change => found.shows(change)) or are_undone(others, working, found)
}

fn are_undone(changes: [Change], working: Network, found: Network) -> Bool {
  proved require working.has_whole_cables() and found.has_whole_cables()
  claim result == every change in changes { is_undone(change, working, found) }

  changes.all(change => not item_of(change).differs(working, found))
}

fn damage_in(found: Network, working: Network, planted: [Fault]) -> Set<Item> {
  claim is_all_damage(result, working, planted, found)

  changed = items_changed(planted.flat_map(fault => fault.changes))
  accepted = items_accepted(planted, found)
  Set.of((items_in(working) + items_in(found)).filter(item => {
    item.differs(working, found) and not changed.has(item) and not accepted.has(item)
  }))
}

fn items_changed(changes: [Change]) -> Set<Item> {
  claim every item: Item {
    result.has(item) == any change in changes { is_change_to(item, change) }
  }

  Set.of(changes.map(item_of))
}

fn items_accepted(planted: [Fault], found: Network) -> Set<Item> {
  claim every item: Item {
    result.has(item) == (item is :setting(slot) and has_accepted_value(slot, planted, found))
  }

  settings = planted.flat_map(fault => fault.accepts).filter(setting => has_setting(found, setting))
  Set.of(settings.map(setting => Item.setting(setting.slot)))
}

fn items_in(network: Network) -> List<Item> {
  claim every item: Item { result.has(item) == is_in(item, network) }

  network.models.map((name, _) => Item.device(name))
    + network.ports.map(port => Item.port(port))
    + network.peers.filter_map((a, b) => if a < b { Item.cable(a, b) } else { none })
    + network.settings.map((slot, _) => Item.setting(slot))
}

fn item_of(change: Change) -> Item {
  claim every item: Item { (result == item) == is_change_to(item, change) }

  match change.with_sorted_ends() {
    :set(slot, _) | :unset(slot) => :setting(slot)
    :unplug(a, b) | :plug(a, b) => :cable(a, b)
  }
}

fn Item.differs(self, working: Network, found: Network) -> Bool {
  match self {
    :device(name) => working.models.get(name) != found.models.get(name)
    :port(name) => working.ports.has(name) != found.ports.has(name)
    :cable(a, b) => (working.peers.get(a) == b) != (found.peers.get(a) == b)
    :setting(slot) => working.settings.get(slot) != found.settings.get(slot)
  }
}
