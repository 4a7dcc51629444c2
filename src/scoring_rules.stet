// What a score has to be, for claims to use. It calls none of the code that works one out.
part of scoring

// The faults are allowed together, and each alters the working network.
pub spec fn can_score(working: Network, planted: [Fault]) -> Bool {
  working.has_whole_cables()
    and draw.is_allowed(planted)
    and every fault in planted { fault.changes.size > 0 and working.can_take(fault.changes) }
}

// The points are those of the repaired faults, less a penalty for each piece of damage, or else 0.
pub spec fn is_score(
  points: Int,
  working: Network,
  planted: [Fault],
  found: Network,
  penalty: Int,
) -> Bool {
  any damage: Set<Item> {
    is_all_damage(damage, working, planted, found)
      and points == max(points_earned(planted, working, planted, found) - penalty * damage.size, 0)
  }
}

spec fn points_earned(faults: [Fault], working: Network, planted: [Fault], found: Network) -> Int {
  faults.sum(fault => if counts_as_repaired(fault, working, planted, found) {
    fault.points
  } else {
    0
  })
}

spec fn counts_as_repaired(
  fault: Fault,
  working: Network,
  planted: [Fault],
  found: Network,
) -> Bool {
  (every change in fault.changes { is_undone(change, working, found) })
    or any setting in fault.accepts {
      found.settings.get(setting.slot) == setting.value
        and not network.leaves_setting(
          working,
          handout.changes_of(planted),
          setting.slot,
          setting.value,
        )
        and is_whole_apart_from(setting.slot, fault.changes, working, found)
    }
}

// The changes to anything else are all still in place, or all undone.
spec fn is_whole_apart_from(
  slot: Slot,
  changes: [Change],
  working: Network,
  found: Network,
) -> Bool {
  (every change in changes { change.touches_slot(slot) or found.has(change) })
    or every change in changes {
      change.touches_slot(slot) or is_undone(change, working, found)
    }
}

spec fn is_undone(change: Change, working: Network, found: Network) -> Bool {
  match change {
    :set(slot, _) | :unset(slot) => found.settings.get(slot) == working.settings.get(slot)
    :unplug(a, b) | :plug(a, b) => found.has(:plug(a, b)) == working.has(:plug(a, b))
  }
}

spec fn is_all_damage(
  damage: Set<Item>,
  working: Network,
  planted: [Fault],
  found: Network,
) -> Bool {
  every item: Item { damage.has(item) == is_damage(item, working, planted, found) }
}

spec fn is_damage(item: Item, working: Network, planted: [Fault], found: Network) -> Bool {
  is_different(item, working, found)
    and (every change in handout.changes_of(planted) { not is_change_to(item, change) })
    and not (item is :setting(slot) and has_accepted_value(slot, planted, found))
}

spec fn is_different(item: Item, working: Network, found: Network) -> Bool {
  is_in(item, found) != is_in(item, working)
    or (item is :device(name) and found.models.get(name) != working.models.get(name))
    or (item is :setting(slot) and found.settings.get(slot) != working.settings.get(slot))
}

spec fn is_in(item: Item, network: Network) -> Bool {
  match item {
    :device(name) => network.models.has(name)
    :port(name) => network.ports.has(name)
    :cable(a, b) => a < b and network.peers.get(a) == b
    :setting(slot) => network.settings.has(slot)
  }
}

spec fn is_change_to(item: Item, change: Change) -> Bool {
  match item {
    :device(_) | :port(_) => false
    :cable(a, b) => not (b < a)
      and change is :unplug(x, y) | :plug(x, y)
      and ((x == a and y == b) or (x == b and y == a))
    :setting(slot) => change.touches_slot(slot)
  }
}

spec fn has_accepted_value(slot: Slot, planted: [Fault], found: Network) -> Bool {
  any fault in planted {
    any setting in fault.accepts {
      setting.slot == slot and found.settings.get(slot) == setting.value
    }
  }
}
