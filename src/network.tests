const mtu = Slot { owner: "r:a", key: "mtu" }
const speed = Slot { owner: "r:a", key: "speed" }

// One router with four ports, of which a and b are joined.
fn router() -> Network {
  var network = Network.new()
  network.add_device("r", "router")
  for port in ["r:a", "r:b", "r:c", "r:d"] { network.add_port(port) }
  network.add_cable("r:b", "r:a")
  network.add_setting(mtu, "1500")
  network
}

fn outcome(action: fn(edit Network) fails Mistake) -> Text {
  var network = router()
  action(edit network) catch e { return e.message }
  "ok"
}

fn checked(change: Change, earlier: [Change] = []) -> Text {
  outcome(network => network.check_change(change, earlier))
}

test "a part has to be new, and to belong to something" {
  expect outcome(n => n.add_device("r", "pc")) == "there's already a device r"
  expect outcome(n => n.add_device(each("", "r:a"), "pc")).starts_with("a device's name can't")
  expect outcome(n => n.add_port(each("r", "r:"))).starts_with("a port is written")
  expect outcome(n => n.add_port("x:a")) == "there's no device x"
  expect outcome(n => n.add_port("r:a")) == "there's already a port r:a"
  expect outcome(n => n.add_cable("r:c", "r:x")) == "there's no port r:x"
  expect outcome(n => n.add_cable("r:c", "r:c")) == "a cable needs two different ports"
  expect outcome(n => n.add_cable("r:c", "r:a")) == "r:a already has a cable"
  expect outcome(n => n.add_setting(mtu, "9000")) == "r:a already has a setting mtu"
  expect outcome(n => n.add_setting(Slot { owner: "x", key: "k" }, "v"))
    == "there's no device or port x"
}

test "a change has to change something" {
  idle: List<Change> = [
    :set(mtu, "1500"),
    :unset(speed),
    :unplug("r:a", "r:c"),
    :plug("r:a", "r:b"),
  ]
  expect checked(each(idle)).starts_with("this would change nothing")
  expect checked(:plug("r:a", "r:b"), [:unplug("r:a", "r:b")])
    .starts_with("this would change nothing")
}

test "a fault changes each thing once, and only plugs into free ports" {
  expect checked(:unset(mtu), [:set(mtu, "9")]) == "this fault already changes that"
  expect checked(:unplug("r:b", "r:a"), [:unplug("r:a", "r:b")])
    == "this fault already changes that"
  expect checked(:plug("r:a", "r:c"), [:unplug("r:a", "r:b"), :plug("r:c", "r:d")])
    == "this fault already changes that"
  expect checked(:plug("r:c", "r:a")) == "r:a has a cable, which this fault would have to unplug"
  expect checked(:plug("r:c", "r:a"), [:unplug("r:a", "r:b")]) == "ok"
}

test "a change shows once it's made" {
  changes: List<Change> = [
    :set(mtu, "9000"),
    :set(speed, "10"),
    :unset(mtu),
    :unplug("r:a", "r:b"),
    :plug("r:d", "r:c"),
  ]
  change = each(changes)
  var network = router()
  network.check_change(change, [])
  network.apply(change)
  expect network.shows(change)
  expect router().changes_to(network) == [change.with_sorted_ends()]
}

test "the records' order doesn't show what was changed last" {
  var network = router()
  network.apply(:plug("r:d", "r:c"))
  network.apply(:set(Slot { owner: "r", key: "name" }, "edge"))
  expect network.records().map(record => record.fields.join(" "))
    == ["r router", "r:a", "r:b", "r:c", "r:d", "r:a r:b", "r:c r:d", "r name edge", "r:a mtu 1500"]
}
