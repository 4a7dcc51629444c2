import ./fixtures { built, draw_from }
import ./network { Slot }

const master = """
  title T
  device r router
  port r:a
  port r:b
  port r:c
  cable r:a r:b
  setting r mtu 1500
  setting r speed 100
  answer "For all"
  fault mess 3
    set r mtu 9
    set r acl "deny all"
    unset r speed
    unplug r:a r:b
    plug r:a r:c
    answer "Undo it"
    accept r:c mode "any port"
    accept r acl unset
  fault other 1
    set r mtu 8
    accept r mtu 1400
    answer "Not drawn"
  """

// These are the published digests of "" and "abc".
const empty_digest = "e3b0c44298fc1c149afbf4c8996fb92427ae41e4649b934ca495991b7852b855"
const abc_digest = "ba7816bf8f01cfea414140de5dae2223b00361a396177a9cb410ff61f20015ad"

test "the key gives each change, what's right, and the answers to what was drawn" {
  lab = built(master).lab
  draw = draw_from(lab, 3, "week 1")

  expect heading(lab, "", "week 1", 3) + entry(lab, "ann.lab", "abc", draw) == """
    Key to "T". Keep it from students.
    Master's SHA-256: {empty_digest}
    Seed: "week 1"
    Points: 3
    Answer: "For all"

    ann.lab
      SHA-256: {abc_digest}
      Fault mess, 3 points
        Setting r mtu is 9, and should be 1500
        Setting r acl is "deny all", and should be unset
        Setting r speed is unset, and should be 100
        The cable from r:a to r:b is missing
        The cable from r:a to r:c shouldn't be there
        Also accepted: r:c mode "any port"
        Also accepted: r acl "unset"
        Answer: "Undo it"

    """
}

test "a value that's the word unset isn't taken for a missing setting" {
  text = "title T\ndevice r router\nsetting r acl unset\nsetting r mtu 1500"
  working = built(text).lab.network
  expect describe(:unset(Slot { owner: "r", key: "acl" }), working)
    == `Setting r acl is unset, and should be "unset"`
  expect describe(:set(Slot { owner: "r", key: "mtu" }, "unset"), working)
    == `Setting r mtu is "unset", and should be 1500`
}

// The values come from the key's own words, which are the likeliest to be mistaken.
test "the key never has the same words for different faults in a setting" {
  slot = Slot { owner: "r", key: "k" }
  sample = describe(:unset(slot), Network.new())
  words = sample.words().map(each => copy each.trim_suffix(","))
  values: List<Text?> = [none, "", sample] + words.flat_map(each => [some(each), quoted(each)])

  var meanings = Map<Text, (Text?, Text?)>()
  for right in values {
    var working = Network.new()
    working.add_device("r", "router")
    if right is some(value) { working.add_setting(slot, value) }
    for planted in values {
      change: Change = if planted is some(value) { :set(slot, value) } else { :unset(slot) }
      meaning = (planted, right)
      expect meanings.get_or_insert(describe(change, working), meaning) == meaning
    }
  }
}
