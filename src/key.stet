// The instructor's key, which says what was done to each student's network.
import codec
import sha256
import ./draw { Draw }
import ./lab { Lab }
import ./listing { quoted, word }
import ./network { Change, Network, Setting, Slot }

// Says how to make the same files again, and gives the answers that are common to all of them.
pub fn heading(lab: Lab, master_bytes: [u8], seed: Str, points: Size) -> Text {
  """
    Key to {quoted(lab.title)}. Keep it from students.
    Master's SHA-256: {fingerprint(master_bytes)}
    Seed: {word(seed)}
    Points: {points}
    {answer_lines(lab, none, "")}
    """
}

pub fn entry(lab: Lab, file_name: Str, file: [u8], draw: Draw) -> Text {
  var text = "\n{file_name}\n  SHA-256: {fingerprint(file)}\n"
  for fault in draw.faults {
    text.add("  Fault {word(fault.name)}, {fault.points.with_noun("point", "points")}\n")
    for change in fault.changes { text.add("    {describe(change, lab.network)}\n") }
    for setting in fault.accepts {
      text.add("    Also accepted: {describe_accepted(setting)}\n")
    }

    text.add(answer_lines(lab, fault.name, "    "))
  }

  text
}

pub fn fingerprint(bytes: [u8]) -> Text { codec.hex(sha256.sha256(bytes)) }

fn answer_lines(lab: Lab, fault: Text?, indent: Str) -> Text {
  var text = ""
  for answer in lab.answers {
    if answer.fault == fault { text.add("{indent}Answer: {quoted(answer.text)}\n") }
  }

  text
}

pub fn describe(change: Change, working: Network) -> Text {
  match change {
    :set(slot, value) => describe_setting(slot, value, working)
    :unset(slot) => describe_setting(slot, none, working)
    :unplug(a, b) => "The cable from {word(a)} to {word(b)} is missing"
    :plug(a, b) => "The cable from {word(a)} to {word(b)} shouldn't be there"
  }
}

fn describe_setting(slot: Slot, planted: Str?, working: Network) -> Text {
  found = describe_value(planted)
  right = describe_value(working.settings.get(slot))
  "Setting {word(slot.owner)} {word(slot.key)} is {found}, and should be {right}"
}

fn describe_accepted(setting: Setting) -> Text {
  "{word(setting.slot.owner)} {word(setting.slot.key)} {describe_value(setting.value)}"
}

const no_value = "unset"

fn describe_value(value: Str?) -> Text {
  text = value else return no_value
  if text == no_value { quoted(text) } else { word(text) }
}
