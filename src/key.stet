// The instructor's key, which says what was done to each student's network. key_file.stet reads
// it back, so that has to accept each line that's written here, or that an older release wrote.
import codec
import sha256
import ./draw { Draw }
import ./lab { Lab }
import ./listing { quoted, word }
import ./network { Change, Network, Setting }
import ./wording

// Says how to make the same files again, and gives the answers that are common to all of them.
pub fn heading(lab: Lab, master_bytes: [u8], seed: Str, points: Size) -> Text {
  """
    Key to {quoted(lab.title)}. Keep it from students.
    Master's SHA-256: {fingerprint(master_bytes)}
    Seed: {word(seed)}
    Points: {points}
    {answer_lines(lab, none, "")}
    """
}

pub fn entry(lab: Lab, file_name: Str, file: [u8], draw: Draw) -> Text {
  var text = "\n{file_name}\n  SHA-256: {fingerprint(file)}\n"
  for fault in draw.faults {
    text.add("  Fault {word(fault.name)}, {fault.points.with_noun("point", "points")}\n")
    for change in fault.changes { text.add("    {describe(change, lab.network)}\n") }
    for setting in fault.accepts {
      text.add("    Also accepted: {describe_accepted(setting)}\n")
    }

    text.add(answer_lines(lab, fault.name, "    "))
  }

  text
}

pub fn fingerprint(bytes: [u8]) -> Text { codec.hex(sha256.sha256(bytes)) }

fn answer_lines(lab: Lab, fault: Text?, indent: Str) -> Text {
  var text = ""
  for answer in lab.answers {
    if answer.fault == fault { text.add("{indent}Answer: {quoted(answer.text)}\n") }
  }

  text
}

fn describe(change: Change, working: Network) -> Text {
  match change {
    :set(slot, value) => wording.setting(slot, value, working)
    :unset(slot) => wording.setting(slot, none, working)
    :unplug(a, b) => wording.cable(a, b, is_there: false)
    :plug(a, b) => wording.cable(a, b, is_there: true)
  }
}

fn describe_accepted(setting: Setting) -> Text {
  "{word(setting.slot.owner)} {word(setting.slot.key)} {wording.value(setting.value)}"
}
