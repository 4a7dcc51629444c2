// Says how a network differs from the working one, for the key and for the grades.
//
// A key is read back by these same words. So if one of them changes, `is_change` has to go on
// accepting the old one, or `grade` will refuse the keys that instructors already have.
import ./listing { quoted, word }
import ./network { Network, Slot }

const setting_start = "Setting "
const cable_start = "The cable from "
const should_be = ", and should be "
const missing = " is missing"
const unwanted = " shouldn't be there"
const no_value = "unset"

// Returns true if the text reads as `setting` or `cable` would write it.
pub fn is_change(text: Str) -> Bool {
  (text.starts_with(setting_start) and text.contains(should_be))
    or (text.starts_with(cable_start) and (text.ends_with(missing) or text.ends_with(unwanted)))
}

pub fn setting(slot: Slot, found: Str?, working: Network) -> Text {
  right = working.settings.get(slot)
  "{setting_start}{word(slot.owner)} {word(slot.key)}{mismatch(value(found), value(right))}"
}

pub fn cable(a: Str, b: Str, is_there: Bool) -> Text {
  "{cable_start}{word(a)} to {word(b)}{presence(is_there)}"
}

pub fn device(name: Str, found_model: Str?, working: Network) -> Text {
  if found_model is some(found) and working.models.get(name) is some(right) {
    return "Device {word(name)}{mismatch(word(found), word(right))}"
  }

  "Device {word(name)}{presence(found_model is not none)}"
}

pub fn port(name: Str, is_there: Bool) -> Text { "Port {word(name)}{presence(is_there)}" }

// A value that's the word for a missing setting is quoted, to tell the two apart.
pub fn value(found: Str?) -> Text {
  text = found else return no_value
  if text == no_value { quoted(text) } else { word(text) }
}

fn mismatch(found: Str, right: Str) -> Text { " is {found}{should_be}{right}" }

fn presence(is_there: Bool) -> Str {
  if is_there { unwanted } else { missing }
}
