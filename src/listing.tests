import ./fixtures { built, example }

fn listed(text: Str) -> Text { of_file(built(text)) }

test "a fault's lines are listed below it, and unknown sections last" {
  text = """
    title "My lab"

    device r router

    fault f 1
      set r k ""
      avoid g
      accept r k "any value"

    fault g 2
      set r k "#2"
      hint look

    section NOTE undecided text "two\\nlines"

    section ICON safe hex ff00

    """

  expect listed(text) == text
}

test "the listing builds the same lab" { expect built(listed(example)) == built(example) }

test "any text reads back, and none can control a terminal" (text: Text) {
  expect built("title {word(text)}").lab.title == text
  expect not word(text).char_list().any(char => char.is_unsafe_to_print())
}

test "characters that JSON leaves alone are escaped too" {
  expect word("é\u{9b}\u{202e}") == `"é\u009b\u202e"`
  expect escaped(0x10ff80) == `\udbff\udf80`
}
