fn records_in(file: [u8]) -> List<Record> { pool.from_sections(container.decode(file)).records() }

fn mistake_in(text: Str) -> Text {
  _ = build(text) catch e { return "{e.line else 0}: {e.message}" }
  "none"
}

test "an indented line belongs to the fault above it" {
  text = """
    title T
    device r router
    fault f 1

      # The next hint is the fault's.
      hint mine
    \tset r k v
    hint ours
    """

  expect records_in(build(text))[2..] == [
    Record { kind: :hint, fields: ["ours"] },
    Record { kind: :fault, fields: ["f", "1"] },
    Record { kind: :fault_set, fields: ["f", "r", "k", "v"] },
    Record { kind: :fault_hint, fields: ["f", "mine"] },
  ]
}

test "words may be quoted, and a comment ends the line" {
  expect split_words(`a "b c" "" "say \"é\"\n\\" it's#1 # "note`)
    == ["a", "b c", "", "say \"é\"\n\\", "it's#1"]
}

test "a file from Windows builds the same master" {
  expect build("\u{feff}title T\r\nhint h\r\n") == build("title T\nhint h")
}

test "a mistake is reported with its line" {
  expect mistake_in("") == "0: a lab needs exactly one title"
  expect mistake_in("title T\n\nport r:a") == "3: there's no device r"
  expect mistake_in("titel T") == "1: a line can't begin with titel"
  expect mistake_in("title My lab") == "1: expected title TEXT, with quotes around any spaces"
  expect mistake_in(" title T") == "1: title can't be indented"
  expect mistake_in("fault f 1\nunset r k") == "2: unset has to be indented below a fault"
  expect mistake_in("fault f 1\ntitle T\n hint h") == "3: an indented line has to be below a fault"
  expect mistake_in(each(`title "T`, `title "T\"`, `title "T\`)) == "1: a quote is left open"
  expect mistake_in(each(`title a"b"`, `title "a"b`)) == "1: quotes have to go around a whole word"
  expect mistake_in(`title "C:\labs"`).starts_with(`1: in quotes, write \\ for a backslash`)
}

test "a section needs a free tag, a decision and contents" {
  expect mistake_in("section {each("ANSW", "STRS", "MARK", "FAC+")} safe hex 00")
    .ends_with("is taken")
  expect mistake_in("section ICON safe hex 00\nsection ICON drop hex 01")
    == "2: the tag ICON is taken"
  operands = each(
    "ICON safe hex",
    "ICONS safe hex 00",
    "ICON ok hex 00",
    "ICON safe hex 0",
    "ICON safe raw 00",
  )
  expect mistake_in("section {operands}").starts_with("1: expected section TAG")
}
