const example = """
  # Two squares, corner to corner.
  title Long Acre #2
  unit ohm
  side 3
  lines 2
  readings 3
  layout
    A .
    . B

  square B
  7 8 9
  10 11 12
  square A
  1, 2.5, -3
  4 5 .
  """

fn originals(square: Square) -> List<List<Value?>> {
  square.lines.map(line => line.readings.map(reading => reading?.original))
}

// The mistake that's reported once a part of the example is replaced.
fn mistake(part: Str, replacement: Str) -> Text {
  _ = parse(example.replace_first(part, replacement)) catch e {
    return "{e.line_number}: {e.message}"
  }

  "accepted"
}

test "reads the settings and the layout" {
  survey = parse(example)
  expect survey.title == "Long Acre #2" and survey.unit == "ohm" and survey.bearing == 90.0
  expect survey.shape == Shape { side: 3.0, lines: 2, readings: 3 }
  expect survey.columns == 2 and survey.rows == 2
  expect survey.squares.map(square => "{square.name} {square.column} {square.row}")
    == ["A 0 0", "B 1 1"]
}

test "turns every second line around, with its blanks" {
  expect originals(parse(example).squares[0]) == [[1, 2.5, -3], [none, 5, 4]]
}

test "turns the fourth line around too, and counts neither comments nor empty lines" {
  head = "side 4\nlines 4\nreadings 2\nlayout\nA\nsquare A\n"
  survey = parse(head + "1 2\n# lunch\n3 4\n\n5 6\n7 8")
  expect originals(survey.squares[0]) == [[1, 2], [4, 3], [5, 6], [8, 7]]
}

test "accepts a file from a Windows editor" {
  expect parse("\u{feff}" + example.replace("\n", "\r\n")) == parse(example)
}

test "reports a mistake in the settings" {
  expect mistake("unit ohm", "unit") == "3: expected a setting and its value"
  expect mistake("unit ohm", "units ohm") == "3: there's no setting called \"units\""
  expect mistake("unit ohm", "side 4") == "4: side is set twice"
  expect mistake("unit ohm", "bearing 361") == "3: expected a number from 0 to 360"
  expect mistake("side 3", each("side 0", "side nan", "side 3 m"))
    == "4: expected a number from 0.01 to 10000"
  expect mistake("lines 2", "lines 0") == "5: expected a whole number above 0"
  expect mistake("readings 3", "") == "7: readings has to be set before the layout"
}

test "reports a mistake in the layout" {
  expect mistake("layout", "") == "8: expected a setting, or \"layout\" on a line of its own"
  expect parse("side 3\nlines 2") fails Mistake { line_number: 2, message: "there's no layout" }
  expect mistake(". B", "B")
    == "9: this row of the layout isn't as long as the first (write . for no square)"
  expect mistake(". B", "A B") == "9: A is in the layout twice"
  expect mistake(". B", "C B") == "9: square C is never entered"
  expect mistake(". B", ". .") == "11: square B isn't in the layout"
  expect mistake(". B", "=C B") == "9: \"=C\" can't name a square: use letters and digits, as in B2"
  expect mistake("A .\n  . B", "") == "7: the layout names no squares"
}

test "reports a slip in the word layout at its own line" {
  expect mistake("layout", each("Layout", "layot", "layout:", "layout A"))
    == "7: expected a setting, or \"layout\" on a line of its own"
}

test "reports a mistake in a square" {
  expect mistake("square A", "square B") == "14: square B is entered twice"
  expect mistake("square A", "square") == "14: expected one name after \"square\""
  expect mistake("square A", "square\rB A") == "14: expected one name after \"square\""
  expect mistake("7 8 9", "") == "11: square B has 1 line, but should have 2"
  expect mistake("7 8 9", each("7 8", "7,8,"))
    == "12: this line has 2 readings, but should have 3 (write . for a blank)"
  expect mistake("7 8 9", each("7,,9", "7, \t,9", " ,8,9", "7,,8 9"))
    == "12: this line has an empty cell (write . there)"
}

test "the rules for commas leave the settings and the headings alone" {
  expect mistake("Long Acre", ",Long Acre,, west") == "accepted"
  expect mistake("square A", each("square ,,A", "square A,,")) == "accepted"
}

test "reports a first heading with no space at its own line, though it would fit the layout" {
  expect parse("side 1\nlines 1\nreadings 2\nlayout\nA1\nsquareA1\n7 8") fails Mistake {
    line_number: 6,
    ..,
  }
}

test "a reading is never rounded or guessed at" {
  word = each("8o", "0.0000001", "1000000.1", "-1e7", "-", "nan")
  expect mistake("8", word)
    == "12: \"{word}\" isn't a number from -1000000 to 1000000 with at most 6 decimals"
  expect mistake("8", each("-1000000", "0.000001", "+.5")) == "accepted"
}

test "refuses a file with nothing to draw" {
  expect parse("") fails Mistake { line_number: 1, .. }
  expect parse([255]) fails Mistake { line_number: 1, .. }
  expect parse("side 1\nlines 1\nreadings 1\nlayout\nA\nsquare A\n.") fails Mistake {
    line_number: 4,
    ..,
  }
}

test "a damaged file is refused, or else has whole squares" (position: u8, new_byte: u8?) {
  var contents = copy example.bytes
  at = Int(position) % contents.size
  if new_byte is some(byte) { contents[at] = byte } else { contents.truncate(at) }
  survey = parse(contents) catch _ { return }
  for square in survey.squares {
    expect square.lines.size == survey.shape.lines
    expect square.lines.all(line => line.readings.size == survey.shape.readings)
  }
}

test "what's written reads back the same" {
  survey = parse(example.replace("unit ohm", each("unit ohm", "bearing 12.5")))
  expect parse(write(survey)) == survey
}
