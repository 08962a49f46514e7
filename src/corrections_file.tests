import ./sketches { sketch }

// Two squares, S1 and S2, with four lines of seven readings.
fn site() -> Survey {
  sketch(List.filled(4, Text("0 0 0 0 0 0 0 | 0 0 0 0 0 0 0")))
}

fn mistake_in(contents: [u8]) -> Text {
  _ = parse(contents, site()) catch e { return "{e.line_number}: {e.message}" }
  "none"
}

test "reads each correction, among empty lines and comments" {
  text = "\u{feff}# Ours\r\n\r\n stripe\tS2  2-3 -0.000001\r\n  # stripe\nmismatch S1 +1e6"
  expect parse(text, site()).map(own => (own.square, own.lines, own.places, own.action)) == [
    (1, Span { first: 1, last: 2 }, Span { first: 0, last: 6 }, :set(:stripe(-0.000_001))),
    (0, Span { first: 0, last: 3 }, Span { first: 0, last: 6 }, :set(:mismatch(1_000_000))),
  ]
}

const not_an_amount = "isn't a number from -1000000 to 1000000 with at most 6 decimals"

test "says what's wrong with a correction" {
  (line, message): (Text, Text) = each(
    ("Stripe S1 1 0", `there's no correction called "Stripe"`),
    ("stripe,S1,1,0", `there's no correction called "stripe,S1,1,0"`),
    ("stripe s1 1 0", "square s1 isn't in the layout"),
    ("stripe", `expected 4 words, as in "stripe A1 3 -2.5"`),
    ("mismatch S1 1 # why", `expected 3 words, as in "mismatch A1 10"`),
    ("stripe S1 3-2 0", "the range 3-2 is backwards"),
    ("stripe S1 0 0", "0 is outside the square, whose lines are 1 to 4"),
    ("stripe S1 4-5 0", "4-5 is outside the square, whose lines are 1 to 4"),
    ("iron S1 4 7-8", "7-8 is outside the square, whose places are 1 to 7"),
    ("iron S1 4", `expected 4 words, as in "iron A1 4-5 2-3"`),
    ("keep S1 even 1", `"even" isn't a line or a range of them, such as 4 or 4-5`),
  )

  expect mistake_in("# Ours\n\n{line}") == "3: {message}"
}

test "refuses an amount that couldn't be a reading" {
  word = each(".", "2,5", "2,", "0.0000001", "1000000.1", "-1000001", "1e999", "nan")
  expect mistake_in("{each("stripe S1 1", "mismatch S1")} {word}")
    == "1: \"{word}\" {not_an_amount}"
}

test "refuses lines that aren't a number or a range" {
  word = each("odd", "-1", "1-", "-", "1-2-3", "1--2", "1.0", "1,2", "99999999999999999999")
  expect mistake_in("stripe S1 {word} 0")
    == "1: \"{word}\" isn't a line or a range of them, such as 4 or 4-5"
}

test "a shift is a whole number, up to a third of a line" {
  expect mistake_in("shift S1 even -2\nshift S1 1-3 +2") == "none"
  word = each("3", "-3", "1.5", "left", "-9223372036854775808")
  expect mistake_in("shift S1 1 {word}")
    == "1: \"{word}\" isn't a whole number from -2 to 2 (a third of a line)"
}

test "reports the first mistake, even if a later line isn't UTF-8" {
  expect mistake_in(concat(["mismatch S9 0\nwall\n", [0xff]])) == "1: square S9 isn't in the layout"
  expect mistake_in(concat(["mismatch S1 0\n", [0xff], "\nwall"])) == "2: this isn't UTF-8"
}
