// These tests run `clean`, and check the spec's rules on the readings.csv that it saves.
import server/scenarios
import ./commands { clean_text, saved, survey_text }
import ./main { with_tool }

// A few kinds of reading, so that walls, spikes and blanks often meet, and the extremes.
table Entry | text: Str {
  ground    | "0"
  faint     | "0.000001"
  wall      | "9"
  iron      | "-300.25"
  highest   | "1000000"
  lowest    | "-1000000"
  blank     | "."
}

type Side = Int where 1 <= it <= 9

// One row of readings.csv.
data Row {
  square: Text,
  line: Int,
  step: Int,
  x: Int,
  shift: Int,
  is_drawn: Bool,
  original: Text,
  cleaned: Amount,
  removed: Amount,
}

type Amount = Decimal(6)

// Readings are a meter apart, so that `x` counts cells.
fn parse_row(text: Str) -> Row? {
  [square, line, step, x, _, shift, drawn, original, cleaned, removed, ..] =
    text.split(',').list() else return none
  Row {
    square,
    line: try line.to_int(),
    step: try step.to_int(),
    x: try (try x.to_float()).floor().to_int(),
    shift: try shift.to_int(),
    is_drawn: drawn == "yes",
    original,
    cleaned: try Amount.read(cleaned),
    removed: try Amount.read(removed),
  }
}

// Cleans two squares side by side, each given as lines in the order that they were walked. Then it
// checks the spec's rules on the saved table, using none of the program's code. Returns the number
// of readings that were shifted.
fn check_rules(squares: [List<Text>]) -> Int {
  width = squares[0][0].words().count()
  var entered = List<(Text, Int, Int, Int, Text)>(), surveyed = Set<(Int, Int)>()
  for number, lines in squares {
    for index, line in lines {
      for step, word in line.words().list() {
        if word == "." { continue }
        x = number * width + if index % 2 == 0 { step } else { width - 1 - step }
        entered.push(("{number}", index + 1, step + 1, x, word))
        surveyed.add((x, index + 1))
      }
    }
  }

  result = clean_text(survey_text("0 1", squares, side: width))
  expect result.exit_code == if entered.is_empty() { 1 } else { 0 }
  if entered.is_empty() { return 0 }

  csv = saved("readings.csv")
  rows = csv.lines()[1..].map(text => parse_row(text) else panic("a row has numbers"))
  expect rows.map(row => (row.square, row.line, row.step, row.x - row.shift, row.original))
    == entered
  for row in rows {
    expect row.cleaned + row.removed == Amount.read(row.original)
    is_in_square = "{row.x.floor_div(width)}" == row.square
    expect row.is_drawn == (is_in_square and surveyed.has((row.x, row.line)))
  }

  for _, line in rows.group_by(row => (row.square, row.line)) {
    expect line.all(row => row.shift == line[0].shift)
    if line[0].shift != 0 { expect gain_from_shift(line, rows) > 0 }
  }

  rows.count(row => row.shift != 0)
}

fn gain_from_shift(line: [Row], rows: [Row]) -> Amount {
  var gain: Amount = 0
  for shifted in line.filter(row => row.is_drawn) {
    unshifted =
      line.first_where(row => row.x - row.shift == shifted.x) else panic("it was surveyed")
    for beside in rows {
      if beside.is_drawn and beside.x == shifted.x and (beside.line - shifted.line).abs() == 1 {
        gain += (unshifted.cleaned - beside.cleaned).abs()
          - (shifted.cleaned - beside.cleaned).abs()
      }
    }
  }

  gain
}

test "the saved table keeps the spec's rules, whatever the readings" (
  entries: [Entry; 23],
  lines: Side,
  readings: Side,
) with scenarios {
  squares = List.filled_by(2, square => List.filled_by(lines, line => {
    words = List.filled_by(readings, step => {
      Text(entries[((square * lines + line) * readings + step) % entries.size].text)
    })

    words.join(" ")
  }))

  with_tool(() => { _ = check_rules(squares) })
}

test "the saved table keeps the spec's rules when lines are shifted beside blanks" with scenarios {
  square: List<Text> = [
    "0 0 0 0 9 0 0 0 0", "2 . 2 2 2 2 11 2 2", "0 0 0 0 9 0 0 . 0", "0 0 0 0 9 0 0 0 0",
  ]
  with_tool(() => { expect check_rules([square, square]) == 16 })
}
