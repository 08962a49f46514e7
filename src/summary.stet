// Says in a few lines what cleaning did to each square.
import printf
import unicode
import ./reading { Value }
import ./smoothing { Gaps }
import ./survey { Square, Survey }

pub fn write(survey: Survey) -> Text {
  readings = survey.readings().size
  squares = survey.squares.size.with_noun("square", "squares")
  title = printf.replace_control_chars(survey.title)
  var text = "{title}: {readings.with_noun("reading", "readings")} in {squares}\n\n"

  var rows: List<List<Text>> = [
    ["square", "largest stripe", "mismatch", "readings tamed", "lines shifted"],
  ]
  for square in survey.squares { rows.push(row(square)) }
  text.add(unicode.format_table(rows, [:left, :right, :right, :right, :right]))

  hidden = readings - survey.squares.sum(square => drawn_count(square))
  if hidden > 0 {
    text.add("\nShifted off the surveyed ground, and only listed in readings.csv: ")
    text.add("{hidden.with_noun("reading", "readings")}\n")
  }

  if survey.correction_count is some(count) {
    text.add("\nCorrections by hand: {count}\n")
    for square in survey.squares { text.add(put_back_note(square)) }
  }

  text
}

// The paragraph that ends the summary when the smooth plan is saved.
pub fn gaps_note(gaps: Gaps) -> Text {
  if gaps.total == 0 { return "" }
  "\nGaps closed in smooth.svg: {gaps.closed.with_commas()} of {gaps.total.with_commas()}\n"
}

fn put_back_note(square: Square) -> Text {
  var numbers = List<Text>()
  for index, line in square.lines {
    if line.was_put_back() { numbers.push("{index + 1}") }
  }

  if numbers.is_empty() { return "" }
  "Lines of {square.name} put back, since shifting didn't help: {numbers.join(", ")}\n"
}

fn row(square: Square) -> List<Text> {
  readings = square.readings()
  [
    square.name,
    amount(readings.map(reading => reading.stripe.abs()).max()),
    amount(readings.first()?.mismatch),
    "{readings.count(reading => reading.spike != 0)}",
    "{square.lines.count(line => line.shift != 0)}",
  ]
}

// A square that's all blank has no amounts.
fn amount(value: Value?) -> Text { value?.text().without_trailing_zeros() else "-" }

fn drawn_count(square: Square) -> Int {
  square.lines.sum(line => line.values().count(value => value is not none))
}
