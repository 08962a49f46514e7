// Reads and writes a survey file. It has some settings, then the layout, then each square's
// readings in the order that they were walked. README.md describes it.
part survey_file_rules

import ./input_file { Mistake, Row, parse_amount, significant_row }
import ./reading { Reading, Value, is_untouched }
import ./survey { Count, Line, Shape, Square, Survey, has_shape, is_return_line, is_whole }

// Stands for a square, or a single reading, that wasn't surveyed.
const blank = "."

const name_characters = ascii_set_where(c => c is 'a'..='z' | 'A'..='Z' | '0'..='9' | '-' | '_')
const separators = ascii_set(" \t,")

const mixed_squares = "separate the squares all in the same way, by commas or by spaces"

const mixed_readings =
  "separate the readings all in the same way, by commas or by spaces (decimals take a point)"

type Setting = title | unit | bearing | side | lines | readings

// Unlike those of a correction, these may be separated by commas.
fn words_of(row: Row) -> List<Str> { words_in(row.text) }

fn words_in(text: Str) -> List<Str> {
  text.split_in(separators).filter(word => not word.is_empty())
}

// Commas divide a row into cells. Returns the number of words in each.
fn cell_sizes(row: Row) -> List<Int> { row.text.split_in(",").map(cell => words_in(cell).size) }

// Fails if the commas leave any doubt about which entry is which.
fn check_commas(row: Row, mixed_message: Str) {
  claim succeeds == has_clear_commas(row)
  claim if fails mistake { mistake.line_number == row.number }

  sizes = cell_sizes(row)
  last = sizes.find_last_where(size => size != 0) else return
  if sizes[..last].has(0) {
    fail row.mistake("this line has an empty cell (write . there)")
  }

  if last > 0 and sizes[..last + 1].any(size => size != 1) { fail row.mistake(mixed_message) }
}

fn starts_square(row: Row) -> Bool { row.text.words().first() == "square" }

// Where the layout puts a square, and the line of the file that says so.
data Place { column: Int, row: Int, line_number: Int }

pub fn parse(contents: [u8]) -> Survey {
  claim if succeeds { is_whole(result) }
  claim if succeeds { is_read_from(result, significant_rows(contents)) }

  // A mistake is reported at a line that the file has.
  claim if fails mistake { 1 <= mistake.line_number <= contents.parts('\n').size }

  parse_rows(significant_rows(contents))
}

fn parse_rows(rows: [Row]) -> Survey {
  claim if succeeds { is_whole(result) and is_read_from(result, rows) }
  claim if fails mistake {
    if rows.is_empty() { mistake.line_number == 1 } else { is_at_a_row(mistake, rows) }
  }

  layout_at = rows.find_where(row => row.text == "layout") else fail missing_layout(rows)
  var survey = parse_settings(rows[..layout_at], rows[layout_at])
  (layout, blocks) = cut_before_square(rows[layout_at + 1..])
  places = parse_layout(layout)
  if places.is_empty() { fail rows[layout_at].mistake("the layout names no squares") }
  survey.columns = words_of(layout[0]).size
  survey.rows = layout.size
  survey.squares = parse_squares(blocks, places, survey.shape)
  prove every square in survey.squares {
    is_named_at(square.name, layout, square.column, square.row)
  }

  prove every y, row in layout {
    every x, name in words_of(row) {
      name == "." or any square in survey.squares { square.column == x and square.row == y }
    }
  }

  prove is_laid_out_as(survey, layout)
  if survey.readings().is_empty() { fail rows[layout_at].mistake("every reading is blank") }

  survey
}

// The word "layout" belongs where the settings stop, so that's the line to look at.
fn missing_layout(rows: [Row]) -> Mistake {
  claim if rows.is_empty() { result.line_number == 1 } else { is_at_a_row(result, rows) }

  for row in rows {
    if Setting.from_name(row.text.words().first() else "") is none {
      return row.mistake("expected a setting, or \"layout\" on a line of its own")
    }
  }

  Mistake { line_number: rows.last()?.number else 1, message: "there's no layout" }
}

fn significant_rows(contents: [u8]) -> List<Row> {
  claim if succeeds { are_rows_of(result, contents.parts('\n')) }
  claim succeeds == every line in contents.parts('\n') { line.utf8() is not none }
  claim if fails mistake {
    contents.parts('\n').get(mistake.line_number - 1) is some(line) and line.utf8() is none
  }

  var rows = List<Row>()
  for index, bytes in contents.split('\n').list() {
    if significant_row(index + 1, bytes) is some(row) { rows.push(row) }
  }

  rows
}

fn cut_before_square(rows: [Row]) -> ([Row], [Row]) {
  at = rows.find_where(row => starts_square(row)) else rows.size
  (rows[..at], rows[at..])
}

// Returns a survey that has no squares yet.
fn parse_settings(rows: [Row], layout_heading: Row) -> Survey {
  claim if fails mistake {
    is_at_a_row(mistake, rows) or mistake.line_number == layout_heading.number
  }

  var title = "Survey", unit = "", bearing = 90.0, seen = Set<Text>()
  var side: F64? = none, lines: Count? = none, readings: Count? = none
  for row in rows {
    [name, value] = row.text.words_n(2) else fail row.mistake("expected a setting and its value")
    if seen.has(name) { fail row.mistake("{name} is set twice") }
    seen.add(name)
    setting = Setting.from_name(name) else fail row.mistake("there's no setting called \"{name}\"")
    match setting {
      :title => title = value
      :unit => unit = value
      :bearing => bearing = parse_between(row, value, 0.0, 360.0)
      :side => side = parse_between(row, value, 0.01, 10_000.0)
      :lines => lines = parse_count(row, value)
      :readings => readings = parse_count(row, value)
    }
  }

  shape = Shape {
    side: side else fail layout_heading.mistake("side has to be set before the layout"),
    lines: lines else fail layout_heading.mistake("lines has to be set before the layout"),
    readings: readings else fail layout_heading.mistake("readings has to be set before the layout"),
  }

  Survey { title, unit, bearing, shape, columns: 0, rows: 0, squares: [] }
}

fn parse_between(row: Row, text: Str, low: F64, high: F64) -> F64 {
  if text.to_float() is some(number) and low <= number <= high { return number }
  fail row.mistake("expected a number from {low} to {high}")
}

fn parse_count(row: Row, text: Str) -> Count {
  if text.to_int() is some(number) and Count.of(number) is some(count) { return count }
  fail row.mistake("expected a whole number above 0")
}

fn parse_layout(rows: [Row]) -> Map<Text, Place> {
  claim if succeeds {
    every row in rows {
      has_clear_commas(row) and words_of(row).size == words_of(rows[0]).size
    }
  }

  claim if succeeds {
    every name, place in result {
      is_named_at(name, rows, place.column, place.row)
        and place.line_number == rows[place.row].number
    }
  }

  claim if succeeds {
    every y, row in rows {
      every x, name in words_of(row) {
        name == "." or (result.get(name) is some(place) and place.column == x and place.row == y)
      }
    }
  }

  claim if fails mistake { is_at_a_row(mistake, rows) }

  var places = Map<Text, Place>()
  width = if rows.is_empty() { 0 } else { words_of(rows[0]).size }
  for index, row in rows {
    if row.text.strip_prefix("square") is some(rest) and places.has(rest) {
      fail row.mistake("expected a space after \"square\"")
    }

    check_commas(row, mixed_squares)
    names = words_of(row)
    if names.size != width {
      fail row.mistake("this row of the layout isn't as long as the first (write . for no square)")
    }

    for column, name in names {
      if name == blank { continue }
      if name.starts_with("-") or not name.bytes.all(byte => name_characters.has(byte)) {
        fail row.mistake("\"{name}\" can't name a square: use letters and digits, as in B2")
      }

      if places.has(name) { fail row.mistake("{name} is in the layout twice") }
      places[name] = Place { column, row: index, line_number: row.number }
    }
  }

  places
}

fn parse_squares(rows: [Row], places: Map<Text, Place>, shape: Shape) -> List<Square> {
  claim if succeeds {
    are_entered_as(result, rows) and are_placed_by(result, places)
  }

  claim if succeeds {
    every square in result { has_shape(square.lines, shape) }
  }

  claim if fails mistake {
    is_at_a_row(mistake, rows)
      or any _, place in places { place.line_number == mistake.line_number }
  }

  entered = parse_blocks(rows, places, shape)
  spec blocks = entered
  squares = place_squares(entered, places)
  prove every name, lines in blocks {
    any square in squares { square.name == name and square.lines == lines }
  }

  prove every at in 0..rows.size {
    if is_kept(blocks, rows, at) {
      any square in squares {
        is_entered_at(square.name, square.lines, rows, at) and square.lines.size == shape.lines
      }
    }
  }

  squares
}

// Returns the lines of each square, by its name.
fn parse_blocks(rows: [Row], places: Map<Text, Place>, shape: Shape) -> Map<Text, List<Line>> {
  claim if succeeds {
    every name, lines in result {
      places.has(name)
        and has_shape(lines, shape)
        and any at in 0..rows.size { is_entered_at(name, lines, rows, at) }
    }
  }

  claim if succeeds {
    every index in 0..rows.size {
      any at in 0..=index { index <= at + shape.lines and is_kept(result, rows, at) }
    }
  }

  claim if fails mistake { is_at_a_row(mistake, rows) }

  var entered = Map<Text, List<Line>>(), at = 0
  while at < rows.size {
    invariant 0 <= at <= rows.size
    invariant every name, lines in entered {
      places.has(name)
        and has_shape(lines, shape)
        and any start in 0..rows.size { is_entered_at(name, lines, rows, start) }
    }

    invariant every index in 0..at {
      any start in 0..=index {
        index <= start + shape.lines and is_kept(entered, rows, start)
      }
    }

    heading = rows[at]
    ["square", name] =
      words_of(heading) else fail heading.mistake("expected one name after \"square\"")
    if not places.has(name) { fail heading.mistake("square {name} isn't in the layout") }
    if entered.has(name) { fail heading.mistake("square {name} is entered twice") }

    (body, _) = cut_before_square(rows[at + 1..])
    lines = parse_lines(body, shape)
    if lines.size != shape.lines {
      found = lines.size.with_noun("line", "lines")
      fail heading.mistake("square {name} has {found}, but should have {shape.lines}")
    }

    prove is_entered_at(name, lines, rows, at)
    entered[name] = lines
    prove is_kept(entered, rows, at)
    at += 1 + body.size
  }

  entered
}

fn parse_lines(rows: [Row], shape: Shape) -> List<Line> {
  claim if succeeds {
    result.size == rows.size and every index, line in result {
      line.readings.size == shape.readings and is_walked_as(line, index, rows[index])
    }
  }

  // It's the first bad row that's reported.
  claim if fails mistake {
    any at, row in rows {
      row.number == mistake.line_number
        and not is_full_line(row, shape)
        and every earlier in rows[..at] { is_full_line(earlier, shape) }
    }
  }

  var lines = List<Line>()
  for index, row in rows { lines.push(parse_line(row, index, shape)) }
  lines
}

// Returns the squares in the layout's order, whichever order they were entered in.
fn place_squares(take entered: Map<Text, List<Line>>, places: Map<Text, Place>) -> List<Square> {
  claim if succeeds { are_placed_by(result, places) }
  claim if succeeds {
    every square in result { (old entered).get(square.name) == square.lines }
  }

  claim if fails mistake {
    any name, place in places {
      place.line_number == mistake.line_number and not (old entered).has(name)
    }
  }

  var squares = List<Square>()
  for name, place in places {
    invariant every other, _ in places {
      if _rest.has(other) { entered.get(other) == (old entered).get(other) }
    }

    lines = entered.swap_remove(name) else fail Mistake {
      line_number: place.line_number,
      message: "square {name} is never entered",
    }

    squares.push(Square { name, column: place.column, row: place.row, lines })
  }

  squares
}

fn parse_line(row: Row, index: Size, shape: Shape) -> Line {
  claim succeeds == is_full_line(row, shape)
  claim if succeeds { is_walked_as(result, index, row) }
  claim if fails mistake { mistake.line_number == row.number }

  check_commas(row, mixed_readings)
  var readings = List<Reading?>()
  for word in words_of(row) { readings.push(parse_reading(row, word)) }
  if readings.size != shape.readings {
    found = readings.size.with_noun("reading", "readings")
    fail row.mistake(
      "this line has {found}, but should have {shape.readings} (write . for a blank)"
    )
  }

  if is_return_line(index) { readings.reverse() }
  Line { readings }
}

fn parse_reading(row: Row, word: Str) -> Reading? {
  claim succeeds == is_entry(word)
  claim if succeeds { is_written_as(result, word) }
  claim if fails mistake { mistake.line_number == row.number }

  if word == blank { return none }
  Reading(parse_amount(row, word))
}

pub fn write(survey: Survey) -> Text {
  var text = "title {survey.title}\n"
  if not survey.unit.is_empty() { text.add("unit {survey.unit}\n") }
  text.add("bearing {survey.bearing}\nside {survey.shape.side}\n")
  text.add("lines {survey.shape.lines}\nreadings {survey.shape.readings}\n\nlayout\n")

  var layout = List.filled(survey.rows, List.filled(survey.columns, Text(blank)))
  for square in survey.squares { layout[square.row][square.column] = square.name }
  for names in layout {
    text.add("{names.map(name => name.pad_start(4)).join(" ")}\n")
  }

  for square in survey.squares {
    text.add("\nsquare {square.name}\n")
    for index, line in square.lines {
      var words =
        line.readings.map(reading => reading?.original.text().without_trailing_zeros() else blank)
      if is_return_line(index) { words.reverse() }
      text.add("{words.join(" ")}\n")
    }
  }

  text
}
