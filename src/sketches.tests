// Helpers that make surveys for the tests, from a sketch or from a value for each cell.
import ./reading { Reading, Value }
import ./survey { Count, Line, Shape, Square, Survey }

// Cuts a site into a block of squares, named S1, S2 and so on. `value` is given a cell's x and y,
// which count from 0 at the plan's top left, and returns none for a blank.
pub fn cut_into_squares(
  columns: Size,
  rows: Size,
  shape: Shape,
  value: fn(Int, Int) -> Value?,
) -> Survey {
  squares = List.filled_by(columns * rows, index => {
    (column, row) = (index % columns, index / columns)
    lines = List.filled_by(shape.lines, line => Line {
      readings: List.filled_by(shape.readings, position => {
        Reading(try value(column * shape.readings + position, row * shape.lines + line))
      }),
    })

    Square { name: "S{index + 1}", column, row, lines }
  })

  Survey { title: "Site", unit: "", bearing: 90.0, shape, columns, rows, squares }
}

// The lines and readings in a square of 20 meters.
pub table Spacing | lines: Count | readings: Count {
  coarse          | 20           | 20
  medium          | 20           | 40
  fine            | 20           | 80
  dense           | 20           | 160
  close           | 40           | 80
}

pub fn Spacing.shape(self) -> Shape { Shape { side: 20.0, lines: @lines, readings: @readings } }

// A block of such squares, whose readings are whole numbers.
pub fn site(columns: Size, rows: Size, spacing: Spacing, value: fn(Int, Int) -> Int?) -> Survey {
  cut_into_squares(columns, rows, spacing.shape(), (x, y) => Value(try value(x, y)))
}

// What an instrument with one decimal shows.
pub fn displayed(value: F64) -> Value {
  Value.units(100_000 * ((10.0 * value).round().to_int() else panic("it's small")))
}

// Each text is a line, from left to right, with | between the squares and . for a blank. Lines are
// a meter apart.
pub fn sketch(lines: [Text], rows: Int = 1) -> Survey {
  values = lines.map(line => line.replace("|", " ").words().map(word => Value.read(word)))
  (columns, height) = (lines[0].split('|').count(), lines.size / rows)
  expect values.all(line => line.size == values[0].size)
  shape = Shape { side: F64(height), lines: height, readings: values[0].size / columns }
  cut_into_squares(columns, rows, shape, (x, y) => values[y][x])
}

// The cleaned values, where they end up, in the same form.
pub fn plan_of(survey: Survey) -> List<Text> {
  List.filled_by(survey.rows * survey.shape.lines, y => {
    squares = survey.squares.filter(square => square.row == y / survey.shape.lines)
    squares.map(square => line_text(square.lines[y % survey.shape.lines])).join(" | ")
  })
}

fn line_text(line: Line) -> Text {
  words = List.filled_by(line.readings.size, position => {
    line.at(position)?.cleaned.text().without_trailing_zeros() else "."
  })

  words.join(" ")
}
