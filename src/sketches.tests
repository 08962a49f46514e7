// Helpers that write small surveys the way that they look on the plan.
import ./reading { Reading, Value }
import ./survey { Count, Line, Shape, Square, Survey }

// Each text is a line, from left to right, with | between the squares and . for a blank. Lines are
// a meter apart.
pub fn sketch(lines: [Text], rows: Int = 1) -> Survey {
  columns = lines[0].split('|').count()
  height = lines.size / rows
  var squares = List<Square>()
  for row in 0..rows {
    for column in 0..columns {
      parts = lines[row * height..(row + 1) * height].map(line => {
        sketch_line(line.split('|').list()[column])
      })

      squares.push(Square { name: "S{squares.size + 1}", column, row, lines: parts })
    }
  }

  shape = Shape { side: F64(height), lines: height, readings: squares[0].lines[0].readings.size }
  Survey { title: "Sketch", unit: "", bearing: 90.0, shape, columns, rows, squares }
}

fn sketch_line(text: Str) -> Line {
  Line { readings: text.words().map(word => Value.read(word).map(value => Reading(value))) }
}

// The cleaned values, where they end up, in the same form.
pub fn plan_of(survey: Survey) -> List<Text> {
  List.filled_by(survey.rows * survey.shape.lines, y => {
    squares = survey.squares.filter(square => square.row == y / survey.shape.lines)
    squares.map(square => line_text(square.lines[y % survey.shape.lines])).join(" | ")
  })
}

fn line_text(line: Line) -> Text {
  words = List.filled_by(line.readings.size, position => {
    line.at(position)?.cleaned.text().without_trailing_zeros() else "."
  })

  words.join(" ")
}

// The lines and readings in a square of 20 meters.
pub table Spacing | lines: Count | readings: Count {
  coarse          | 20           | 20
  medium          | 20           | 40
  fine            | 20           | 80
  dense           | 20           | 160
  close           | 40           | 80
}

// A block of such squares. `value` is given a cell's x and y, which count from 0 at the plan's top
// left, and returns none for a blank.
pub fn site(columns: Size, rows: Size, spacing: Spacing, value: fn(Int, Int) -> Int?) -> Survey {
  shape = Shape { side: 20.0, lines: spacing.lines, readings: spacing.readings }
  squares = List.filled_by(columns * rows, index => {
    (column, row) = (index % columns, index / columns)
    lines = List.filled_by(shape.lines, line => Line {
      readings: List.filled_by(shape.readings, position => {
        entered = try value(column * shape.readings + position, row * shape.lines + line)
        Reading(Value(entered))
      }),
    })

    Square { name: "S{index + 1}", column, row, lines }
  })

  Survey { title: "Site", unit: "", bearing: 90.0, shape, columns, rows, squares }
}
