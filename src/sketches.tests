// Helpers that write small surveys the way that they look on the plan.
import ./reading { Reading, Value }
import ./survey { Line, Shape, Square, Survey }

// Each text is a line, from left to right, with | between the squares and . for a blank. Lines are
// a meter apart.
pub fn sketch(lines: [Text], rows: Int = 1) -> Survey {
  columns = lines[0].split('|').count()
  height = lines.size / rows
  var squares = List<Square>()
  for row in 0..rows {
    for column in 0..columns {
      parts = lines[row * height..(row + 1) * height].map(line => {
        sketch_line(line.split('|').list()[column])
      })

      squares.push(Square { name: "S{squares.size + 1}", column, row, lines: parts })
    }
  }

  shape = Shape { side: F64(height), lines: height, readings: squares[0].lines[0].readings.size }
  Survey { title: "Sketch", unit: "", bearing: 90.0, shape, columns, rows, squares }
}

fn sketch_line(text: Str) -> Line {
  Line { readings: text.words().map(word => Value.read(word).map(value => Reading(value))) }
}

// The cleaned values, where they end up, in the same form.
pub fn plan_of(survey: Survey) -> List<Text> {
  List.filled_by(survey.rows * survey.shape.lines, y => {
    squares = survey.squares.filter(square => square.row == y / survey.shape.lines)
    squares.map(square => line_text(square.lines[y % survey.shape.lines])).join(" | ")
  })
}

fn line_text(line: Line) -> Text {
  words = List.filled_by(line.readings.size, position => {
    line.at(position)?.cleaned.text().without_trailing_zeros() else "."
  })

  words.join(" ")
}
