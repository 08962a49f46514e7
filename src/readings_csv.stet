// The table of every reading: where it ended up, and what was taken out of it.
import ./reading { Reading, Value }
import ./survey { Survey, position_of_step }

const heading = "square,line,reading,x,y,shift,drawn,original,cleaned,removed,stripe,mismatch,spike"

// The rows are in the order that they were walked, so that they can be read beside the field notes.
// No cell needs quotes, since a square's name is only letters, digits, - and _.
pub fn write(survey: Survey) -> Text {
  shape = survey.shape
  has_by_hand = survey.correction_count is not none
  var csv = if has_by_hand { "{heading},by_hand\n" } else { "{heading}\n" }
  for square in survey.squares {
    for index, line in square.lines {
      y = meters(square.row, index, shape.lines, shape.side)
      for step in 0..shape.readings {
        entered_at = position_of_step(index, step, shape.readings)
        reading = line.readings[entered_at] else continue
        position = entered_at + line.shift
        x = meters(square.column, position, shape.readings, shape.side)
        drawn = if line.at(position) is none { "no" } else { "yes" }
        csv.add("{square.name},{index + 1},{step + 1},{x},{y},{line.shift},{drawn},")
        csv.add(amounts(reading))
        if has_by_hand {
          csv.add(if line.is_by_hand(reading) { ",yes" } else { ",no" })
        }

        csv.add("\n")
      }
    }
  }

  csv
}

// The distance from the plan's left or top edge to the middle of one of a square's cells.
fn meters(squares_before: Int, cell: Int, cells: Int, side: F64) -> Text {
  distance = side * (F64(squares_before) + (F64(cell) + 0.5) / F64(cells))
  distance.to_fixed(4).without_trailing_zeros()
}

fn amounts(reading: Reading) -> Text {
  values: [Value; 6] = [
    reading.original,
    reading.cleaned,
    reading.removed(),
    reading.stripe,
    reading.mismatch,
    reading.spike,
  ]
  values.map(value => value.text().without_trailing_zeros()).join(",")
}
