// Chooses the lines and places to number along a picture's margins, so that no two numbers touch.
import ./survey { Count, Survey }

// These are in pixels.
pub const font_size = 11.0
const digit_width = 7.0
const spacing = 4.0

// A line or a place, and how many pixels along the margin its middle is.
pub data Mark { number: Int, at: F64 }

// `side` is a square's, in pixels.
pub fn lines(survey: Survey, side: F64) -> List<Mark> {
  marks(survey.rows, side, survey.shape.lines, font_size + spacing)
}

pub fn places(survey: Survey, side: F64) -> List<Mark> {
  digits = "{survey.shape.readings}".size
  marks(survey.columns, side, survey.shape.readings, digit_width * F64(digits) + spacing)
}

// Chooses among the cells of a row or a column of squares, so that each mark has this much room.
fn marks(squares: Int, side: F64, cells: Count, room: F64) -> List<Mark> {
  cell_size = side / F64(cells)
  step = round_step(room / cell_size)
  var chosen = List<Mark>()
  for square in 0..squares {
    for multiple in 0..=cells / step {
      number = if multiple == 0 { 1 } else { multiple * step }
      at = side * F64(square) + cell_size * (F64(number) - 0.5)
      if chosen.last() is some(previous) and at - previous.at < room { continue }
      chosen.push(Mark { number, at })
    }
  }

  chosen
}

// The first of 1, 2, 5, 10, 20 and so on that's at least this large.
fn round_step(least: F64) -> Int {
  var power = 1
  loop {
    for factor in [1, 2, 5] {
      if F64(factor * power) >= least { return factor * power }
    }

    power *= 10
  }
}
