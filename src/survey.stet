// A survey: squares of ground, each walked in zigzag lines of readings.
//
// Everything is held as it lies on the plan. A square's first line runs along its top, and each
// line's readings go from left to right, whichever way it was walked.

// An exact number, in the survey's own unit.
pub type Value = Decimal(6)

pub type Count = Int where it >= 1

// All of a survey's squares are the same shape.
pub data Shape {
  side: F64,        // in meters
  lines: Count,     // in each square
  readings: Count,  // in each line
}

pub type Reading { pub readonly original: Value }

pub fn Reading.new(original: Value) -> Reading { Reading { original } }

// A reading is none where the ground wasn't surveyed.
pub data Line { readings: List<Reading?> }

pub data Square { name: Text, column: Int, row: Int, lines: List<Line> }

pub data Survey {
  title: Text,
  unit: Text,
  bearing: F64,  // of the first line, in degrees clockwise from north
  shape: Shape,
  columns: Int,
  rows: Int,
  squares: List<Square>,
}

// Whether the line at this index in a square was walked from right to left.
pub fn is_return_line(index: Int) -> Bool { index % 2 == 1 }

pub fn Square.readings(self) -> List<Reading> {
  @lines.flat_map(line => line.readings.filter_map(reading => reading))
}

pub fn Survey.readings(self) -> List<Reading> { @squares.flat_map(square => square.readings()) }
