// A survey: squares of ground, each walked in zigzag lines of readings.
//
// Everything is held as it lies on the plan. A square's first line runs along its top, and each
// line's readings go from left to right, whichever way it was walked.
import ./reading { Cause, Reading, Value }

pub type Count = Int where it >= 1

// All of a survey's squares are the same shape.
pub data Shape {
  side: F64,        // in meters
  lines: Count,     // in each square
  readings: Count,  // in each line
}

pub data Line {
  readings: List<Reading?>,  // as they were entered, with none for unsurveyed ground
  shift: Int = 0,            // how many cells they have all been moved to the right
  hand_shift: Int? = none,   // the shift that a correction asked for, whether or not it helped
}

pub fn Line.was_put_back(self) -> Bool { @hand_shift is some(asked) and asked != @shift }

// Whether a correction covers this reading of the line, other than a shift that was put back.
pub fn Line.is_by_hand(self, reading: Reading) -> Bool {
  reading.is_corrected or @hand_shift == @shift
}

// The reading that lies at this position once the line has been shifted.
pub fn Line.at(self, position: Int) -> Reading? {
  claim if not was_surveyed(self, position) { result is none }
  claim if result is some(reading) { @readings[position - @shift] == reading }
  claim if was_surveyed(self, position) and was_surveyed(self, position - @shift) {
    result is not none
  }

  _ = try try @readings.get(position)
  try @readings.get(position - @shift)
}

// The cleaned value at each position, for making estimates.
pub fn Line.values(self) -> List<F64?> {
  List.filled_by(@readings.size, position => @at(position).map(reading => F64(reading.cleaned)))
}

pub fn Line.remove(edit self, cause: Cause, amount: Value) {
  claim same_line_entries(self, old self)
  claim every other: Cause { other == cause or same_line_amounts(self, old self, other) }

  for edit slot in @readings {
    if edit slot is some(reading) { reading.remove(cause, amount) }
  }
}

pub spec fn was_surveyed(line: Line, position: Int) -> Bool {
  0 <= position < line.readings.size and line.readings[position] is not none
}

pub data Square { name: Text, column: Int, row: Int, lines: List<Line> }

pub data Survey {
  title: Text,
  unit: Text,
  bearing: F64,  // of the first line, in degrees clockwise from north
  shape: Shape,
  columns: Int,
  rows: Int,
  squares: List<Square>,
  correction_count: Size? = none,  // none unless a corrections file has been applied
}

// Whether the line at this index in a square was walked from right to left.
pub fn is_return_line(index: Int) -> Bool { index % 2 == 1 }

// Where along its line a reading lies, given how many were taken on that line before it.
pub fn position_of_step(line_index: Int, step: Int, readings: Count) -> Int {
  if is_return_line(line_index) { readings - 1 - step } else { step }
}

pub fn Square.readings(self) -> List<Reading> {
  @lines.flat_map(line => line.readings.filter_map(reading => reading))
}

pub fn Square.has_readings_by_hand(self) -> Bool {
  @lines.any(line => line.readings.any(slot => slot is some(reading) and line.is_by_hand(reading)))
}

pub fn Survey.readings(self) -> List<Reading> { @squares.flat_map(square => square.readings()) }

// The index of the square at each column and row that has one.
pub fn Survey.places(self) -> Map<(Int, Int), Int> {
  var places = Map<(Int, Int), Int>()
  for index, square in @squares { places[(square.column, square.row)] = index }
  places
}

// Whether two surveys have the same squares, with the same numbers and blanks entered in each.
pub spec fn same_entries(a: Survey, b: Survey) -> Bool {
  a.squares.size == b.squares.size
    and every index in 0..a.squares.size { same_square_entries(a.squares[index], b.squares[index]) }
}

pub spec fn same_square_entries(a: Square, b: Square) -> Bool {
  a.name == b.name
    and a.column == b.column
    and a.row == b.row
    and a.lines.size == b.lines.size
    and every index in 0..a.lines.size { same_line_entries(a.lines[index], b.lines[index]) }
}

pub spec fn same_line_entries(a: Line, b: Line) -> Bool {
  a.readings.size == b.readings.size and every index in 0..a.readings.size {
    a.readings[index]?.original == b.readings[index]?.original
  }
}

// Whether each reading has had the same amount removed for this cause in both surveys.
pub spec fn same_amounts(a: Survey, b: Survey, cause: Cause) -> Bool {
  a.squares.size == b.squares.size and every index in 0..a.squares.size {
    same_square_amounts(a.squares[index], b.squares[index], cause)
  }
}

pub spec fn same_square_amounts(a: Square, b: Square, cause: Cause) -> Bool {
  a.lines.size == b.lines.size
    and every index in 0..a.lines.size { same_line_amounts(a.lines[index], b.lines[index], cause) }
}

spec fn same_line_amounts(a: Line, b: Line, cause: Cause) -> Bool {
  a.readings.size == b.readings.size and every index in 0..a.readings.size {
    a.readings[index]?.amount(cause) == b.readings[index]?.amount(cause)
  }
}

pub spec fn shifts_within(square: Square, limit: Int) -> Bool {
  every line in square.lines { -limit <= line.shift <= limit }
}

// Whether every square has all of its lines, and every line all of its readings and blanks.
pub spec fn is_whole(survey: Survey) -> Bool {
  every square in survey.squares { has_shape(square.lines, survey.shape) }
}

pub spec fn has_shape(lines: [Line], shape: Shape) -> Bool {
  lines.size == shape.lines and every line in lines { line.readings.size == shape.readings }
}
