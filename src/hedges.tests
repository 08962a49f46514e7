// These tests leave ground unsurveyed beside a wall. The blanks mustn't change what's made of it.
import ./cleaning { clean }
import ./plan_errors { Errors, Truth }
import ./reading { Value }
import ./sketches { Spacing, site }

test "a wall that ends a reading or two short of blanks is kept" {
  survey = site(2, 2, :coarse, (x, y) => {
    if (x, y) == (39, 10) or (x >= 35 and y >= 20) { return none }
    if (y == 10 and x < 38) or (y == 30 and x < 33) { 70 } else { 50 }
  })

  expect clean(survey) == survey
}

type Thickness = Int where 1 <= it <= 6
type Move = Int where -1 <= it <= 1
type PlainReadings = Int where 1 <= it <= 3
type HeadingError = Int where -6 <= it <= 6

// README.md says that a wide wall has to carry on for more than five readings, blanks or not.
type BlankPercent = Int where 5 <= it <= 45

// The blanks cover the wall's own lines, or all of them, or more of each line than of the one
// above.
type Obstacle = tree | hedge | slanting_hedge

// It fills some lines of one square, carries on into the next, and ends short of an obstacle.
data EndingWall {
  spacing: Spacing,
  thickness: Thickness,
  move: Move,  // at the edge between the squares
  plain: PlainReadings,
  blank_percent: BlankPercent,
  obstacle: Obstacle,
  is_ditch: Bool,
  is_mirrored: Bool,
}

fn EndingWall.value(self, x: Int, y: Int) -> Int? {
  readings = @spacing.readings
  along = if @is_mirrored { 2 * readings - 1 - x } else { x }
  line = y - 8 - if along < readings { 0 } else { @move }
  is_on_its_lines = 0 <= line < @thickness
  slant = if @obstacle is :slanting_hedge { line / 2 } else { 0 }
  first_blank = 2 * readings - readings * @blank_percent / 100 - slant
  if along >= first_blank and (is_on_its_lines or @obstacle is not :tree) { return none }
  if not is_on_its_lines or along >= first_blank - @plain { return 50 }
  if @is_ditch { 30 } else { 70 }
}

fn EndingWall.truth(self, x: Int, y: Int) -> Truth {
  Truth { wall: F64((@value(x, y) else panic("it was surveyed")) - 50) }
}

test "just the stripes are removed from a wall that's seen to end, whatever blanks lie beyond it" (
  wall: EndingWall,
  heading_error: HeadingError,
) {
  set_time_limit(120s)
  survey = site(2, 1, wall.spacing, (x, y) => (try wall.value(x, y)) + y % 2 * heading_error)
  readings = Errors(clean(survey), :as_drawn, (x, y) => wall.truth(x, y)).readings()

  // No line is out of step, so every reading is drawn.
  expect readings.size == survey.readings().size
  expect readings.all(reading => (reading.error - readings[0].error).abs() <= 0.2)
}

test "stripes that run into a hedge are leveled, even if a ditch as deep lies along it" {
  ground = each(50, 30)
  survey = site(2, 1, :coarse, (x, y) => {
    if x >= 35 { return none }
    (if x == 34 { ground } else { 50 }) + if y == 10 { 20 } else { 0 }
  })

  for square in clean(survey).squares { expect square.lines[10].at(0)?.stripe == 20 }
}

test "a line that doesn't carry on is still a stripe, if just its last two readings are plain" {
  survey = site(2, 1, :coarse, (x, y) => {
    if x >= 35 { none } else if y == 10 and 20 <= x < 33 { 70 } else { 50 }
  })

  expect clean(survey).squares[1].lines[10].at(0)?.stripe == 20
}

test "a wall behind a hedge isn't a mismatch" {
  survey = site(2, 1, :coarse, (x, _) => {
    if x < 20 { 50 } else if x < 24 { none } else if x == 24 { 78 } else { 58 }
  })

  cleaned = clean(survey)
  expect cleaned.squares.map(square => square.readings()[0].mismatch) == [-4, 4]
  expect cleaned.readings().all(reading => reading.removed() == reading.mismatch)
}

// These are in quarters of a meter, which are rounded down to whole cells.
type WallStart = Int where -24 <= it <= 24
type WallWidth = Int where 1 <= it <= 8
type HedgeStart = Int where -16 <= it <= 12
type HedgeWidth = Int where 4 <= it <= 24
type Mismatch = Int where -30 <= it <= 30

// A wall, and a hedge within four meters of the edge between two squares. They run beside that
// edge, on either side of it.
data Border {
  spacing: Spacing,
  is_downward: Bool,
  wall: (WallStart, WallWidth),
  hedge: (HedgeStart, HedgeWidth),
  is_ditch: Bool,
}

fn Border.step(self, mismatch: Int) -> Value {
  cells = if @is_downward { @spacing.lines } else { @spacing.readings }
  (columns, rows) = if @is_downward { (1, 2) } else { (2, 1) }
  survey = site(columns, rows, @spacing, (x, y) => {
    at = (if @is_downward { y } else { x }) - cells
    if covers(@hedge, at, cells) { return none }
    ground = if at < 0 { 50 } else { 50 + mismatch }
    if not covers(@wall, at, cells) { return ground }
    if @is_ditch { ground - 20 } else { ground + 20 }
  })

  // A wall along whole lines would be leveled as stripes.
  squares = clean(survey, cleaning.Options { skipped: [:stripes] }).squares
  squares[1].readings()[0].mismatch - squares[0].readings()[0].mismatch
}

fn covers(strip: (Int, Int), at: Int, cells: Int) -> Bool {
  0 <= at - strip.0 * cells / 80 < strip.1 * cells / 80
}

test "just the mismatch is removed, wherever a hedge and a wall lie beside the edge" (
  border: Border,
  mismatch: Mismatch,
) {
  set_time_limit(120s)
  expect border.step(mismatch) == Value(mismatch)
}

test "iron that's the only reading near an edge is tamed, and isn't a mismatch" {
  survey = site(2, 1, :coarse, (x, y) => {
    if (x, y) == (24, 10) { 400 } else if 20 <= x < 25 { none } else { 50 }
  })

  expect clean(survey).readings().all(reading => reading.cleaned == 50)
}
