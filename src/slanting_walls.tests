// These tests bury long walls, survey them with faults, and compare the plan with what was buried.
import random { Rng }
import ./buried_villa { bury_villa }
import ./cleaning { clean }
import ./plan_errors { Errors, Truth, is_mostly_ground, mean_error, root_mean_square }
import ./sketches { cut_into_squares, displayed }
import ./survey { Shape }
import ./villa { uniform }

// `buried` and `readings` have a list for each line of the whole site, and `width` is the number of
// readings in a line of one square. Lines are a meter apart.
fn errors_after_cleaning(
  buried: [List<F64>],
  readings: [List<F64>],
  width: Int,
  rows: Int,
) -> Errors {
  lines = readings.size / rows
  shape = Shape { side: F64(lines), lines, readings: width }
  columns = readings[0].size / width
  cleaned = clean(cut_into_squares(columns, rows, shape, (x, y) => displayed(readings[y][x])))
  Errors(cleaned, :as_entered, (x, y) => Truth { wall: buried[y][x] })
}

// The sketched site has two rows of four squares, each with 8 lines of 10 readings.
type SiteLine = Int where 0 <= it <= 15
type Column = Int where 0 <= it <= 3
type Move = Int where -1 <= it <= 1
type Zero = Int where -30 <= it <= 30

data Wall {
  first_line: SiteLine,
  moves: [Move; 3],  // at each edge between squares
  seen_end: Run,  // how much of a line it covers in the square at one end, where it's seen to stop
  other_end: OtherRun,
  is_mirrored: Bool,
  is_ditch: Bool,
  is_thick: Bool,
}

type Run = Int where 3 <= it <= 9
type OtherRun = Int where 0 <= it <= 10

// All of its thickness stays on the site. A line that only adds to one edge of a wall, in one
// square, can't be told from a stripe.
fn Wall.line(self, column: Int) -> Int {
  last = if @is_thick { 14 } else { 15 }
  var line = min(@first_line, last)
  for move in @moves[..column] { line = (line + move).clamp(0, last) }
  line
}

fn Wall.height_at(self, x: Int, y: Int) -> F64 {
  along = if @is_mirrored { 39 - x } else { x }
  is_on_line = y == @line(x / 10) or (@is_thick and y == @line(x / 10) + 1)
  if not (is_on_line and 10 - @seen_end <= along < 30 + @other_end) { return 0.0 }
  if @is_ditch { -20.0 } else { 20.0 }
}

data Faults {
  zeros: [Zero; 8],
  heading_error: HeadingError,
  stray_column: Column,  // one line has a stripe of its own, well away from the wall
  stray_stripe: Zero,
}

type HeadingError = Int where -6 <= it <= 6

test "the plan shows just the wall that was buried, whichever lines it follows" (
  wall: Wall,
  faults: Faults,
) {
  buried = List.filled_by(16, y => List.filled_by(40, x => wall.height_at(x, y)))
  stray_line = (wall.line(faults.stray_column) + 5) % 16
  readings = List.filled_by(16, y => List.filled_by(40, x => {
    stray = if (x / 10, y) == (faults.stray_column, stray_line) { faults.stray_stripe } else { 0 }
    buried[y][x] + F64(faults.zeros[y / 8 * 4 + x / 10] + y % 2 * faults.heading_error + stray)
  }))

  errors = errors_after_cleaning(buried, readings, width: 10, rows: 2)

  // Each stripe and mismatch is rounded to a tenth, so two readings can be out by 0.2 between them.
  expect errors.worst() <= 0.2
}

// Adds noise of 1.5, and mismatched squares of 20 by 20 readings with a stripe on every line.
fn walk(edit rng: Rng, buried: [List<F64>]) -> List<List<F64>> {
  var readings = copy buried
  for square in 0..9 {
    zero = uniform(edit rng, 40.0, 70.0)
    heading_error = uniform(edit rng, 1.0, 4.0)
    for y in square / 3 * 20..square / 3 * 20 + 20 {
      stripe = F64(y % 2) * heading_error + 0.8 * rng.normal()
      for x in square % 3 * 20..square % 3 * 20 + 20 {
        readings[y][x] += zero + stripe + 1.5 * rng.normal()
      }
    }
  }

  readings
}

// Noise alone takes half the height of about 1 in 1,000 of these readings, and leaves a line of 20
// out by about 0.33. This counts over several sites, since one line holds a tenth of a site's
// walls.
test "noisy villas a few degrees off the lines keep their walls, and lose their stripes" {
  set_time_limit(120s)
  degrees = each(-4, -3, -2, 1, 2, 3, 4)
  var rng = random.new(degrees), on_walls = 0, lost = 0, stripes_left = List<F64>()
  for _ in 0..6 {
    buried = bury_villa(edit rng, F64(degrees), lines: 60, readings: 60)
    errors = errors_after_cleaning(buried, walk(edit rng, buried), width: 20, rows: 3)
    on_walls += errors.readings().count(reading => reading.is_on_wall())
    lost += errors.readings().count(reading => reading.has_lost_wall())
    for line in errors.lines() {
      if is_mostly_ground(line) { stripes_left.push(mean_error(line)) }
    }
  }

  expect root_mean_square(stripes_left) < 0.42
  expect stripes_left.all(stripe => stripe.abs() < 3.0)
  expect lost * 50 < on_walls
}

// It crosses the middle one of three squares, each with 20 lines of 20 readings.
data Band {
  width: BandWidth,  // in lines
  first_line: BandStart,
  moves: [Move; 2],
  runs: [BandRun; 2],  // how far it goes into the squares on either side
  is_ditch: Bool,
}

type BandWidth = Int where 1 <= it <= 8
type BandStart = Int where 1 <= it <= 11
type BandRun = Int where 6 <= it <= 16

fn Band.height_at(self, x: Int, y: Int) -> F64 {
  first = @first_line + [@moves[0], 0, @moves[1]][x / 20]
  if not (first <= y < first + @width and 20 - @runs[0] <= x < 40 + @runs[1]) { return 0.0 }
  if @is_ditch { -20.0 } else { 20.0 }
}

test "the plan shows just the wall or the ditch that was buried, however wide it is" (
  band: Band,
  zeros: [Zero; 3],
  heading_error: HeadingError,
) {
  buried = List.filled_by(20, y => List.filled_by(60, x => band.height_at(x, y)))
  readings = List.filled_by(20, y => List.filled_by(60, x => {
    buried[y][x] + F64(zeros[x / 20] + y % 2 * heading_error)
  }))

  errors = errors_after_cleaning(buried, readings, width: 20, rows: 1)
  expect errors.worst() <= 0.2
}

test "nothing is removed from a strip of three, where a wall ends halfway along its lines" {
  buried = List.filled_by(3, y => List.filled_by(30, x => {
    if y == 1 and 5 <= x < 25 { 70.0 } else { 50.0 }
  }))

  errors = errors_after_cleaning(buried, buried, width: 10, rows: 1)
  expect errors.worst() == 0.0
}

type StripWidth = Int where 2 <= it <= 8

test "the plan shows just the wall that was buried, however few lines there are" (
  lines: StripWidth,
  runs: [Run; 2],
  is_ditch: Bool,
  zeros: [Zero; 3],
  heading_error: HeadingError,
) {
  wall_line = each(0..lines)
  [left, right] = each([5, 5], [6, 6], runs)
  buried = List.filled_by(lines, y => List.filled_by(30, x => {
    is_on_wall = y == wall_line and 10 - left <= x < 20 + right
    if not is_on_wall { 0.0 } else if is_ditch { -20.0 } else { 20.0 }
  }))

  readings = List.filled_by(lines, y => List.filled_by(30, x => {
    buried[y][x] + F64(zeros[x / 10] + y % 2 * heading_error)
  }))

  errors = errors_after_cleaning(buried, readings, width: 10, rows: 1)
  expect errors.worst() <= 0.2
}

type MostOfLine = Int where 12 <= it <= 17

test "the plan shows a wall along most of one line, however few lines there are" (
  lines: StripWidth,
  run: MostOfLine,
  is_ditch: Bool,
  heading_error: HeadingError,
) {
  wall_line = each(0..lines)
  start = each(0, 2, 20 - run)
  buried = List.filled_by(lines, y => List.filled_by(20, x => {
    is_on_wall = y == wall_line and start <= x < start + run
    if not is_on_wall { 0.0 } else if is_ditch { -20.0 } else { 20.0 }
  }))

  readings =
    List.filled_by(lines, y => buried[y].map(height => height + F64(y % 2 * heading_error)))
  errors = errors_after_cleaning(buried, readings, width: 20, rows: 1)
  expect errors.worst() <= 0.2
}

// The wall is 20 high. Under a stripe of half that, its top would be as near to the other lines'
// level as its ground is. Noise could explain a stripe of 1, so that may be left in.
type LesserStripe = Int where -9 <= it <= 9 and it != -1 and it != 1

test "the plan shows just the wall that was buried, whatever the stripe on the line where it ends" (
  run: Run,
  move: Move,
  stripe: LesserStripe,
  is_ditch: Bool,
  is_mirrored: Bool,
  heading_error: HeadingError,
) {
  var buried = List.filled_by(8, y => List.filled_by(20, x => {
    is_on_wall = if x < 10 { y == 3 } else { y == 3 + move and x < 10 + run }
    if not is_on_wall { 0.0 } else if is_ditch { -20.0 } else { 20.0 }
  }))

  var readings = List.filled_by(8, y => List.filled_by(20, x => {
    buried[y][x] + F64(y % 2 * heading_error + if x >= 10 and y == 3 + move { stripe } else { 0 })
  }))

  if is_mirrored {
    buried = buried.map(line => line.reversed())
    readings = readings.map(line => line.reversed())
  }

  errors = errors_after_cleaning(buried, readings, width: 10, rows: 1)
  expect errors.worst() <= 0.2
}
