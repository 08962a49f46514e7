// Splits each of the plan's cells into quarters, and blends each quarter with the cells it touches.
import ./grid { Grid }
import ./reading { Value }
import ./shading { Cell, Scale }
import ./survey { Square, Survey, was_surveyed }

// The cleaned readings that the plan draws in a quarter's four cells.
data Sources { own: Value?, beside: Value?, above_or_below: Value?, corner: Value? }

spec fn Sources.cells(self) -> [Value?] { [@own, @beside, @above_or_below, @corner] }

// An exact fraction, since a mean can lie between readings that differ only in their last decimal.
data Mean { total: Value, weight: Int }

fn Sources.mean(self) -> Mean? {
  claim (result is none) == @cells().all(cell => cell is none)

  // It's no higher than the highest of the readings, and no lower than the lowest.
  claim if result is some(mean) {
    mean.weight > 0
      and @cells().any(cell => cell is some(value) and mean.total <= value * mean.weight)
      and @cells().any(cell => cell is some(value) and mean.total >= value * mean.weight)
  }

  var total: Value = 0, weight = 0
  for (source, share) in [(@own, 9), (@beside, 3), (@above_or_below, 3), (@corner, 1)] {
    value = source else continue
    total += value * share
    weight += share
  }

  if weight > 0 { Mean { total, weight } } else { none }
}

// Divides by the weight while the total is still a whole number of millionths. In the other order,
// rounding could take the mean of equal readings just past them, and into the next shade.
fn Mean.value(self) -> F64 { F64(@total.units) / F64(@weight) / 1e6 }

// A survey whose cells can be looked up across the squares' edges.
pub type Plan { survey: read Survey, grid: Grid }

pub fn Plan.new(survey: Survey) -> Plan { Plan { survey, grid: Grid(survey) } }

// `x` and `y` count cells from the square's top left, and may lie outside it.
fn Plan.drawn_at(self, square: Square, x: Int, y: Int) -> Value? {
  (width, height) = (@survey.shape.readings, @survey.shape.lines)
  if 0 <= x < width and 0 <= y < height { return square.lines[y].at(x)?.cleaned }

  cell = try @grid.locate(@grid.corner(square).moved(x, y))
  @survey.squares[cell.square].lines[cell.line].at(cell.position)?.cleaned
}

// `x` and `y` count quarters from the square's top left, so there are two of each to a cell.
fn Plan.sources(self, square: Square, x: Size, y: Size) -> Sources {
  Sources {
    own: @drawn_at(square, x / 2, y / 2),
    beside: @drawn_at(square, touched_cell(x), y / 2),
    above_or_below: @drawn_at(square, x / 2, touched_cell(y)),
    corner: @drawn_at(square, touched_cell(x), touched_cell(y)),
  }
}

// Along a row or a column, a cell's first half touches the cell before, and its second the next.
fn touched_cell(quarter: Size) -> Int {
  quarter / 2 + if quarter % 2 == 0 { -1 } else { 1 }
}

// How the quarter at this place in the square is drawn.
pub fn Plan.quarter(self, square: Square, x: Size, y: Size, scale: Scale) -> Cell {
  claim (result is :unsurveyed) == not was_surveyed(square.lines[y / 2], x / 2)
  claim if result is not :unsurveyed {
    (result is :gap) == @sources(square, x, y).cells().all(cell => cell is none)
  }

  // Smoothing never adds any green.
  claim if result is :gap and x < 2 * @survey.shape.readings and y < 2 * @survey.shape.lines {
    scale.cell(square.lines[y / 2], x / 2) is :gap
  }

  if square.lines[y / 2].readings[x / 2] is none { return :unsurveyed }
  mean = @sources(square, x, y).mean() else return :gap
  :shaded(scale.shade(mean.value()))
}

// The plan's green cells, and how many of those have all four quarters shaded by smoothing.
pub data Gaps { total: Int = 0, closed: Int = 0 }

pub fn Gaps.are_all_closed(self) -> Bool { @closed == @total }

pub fn count_gaps(survey: Survey) -> Gaps {
  plan = Plan(survey)
  var gaps = Gaps {}
  for square in survey.squares {
    for y, line in square.lines {
      for x, entered in line.readings {
        if entered is none or line.at(x) is not none { continue }
        gaps.total += 1
        if plan.closes(square, x, y) { gaps.closed += 1 }
      }
    }
  }

  gaps
}

fn Plan.closes(self, square: Square, x: Size, y: Size) -> Bool {
  [(0, 0), (1, 0), (0, 1), (1, 1)].all(((right, down)) => {
    @sources(square, 2 * x + right, 2 * y + down).mean() is not none
  })
}
