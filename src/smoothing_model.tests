// Reads smooth.svg back, and compares it with a slow model that sees the whole site as one grid.
import ./painted { painted_cells }
import ./picture
import ./reading { Reading, Value }
import ./shading { Scale, gap_color }
import ./smoothing { Gaps }
import ./survey { Line, Shape, Square, Survey }

type Cells = Int where 1 <= it <= 3
type Shift = Int where -2 <= it <= 2
data Walk { readings: [u8?; 3], stripe: i8, shift: Shift }

// Has an entry for each surveyed cell, which is none for a gap.
type Ground = Map<(Int, Int), Int?>

// The layout is three squares wide, and two high.
data Site { lines: Cells, readings: Cells, squares: [[Walk; 3]?; 6] }

fn Site.survey(self) -> Survey {
  var squares = List<Square>()
  for index, slot in @squares {
    walks = slot else continue
    lines = walks[..@lines].map(walk => {
      readings = walk.readings[..@readings].map(entry => entry.map(value => Reading(Value(value))))
      var line = Line { readings, shift: walk.shift }
      line.remove(:stripe, Value(walk.stripe))
      line
    })

    squares.push(Square { name: "S{index}", column: index % 3, row: index / 3, lines })
  }

  shape = Shape { side: 1.0, lines: @lines, readings: @readings }
  Survey { title: "Site", unit: "", bearing: 90.0, shape, columns: 3, rows: 2, squares }
}

fn Site.ground(self) -> Ground {
  var ground: Ground = Map()
  for index, slot in @squares {
    walks = slot else continue
    for y, walk in walks[..@lines] {
      entries = walk.readings[..@readings]
      for x, entry in entries {
        if entry is none { continue }
        ground[(index % 3 * @readings + x, index / 3 * @lines + y)] = if entries.get(x - walk.shift)
            is some(some(moved)) {
          Int(moved) - walk.stripe
        } else {
          none
        }
      }
    }
  }

  ground
}

// The readings that a quarter is taken from, each repeated as often as its weight. Its own cell is
// at `x` and `y`, and it's the one that lies toward `dx` and `dy`.
fn weighted_readings(ground: Ground, x: Int, y: Int, dx: Int, dy: Int) -> List<Int> {
  cells = List.filled(9, (x, y))
    + List.filled(3, (x + dx, y))
    + List.filled(3, (x, y + dy))
    + [(x + dx, y + dy)]
  cells.filter_map(cell => try ground.get(cell))
}

// The color of each quarter that's painted, counting from the plan's top left.
fn painted_quarters(survey: Survey) -> Map<(Int, Int), Text> {
  groups = picture.draw(survey, :smooth).split_text(`<g class="square"`).map(group => Text(group))
  var colors = Map<(Int, Int), Text>()
  for index, square in survey.squares {
    (left, top) = (2 * square.column * survey.shape.readings, 2 * square.row * survey.shape.lines)
    for (x, y), color in painted_cells(groups[index + 1]) { colors[(left + x, top + y)] = color }
  }

  colors
}

test "the smooth plan and its count of gaps agree with the model" (site: Site) {
  (survey, ground) = (site.survey(), site.ground())
  scale = Scale.fit(survey, :cleaned)
  var colors = Map<(Int, Int), Text>(), gaps = Gaps {}
  for (x, y), own in ground {
    var shaded = 0
    for (dx, dy) in [(-1, -1), (1, -1), (-1, 1), (1, 1)] {
      quarter = (2 * x + max(dx, 0), 2 * y + max(dy, 0))
      readings = weighted_readings(ground, x, y, dx, dy)
      if readings.is_empty() {
        colors[quarter] = gap_color.hex()
        continue
      }

      shade = scale.shade(F64(readings.sum()) / F64(readings.size))
      expect readings.any(reading => scale.shade(F64(reading)) >= shade)
      expect readings.any(reading => scale.shade(F64(reading)) <= shade)
      colors[quarter] = scale.layer.color(shade).hex()
      shaded += 1
    }

    if own is none { gaps.total += 1 }
    if own is none and shaded == 4 { gaps.closed += 1 }
  }

  expect painted_quarters(survey) == colors
  expect smoothing.count_gaps(survey) == gaps
  expect picture.draw(survey, :smooth).contains("gap left by a shifted line")
    == colors.values().has(gap_color.hex())
}
