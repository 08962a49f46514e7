import ./sketches { sketch }

// The means of a cell's quarters: top left, top right, bottom left and bottom right.
fn means(survey: Survey, square: Int, x: Int, y: Int) -> List<F64?> {
  plan = Plan(survey)
  List.filled_by(4, quarter => {
    plan.sources(survey.squares[square], 2 * x + quarter % 2, 2 * y + quarter / 2).mean()?.value()
  })
}

test "a 70 among 50s has quarters of 61.25, or 62 if the corner cell is missing" {
  expect means(sketch(["50 50 .", "50 70 50", "50 50 50"]), 0, 1, 1) == [61.25, 62.0, 61.25, 61.25]
}

test "carries on across the squares' edges and corners, but not around the plan's" {
  survey = sketch(["0 | 16", "160 | 1600"], rows: 2)
  expect means(survey, 0, 0, 0) == [0.0, 4.0, 40.0, 133.0]
  expect means(survey, 3, 0, 0) == [933.0, 1204.0, 1240.0, 1600.0]
}

test "takes the cleaned readings where they're drawn, and none that was shifted off the ground" {
  var survey = sketch(["14 99 . 26 99 | 40 40 40 40 40"])
  edit line = survey.squares[0].lines[0]
  line.remove(:stripe, 10)
  line.shift = 1
  expect means(survey, 0, 0, 0) == [none, 4.0, none, 4.0]
  expect means(survey, 0, 1, 0) == [4.0, 4.0, 4.0, 4.0]
  expect means(survey, 0, 3, 0) == [none, 16.0, none, 16.0]
  expect means(survey, 1, 0, 0) == [34.0, 40.0, 34.0, 40.0]
}

test "a mean isn't rounded to the readings' decimals" {
  expect means(sketch(["0 0.000001"]), 0, 0, 0) == [0.0, 2.5e-7, 0.0, 2.5e-7]
}

type Offset = Int where 0 <= it <= 1

test "rounding never takes a mean past its readings, even if they're equal" (
  base: i32,
  factor: u16,
  offsets: [Offset?; 4],
) {
  values = offsets.map(slot => slot.map(offset => Value.units(Int(base) * factor + offset)))
  sources = Sources {
    own: values[0],
    beside: values[1],
    above_or_below: values[2],
    corner: values[3],
  }

  if sources.mean() is some(mean) {
    expect values.any(slot => slot is some(value) and F64(value) <= mean.value())
    expect values.any(slot => slot is some(value) and F64(value) >= mean.value())
  }
}
