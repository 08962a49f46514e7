// These tests stop a wall at both ends of a line, and see whether the plan joins them up.
import ./cleaning { clean }
import ./reading { Value }
import ./sketches { cut_into_squares, plan_of }
import ./survey { Shape }

// Three squares of ground that reads 50. From the third line down, a wall runs up to each side of
// the middle square. `heights` has the left wall's, the middle lines' and the right wall's.
fn between_walls(heights: [Value; 3], lines: Size = 6, thickness: Int = 1) -> Survey {
  cut_into_squares(3, 1, Shape { side: F64(lines), lines, readings: 10 }, (x, y) => {
    if 2 <= y < 2 + thickness and 3 <= x < 27 { 50 + heights[x / 10] } else { 50 }
  })
}

test "a line that's a little high between two walls is leveled" {
  expect plan_of(clean(between_walls([20, 2, 20]))) == plan_of(between_walls([20, 0, 20]))
}

test "a line that's a little low between two ditches is leveled" {
  expect plan_of(clean(between_walls([-20, -4, -20]))) == plan_of(between_walls([-20, 0, -20]))
}

test "a line that stands out by exactly a quarter is raised to the walls' height" {
  expect plan_of(clean(between_walls([20, 5, 20]))) == plan_of(between_walls([20, 20, 20]))
}

// The heights have decimals, since floats can't hold those exactly.
data Gap {
  fainter_tenths: Tenths,
  other_percent: OtherPercent,  // the other wall's height, as a share of the fainter one's
  is_mirrored: Bool,
  is_ditch: Bool,
  thickness: Thickness,
  extra_lines: ExtraLines,
}

type Tenths = Int where 80 <= it <= 900
type OtherPercent = Int where 100 <= it <= 145
type Thickness = Int where 1 <= it <= 3
type ExtraLines = Int where 0 <= it <= 7

// The middle lines stand out by this share of the fainter wall.
fn Gap.survey(self, percent: Int) -> Survey {
  hundredth = Value.units(1000 * @fainter_tenths * if @is_ditch { -1 } else { 1 })
  (left, right) = if @is_mirrored { (@other_percent, 100) } else { (100, @other_percent) }
  lines = 4 * @thickness - 1 + @extra_lines
  between_walls([hundredth * left, hundredth * percent, hundredth * right], lines, @thickness)
}

type UnderQuarter = Int where -24 <= it <= 24
type QuarterToHalf = Int where 25 <= it <= 50

test "a line that stands out by under a quarter of the fainter wall ends up as ground" (
  gap: Gap,
  percent: UnderQuarter,
) {
  expect plan_of(clean(gap.survey(percent))) == plan_of(gap.survey(0))
}

test "a line that stands out by a quarter or more ends up as high as the fainter wall" (
  gap: Gap,
  percent: QuarterToHalf,
) {
  // Where the walls differ by no more than noise could, that counts toward the squares' mismatch.
  options = cleaning.Options { skipped: [:squares] }
  expect plan_of(clean(gap.survey(each(25, percent)), options)) == plan_of(gap.survey(100))
}
