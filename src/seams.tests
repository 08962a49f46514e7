import ./sketches { sketch }

fn offsets_in(lines: [Text], rows: Int = 1) -> List<Value> {
  survey = sketch(lines, rows)
  find(survey, Noise.measure(survey))
}

test "matches squares side by side, and leaves the usual one alone" {
  expect offsets_in(["5 5 5 | 9 9 9 | 2 2 2"]) == [0, 4, -3]
}

test "matches a block of squares" {
  expect offsets_in(["1 1 | 7 7", "1 1 | 7 7", "3 3 | 3 3", "3 . | . 3"], rows: 2) == [-2, 4, 0, 0]
}

test "a slope across the site isn't a mismatch" {
  expect offsets_in(["0 1 2 3 | 4 5 6 7 | 8 9 10 11"]) == [0, 0, 0]
  expect offsets_in(["0 1 2 3 | 4 5 6 7 | 58 59 60 61"]) == [0, 0, 50]
}

test "a wall along a square's edge isn't a mismatch" {
  expect offsets_in(["0 0 0 0 0 0 9 9 | 0 0 0 0 0 0 0 0"]) == [0, 0]
}

test "nor is a wall a meter and a half wide, however close the readings are" {
  readings = each(20, 40, 80)
  width = readings * 3 / 40
  ground = "0 ".repeat(readings - width)
  expect offsets_in(["{ground}{"9 ".repeat(width)}| {"0 ".repeat(readings)}"]) == [0, 0]
}

test "nor is a ditch three meters wide, a meter from the edge" {
  expect offsets_in(["{"0 ".repeat(16)}-9 -9 -9 0 | {"0 ".repeat(20)}"]) == [0, 0]
}

test "squares that don't touch are matched by their levels" {
  expect offsets_in(["5 5 | . . | 9 9"]) == [-2, 0, 2]
}

test "steps that don't add up are shared out evenly" {
  ring = List.filled_by(
    4,
    index => [
      Seam { neighbor: (index + 1) % 4, step: if index == 0 { 4.0 } else { 0.0 }, weight: 1.0 },
      Seam { neighbor: (index + 3) % 4, step: if index == 1 { -4.0 } else { 0.0 }, weight: 1.0 },
    ].map(seam => seam),
  )
  offsets = close_seams(ring, [0.0; 4], 1e-9)
  expect offsets.map(offset => (offset - offsets[0]).to_fixed(3))
    == ["0.000", "3.000", "2.000", "1.000"]
}

type Mismatch = Int where -30 <= it <= 30
type RoadWidth = Int where 1 <= it <= 6
type RoadStart = Int where 10 <= it <= 26

// Two squares of 20 by 20 readings. `height` is given the distance across both, so they meet at 20.
fn step_between(is_downward: Bool, mismatch: Int, height: fn(Int) -> Int) -> Value {
  profile = List.filled_by(40, at => "{height(at) + at / 20 * mismatch} ")
  offsets = if is_downward {
    offsets_in(profile.map(value => value.repeat(20)), rows: 2)
  } else {
    offsets_in(List.filled(20, "{profile[..20].join("")}| {profile[20..].join("")}"))
  }

  offsets[1] - offsets[0]
}

test "just the mismatch is removed, wherever a road or a ditch runs beside the edge" (
  start: RoadStart,
  width: RoadWidth,
  mismatch: Mismatch,
  is_downward: Bool,
) {
  // A wide one that stops right at the edge gives the very readings of the next test's terrace.
  if width > 2 and (start == 20 or start + width == 20) { return }

  height = each(-15, 15)
  step =
    step_between(is_downward, mismatch, at => if start <= at < start + width { height } else { 0 })
  expect step == Value(mismatch)
}

test "a terrace that starts in one square and covers the next isn't a mismatch" (
  mismatch: Mismatch,
  is_downward: Bool,
) {
  start = each(16, 17)
  expect step_between(is_downward, mismatch, at => if at >= start { 15 } else { 0 })
    == Value(mismatch)
}
