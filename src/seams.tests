import ./sketches { sketch }

fn offsets_in(lines: [Text], rows: Int = 1) -> List<Value> {
  survey = sketch(lines, rows)
  find(survey, Noise.measure(survey))
}

test "matches squares side by side, and leaves the usual one alone" {
  expect offsets_in(["5 5 5 | 9 9 9 | 2 2 2"]) == [0, 4, -3]
}

test "matches a block of squares" {
  expect offsets_in(["1 1 | 7 7", "1 1 | 7 7", "3 3 | 3 3", "3 . | . 3"], rows: 2) == [-2, 4, 0, 0]
}

test "a slope across the site isn't a mismatch" {
  expect offsets_in(["0 1 2 3 | 4 5 6 7 | 8 9 10 11"]) == [0, 0, 0]
  expect offsets_in(["0 1 2 3 | 4 5 6 7 | 58 59 60 61"]) == [0, 0, 50]
}

test "a wall along a square's edge isn't a mismatch" {
  expect offsets_in(["0 0 0 0 0 0 9 9 | 0 0 0 0 0 0 0 0"]) == [0, 0]
}

test "nor is a wall a meter and a half wide, however close the readings are" {
  readings = each(20, 40, 80)
  width = readings * 3 / 40
  ground = "0 ".repeat(readings - width)
  expect offsets_in(["{ground}{"9 ".repeat(width)}| {"0 ".repeat(readings)}"]) == [0, 0]
}

test "nor is a ditch three meters wide, a meter from the edge" {
  expect offsets_in(["{"0 ".repeat(16)}-9 -9 -9 0 | {"0 ".repeat(20)}"]) == [0, 0]
}

test "squares that don't touch are matched by their levels" {
  expect offsets_in(["5 5 | . . | 9 9"]) == [-2, 0, 2]
}

test "steps that don't add up are shared out evenly" {
  ring = List.filled_by(
    4,
    index => [
      Seam { neighbor: (index + 1) % 4, step: if index == 0 { 4.0 } else { 0.0 }, weight: 1.0 },
      Seam { neighbor: (index + 3) % 4, step: if index == 1 { -4.0 } else { 0.0 }, weight: 1.0 },
    ].map(seam => seam),
  )
  offsets = close_seams(ring, [0.0; 4], 1e-9)
  expect offsets.map(offset => (offset - offsets[0]).to_fixed(3))
    == ["0.000", "3.000", "2.000", "1.000"]
}
