import ./sketches { plan_of, sketch }

test "levels the stripes, and keeps the wall" {
  survey = clean(sketch(["52 52 72 52", "48 48 68 .", "50 50 70 50"]))
  expect plan_of(survey) == ["50 50 70 50", "50 50 70 .", "50 50 70 50"]
}
