import ./sketches { plan_of, sketch }

test "levels the stripes, and keeps the wall" {
  survey = clean(sketch(["52 52 72 52", "48 48 68 .", "50 50 70 50"]))
  expect plan_of(survey) == ["50 50 70 50", "50 50 70 .", "50 50 70 50"]
}

test "matches striped squares to each other" {
  survey = clean(sketch(["1 1 9 1 | 11 11 11 11", "3 3 11 3 | 13 13 13 13"]))
  expect plan_of(survey) == ["7 7 15 7 | 7 7 7 7", "7 7 15 7 | 7 7 7 7"]
}

test "tames a spike in a striped square" {
  survey = clean(sketch(["1 1 1 1 1", "5 5 305 5 5", "1 1 1 1 1"]))
  expect plan_of(survey) == ["1 1 1 1 1", "1 1 1 1 1", "1 1 1 1 1"]
  expect survey.squares[0].lines[1].at(2).map(reading => (reading.stripe, reading.spike))
    == (4, 300)
}

test "puts a striped line back in step, and leaves a gap where it was" {
  wall = "0 0 9 0 0 0 0 0"
  survey = clean(sketch([wall, wall, "3 3 3 3 12 3 3 3", wall, wall]))
  expect plan_of(survey) == [wall, wall, "0 0 9 0 0 0 . .", wall, wall]
}

test "a step that's skipped changes nothing, and the others still work" (skipped: Step) {
  wall = "0 0 9 0 0 0 0 0 | 5 5 5 5 5 5 5 5"
  late = "0 0 0 0 9 0 0 0 | 5 5 5 5 5 5 5 5"
  striped = "1 1 10 1 1 1 1 1 | 5 5 5 5 99 5 5 5"
  survey = clean(sketch([wall, wall, late, wall, striped, wall]), Options { skipped: [skipped] })

  readings = survey.readings()
  expect readings.all(reading => reading.stripe == 0) == (skipped is :stripes)
  expect readings.all(reading => reading.mismatch == 0) == (skipped is :squares)
  expect readings.all(reading => reading.spike == 0) == (skipped is :spikes)
  expect survey.squares[0].lines.all(line => line.shift == 0) == (skipped is :stagger)
}
