import ./sketches { sketch }

fn stripes_in(lines: [Text]) -> List<Value> {
  survey = sketch(lines)
  find(survey, Noise.measure(survey))[0]
}

test "finds stripes across a wall" {
  expect stripes_in(["52 52 72 52", "48 48 68 48", "50 50 70 50"]) == [2, -2, 0]
}

test "finds stripes on a slope, even in a line that's partly blank" {
  expect stripes_in(["0 10 20 30", "3 13 23 33", ". . . 30", "0 10 20 30", "0 10 20 30"])
    == [0, 3, 0, 0, 0]
}

test "a wall that runs along most of a line isn't a stripe" {
  plain = "0 0 0 0 0 0 0 0"
  striped = "2 2 2 2 2 2 2 2"
  expect stripes_in([plain, striped, "0 9 9 9 9 9 9 0", striped, plain, striped, plain])
    == [0, 2, 0, 2, 0, 2, 0]
}

test "a floor that covers most of a square isn't a stripe" {
  plain = "0 0 0 0 0 0 0 0"
  floor = "0 6 6 6 6 6 0 0"
  expect stripes_in([plain, plain, plain, plain, floor, floor, floor, floor, floor, floor])
    .all(stripe => stripe == 0)
}

test "a faint wall along a line isn't a stripe, even among other stripes" {
  lines: List<Text> = [0, 0, 1, 1, -1, -1, 0, 0, 1, 1].map(level => "{level} ".repeat(8))
  expect stripes_in(lines + ["0 0 0 5 5 5 5 5"]).last() == 0
}

test "a wall along a whole line is kept if it carries on into another square" {
  plain = "0 0 0 0 0 0 0 0"
  across = "{plain} | {plain} | {plain}"
  full = "9 9 9 9 9 9 9 9"
  wall = each("{full} | 9 9 9 0 0 0 0 0 | {plain}", "0 0 0 0 0 9 9 9 | {full} | {full}")
  survey = sketch([across, across, wall, across, across])
  expect find(survey, Noise.measure(survey)).all(square => square.all(stripe => stripe == 0))

  // Without that, it's a stripe, even if a wall crosses the next square at its edge.
  crossed = "{plain} | 9 9 9 0 0 0 0 0"
  expect stripes_in([crossed, crossed, "{full} | 9 9 9 0 0 0 0 0", crossed, crossed])
    == [0, 0, 9, 0, 0]
}

test "a stripe that makes a wall look like plain ground is still a stripe" {
  wall = "0 0 9 9 0 0"
  expect stripes_in([wall, wall, "-9 -9 0 0 -9 -9", wall, wall]) == [0, 0, -9, 0, 0]
}

test "nothing is removed from a blank line, or a line on its own" {
  expect stripes_in([". .", "4 5", ". ."]) == [0, 0, 0]
  expect stripes_in([". ."]) == [0]
}
