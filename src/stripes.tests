import ./sketches { site, sketch }

fn stripes_in(lines: [Text]) -> List<Value> {
  survey = sketch(lines)
  find(survey, Noise.measure(survey))[0]
}

test "finds stripes across a wall" {
  expect stripes_in(["52 52 72 52", "48 48 68 48", "50 50 70 50"]) == [2, -2, 0]
}

test "finds stripes on a slope, even in a line that's partly blank" {
  expect stripes_in(["0 10 20 30", "3 13 23 33", ". . . 30", "0 10 20 30", "0 10 20 30"])
    == [0, 3, 0, 0, 0]
}

test "a wall that runs along most of a line isn't a stripe" {
  plain = "0 0 0 0 0 0 0 0"
  striped = "2 2 2 2 2 2 2 2"
  expect stripes_in([plain, striped, "0 9 9 9 9 9 9 0", striped, plain, striped, plain])
    == [0, 2, 0, 2, 0, 2, 0]
}

test "a floor that covers most of a square isn't a stripe" {
  plain = "0 0 0 0 0 0 0 0"
  floor = "0 6 6 6 6 6 0 0"
  expect stripes_in([plain, plain, plain, plain, floor, floor, floor, floor, floor, floor])
    .all(stripe => stripe == 0)
}

test "a faint wall along a line isn't a stripe, even among other stripes" {
  lines: List<Text> = [0, 0, 1, 1, -1, -1, 0, 0, 1, 1].map(level => "{level} ".repeat(8))
  expect stripes_in(lines + ["0 0 0 5 5 5 5 5"]).last() == 0
}

test "a wall along a whole line is kept if it carries on into another square" {
  plain = "0 0 0 0 0 0 0 0"
  across = "{plain} | {plain} | {plain}"
  full = "9 9 9 9 9 9 9 9"
  wall = each("{full} | 9 9 9 0 0 0 0 0 | {plain}", "0 0 0 0 0 9 9 9 | {full} | {full}")
  survey = sketch([across, across, wall, across, across])
  expect find(survey, Noise.measure(survey)).all(square => square.all(stripe => stripe == 0))

  // Without that, it's a stripe, even if a wall crosses the next square at its edge.
  crossed = "{plain} | 9 9 9 0 0 0 0 0"
  expect stripes_in([crossed, crossed, "{full} | 9 9 9 0 0 0 0 0", crossed, crossed])
    == [0, 0, 9, 0, 0]
}

test "a stripe that makes a wall look like plain ground is still a stripe" {
  wall = "0 0 9 9 0 0"
  expect stripes_in([wall, wall, "-9 -9 0 0 -9 -9", wall, wall]) == [0, 0, -9, 0, 0]
}

test "nothing is removed from a blank line, or a line on its own" {
  expect stripes_in([". .", "4 5", ". ."]) == [0, 0, 0]
  expect stripes_in([". ."]) == [0]
}

const level_ground = "50 50 50 50 50 50 50 50 50 50"
const whole_wall = "70 70 70 70 70 70 70 70 70 70"
const wall_leaving = "50 50 50 70 70 70 70 70 70 70"
const wall_ending = "70 70 70 70 70 70 70 50 50 50"

// A row of squares of eight lines, which are level ground apart from those that are listed. Like
// the user, this counts lines from 1.
fn row_of(squares: [List<(Int, Text)>]) -> Survey {
  sketch(List.filled_by(8, index => {
    lines = squares.map(listed => {
      Text(listed.first_where(((line, _)) => line == index + 1)?.1 else level_ground)
    })

    lines.join(" | ")
  }))
}

// The square, line and amount of each stripe that's found, counting from 1.
fn stripes_of(survey: Survey) -> List<(Int, Int, Value)> {
  var found = List<(Int, Int, Value)>()
  for square, amounts in find(survey, Noise.measure(survey)) {
    for line, amount in amounts {
      if amount != 0 { found.push((square + 1, line + 1, amount)) }
    }
  }

  found
}

test "a wall or a ditch that moves over a line at each edge is kept" {
  level = each("70", "30")
  survey = row_of([
    [(2, wall_leaving.replace("70", level))],
    [(3, whole_wall.replace("70", level))],
    [(4, wall_ending.replace("70", level))],
  ])

  expect stripes_of(survey) == []
}

test "a wall that carries on at just one end is kept" {
  expect stripes_of(row_of([[(4, whole_wall)], [(5, "70 70 70 70 70 70 50 50 50 50")]])) == []
}

test "a stripe in the same square as a wall that's kept is leveled" {
  stripe = "58 ".repeat(10)
  survey = row_of([[(2, wall_leaving)], [(3, whole_wall), (7, stripe)], [(4, wall_ending)]])
  expect stripes_of(survey) == [(2, 7, 8)]
}

test "a high line that's far from any wall is a stripe" {
  expect stripes_of(row_of([[(2, wall_leaving)], [(6, whole_wall)], []])) == [(2, 6, 20)]
}

fn wall_over(start: Int, end: Int) -> Text {
  List.filled_by(10, position => if start <= position < end { "70" } else { "50" }).join(" ")
}

test "the stripe on a wall's own line is leveled" {
  stripe = each(-12, -5, 2, 6, 25)
  striped_wall = "{70 + stripe} ".repeat(10)
  survey = row_of([[(2, wall_leaving)], [(3, striped_wall)], [(4, wall_ending)]])
  expect stripes_of(survey) == [(2, 3, Value(stripe))]
}

test "the stripe on a wall's own line is leveled, if the wall carries on at just one end" {
  survey = row_of([[(3, "75 ".repeat(10))], [(each(2..=4), wall_ending)]])
  expect stripes_of(survey) == [(1, 3, 5)]
}

test "both walls of a narrow corridor are kept" {
  survey = row_of([
    [(2, wall_leaving), (4, wall_leaving)],
    [(3, whole_wall), (5, whole_wall)],
    [(4, wall_ending), (6, wall_ending)],
  ])

  expect stripes_of(survey) == []
}

test "a bank and the ditch beside it are kept" {
  survey = row_of([
    [(3, whole_wall), (4, whole_wall.replace("70", "30"))],
    [(4, wall_ending), (5, wall_ending.replace("70", "30"))],
  ])

  expect stripes_of(survey) == []
}

test "a wall is kept where it meets a thick one at the square's edge" {
  var crossed = List.filled_by(8, line => (line + 1, wall_over(7, 10)))
  crossed[2].1 = whole_wall
  expect stripes_of(row_of([crossed, [(4, wall_ending)]])) == []
}

test "a wall that carries on along one line doesn't excuse a stripe on another" {
  // The wall is on line 4 of the first square, where it may be in plain sight or fill the line.
  own_wall = each(wall_leaving, whole_wall)
  line = each(3, 5)
  survey = row_of([[(4, own_wall), (line, whole_wall)], [(4, wall_ending)]])
  expect stripes_of(survey) == [(1, line, 20)]
}

test "a high line is a stripe if what's beyond it is two lines away, low or much fainter" {
  beyond: (Int, Text) = each(
    (2, wall_ending),
    (6, wall_ending),
    (5, wall_ending.replace("70", "30")),
    (5, wall_ending.replace("70", "58")),
    (5, wall_leaving),
  )

  expect stripes_of(row_of([[(4, whole_wall)], [beyond]])) == [(1, 4, 20)]
}

test "a stripe isn't excused by the fringe of a strong wall that stops at the edge" {
  (wall_line, fringe_line) = each((4, 3), (4, 5), (3, 4), (5, 4))
  beyond = [(wall_line, wall_ending), (fringe_line, wall_ending.replace("70", "58"))]
  expect stripes_of(row_of([[(4, "57 ".repeat(10))], beyond])) == [(1, 4, 7)]
}

test "a wall's fringe is kept when the wall carries on beside it" {
  fringe_line = each(3, 5)
  own_wall = each(wall_leaving, whole_wall)
  survey = row_of([
    [(4, own_wall), (fringe_line, "58 ".repeat(10))],
    [(4, wall_ending), (fringe_line, wall_ending.replace("70", "58"))],
  ])

  expect stripes_of(survey) == []
}

test "a floor that covers half of several lines gives no stripe to the plain lines beside it" {
  first = each(1..=8)
  last = min(first + each(0..4), 8)
  floor = List.filled_by(last + 1 - first, index => (first + index, wall_over(0, 5)))
  expect stripes_of(row_of([floor])) == []
}

test "a high line is a stripe if a wall merely crosses the lines beyond it" {
  width = each(1..=5)
  (first, last) = each((1, 8), (1, 3), (1, 5), (3, 5), (3, 6), (5, 8))
  crossing = List.filled_by(last + 1 - first, index => (first + index, wall_over(0, width)))
  expect stripes_of(row_of([[(4, whole_wall)], crossing])) == [(1, 4, 20)]
}

test "a high line is a stripe if a wall crosses the lines beyond it at a slant" {
  // The wall meets the edge on one line, and moves `slant` readings with each of the others.
  (width, slant) = each((1, 1), (3, 1), (4, 1), (3, 2), (4, 2), (3, 3))
  at_edge = each(3..=5)
  direction = each(-1, 1)
  crossing = List.filled_by(8, index => {
    start = slant * direction * (index + 1 - at_edge)
    (index + 1, wall_over(start, start + width))
  })

  expect stripes_of(row_of([[(4, whole_wall)], crossing])) == [(1, 4, 20)]
}

test "lines that are high from end to end in every square are stripes, even with iron at an end" {
  next = each(whole_wall, "70 70 70 70 70 70 70 70 70 -300")
  line = each(3..=5)
  expect stripes_of(row_of([[(4, whole_wall)], [(line, next)]])) == [(1, 4, 20), (2, line, 20)]
}

test "a ditch that's five lines wide is kept when it carries on" {
  survey = site(3, 1, :coarse, (x, y) => if 6 <= y < 11 and 8 <= x < 52 { 30 } else { 50 })
  expect stripes_of(survey) == []
}

test "a high line is a stripe if what's beyond it is many lines wide" {
  line = each(5..=11)
  survey = site(3, 1, :coarse, (x, y) => {
    if (x < 20 and y == line) or (20 <= x < 32 and 6 <= y < 11) { 70 } else { 50 }
  })

  expect stripes_of(survey) == [(1, line + 1, 20)]
}

test "a wall that carries on is kept on the only return line that was surveyed" {
  blank = ". ".repeat(10)
  strip = List.filled_by(5, index => (index + 4, blank))
  expect stripes_of(row_of([strip + [(2, whole_wall)], strip + [(2, wall_ending)]])) == []
}

test "a wall is kept though the line that carries it on has a low stripe" {
  survey = row_of([[(4, whole_wall)], [(4, "60 60 60 60 40 40 40 40 40 40")]])
  expect stripes_of(survey) == [(2, 4, -10)]
}

test "a wall along most of a line is kept in a strip of three, though it doesn't carry on" {
  expect stripes_in([level_ground, level_ground, wall_leaving]) == [0, 0, 0]
}
