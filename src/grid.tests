import ./sketches { site }

test "finds each of a square's cells from its corner" {
  survey = site(3, 2, :medium, (_, _) => 50)
  grid = Grid(survey)
  (square, line, position) = (each(0..6), each(0, 19), each(0, 39))
  spot = grid.corner(survey.squares[square]).moved(position, line)
  expect grid.locate(spot) == Address { square, line, position }
}

test "finds nothing just outside the plan, or where the layout has no square" {
  var survey = site(2, 2, :medium, (_, _) => 50)
  survey.squares.truncate(3)
  (x, y) = each((-1, 0), (0, -1), (80, 0), (0, 40), (40, 20))
  expect Grid(survey).locate(Spot { x, y }) is none
}
