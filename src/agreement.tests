import ./sketches { sketch }

fn kept_shifts(lines: [Text], shifts: [Int]) -> List<Int> {
  var square = copy sketch(lines).squares[0]
  for index, edit line in square.lines { line.shift = shifts[index] }
  undo_unhelpful_shifts(edit square)
  square.lines.map(line => line.shift)
}

test "keeps a shift that lines a wall up, and undoes one that breaks it" {
  expect kept_shifts(["0 9 0 0", "0 0 9 0", "0 9 0 0"], [0, -1, 0]) == [0, -1, 0]
  expect kept_shifts(["0 9 0 0", "0 9 0 0", "0 9 0 0"], [0, -1, 0]) == [0, 0, 0]
}

test "a tie isn't an improvement" { expect kept_shifts(["5 5 5", "5 5 5"], [0, 1]) == [0, 0] }

test "a line with no neighbors stays where it is" {
  expect kept_shifts(["0 9 0"], [1]) == [0]
  expect kept_shifts([". . .", "0 9 0"], [0, 1]) == [0, 0]
}

test "a line gains nothing by being shifted right off the square" {
  expect kept_shifts(["0 0 0", "9 9 9"], [0, 3]) == [0, 0]
}

test "a shift that only suited a neighbor's bad shift is undone with it" {
  wall = "0 9 0 0"
  expect kept_shifts([wall, wall, wall], [1, 1, 0]) == [0, 0, 0]
}
