import random
import ./sketches { sketch }

// A square with one thin wall, which crosses each line at the given position.
fn wall_at(positions: [Int]) -> List<Text> {
  positions.map(wall => List.filled_by(12, x => if x == wall { "9" } else { "0" }).join(" "))
}

fn shifts_for(lines: [Text], max_shift: Size = 4) -> List<Int> {
  survey = sketch(lines)
  find(survey.squares[0], Noise.measure(survey), max_shift)
}

test "finds one line that's out of step, either way" {
  late = each(-4, -1, 1, 3)
  expect shifts_for(wall_at([6, 6, 6 + late, 6, 6])) == [0, 0, -late, 0, 0]
}

test "finds a first or last line that's out of step" {
  expect shifts_for(wall_at([3, 6, 6, 6, 6, 8])) == [3, 0, 0, 0, 0, -2]
}

test "finds that every return line is out of step" {
  expect shifts_for(wall_at([5, 7, 5, 7, 5, 7])) == [0, -2, 0, -2, 0, -2]
}

test "doesn't straighten a slanting wall" {
  expect shifts_for(wall_at([2, 3, 4, 5, 6, 7, 8])) == [0, 0, 0, 0, 0, 0, 0]
  expect shifts_for(wall_at([9, 7, 5, 3])) == [0, 0, 0, 0]
}

test "finds a line that's out of step in a slanting wall" {
  expect shifts_for(wall_at([2, 3, 4, 8, 6, 7, 8])) == [0, 0, 0, -3, 0, 0, 0]
}

test "keeps to the largest shift that's allowed" {
  limit = each(0..3)
  expect shifts_for(wall_at([6, 6, 9, 6, 6]), limit).all(shift => shift.abs() <= limit)
}

test "moves a line by up to a third of its length, however much more is allowed" {
  expect shifts_for(wall_at([3, 3, 7, 3, 3]), max_shift: 100) == [0, 0, -4, 0, 0]
  expect shifts_for(wall_at([3, 3, 8, 3, 3]), max_shift: 100).all(shift => shift.abs() <= 4)
}

test "leaves flat ground, blank lines and a single line alone" {
  expect shifts_for(["1 1 1", ". . .", "1 1 1"]) == [0, 0, 0]
  expect shifts_for(wall_at([4])) == [0]
}

// A slow instrument blurs each reading into the next few, which makes its noise look like edges.
test "seldom sees stagger in plain noise" {
  blur = each(1, 4)
  var rng = random.new(1), lines = List<Text>()
  for _ in 0..400 {
    noise = List.filled_by(80 + blur, _ => rng.normal())
    lines.push(List.filled_by(80, x => noise[x..x + blur].sum().to_fixed(2)).join(" "))
  }

  expect shifts_for(lines).count(shift => shift != 0) <= 4
}
