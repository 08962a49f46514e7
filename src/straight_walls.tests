// These tests walk over straight walls, and see which lines the cleaning moves.
import ./cleaning { clean }
import ./sketches { site }

test "a wall at 45 degrees moves no line, with 160 readings to a line" {
  survey = site(1, 1, :dense, (x, y) => if 0 <= x - 8 * y < 8 { 70 } else { 50 })
  expect clean(survey) == survey
}

test "a wall at 30 degrees moves no line, with 80 readings to a line" {
  survey = site(2, 1, :fine, (x, y) => if 0 <= x - 10 - 7 * y < 6 { 70 } else { 50 })
  expect clean(survey) == survey
}
