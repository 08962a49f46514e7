// These tests walk over straight walls, and see which lines the cleaning moves.
import random
import ./buried_villa { bury_villa }
import ./cleaning { Options, clean }
import ./noise { Noise }
import ./sketches { Spacing, site }
import ./stagger
import ./survey { Survey }

// The shift of each line in each square.
fn shifts_in(survey: Survey, max_shift: Size = 4) -> List<List<Int>> {
  clean(survey, Options { max_shift }).squares.map(square => square.lines.map(line => line.shift))
}

test "a wall at 45 degrees moves no line, with 160 readings to a line" {
  survey = site(1, 1, :dense, (x, y) => if 0 <= x - 8 * y < 8 { 70 } else { 50 })
  expect clean(survey) == survey
}

test "a wall at 30 degrees moves no line, with 80 readings to a line" {
  survey = site(2, 1, :fine, (x, y) => if 0 <= x - 10 - 7 * y < 6 { 70 } else { 50 })
  expect clean(survey) == survey
}

// One to three walls side by side, a meter wide and six apart, around the middle of a square.
data Walls { spacing: Spacing, degrees: Int, count: Int }

fn Walls.value(self, x: Int, y: Int) -> Int {
  east = (F64(x) + 0.5) * 20.0 / F64(@spacing.readings) - 10.0
  south = (F64(y) + 0.5) * 20.0 / F64(@spacing.lines) - 10.0
  angle = F64(@degrees).to_radians()
  across = south * angle.cos() - east * angle.sin()
  is_on_wall = [0.2, -5.8, 6.2][..@count].any(middle => (across - middle).abs() < 0.5)
  if is_on_wall { 70 } else { 50 }
}

test "straight walls move no line, whatever their slant, the spacing and the limit" {
  set_time_limit(120s)
  (spacing, count, max_shift) = (each(Spacing.all), each(1, 3), each(1, 2, 4, 12))
  for degrees in 3..180 by 4 {
    walls = Walls { spacing, degrees, count }
    shifts = shifts_in(site(1, 1, spacing, (x, y) => walls.value(x, y)), max_shift)
    expect (degrees, shifts) == (degrees, [List.filled(spacing.lines, 0)])
  }
}

// The walls are 150 high, and the noise is 5. Corners are hard to tell from lines that are out of
// step, so a few lines do move.
test "villas with strong walls and no stagger seldom have a line moved" {
  set_time_limit(120s)
  spacing: Spacing = each(:fine, :dense)
  var moved = List<Int>()
  for degrees in -88..90 by 9 {
    var rng = random.new(degrees)
    buried = bury_villa(edit rng, F64(degrees), 3 * spacing.lines, 3 * spacing.readings)
    values = buried.map(line => line.map(height => 10.0 * height + 5.0 * rng.normal()))
    shifts = shifts_in(site(3, 3, spacing, (x, y) => values[y][x].round().to_int()))
    moved.push(shifts.sum(square => square.count(shift => shift != 0)))
  }

  expect moved.all(count => count < 3) and moved.sum() <= 5
}

test "a line that's out of step is still found, in a wall with a steep slant" {
  (line, late) = (each(4, 9), each(-3, 2))
  survey = site(1, 1, :dense, (x, y) => {
    ground = x - if y == line { late } else { 0 }
    if 0 <= ground - 7 * y < 16 { 70 } else { 50 }
  })

  proposed = stagger.find(survey.squares[0], Noise.measure(survey), 4)
  expect proposed == List.filled_by(20, index => if index == line { -late } else { 0 })
}

test "return lines that lag by more than the limit go as far as they can, and the rest stay" {
  survey = site(1, 2, :fine, (x, y) => {
    lag = if y < 20 and y % 2 == 1 { 6 } else { 0 }
    if 10 <= (x - lag) % 25 < 14 { 70 } else { 50 }
  })

  expect shifts_in(survey) == [List.filled_by(20, y => -4 * (y % 2)), List.filled(20, 0)]
  expect shifts_in(survey, max_shift: 6)[0] == List.filled_by(20, y => -6 * (y % 2))
}

// Every return line is out of step by up to two meters, either way.
test "if every second line is out of step, only the return lines move, and only toward their place" {
  set_time_limit(120s)
  (spacing, count, max_shift) = (each(Spacing.all), each(1, 3), each(1, 4, 8))
  meter = spacing.readings / 20
  for degrees in [65, 90, 100] {
    walls = Walls { spacing, degrees, count }
    for lag in -2 * meter..=2 * meter {
      survey = site(1, 1, spacing, (x, y) => walls.value(x + y % 2 * lag, y))
      allowed = lag.clamp(-max_shift, max_shift)

      // It's sure to help if it makes a wall that's square to the lines overlap itself more.
      is_sure_to_help = degrees == 90 and (lag - allowed).abs() < meter
      for y, shift in shifts_in(survey, max_shift)[0] {
        expected = y % 2 * allowed
        if shift == 0 and not is_sure_to_help { continue }
        expect (degrees, lag, y, shift) == (degrees, lag, y, expected)
      }
    }
  }
}
