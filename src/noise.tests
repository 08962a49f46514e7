import random
import ./cleaning { clean }
import ./practice
import ./sketches { sketch }

test "finds the instrument's noise in spite of the walls and the faults" {
  noise = Noise.measure(practice.invent(1).survey)
  expect 0.55 < noise.deviation < 0.8 and noise.resolution == 0.1
}

test "steady readings still have a little noise" {
  expect Noise.measure(sketch(["10 10", "30 30"])) == Noise { deviation: 0.5, resolution: 1 }
  expect Noise.measure(sketch(["0.25"])) == Noise { deviation: 0.005, resolution: 0.01 }
}

// Plain ground that's so steady that most readings are the same, and the rest are a step away.
fn flickering(seed: Int, step: Value, wobble: F64) -> List<List<Value>> {
  var rng = random.new(seed)
  List.filled_by(20, _ => List.filled_by(20, _ => {
    50 + step * ((wobble * rng.normal()).round().to_int() else panic("it's small"))
  }))
}

fn survey_of(lines: [List<Value>]) -> Survey {
  sketch(lines.map(line => line.map(value => value.text()).join(" ")))
}

test "one reading with an extra decimal doesn't turn flicker into stagger" {
  var lines = flickering(1, step: 1, wobble: 0.4)
  lines[7][7] = 50.5
  expect clean(survey_of(lines)).squares[0].lines.count(line => line.shift != 0) == 0
}

type Percent = Int where 25 <= it <= 100
type Index = Int where 0 <= it <= 19

test "the noise is about right, whatever the instrument's step and however a few are written" (
  seed: Int,
  percent: Percent,
  finer: [(Index, Index, u8); 3],
) {
  step: Value = each(1, 0.5, 0.1, 0.05, 0.001)
  wobble = F64(percent) / 100.0
  var lines = flickering(seed, step, wobble)
  for (line, position, thousandths) in finer {
    lines[line][position] += step.div(1000, :down) * Int(thousandths)
  }

  steps = Noise.measure(survey_of(lines)).deviation / F64(step)
  expect 0.7 * wobble < steps < 1.1
}

data Wall { line: Int, start: Int, length: Int, height: Int }

// The noise that's measured in lines of 40 readings, where it's really 1.
fn noise_in_strip(seed: Int, lines: Size, wall: Wall) -> F64 {
  var rng = random.new(seed)
  survey = sketch(List.filled_by(lines, y => {
    values = List.filled_by(40, x => {
      is_on_wall = y == wall.line and wall.start <= x < wall.start + wall.length
      rng.normal() + if is_on_wall { F64(wall.height) } else { 0.0 }
    })

    values.map(value => value.to_fixed(1)).join(" ")
  }))

  Noise.measure(survey).deviation
}

type StripWidth = Int where 2 <= it <= 5
type WallLength = Int where 0 <= it <= 40
type Height = Int where 15 <= it <= 500

// A strip has few readings to measure by. What matters is that the wall is over three times the
// noise.
test "a wall along any part of a line isn't taken for noise, however few lines there are" (
  seed: Int,
  lines: StripWidth,
  start: Index,
  other_length: WallLength,
  height: Height,
) {
  wall = Wall {
    line: each(0..lines),
    start,
    length: each(20, other_length),
    height: each(height, -height),
  }

  expect 0.25 < noise_in_strip(seed, lines, wall) < 5.0
}

test "a wall isn't taken for noise when the noise has a jump of its own along it" {
  wall = Wall { line: 0, start: 7, length: 20, height: 15 }
  expect 0.5 < noise_in_strip(4_323_389_671_542_620_699, 2, wall) < 1.5
}

test "readings that were each entered twice are as noisy as they were" (seed: Int) {
  var rng = random.new(seed)
  lines = List.filled_by(8, _ => List.filled_by(20, _ => Value(rng.between(0, 100))))
  doubled = lines.map(line => line.flat_map(value => [value, value]))
  expect Noise.measure(survey_of(doubled)) == Noise.measure(survey_of(lines))
}

expect Noise { deviation: 1.0, resolution: 0.1 }.correction(-1.23456) == -1.23
expect Noise { deviation: 1.0, resolution: 0.000_001 }.correction(0.000_001_2) == 0.000_001
