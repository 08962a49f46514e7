// Invents a practice site, and surveys it with all of an amateur's usual faults.
import random { Rng }
import ./reading { Reading, Value }
import ./survey { Line, Shape, Square, Survey, is_return_line }
import ./villa { Point, Villa, uniform }

const shape = Shape { side: 20.0, lines: 40, readings: 80 }
const columns = 4
const rows = 3
const width = shape.side * F64(columns)
const height = shape.side * F64(rows)

const instrument_noise = 0.6
const scrap_count = 45

pub data Practice {
  survey: Survey,

  // What a perfect survey would have found.
  truth: Survey,

  // For each line of each square, the shift that would put it back in step.
  shifts: List<List<Int>>,
}

// A piece of iron reads strongly high on one side and low on the other.
data Scrap { place: Point, strength: F64 }

fn Scrap.effect(self, point: Point) -> F64 {
  if (point.x - @place.x).abs() > 1.0 or (point.y - @place.y).abs() > 1.5 { return 0.0 }
  high = point.distance(@place) / 0.3
  low = point.distance(Point { ..@place, y: @place.y - 0.5 }) / 0.3
  @strength * ((-high * high).exp() - 0.5 * (-low * low).exp())
}

data Field { villa: Villa, scrap: List<Scrap>, oak: Point }

fn Field.invent(edit rng: Rng) -> Field {
  porch = Point { x: width / 2.0 + rng.normal(), y: height / 2.0 - 1.0 + rng.normal() }
  villa = Villa.invent(edit rng, porch)
  var scrap = List<Scrap>()
  for _ in 0..scrap_count {
    place = Point { x: width * rng.float(), y: height * rng.float() }
    scrap.push(Scrap { place, strength: uniform(edit rng, 40.0, 200.0) })
  }

  oak = Point { x: uniform(edit rng, 25.0, 70.0), y: uniform(edit rng, 52.0, 55.0) }
  Field { villa, scrap, oak }
}

// Nobody can walk under the oak, or beyond the hedge that cuts off the top right corner.
fn Field.can_be_walked(self, point: Point) -> Bool {
  point.distance(@oak) > 2.8 and point.y > 0.9 * (point.x - width) + 11.0
}

pub fn invent(seed: Int) -> Practice {
  var rng = random.new(seed)
  field = Field.invent(edit rng)
  title = "Practice site {seed}"
  empty = Survey { title, unit: "nT", bearing: 90.0, shape, columns, rows, squares: [] }
  var practice = Practice { survey: empty, truth: empty, shifts: [] }
  for row in 0..rows {
    for column in 0..columns {
      // The club ran out of daylight before the bottom left square.
      if row == rows - 1 and column == 0 { continue }

      name = "{Char(u8('A' + row))}{column + 1}"
      practice.walk(edit rng, field, Square { name, column, row, lines: [] })
    }
  }

  practice
}

fn Practice.walk(edit self, edit rng: Rng, field: Field, square: Square) {
  // The instrument is zeroed afresh for each square, drifts as it warms up, and reads differently
  // depending on which way it faces. Some walkers start late on every return line.
  zero = uniform(edit rng, -6.0, 6.0)
  drift = uniform(edit rng, -0.08, 0.08)
  heading_error = uniform(edit rng, 0.5, 2.5)
  habitual_lag = if rng.chance(0.35) { rng.between(2, 3) } else { 0 }

  var walked = square, truth = square, shifts = List<Int>()
  for index in 0..shape.lines {
    var shift = if is_return_line(index) { -habitual_lag } else { 0 }
    if rng.chance(0.1) {
      shift = rng.between(2, 4) * if rng.chance(0.5) { 1 } else { -1 }
    }

    stripe = if is_return_line(index) { heading_error } else { -heading_error }
    offset = zero + drift * F64(index) + stripe + 0.5 * rng.normal()

    var readings = List<Reading?>(), perfect = List<Reading?>()
    for position in 0..shape.readings {
      intended = cell_center(square, index, position)
      actual = cell_center(square, index, position + shift)
      iron = field.scrap.sum(scrap => scrap.effect(actual))
      value = field.villa.effect(actual) + iron + offset + instrument_noise * rng.normal()
      can_be_walked = field.can_be_walked(intended)
      readings.push(if can_be_walked { displayed(value) } else { none })
      perfect.push(if can_be_walked { displayed(field.villa.effect(intended)) } else { none })
    }

    walked.lines.push(Line { readings })
    truth.lines.push(Line { readings: perfect })
    shifts.push(shift)
  }

  @survey.squares.push(walked)
  @truth.squares.push(truth)
  @shifts.push(shifts)
}

fn cell_center(square: Square, line: Int, position: Int) -> Point {
  Point {
    x: shape.side * (F64(square.column) + (F64(position) + 0.5) / F64(shape.readings)),
    y: shape.side * (F64(square.row) + (F64(line) + 0.5) / F64(shape.lines)),
  }
}

// The instrument's display has one decimal.
fn displayed(value: F64) -> Reading {
  tenths = (value * 10.0).round().to_int() else panic("practice readings are small")
  Reading(Value.units(tenths * 100_000))
}
