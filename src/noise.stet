// Measures how much a survey's readings wobble. Every threshold is a multiple of this, so the same
// rules suit any instrument and any unit.
import ./reading { Value }
import ./stats
import ./survey { Survey }

// A jump is over this many times the usual change from one reading to the next.
const least_jump = 4.0

// Noise has a few jumps of its own, but they seldom make it this many times larger.
const most_inflation = 2.5

pub data Noise {
  deviation: F64,     // the standard deviation of a reading in plain ground, which is above 0
  resolution: Value,  // the last decimal place that the readings use
}

pub fn Noise.measure(survey: Survey) -> Noise {
  var resolution: Value = 1
  for reading in survey.readings() {
    while reading.original % resolution != 0 { resolution = resolution.div(10, :down) }
  }

  // However steady the readings are, they may flicker by a step.
  flicker = F64(usual_step(survey) else resolution) / 2.0
  Noise { deviation: max(wobble(survey, flicker) else flicker, flicker), resolution }
}

// A stripe adds the same to all the differences between two lines, so it leaves their spread alone.
fn wobble(survey: Survey, flicker: F64) -> F64? {
  pairs = survey.squares.flat_map(square => {
    lines = square.lines.map(line => line.values())
    List.filled_by(lines.size - 1, above => stats.differences(lines[above + 1], lines[above]))
  })

  // A wall along part of a line does spread them, and in a narrow strip that can be most of the
  // pairs. They jump where it ends, so see whether the jumps are what's been measured.
  changes = pairs.flat_map(pair => {
    List.filled_by(max(pair.size - 1, 0), at => (pair[at + 1] - pair[at]).abs())
  })

  least = least_jump * max(stats.median(changes) else 0.0, 2.0 * flicker)
  overall = try usual_deviation(pairs)
  between_jumps = try usual_deviation(pairs.map(pair => without_jumps(pair, least)))
  if overall > most_inflation * between_jumps { between_jumps } else { overall }
}

// The deviation of one reading, going by the differences between each pair of lines.
fn usual_deviation(pairs: [List<F64>]) -> F64? {
  (try stats.median(pairs.filter_map(pair => stats.spread(pair)))) / F64(2).sqrt()
}

// Brings the stretches between jumps to one level. Only a jump that could account for the values'
// spread counts. If there are more than a few, they're noise, and the values are left as they are.
fn without_jumps(values: [F64], least: F64) -> List<F64> {
  spread = stats.spread(values) else return []
  jump = max(least, spread / 2.0)
  var stretches = List<[F64]>(), start = 0
  for end in 1..=values.size {
    if end == values.size or (values[end] - values[end - 1]).abs() > jump {
      stretches.push(values[start..end])
      start = end
    }
  }

  if F64(stretches.size) > F64(values.size).sqrt().round() { return values }
  stretches.flat_map(stretch => {
    level = stretch.sum() / F64(stretch.size)
    stretch.map(value => value - level)
  })
}

// A larger step can't be told from the height of the walls in a survey that has no noise.
const steps: [Value; 12] = [
  1, 0.5, 0.1, 0.05, 0.01, 0.005, 0.001, 0.000_5, 0.000_1, 0.000_05, 0.000_01, 0.000_005,
]

// The largest step that the instrument seems to count in, going by most of the changes along the
// lines. A few readings that are written more finely don't affect it.
fn usual_step(survey: Survey) -> Value? {
  var changes = List<Value>()
  for square in survey.squares {
    for line in square.lines {
      values = line.readings.filter_map(reading => reading?.original)
      for at in 1..values.size {
        if values[at] != values[at - 1] { changes.push(values[at] - values[at - 1]) }
      }
    }
  }

  steps.first_where(step => 2 * changes.count(change => change % step == 0) > changes.size)
}

// Rounds an estimate to one more decimal than the readings have, so that the results stay readable.
pub fn Noise.correction(self, estimate: F64) -> Value {
  step = Value.units(max(@resolution.units / 10, 1))
  step * ((estimate / F64(step)).round().to_int() else panic("an estimate comes from readings"))
}
