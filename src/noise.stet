// Measures how much a survey's readings wobble. Every threshold is a multiple of this, so the same
// rules suit any instrument and any unit.
import ./reading { Value }
import ./stats
import ./survey { Survey }

pub data Noise {
  deviation: F64,     // the standard deviation of a reading in plain ground, which is above 0
  resolution: Value,  // the last decimal place that the readings use
}

pub fn Noise.measure(survey: Survey) -> Noise {
  var resolution: Value = 1
  for reading in survey.readings() {
    while reading.original % resolution != 0 { resolution = resolution.div(10, :down) }
  }

  // A stripe adds the same to all the differences between two lines, so it leaves their spread
  // alone.
  var spreads = List<F64>()
  for square in survey.squares {
    lines = square.lines.map(line => line.values())
    for index in 1..lines.size {
      if stats.spread(stats.differences(lines[index], lines[index - 1])) is some(spread) {
        spreads.push(spread / F64(2).sqrt())
      }
    }
  }

  // However steady the readings are, they may flicker by a step.
  flicker = F64(usual_step(survey) else resolution) / 2.0
  Noise { deviation: max(stats.median(spreads) else flicker, flicker), resolution }
}

// A larger step can't be told from the height of the walls in a survey that has no noise.
const steps: [Value; 12] = [
  1, 0.5, 0.1, 0.05, 0.01, 0.005, 0.001, 0.000_5, 0.000_1, 0.000_05, 0.000_01, 0.000_005,
]

// The largest step that the instrument seems to count in, going by most of the changes along the
// lines. A few readings that are written more finely don't affect it.
fn usual_step(survey: Survey) -> Value? {
  var changes = List<Value>()
  for square in survey.squares {
    for line in square.lines {
      values = line.readings.filter_map(reading => reading?.original)
      for at in 1..values.size {
        if values[at] != values[at - 1] { changes.push(values[at] - values[at - 1]) }
      }
    }
  }

  steps.first_where(step => 2 * changes.count(change => change % step == 0) > changes.size)
}

// Rounds an estimate to one more decimal than the readings have, so that the results stay readable.
pub fn Noise.correction(self, estimate: F64) -> Value {
  step = Value.units(max(@resolution.units / 10, 1))
  step * ((estimate / F64(step)).round().to_int() else panic("an estimate comes from readings"))
}
