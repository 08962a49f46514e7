// Measures how much a survey's readings wobble. Every threshold is a multiple of this, so the same
// rules suit any instrument and any unit.
import ./reading { Value }
import ./stats
import ./survey { Survey }

pub data Noise {
  deviation: F64,     // the standard deviation of a reading in plain ground, which is above 0
  resolution: Value,  // the last decimal place that the readings use
}

pub fn Noise.measure(survey: Survey) -> Noise {
  var resolution: Value = 1
  for reading in survey.readings() {
    while reading.original % resolution != 0 { resolution = resolution.div(10, :down) }
  }

  // A stripe adds the same to all the differences between two lines, so it leaves their spread
  // alone.
  var spreads = List<F64>()
  for square in survey.squares {
    lines = square.lines.map(line => line.values())
    for index in 1..lines.size {
      if stats.spread(stats.differences(lines[index], lines[index - 1])) is some(spread) {
        spreads.push(spread / F64(2).sqrt())
      }
    }
  }

  // However steady the readings are, their last digit may flicker.
  flicker = F64(resolution) / 2.0
  Noise { deviation: max(stats.median(spreads) else flicker, flicker), resolution }
}

// Rounds an estimate to one more decimal than the readings have, so that the results stay readable.
pub fn Noise.correction(self, estimate: F64) -> Value {
  step = Value.units(max(@resolution.units / 10, 1))
  step * ((estimate / F64(step)).round().to_int() else panic("an estimate comes from readings"))
}
