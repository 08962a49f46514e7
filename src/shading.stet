// Chooses the color of each cell in a picture.
import ./reading { Reading }
import ./stats
import ./survey { Line, Survey, was_surveyed }

pub const darkest = 64
pub type Shade = Int where 0 <= it <= darkest

// The part of each reading that a picture shows.
pub type Layer = cleaned | removed

pub type Cell =
  | unsurveyed
  | gap  // surveyed ground that a shifted line has moved away from
  | shaded(Shade)

// Values beyond `low` and `high` get the same shade as those do.
pub data Scale { layer: Layer, low: F64, high: F64 }

fn Layer.value(self, reading: Reading) -> F64 {
  match self {
    :cleaned => F64(reading.cleaned)
    :removed => F64(reading.removed())
  }
}

// Leaves out the most extreme values, which would squeeze all the others into a few shades.
pub fn Scale.fit(survey: Survey, layer: Layer) -> Scale {
  values = survey.readings().map(reading => layer.value(reading))
  extremes = if layer is :removed { 0.025 } else { 0.005 }
  for tail in [extremes, 0.0] {
    low = stats.quantile(values, tail) else break
    high = stats.quantile(values, 1.0 - tail) else break

    // The strongest colors are kept for spikes, so that they stand out from the stripes.
    reach = 3.0 * max(low.abs(), high.abs())
    if layer is :removed and reach > 0.0 { return Scale { layer, low: -reach, high: reach } }
    if low < high { return Scale { layer, low, high } }
  }

  only_value = values.first() else 0.0
  Scale { layer, low: only_value - 1.0, high: only_value + 1.0 }
}

pub fn Scale.shade(self, value: F64) -> Shade {
  linear = (value - @low) / (@high - @low) * 2.0 - 1.0

  // The square root lets a faint stripe show beside a large mismatch.
  stretched = match @layer {
    :cleaned => linear
    :removed => if linear < 0.0 { -(-linear).sqrt() } else { linear.sqrt() }
  }

  ((stretched + 1.0) / 2.0 * F64(darkest)).round().to_int_clamped(0, darkest)
}

// The value that's drawn in this shade.
pub fn Scale.value(self, shade: Shade) -> F64 {
  stretched = F64(shade) / F64(darkest) * 2.0 - 1.0
  linear = match @layer {
    :cleaned => stretched
    :removed => stretched * stretched.abs()
  }

  @low + (linear + 1.0) / 2.0 * (@high - @low)
}

pub fn Scale.cell(self, line: Line, position: Int) -> Cell {
  claim (result is :unsurveyed) == not was_surveyed(line, position)
  claim (result is :shaded(_))
    == (was_surveyed(line, position) and was_surveyed(line, position - line.shift))

  if line.readings.get(position) is not some(some(_)) { return :unsurveyed }
  reading = line.at(position) else return :gap
  :shaded(@shade(@layer.value(reading)))
}

pub data Color { red: Int, green: Int, blue: Int }

pub fn Color.hex(self) -> Text { "#{@red.hex(2)}{@green.hex(2)}{@blue.hex(2)}" }

pub const barley = Color { red: 226, green: 200, blue: 120 }
pub const gap_color = Color { red: 176, green: 196, blue: 150 }

const white = Color { red: 250, green: 250, blue: 250 }
const black = Color { red: 16, green: 16, blue: 16 }
const blue = Color { red: 24, green: 72, blue: 160 }
const red = Color { red: 170, green: 20, blue: 40 }

pub fn Layer.color(self, shade: Shade) -> Color {
  // No reading can be mistaken for blank ground, which is always much greener than it is blue.
  claim result.green <= result.blue
  claim result != barley and result != gap_color

  match self {
    :cleaned => blend(white, black, shade)
    :removed if shade <= darkest / 2 => blend(blue, white, shade * 2)
    :removed => blend(white, red, shade * 2 - darkest)
  }
}

fn blend(from: Color, to: Color, amount: Shade) -> Color {
  Color {
    red: (from.red * (darkest - amount) + to.red * amount) / darkest,
    green: (from.green * (darkest - amount) + to.green * amount) / darkest,
    blue: (from.blue * (darkest - amount) + to.blue * amount) / darkest,
  }
}
