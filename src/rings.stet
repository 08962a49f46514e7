// Draws rings around a reading, to see how far it stands out and how far that carries on. An
// unbroken wall crosses all of them, while iron ends inside them.
import ./grid { Spot }
import ./ground { Bump, Ground, stagger_allowance }
import ./stats
import ./survey { Shape }

// A bump crosses a ring that has a reading with at least this share of its height.
const least_crossing_share = 0.5

// Each ring is one line further out than the last.
pub type Rings {
  count: Int,
  width: Int,  // how many cells along the line each one adds
}

// Enough rings to get clear of one piece of iron.
pub fn Rings.new(shape: Shape) -> Rings {
  lines_per_meter = F64(shape.lines) / shape.side
  Rings {
    count: lines_per_meter.ceil().to_int_clamped(2, 4),
    width: (shape.readings / shape.lines).clamp(1, 4),
  }
}

// Enough to get clear of two pieces that lie side by side.
pub fn Rings.doubled(self) -> Rings { Rings { ..self, count: 2 * @count } }

// How many cells out the last ring is, across the lines and along them.
pub fn Rings.reach_across(self) -> Int { @count }

pub fn Rings.reach_along(self) -> Int { @count * @width }

// The median of the readings within the rings.
pub fn Rings.background(self, ground: Ground, spot: Spot) -> F64? {
  reach = @reach_along()
  var values = List<F64>()
  for dy in -@count..=@count {
    for dx in -reach..=reach {
      if ground.at(spot.moved(dx, dy)) is some(value) { values.push(value) }
    }
  }

  stats.median(values)
}

// Returns none unless there's a reading here that's at least this far from its background.
pub fn Rings.bump(self, ground: Ground, spot: Spot, least_height: F64) -> Bump? {
  value = try ground.at(spot)
  background = try @background(ground, spot)
  height = value - background
  if height.abs() < least_height { none } else { Bump { spot, background, height } }
}

// Whether the bump carries on across every ring that was surveyed.
pub fn Rings.are_crossed_by(self, ground: Ground, bump: Bump) -> Bool {
  for ring in 1..=@count {
    values = @values_on(ground, bump.spot, ring) else continue
    if values.all(value => bump.share(value) < least_crossing_share) { return false }
  }

  true
}

// Returns none if nothing was surveyed along the ring's top or bottom. A wall could cross the lines
// without meeting such a ring.
fn Rings.values_on(self, ground: Ground, spot: Spot, ring: Int) -> List<F64>? {
  reach = ring * @width
  var values = List<F64>()
  for dx in -reach - stagger_allowance..=reach + stagger_allowance {
    for dy in [-ring, ring] {
      if ground.at(spot.moved(dx, dy)) is some(value) { values.push(value) }
    }
  }

  if values.is_empty() { return none }

  for dy in 1 - ring..ring {
    for distance in reach - @width + 1..=reach {
      for dx in [-distance, distance] {
        if ground.at(spot.moved(dx, dy)) is some(value) { values.push(value) }
      }
    }
  }

  values
}
