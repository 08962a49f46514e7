// Finds the spikes that scrap iron causes. A spike is much stronger than the site's walls, and ends
// within a few meters, while a wall carries on.
import ./grid { Address, Spot }
import ./ground { Bump, Ground }
import ./noise { Noise }
import ./reading { Value }
import ./rings { Rings }
import ./stats
import ./survey { Survey }
import ./trails { Tracker }

// These are in standard deviations of the noise.
const least_wall = 4.0
const least_spike = 8.0
const least_fringe = 3.0

// A spike is this many times as strong as the walls. Heights that are closer than that are about
// as strong as each other.
const contrast = 2.0

// Each reading of a spike's fringe is at most this share of one beside it. A wall doesn't fade.
const fading = 0.7

// The amount to remove from one reading. The other fields are indexes.
pub data Spike { square: Int, line: Int, position: Int, amount: Value }

type Search { ground: Ground, rings: Rings, tracker: Tracker, noise: Noise }

// No line may have been shifted yet.
pub fn find(survey: Survey, noise: Noise) -> List<Spike> {
  rings = Rings(survey.shape)
  tracker = Tracker(survey.shape, rings.doubled())
  var search = Search { ground: Ground(survey), rings, tracker, noise }
  (peaks, threshold) = search.find_peaks(survey)
  tamed = search.set_aside_iron(peaks, threshold)
  tamed.filter_map(((spot, value)) => {
    Address { square, line, position } =
      search.ground.grid.locate(spot) else panic("a spike is in a square")
    Spike { square, line, position, amount: noise.correction(value - try search.beneath(spot)) }
  })
}

// The readings that are too strong to be this site's walls, with the strongest last, and the height
// that they're all above.
fn Search.find_peaks(self, survey: Survey) -> (List<Spot>, F64) {
  var heights = List<(Spot, F64)>(), long = List<F64>(), short = List<F64>()
  for square in survey.squares {
    corner = @ground.grid.corner(square)
    for line in 0..survey.shape.lines {
      for position in 0..survey.shape.readings {
        spot = corner.moved(position, line)
        bump = @rings.bump(@ground, spot, least_wall * @noise.deviation) else continue
        heights.push((spot, bump.height.abs()))
        edit alike = if @rings.are_crossed_by(@ground, bump) { long } else { short }
        alike.push(bump.height.abs())
      }
    }
  }

  threshold = max(least_spike * @noise.deviation, contrast * (wall_height(long, short) else 0.0))
  heights.retain(((_, height)) => height > threshold)
  (heights.sorted_by(((_, height)) => height).map(((spot, _)) => spot), threshold)
}

// The height of the site's walls, from those of the bumps that are longer than a piece of iron and
// those that aren't. Scattered iron seems long here and there by chance, so a height only counts if
// at least half of the bumps that are about that strong are long.
fn wall_height(take long: List<F64>, take short: List<F64>) -> F64? {
  long.sort_by(height => height)
  short.sort_by(height => height)
  stats.median(long.filter(height => count_about(long, height) >= count_about(short, height)))
}

fn count_about(ascending: [F64], height: F64) -> Int {
  ascending.partition_point(other => other <= height * contrast)
    - ascending.partition_point(other => other < height / contrast)
}

// Takes the peaks that are iron out of the ground, with their fringes. Returns what each one read.
fn Search.set_aside_iron(edit self, peaks: [Spot], threshold: F64) -> List<(Spot, F64)> {
  // Each peak has a second turn, since other iron nearby can pass for a wall until it's set aside.
  var spots = (peaks + peaks).map(peak => (peak, F64.infinity()))

  // With each peak set aside, its fringe stands alone too, and so on outward while it fades.
  var tamed = List<(Spot, F64)>()
  while spots.pop() is some((spot, height_beside)) {
    value = @ground.at(spot) else continue
    bump = @rings.bump(@ground, spot, least_fringe * @noise.deviation) else continue
    is_peak_or_fringe = bump.height.abs() > threshold or bump.height / height_beside <= fading
    if not is_peak_or_fringe or @carries_on(bump) { continue }
    tamed.push((spot, value))
    @ground.set_aside(spot)
    for dy in -1..=1 {
      for dx in -1..=1 { spots.push((spot.moved(dx, dy), bump.height)) }
    }
  }

  tamed
}

// Whether a bump goes on too far to be iron. The rings find an unbroken wall, however it bends, and
// the tracker finds a broken one that keeps its course.
fn Search.carries_on(self, bump: Bump) -> Bool {
  @rings.doubled().are_crossed_by(@ground, bump) or @tracker.finds_wall(@ground, bump)
}

// What a reading that was set aside would have been without its iron. That's the background, unless
// a wall goes in at one side and comes out at the other.
fn Search.beneath(self, spot: Spot) -> F64? {
  background = try @rings.background(@ground, spot)
  var wall = 0.0
  for (dx, dy) in [(1, 0), (0, 1), (1, 1), (1, -1)] {
    before = (@first_beyond(spot, -dx, -dy) else continue) - background
    after = (@first_beyond(spot, dx, dy) else continue) - background
    weaker = if before.abs() < after.abs() { before } else { after }
    if before * after > 0.0 and weaker.abs() > wall.abs() { wall = weaker }
  }

  if wall.abs() >= least_wall * @noise.deviation { background + wall } else { background }
}

fn Search.first_beyond(self, spot: Spot, dx: Int, dy: Int) -> F64? {
  rings = @rings.doubled()
  reach = if dy == 0 { rings.reach_along() } else { rings.reach_across() }
  for steps in 1..=reach {
    if @ground.at(spot.moved(dx * steps, dy * steps)) is some(value) { return value }
  }

  none
}
