// Finds the spikes that scrap iron causes. A spike is much stronger than the site's walls, and ends
// within a few meters. A wall carries on, so it crosses every ring that's drawn around a reading.
// One that has a break in it may miss a ring, but it can still be followed a long way.
import ./grid { Address, Grid, Spot }
import ./noise { Noise }
import ./reading { Value }
import ./stats
import ./survey { Survey }

// These are in standard deviations of the noise.
const least_wall = 4.0
const least_spike = 8.0
const least_fringe = 3.0

// A spike is this many times as strong as the walls, and as whatever carries on from it.
const contrast = 2.0

// Each reading of a spike's fringe is at most this share of one beside it. A wall doesn't fade.
const fading = 0.7

// Lines haven't been put in step yet, so a wall may carry on this many cells to one side.
const stagger_allowance = 4

// In meters. Two or three pieces of iron in a row seldom reach as far as a long wall.
const least_long_wall = 6.0

// Cells that are closer than this are taken to be this far apart, so that following a wall is
// quick.
const most_per_meter = 16.0

// The amount to remove from one reading. The other fields are indexes.
pub data Spike { square: Int, line: Int, position: Int, amount: Value }

// How far a reading is above the ground around it, and how many rings out that carries on for.
data Bump { background: F64, height: F64, reach: Int }

// No line may have been shifted yet.
pub fn find(survey: Survey, noise: Noise) -> List<Spike> {
  var ground = Ground(survey)
  (peaks, threshold) = find_peaks(ground, survey, noise)

  // Each peak has a second turn, since other iron nearby can pass for a wall until it's set aside.
  var spots = (peaks + peaks).map(peak => (peak, F64.infinity()))

  // With each peak set aside, its fringe stands alone too, and so on outward while it fades.
  var tamed = List<(Spot, F64)>()
  while spots.pop() is some((spot, height_beside)) {
    value = ground.at(spot) else continue
    bump = ground.bump(spot, least_fringe * noise.deviation) else continue
    if bump.reach == ground.cluster_rings() { continue }
    if bump.height.abs() <= threshold and bump.height / height_beside > fading { continue }
    if ground.is_on_long_wall(spot, bump) { continue }
    tamed.push((spot, value))
    ground.set_aside(spot)
    for dy in -1..=1 {
      for dx in -1..=1 { spots.push((spot.moved(dx, dy), bump.height)) }
    }
  }

  tamed.filter_map(((spot, value)) => {
    Address { square, line, position } =
      ground.grid.locate(spot) else panic("a spike is in a square")
    amount = noise.correction(value - try ground.beneath(spot, noise))
    Spike { square, line, position, amount }
  })
}

// The readings that are too strong to be this site's walls, with the strongest last, and the height
// that they're all above.
fn find_peaks(ground: Ground, survey: Survey, noise: Noise) -> (List<Spot>, F64) {
  var heights = List<(Spot, F64)>(), long = List<F64>(), short = List<F64>()
  for square in survey.squares {
    corner = ground.grid.corner(square)
    for line in 0..ground.height {
      for position in 0..ground.width {
        spot = corner.moved(position, line)
        bump = ground.bump(spot, least_wall * noise.deviation) else continue
        heights.push((spot, bump.height.abs()))
        edit alike = if bump.reach >= ground.rings { long } else { short }
        alike.push(bump.height.abs())
      }
    }
  }

  threshold = max(least_spike * noise.deviation, contrast * (wall_height(long, short) else 0.0))
  heights.retain(((_, height)) => height > threshold)
  (heights.sorted_by(((_, height)) => height).map(((spot, _)) => spot), threshold)
}

// The height of the site's walls, from those of the readings that carry on and those that don't.
// Scattered iron seems to carry on here and there by chance, so a height only counts if at least
// half of the readings that are about that strong carry on.
fn wall_height(take long: List<F64>, take short: List<F64>) -> F64? {
  long.sort_by(height => height)
  short.sort_by(height => height)
  stats.median(long.filter(height => count_about(long, height) >= count_about(short, height)))
}

fn count_about(ascending: [F64], height: F64) -> Int {
  ascending.partition_point(other => other <= height * contrast)
    - ascending.partition_point(other => other < height / contrast)
}

// The whole site's values, which can be read across the edges of squares.
type Ground {
  grid: Grid,
  squares: List<List<List<F64?>>>,
  width: Int,  // of a square, in cells
  height: Int,
  side: F64,        // in meters
  rings: Int,       // enough to get clear of one piece of iron. Each is one line further out
  ring_width: Int,  // how many cells along the line each one adds
}

fn Ground.new(survey: Survey) -> Ground {
  shape = survey.shape
  lines_per_meter = F64(shape.lines) / shape.side
  Ground {
    grid: Grid(survey),
    squares: survey.squares.map(square => square.lines.map(line => line.values())),
    width: shape.readings,
    height: shape.lines,
    side: shape.side,
    rings: lines_per_meter.ceil().to_int_clamped(2, 4),
    ring_width: (shape.readings / shape.lines).clamp(1, 4),
  }
}

// Enough rings to get clear of two pieces of iron that lie side by side.
fn Ground.cluster_rings(self) -> Int { 2 * @rings }

fn Ground.at(self, spot: Spot) -> F64? {
  Address { square, line, position } = try @grid.locate(spot)
  @squares[square][line][position]
}

fn Ground.set_aside(edit self, spot: Spot) {
  Address { square, line, position } = @grid.locate(spot) else panic("only a reading is set aside")
  @squares[square][line][position] = none
}

fn Ground.background(self, spot: Spot) -> F64? {
  reach = @rings * @ring_width
  var values = List<F64>()
  for dy in -@rings..=@rings {
    for dx in -reach..=reach {
      if @at(spot.moved(dx, dy)) is some(value) { values.push(value) }
    }
  }

  stats.median(values)
}

// Returns none unless there's a reading here that's at least this far from its background.
fn Ground.bump(self, spot: Spot, least_height: F64) -> Bump? {
  value = try @at(spot)
  background = try @background(spot)
  height = value - background
  if height.abs() < least_height { return none }

  for ring in 1..=@cluster_rings() {
    values = @ring_values(spot, ring) else continue
    if values.all(other => (other - background) / height < 1.0 / contrast) {
      return Bump { background, height, reach: ring - 1 }
    }
  }

  Bump { background, height, reach: @cluster_rings() }
}

// Returns none if nothing was surveyed along the ring's top or bottom. A wall could cross the lines
// without meeting such a ring.
fn Ground.ring_values(self, spot: Spot, ring: Int) -> List<F64>? {
  reach = ring * @ring_width
  var values = List<F64>()
  for dx in -reach - stagger_allowance..=reach + stagger_allowance {
    for dy in [-ring, ring] {
      if @at(spot.moved(dx, dy)) is some(value) { values.push(value) }
    }
  }

  if values.is_empty() { return none }

  for dy in 1 - ring..ring {
    for distance in reach - @ring_width + 1..=reach {
      for dx in [-distance, distance] {
        if @at(spot.moved(dx, dy)) is some(value) { values.push(value) }
      }
    }
  }

  values
}

// A way to follow a wall, a cell at a time. The other fields are numbers of cells.
data Course {
  dx: Int,
  dy: Int,
  ahead: Int,    // in a meter, which is the widest doorway
  aside: Int,    // in a meter
  stagger: Int,  // how far out of step the next cells may be
  length: Int,   // of a long wall
}

// How far to one side a wall may be, if it was last seen this many steps back. That's a meter, and
// a little more past a doorway. A wall that slants by over 45 degrees is left to the other course.
fn Course.slack(self, steps: Int) -> Int {
  @stagger + (steps.clamp(@ahead, @ahead + 1) * @aside).ceil_div(@ahead)
}

// Down the lines, and along them. No wall is long unless the rings would keep it without its
// breaks.
fn Ground.courses(self) -> [Course; 2] {
  (lines, cells) = (@cells_in(1.0, @height), @cells_in(1.0, @width))
  rings = 2 * @cluster_rings()
  down = max(@cells_in(least_long_wall, @height), rings)
  along = max(@cells_in(least_long_wall, @width), rings * @ring_width)
  [
    Course { dx: 0, dy: 1, ahead: lines, aside: cells, stagger: stagger_allowance, length: down },
    Course { dx: 1, dy: 0, ahead: cells, aside: lines, stagger: 0, length: along },
  ]
}

fn Ground.cells_in(self, meters: F64, per_square: Int) -> Int {
  per_meter = min(F64(per_square) / @side, most_per_meter)
  (meters * per_meter).ceil().to_int() else panic("it's small")
}

// What's found at one step along a wall.
type Sighting = wall | gap | unsurveyed

// Whether this reading is part of a long wall. Enough of that has to be seen, and gaps can be no
// more than a third of it, or a row of iron posts would pass.
fn Ground.is_on_long_wall(self, spot: Spot, bump: Bump) -> Bool {
  @courses().any(course => {
    seen = @follow(spot, bump, course, -1) + [Sighting.wall] + @follow(spot, bump, course, 1)
    walls = seen.count(sighting => sighting is :wall)
    gaps = seen.count(sighting => sighting is :gap)
    seen.size >= course.length and 2 * walls >= course.length and walls >= 2 * gaps
  })
}

// Follows a wall as high as this bump, forward or back, as far as it's seen. It may pass under
// blanks and iron, and through doorways.
fn Ground.follow(self, start: Spot, bump: Bump, course: Course, sign: Int) -> List<Sighting> {
  var spot = start, seen = List<Sighting>(), end = 0, plain = 0
  while plain <= course.ahead and seen.size < 2 * course.length {
    spot = spot.moved(sign * course.dx, sign * course.dy)

    // The cells to either side, with the nearest first, and their heights as shares of the bump's.
    slack = course.slack(seen.size - end + 1)
    across = List.filled_by(2 * slack + 1, index => {
      offset = if index % 2 == 0 { index / 2 } else { -(index + 1) / 2 }
      spot.moved(offset * course.dy, offset * course.dx)
    })

    shares = across.map(other => @at(other).map(value => (value - bump.background) / bump.height))
    if shares.find_where(share => share is some(known) and known > fading) is some(index) {
      spot = across[index]
      seen.push(:wall)
      end = seen.size
      plain = 0
    } else {
      seen.push(if shares.all(share => share is none) { :unsurveyed } else { :gap })

      // The ground is plain if there's no blank or iron straight ahead, or just beside that.
      if shares[..3].all(share => share is some(known) and known >= -contrast) { plain += 1 }
    }
  }

  seen.truncate(end)
  seen
}

// What a reading that was set aside would have been without its iron. That's the background, unless
// a wall goes in at one side and comes out at the other.
fn Ground.beneath(self, spot: Spot, noise: Noise) -> F64? {
  background = try @background(spot)
  var wall = 0.0
  for (dx, dy) in [(1, 0), (0, 1), (1, 1), (1, -1)] {
    before = (@first_beyond(spot, -dx, -dy) else continue) - background
    after = (@first_beyond(spot, dx, dy) else continue) - background
    weaker = if before.abs() < after.abs() { before } else { after }
    if before * after > 0.0 and weaker.abs() > wall.abs() { wall = weaker }
  }

  if wall.abs() >= least_wall * noise.deviation { background + wall } else { background }
}

fn Ground.first_beyond(self, spot: Spot, dx: Int, dy: Int) -> F64? {
  for steps in 1..=2 * @rings * if dy == 0 { @ring_width } else { 1 } {
    if @at(spot.moved(dx * steps, dy * steps)) is some(value) { return value }
  }

  none
}
