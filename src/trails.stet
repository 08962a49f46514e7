// Follows a wall from one reading, under blanks and iron and through doorways. A wall with such a
// break may miss one of the rings around the reading, but it still leaves a longer trail than iron.
import ./grid { Spot }
import ./ground { Bump, Ground, stagger_allowance }
import ./rings { Rings }
import ./survey { Shape }

// In meters. Two or three pieces of iron in a row seldom reach this far.
const least_length = 6.0

// Cells that are closer than this are taken to be this far apart, so that following a wall is
// quick.
const most_per_meter = 16.0

// These are shares of the first reading's height. A wall keeps most of its height as it goes on. A
// reading that's far out on the other side of the ground is iron, which may be hiding the wall.
const wall_share = 0.7
const iron_share = -2.0

// A way to follow a wall, a cell at a time. The other fields are numbers of cells.
data Course {
  dx: Int,
  dy: Int,
  ahead: Int,    // in a meter, which is the widest doorway
  aside: Int,    // in a meter
  stagger: Int,  // how far out of step the next cells may be
  length: Int,   // of the shortest trail that counts as a wall
}

// What's found at one step along a wall.
type Sighting =
  | wall(Spot)
  | open_gap        // there's plain ground straight ahead, as in a doorway
  | obstructed_gap  // there's a blank or iron straight ahead, or just beside that
  | unsurveyed      // there's no reading anywhere that the wall could be

// Follows walls across the lines, and along them.
pub type Tracker { courses: [Course; 2] }

// A wall has to span these rings, so that they would have kept it but for its breaks.
pub fn Tracker.new(shape: Shape, rings: Rings) -> Tracker {
  lines_per_meter = F64(shape.lines) / shape.side
  readings_per_meter = F64(shape.readings) / shape.side
  across = Course {
    dx: 0,
    dy: 1,
    ahead: cells_in(1.0, lines_per_meter),
    aside: cells_in(1.0, readings_per_meter),
    stagger: stagger_allowance,
    length: max(cells_in(least_length, lines_per_meter), 2 * rings.reach_across()),
  }

  along = Course {
    dx: 1,
    dy: 0,
    ahead: across.aside,
    aside: across.ahead,
    stagger: 0,
    length: max(cells_in(least_length, readings_per_meter), 2 * rings.reach_along()),
  }

  Tracker { courses: [across, along] }
}

fn cells_in(meters: F64, per_meter: F64) -> Int {
  (meters * min(per_meter, most_per_meter)).ceil().to_int() else panic("it's small")
}

// Whether a wall's trail runs through this bump. Enough of the wall has to be seen, and gaps can be
// no more than a third of it, or a row of iron posts would pass.
pub fn Tracker.finds_wall(self, ground: Ground, bump: Bump) -> Bool {
  @courses.any(course => {
    (back, forward) = (course.follow(ground, bump, -1), course.follow(ground, bump, 1))
    trail = back + [Sighting.wall(bump.spot)] + forward
    walls = trail.count(sighting => sighting is :wall(_))
    gaps = trail.count(sighting => sighting is :open_gap | :obstructed_gap)
    trail.size >= course.length and 2 * walls >= course.length and walls >= 2 * gaps
  })
}

// Follows a wall as high as this bump, forward or back, as far as it's seen. It's lost after more
// plain ground than a doorway has, and there's no need to go beyond twice the shortest trail.
fn Course.follow(self, ground: Ground, bump: Bump, sign: Int) -> List<Sighting> {
  var spot = bump.spot, trail = List<Sighting>(), last_seen = 0, doorway_width = 0
  while doorway_width <= @ahead and trail.size < 2 * @length {
    spot = spot.moved(sign * @dx, sign * @dy)
    sighting = @look(ground, bump, spot, @slack(trail.size + 1 - last_seen))
    trail.push(sighting)
    match sighting {
      :wall(found) => {
        spot = found
        last_seen = trail.size
        doorway_width = 0
      }
      :open_gap => doorway_width += 1
      :obstructed_gap | :unsurveyed => {}
    }
  }

  trail.truncate(last_seen)
  trail
}

// How far to one side a wall may be, if it was last seen this many steps back. That's a meter, and
// a little more past a doorway. A wall that slants by over 45 degrees is left to the other course.
fn Course.slack(self, steps: Int) -> Int {
  @stagger + (steps.clamp(@ahead, @ahead + 1) * @aside).ceil_div(@ahead)
}

// Looks for the wall at this spot, and then up to `slack` cells to either side, nearest first.
fn Course.look(self, ground: Ground, bump: Bump, spot: Spot, slack: Int) -> Sighting {
  cells = List.filled_by(2 * slack + 1, index => {
    offset = if index % 2 == 0 { index / 2 } else { -(index + 1) / 2 }  // 0, -1, 1, -2 and so on
    spot.moved(offset * @dy, offset * @dx)
  })

  shares = cells.map(cell => ground.at(cell).map(value => bump.share(value)))
  if shares.find_where(share => share is some(known) and known > wall_share) is some(index) {
    return :wall(cells[index])
  }

  if shares.all(share => share is none) { return :unsurveyed }
  is_open = shares[..3].all(share => share is some(known) and known >= iron_share)
  if is_open { :open_gap } else { :obstructed_gap }
}
