// Measures what each line of a square shows of a wall that runs along it. A ditch counts as a wall
// whose height is below zero.
import ./noise { Noise }
import ./stats

// In standard deviations: how far a line's end has to drop for a wall to be seen to stop there,
// how far if only its last reading does, and how far if blanks hide the rest of the drop.
const least_drop = 1.5
const least_lone_drop = 6.0
const least_hidden_drop = 3.0

// Anything that covers more lines than this can only carry on from a band that's about as wide. To
// any other line it's a floor, or a wall that crosses them.
const thickest_wall = 4

pub table Side | step: Int {
  left         | -1
  right        | 1
}

pub fn Side.opposite(self) -> Side {
  if self is :left { :right } else { :left }
}

pub data Outline {
  excess: F64,     // how far the line's level is above the others that go its way
  spread: F64,     // how much their stripes vary
  is_alone: Bool,  // no others go its way, so its excess over the rest includes a stripe
  ends: [F64; 2],  // on each side, how far a wall along the line's end is above its level
  evident: F64,    // the height of the wall that the line seems to be, by its drop at an end

  width: Int,           // how many lines side by side share the excess
  band_ends: [F64; 2],  // like `ends`, but with walls of any width
}

pub fn Outline.is_in_band(self) -> Bool { @width >= thickest_wall }

pub fn Outline.end(self, side: Side, for_band: Bool) -> F64 {
  if for_band { @band_ends[Int(side)] } else { @ends[Int(side)] }
}

pub fn measure(lines: [List<F64?>], levels: [F64?], noise: Noise) -> List<Outline> {
  left = Ends(lines, levels, :left)
  right = Ends(lines, levels, :right)
  excesses = List.filled_by(lines.size, index => {
    (some(own), some(usual)) =
      (levels[index], stats.median(alike_levels(levels, index))) else return 0.0
    own - usual
  })

  List.filled_by(lines.size, index => {
    excess = excesses[index]
    beside = [beside_band(excesses, index, -1), beside_band(excesses, index, 1)]
    drop = max(left.drop(index, excess, beside, noise), right.drop(index, excess, beside, noise))
    Outline {
      excess,
      spread: stats.spread(alike_levels(levels, index)) else 0.0,
      is_alone: first_alike(levels, index) != index % 2,
      ends: [left.wall(index, noise), right.wall(index, noise)],
      evident: excess.sign() * drop,
      width: beside[1] - beside[0] - 1,
      band_ends: [left.band(index, noise), right.band(index, noise)],
    }
  })
}

// The nearest line in this direction that has no more than half of this one's excess. The lines
// between two of those make up a band.
fn beside_band(excesses: [F64], index: Int, step: Int) -> Int {
  var other = index + step
  while excesses.get(other) is some(excess) and excess / excesses[index] > 0.5 { other += step }
  other
}

// An instrument reads differently each way, so a line is compared with the others that go its way.
// In a narrow strip there may be none, and then the rest have to do. Returns where they start.
pub fn first_alike(levels: [F64?], index: Int) -> Int {
  for other in index % 2..levels.size by 2 {
    if other != index and levels[other] is not none { return index % 2 }
  }

  1 - index % 2
}

// The levels of the lines that this one is compared with.
pub fn alike_levels(levels: [F64?], index: Int) -> List<F64> {
  var alike = List<F64>()
  for other in first_alike(levels, index)..levels.size by 2 {
    if other != index and levels[other] is some(level) { alike.push(level) }
  }

  alike
}

// The lines as they're seen from one edge of a square. Each starts at the edge.
type Ends {
  lines: List<List<F64?>>,  // how far each reading is above its line's level
  length: Int,              // how many readings make a line's end
  tilt: F64,                // how far a slope raises all of the ends, which isn't part of any wall
  heights: List<F64?>,      // how far each end usually is above that
}

fn Ends.new(square: [List<F64?>], levels: [F64?], side: Side) -> Ends {
  length = max(5, square[0].size / 5)
  lines = List.filled_by(square.size, index => {
    values = if side is :left { square[index] } else { square[index].reversed() }
    lowered(values, levels[index] else 0.0)
  })

  tilt = stats.in_common(lines.filter_map(line => median_of(line.first_items(length)))) else 0.0
  heights = lines.map(line => median_of(lowered(line.first_items(length), tilt)))
  Ends { lines, length, tilt, heights }
}

fn lowered(values: [F64?], amount: F64) -> List<F64?> {
  values.map(slot => slot.map(value => value - amount))
}

fn median_of(values: [F64?]) -> F64? { stats.median(values.filter_map(value => value)) }

// The height of the wall that runs along this line's end, which is about 0 if there's none.
fn Ends.wall(self, index: Int, noise: Noise) -> F64 {
  height = @heights[index] else return 0.0
  is_distinct = height.abs() > 2.0 * noise.deviation
  if is_distinct and @is_crossing(index, height) { 0.0 } else { height }
}

// The same, but it may cover any number of lines if it goes on past their ends.
fn Ends.band(self, index: Int, noise: Noise) -> F64 {
  height = @heights[index] else return 0.0
  if @covered(index, height) > @length { height } else { @wall(index, noise) }
}

// A wall along the lines is much longer on one or two of them than on the rest, or else it goes on
// past their ends. One that crosses them covers about as little of each.
fn Ends.is_crossing(self, index: Int, height: F64) -> Bool {
  longest = [index, index - 1, index + 1].max_by(line => @covered(line, height)) else index
  most = @covered(longest, height)
  var thickness = 1
  for step in [-1, 1] {
    for distance in 1..=thickest_wall {
      if 2 * @covered(longest + step * distance, height) <= most { break }
      thickness += 1
    }
  }

  thickness > thickest_wall or (thickness > 2 and most <= @length)
}

// How many of a line's readings, as far in as twice its end, are more like a wall of this height
// than like ground.
fn Ends.covered(self, index: Int, height: F64) -> Int {
  line = @lines.get(index) else return 0
  near_edge = line.first_items(2 * @length)
  near_edge.count(slot => slot is some(value) and (value - @tilt) / height > 0.5)
}

// How far a line with this excess goes back toward the other lines at its end. There are three ways
// to see a wall stop, and the first that does so counts.
fn Ends.drop(self, index: Int, excess: F64, beside: [Int; 2], noise: Noise) -> F64 {
  @drop_before_blanks(index, excess, beside, noise)
    else @drop_at_edge(index, excess, noise)
    else @drop_over_end(index, excess, noise)
    else 0.0
}

// The wall stops just short of unsurveyed ground. That may be anywhere along the line, so the tilt
// of the ends doesn't apply.
fn Ends.drop_before_blanks(self, index: Int, excess: F64, beside: [Int; 2], noise: Noise) -> F64? {
  drop = -excess.sign() * try @last_before_blanks(index, beside)
  is_clear = drop >= least_hidden_drop * noise.deviation and reaches_ground(drop, excess)
  if is_clear { drop } else { none }
}

// The wall stops just short of the square's edge.
fn Ends.drop_at_edge(self, index: Int, excess: F64, noise: Noise) -> F64? {
  height = (try @lines[index][0]) - @tilt
  drop = -excess.sign() * height
  is_clear = drop >= least_lone_drop * noise.deviation and reaches_ground(drop, excess)
  if is_clear and not @is_crossing(index, height) { drop } else { none }
}

// The wall leaves most of the line's end plain. That's enough readings to trust a partial drop.
fn Ends.drop_over_end(self, index: Int, excess: F64, noise: Noise) -> F64? {
  drop = -excess.sign() * @wall(index, noise)
  is_clear = drop >= least_drop * noise.deviation and not overshoots(drop, excess)
  if is_clear { drop } else { none }
}

// A single reading is only taken for ground if it's over halfway back to the other lines.
fn reaches_ground(drop: F64, excess: F64) -> Bool {
  drop > excess.abs() / 2.0 and not overshoots(drop, excess)
}

// An end that passes the other lines, and comes no nearer to them, isn't ground. It's iron, or a
// wall on a striped line.
fn overshoots(drop: F64, excess: F64) -> Bool { drop >= 2.0 * excess.abs() }

// The height of a line's outermost reading, if its end has blanks. Returns none if a line beside
// its band shares that height, since it then belongs to something that crosses them.
fn Ends.last_before_blanks(self, index: Int, beside: [Int; 2]) -> F64? {
  if @lines[index].first_items(@length).all(slot => slot is not none) { return none }
  position = try @lines[index].find_where(slot => slot is not none)
  height = try @lines[index][position]
  is_shared = beside.any(other => @first_from(other, position) is some(own) and own / height > 0.5)
  if is_shared { none } else { height }
}

// The height of a line's first reading from this position inward.
fn Ends.first_from(self, index: Int, position: Int) -> F64? {
  try (try @lines.get(index))[position..].first_where(slot => slot is not none)
}
