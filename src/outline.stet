// Measures what each line of a square shows of a wall that runs along it. A ditch counts as a wall
// whose height is below zero.
import ./noise { Noise }
import ./stats

// In standard deviations: how far a line's end has to drop for a wall to be seen to stop there,
// how far if only its last reading does, and how far if blanks hide the rest of the drop.
const least_drop = 1.5
const least_lone_drop = 6.0
const least_hidden_drop = 3.0

// Anything that covers more lines than this can only carry on from a band that's about as wide. To
// any other line it's a floor, or a wall that crosses them.
const thickest_wall = 4

pub table Side | step: Int {
  left         | -1
  right        | 1
}

pub fn Side.opposite(self) -> Side {
  if self is :left { :right } else { :left }
}

pub data Outline {
  excess: F64,     // how far the line's level is above the others that go its way
  spread: F64,     // how much their stripes vary
  is_alone: Bool,  // no others go its way, so its excess over the rest includes a stripe
  ends: [F64; 2],  // on each side, how far a wall along the line's end is above its level
  evident: F64,    // the height of the wall that the line seems to be, by its drop at an end

  width: Int,           // how many lines side by side share the excess
  band_ends: [F64; 2],  // like `ends`, but with walls of any width
}

pub fn Outline.is_in_band(self) -> Bool { @width >= thickest_wall }

pub fn Outline.end(self, side: Side, for_band: Bool) -> F64 {
  if for_band { @band_ends[Int(side)] } else { @ends[Int(side)] }
}

pub fn measure(lines: [List<F64?>], levels: [F64?], noise: Noise) -> List<Outline> {
  left = Ends(lines, levels, :left)
  right = Ends(lines, levels, :right)
  excesses = List.filled_by(lines.size, index => {
    (some(own), some(usual)) =
      (levels[index], stats.median(alike_levels(levels, index))) else return 0.0
    own - usual
  })

  List.filled_by(lines.size, index => {
    excess = excesses[index]
    beside = [beside_band(excesses, index, -1), beside_band(excesses, index, 1)]
    drop = max(left.drop(index, excess, beside, noise), right.drop(index, excess, beside, noise))
    Outline {
      excess,
      spread: stats.spread(alike_levels(levels, index)) else 0.0,
      is_alone: first_alike(levels, index) != index % 2,
      ends: [left.wall(index, noise), right.wall(index, noise)],
      evident: excess.sign() * drop,
      width: beside[1] - beside[0] - 1,
      band_ends: [left.band(index, noise), right.band(index, noise)],
    }
  })
}

// The nearest line in this direction that has no more than half of this one's excess. The lines
// between two of those make up a band.
fn beside_band(excesses: [F64], index: Int, step: Int) -> Int {
  var other = index + step
  while excesses.get(other) is some(excess) and excess / excesses[index] > 0.5 { other += step }
  other
}

// An instrument reads differently each way, so a line is compared with the others that go its way.
// In a narrow strip there may be none, and then the rest have to do. Returns where they start.
pub fn first_alike(levels: [F64?], index: Int) -> Int {
  for other in index % 2..levels.size by 2 {
    if other != index and levels[other] is not none { return index % 2 }
  }

  1 - index % 2
}

// The levels of the lines that this one is compared with.
pub fn alike_levels(levels: [F64?], index: Int) -> List<F64> {
  var alike = List<F64>()
  for other in first_alike(levels, index)..levels.size by 2 {
    if other != index and levels[other] is some(level) { alike.push(level) }
  }

  alike
}

// The lines as they're seen from one edge of a square. Each starts at the edge.
type Ends {
  whole: List<List<F64?>>,    // above the line's level
  heights: List<List<F64?>>,  // the same for twice `length`, less what all of the ends share
  length: Int,                // how many readings make a line's end
}

fn Ends.new(lines: [List<F64?>], levels: [F64?], side: Side) -> Ends {
  length = max(5, lines[0].size / 5)
  whole = List.filled_by(lines.size, index => {
    values = if side is :left { lines[index] } else { lines[index].reversed() }
    lowered(values, levels[index] else 0.0)
  })

  // A slope raises every line's end, so it doesn't count.
  shared = stats.in_common(whole.filter_map(line => median_of(line.first_items(length)))) else 0.0
  heights = whole.map(line => lowered(line.first_items(2 * length), shared))
  Ends { whole, heights, length }
}

fn lowered(values: [F64?], amount: F64) -> List<F64?> {
  values.map(slot => slot.map(value => value - amount))
}

fn median_of(values: [F64?]) -> F64? { stats.median(values.filter_map(value => value)) }

// The height of the wall that runs along this line's end, which is about 0 if there's none.
fn Ends.wall(self, index: Int, noise: Noise) -> F64 {
  height = median_of(@heights[index].first_items(@length)) else return 0.0
  is_distinct = height.abs() > 2.0 * noise.deviation
  if is_distinct and @is_crossing(index, height) { 0.0 } else { height }
}

// The same, but it may cover any number of lines if it goes on past their ends.
fn Ends.band(self, index: Int, noise: Noise) -> F64 {
  height = median_of(@heights[index].first_items(@length)) else return 0.0
  if @covered(index, height) > @length { height } else { @wall(index, noise) }
}

// A wall along the lines is much longer on one or two of them than on the rest, or else it goes on
// past their ends. One that crosses them covers about as little of each.
fn Ends.is_crossing(self, index: Int, height: F64) -> Bool {
  longest = [index, index - 1, index + 1].max_by(line => @covered(line, height)) else index
  most = @covered(longest, height)
  var thickness = 1
  for step in [-1, 1] {
    for distance in 1..=thickest_wall {
      if 2 * @covered(longest + step * distance, height) <= most { break }
      thickness += 1
    }
  }

  thickness > thickest_wall or (thickness > 2 and most <= @length)
}

// How many of a line's readings are more like a wall of this height than like ground.
fn Ends.covered(self, index: Int, height: F64) -> Int {
  line = @heights.get(index) else return 0
  line.count(slot => slot is some(value) and value / height > 0.5)
}

// How far a line with this excess goes back toward the other lines at its end.
fn Ends.drop(self, index: Int, excess: F64, beside: [Int; 2], noise: Noise) -> F64 {
  sign = excess.sign()

  // An end that overshoots, and comes no nearer to the other lines, isn't ground. It's iron, or a
  // wall on a striped line.
  most = 2.0 * excess.abs()

  // A wall may stop just short of unsurveyed ground.
  if @last_before_blanks(index, beside) is some(height) {
    seen = -sign * height
    if seen >= least_hidden_drop * noise.deviation and excess.abs() / 2.0 < seen < most {
      return seen
    }
  }

  // Or just short of the edge.
  last = -sign * (@heights[index][0] else 0.0)
  is_clear = last >= least_lone_drop * noise.deviation and excess.abs() / 2.0 < last < most
  if is_clear and not @is_crossing(index, -sign * last) { return last }

  drop = -sign * @wall(index, noise)
  if least_drop * noise.deviation <= drop < most { drop } else { 0.0 }
}

// The height of a line's outermost reading, if its end has blanks. Returns none if a line beside
// its band shares that height, since it then belongs to something that crosses them.
fn Ends.last_before_blanks(self, index: Int, beside: [Int; 2]) -> F64? {
  if @whole[index].first_items(@length).all(slot => slot is not none) { return none }
  position = try @whole[index].find_where(slot => slot is not none)
  height = try @whole[index][position]
  is_shared = beside.any(other => @first_from(other, position) is some(own) and own / height > 0.5)
  if is_shared { none } else { height }
}

// The height of a line's first reading from this position inward.
fn Ends.first_from(self, index: Int, position: Int) -> F64? {
  try (try @whole.get(index))[position..].first_where(slot => slot is not none)
}
