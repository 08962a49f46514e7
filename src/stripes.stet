// Finds the stripes: the amount by which each whole line in a square reads high or low.
import ./long_walls
import ./noise { Noise }
import ./outline { Outline }
import ./reading { Value }
import ./stats
import ./survey { Square, Survey }

// How many lines on each side show what a line should look like.
const neighborhood = 4

// A line is plain if this much of it is at one level, and it needs at least the smaller share to be
// ground if the rest is wall.
const plain_share = 0.75
const least_ground_share = 0.15

// Noise alone seldom changes the share of a line that's at one level by this much.
const telling_share = 0.15

data Leveled { levels: List<F64?>, outlines: List<Outline> }

// Returns the amount to remove from each line of each square, to bring it to the square's usual
// level.
pub fn find(survey: Survey, noise: Noise) -> List<List<Value>> {
  squares = survey.squares.map(square => Leveled(square, noise))
  walls = long_walls.find(survey, squares.map(square => square.outlines), noise)
  List.filled_by(squares.size, square_index => {
    own = squares[square_index]
    usual = stats.median(own.levels.filter_map(level => level))
    List.filled_by(own.levels.size, index => {
      (some(level), some(target)) = (own.levels[index], usual) else return 0
      noise.correction(level - target - walls[square_index][index])
    })
  })
}

fn Leveled.new(square: Square, noise: Noise) -> Leveled {
  lines = square.lines.map(line => line.values())
  surveyed = lines.map(values => values.filter_map(value => value))
  rough = ground_levels(surveyed, noise)

  // Walls and slopes mislead that first estimate, and they carry on into the lines nearby. So take
  // away what those lines have in common, and measure again.
  remainders = List.filled_by(lines.size, index => {
    stats.differences(lines[index], shared_profile(lines, rough, index))
  })

  refined = ground_levels(remainders, noise)

  // That overshoots on a line that lacks the walls of those around it. Such a line comes out less
  // plain than it was, and further from the usual level, so its first estimate stands.
  levels = List.filled_by(lines.size, index => {
    (some(first), some(second)) = (rough[index], refined[index]) else return refined[index]
    usual = stats.median(outline.alike_levels(refined, index)) else return second
    plainness_lost = stats.share_near(surveyed[index], first, noise.deviation)
      - stats.share_near(remainders[index], second, noise.deviation)
    is_worse = plainness_lost > telling_share and (first - usual).abs() < (second - usual).abs()
    if is_worse { first } else { second }
  })

  Leveled { levels, outlines: outline.measure(lines, levels, noise) }
}

// At each position, how far the lines around this one usually are above their own level.
fn shared_profile(lines: [List<F64?>], levels: [F64?], index: Int) -> List<F64?> {
  List.filled_by(lines[index].size, position => {
    var heights = List<F64>()
    for other in max(index - neighborhood, 0)..min(index + neighborhood + 1, lines.size) {
      if (lines[other][position], levels[other]) is (some(value), some(level)) {
        heights.push(value - level)
      }
    }

    stats.in_common(heights)
  })
}

// The level of the plain ground in each line, or none for a line that's blank.
fn ground_levels(lines: [List<F64>], noise: Noise) -> List<F64?> {
  levels = lines.map(values => stats.typical(values, noise.deviation))
  norms = [0, 1].map(first => {
    var alike = List<LineLevel>()
    for index in first..lines.size by 2 {
      if levels[index] is some(level) { alike.push(LineLevel { values: lines[index], level }) }
    }

    Norm.of(likely_ground(alike, noise))
  })

  List.filled_by(lines.size, index => {
    level = try levels[index]
    norm = norms[outline.first_alike(levels, index)] else return level
    ground_beside_wall(lines[index], level, norm, noise) else level
  })
}

// A line's values, and where most of them gather.
data LineLevel { values: [F64], level: F64 }

fn LineLevel.share_at(self, level: F64, noise: Noise) -> F64 {
  stats.share_near(@values, level, noise.deviation)
}

fn LineLevel.is_plain(self, noise: Noise) -> Bool { @share_at(@level, noise) >= plain_share }

// Whether part of the other line is ground at this line's level. That part could be a wall under a
// stripe, but a wall that crosses the lines would show in this one too.
fn LineLevel.is_ground_of(self, other: LineLevel, noise: Noise) -> Bool {
  crossing_height = @level - other.level
  @is_plain(noise)
    and other.share_at(@level, noise) >= least_ground_share
    and @share_at(@level + crossing_height, noise) == 0.0
}

// The levels that best show where the ground is, among lines that were walked the same way.
fn likely_ground(lines: [LineLevel], noise: Noise) -> List<F64> {
  // With only two, a wall along one of them would pass for the spread of their stripes.
  if lines is [first, second] {
    if first.is_ground_of(second, noise) { return [first.level] }
    if second.is_ground_of(first, noise) { return [second.level] }
  }

  plain = lines.filter(line => line.is_plain(noise))
  (if plain.size >= 2 { plain[..] } else { lines }).map(line => line.level)
}

// The usual level of some lines, and how much their stripes vary.
data Norm { level: F64, spread: F64 }

fn Norm.of(levels: [F64]) -> Norm? {
  Norm { level: try stats.median(levels), spread: try stats.spread(levels) }
}

fn Norm.is_far_from(self, level: F64, noise: Noise) -> Bool {
  (level - @level).abs() > 2.0 * (@spread + noise.deviation)
}

// A line that runs along a wall or over a floor reads mostly that, and leveling by it would erase
// it. So if the line's level is far from the norm, this looks for a distinct part that's close.
fn ground_beside_wall(values: [F64], level: F64, norm: Norm, noise: Noise) -> F64? {
  if not norm.is_far_from(level, noise) { return none }
  closest = try values.min_by(value => (value - norm.level).abs())
  ground = stats.nearest_cluster(values, closest, noise.deviation)
  is_distinct = (ground - level).abs() > 3.0 * noise.deviation
  is_close = (ground - norm.level).abs() < (level - norm.level).abs() / 2.0
  is_enough = stats.share_near(values, ground, noise.deviation) >= least_ground_share
  if is_distinct and is_close and is_enough { ground } else { none }
}
