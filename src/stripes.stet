// Finds the stripes in a square: the amount by which each whole line reads high or low.
import ./noise { Noise }
import ./reading { Value }
import ./stats
import ./survey { Square }

// How many lines on each side show what a line should look like.
const neighborhood = 4

// A line that's mostly wall still needs one reading in this many to be plain ground.
const least_ground_share = 6

// Returns the amount to remove from each line, to bring it to the square's usual level.
pub fn find(square: Square, noise: Noise) -> List<Value> {
  lines = square.lines.map(line => line.values())
  rough = ground_levels(lines.map(values => values.filter_map(value => value)), noise)

  // Walls and slopes mislead that first estimate, and they carry on into the lines nearby. So take
  // away what those lines have in common, and measure again.
  remainders = List.filled_by(lines.size, index => {
    stats.differences(lines[index], shared_profile(lines, rough, index))
  })

  levels = ground_levels(remainders, noise)

  usual = stats.median(levels.filter_map(level => level))
  levels.map(level => {
    if (level, usual) is (some(own), some(target)) { noise.correction(own - target) } else { 0 }
  })
}

// At each position, how far the lines around this one usually are above their own level.
fn shared_profile(lines: [List<F64?>], levels: [F64?], index: Int) -> List<F64?> {
  List.filled_by(lines[index].size, position => {
    var heights = List<F64>()
    for other in max(index - neighborhood, 0)..min(index + neighborhood + 1, lines.size) {
      if (lines[other][position], levels[other]) is (some(value), some(level)) {
        heights.push(value - level)
      }
    }

    stats.median(heights)
  })
}

// The level of the plain ground in each line, or none for a line that's blank.
fn ground_levels(lines: [List<F64>], noise: Noise) -> List<F64?> {
  var levels = lines.map(values => stats.typical(values, noise.deviation))

  // An instrument reads differently each way, so a line is compared with those that go its way.
  for first in 0..2 {
    var alike = List<F64>()
    for index in first..lines.size by 2 {
      if levels[index] is some(level) { alike.push(level) }
    }

    expected = stats.median(alike) else continue
    tolerance = 3.0 * ((stats.spread(alike) else continue) + noise.deviation)
    for index in first..lines.size by 2 {
      if levels[index] is some(level) and (level - expected).abs() > tolerance {
        levels[index] = ground_beside_wall(lines[index], expected, tolerance, noise) else level
      }
    }
  }

  levels
}

// A line that runs along a wall reads mostly wall, and leveling by that would erase it. This finds
// the line's level from the part that reads as expected, if there's enough of it.
fn ground_beside_wall(values: [F64], expected: F64, tolerance: F64, noise: Noise) -> F64? {
  plausible = values.filter(value => (value - expected).abs() <= tolerance)
  if plausible.size * least_ground_share < values.size { return none }
  stats.nearest_cluster(values, try stats.median(plausible), noise.deviation)
}
