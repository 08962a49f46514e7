// Finds the amount by which each whole square reads high or low, from the steps at its edges.
import graph { UnionFind }
import ./noise { Noise }
import ./reading { Value }
import ./stats
import ./survey { Square, Survey }

// Squares start close to their answer, so even a long strip of them settles well within this.
const max_sweeps = 10_000

// Where two squares meet. `step` is how much higher the neighbor reads there.
data Seam { neighbor: Int, step: F64, weight: F64 }

// Returns the amount to remove from each square, so that it meets its neighbors without a step.
pub fn find(survey: Survey, noise: Noise) -> List<Value> {
  seams = find_seams(survey, noise)
  by_level = offsets_by_level(survey, noise)
  var offsets = close_seams(seams, by_level, F64(noise.resolution) / 10_000.0)

  // Seams can't say how high a whole group of joined squares should be, so its level decides that.
  var groups = UnionFind.new()
  for index, own in seams {
    for seam in own { _ = groups.union(index, seam.neighbor) }
  }

  labels = groups.labels(seams.size)
  for _, members in List.filled_by(seams.size, index => index).group_by(index => labels[index]) {
    excess = stats.median(members.map(index => offsets[index] - by_level[index]))
      else panic("a group has a square")
    for index in members { offsets[index] -= excess }
  }

  offsets.map(offset => noise.correction(offset))
}

// How far each square's plain ground is above the usual square's.
fn offsets_by_level(survey: Survey, noise: Noise) -> List<F64> {
  levels = survey.squares.map(square => {
    stats.typical(square.readings().map(reading => F64(reading.cleaned)), noise.deviation)
  })

  usual = stats.median(levels.filter_map(level => level))
  levels.map(level => if (level, usual) is (some(own), some(target)) { own - target } else { 0.0 })
}

// The steps around a block of squares seldom add up to nothing, so this finds the least-squares
// compromise, by moving each square in turn to suit its neighbors.
fn close_seams(seams: [List<Seam>], start: [F64], tolerance: F64) -> List<F64> {
  var offsets = copy start
  for _ in 0..max_sweeps {
    var largest_move = 0.0
    for index, own in seams {
      if own.is_empty() { continue }
      total = own.sum(seam => seam.weight * (offsets[seam.neighbor] - seam.step))
      best = total / own.sum(seam => seam.weight)
      largest_move = max(largest_move, (best - offsets[index]).abs())
      offsets[index] = best
    }

    if largest_move < tolerance { break }
  }

  offsets
}

fn find_seams(survey: Survey, noise: Noise) -> List<List<Seam>> {
  places = survey.places()
  var seams = List.filled(survey.squares.size, List<Seam>())
  for index, square in survey.squares {
    for (right, down) in [(1, 0), (0, 1)] {
      neighbor = places.get((square.column + right, square.row + down)) else continue
      before = transects(square, is_downward: down == 1)
      after = transects(survey.squares[neighbor], is_downward: down == 1)
      steps = edge_steps(before, after, noise)
      step = stats.typical(steps, noise.deviation) else continue
      seams[index].push(Seam { neighbor, step, weight: F64(steps.size) })
      seams[neighbor].push(Seam { neighbor: index, step: -step, weight: F64(steps.size) })
    }
  }

  seams
}

// A square's values, as strips that run toward the seam or away from it.
fn transects(square: Square, is_downward: Bool) -> List<List<F64?>> {
  lines = square.lines.map(line => line.values())
  if not is_downward { return lines }
  List.filled_by(lines[0].size, position => lines.map(values => values[position]))
}

// The step across the seam in each transect that has readings on both sides. It looks a fifth of a
// square deep, so that a wall along the edge isn't taken for a step however many readings it
// covers, and allows for the ground's own slope.
fn edge_steps(before: [List<F64?>], after: [List<F64?>], noise: Noise) -> List<F64> {
  length = before[0].size
  depth = min(max(5, length / 5), length)
  slope = shared_slope(before, after)
  stats.differences(
    after.map(values => level_at_seam(values[..depth], 0, slope, noise)),
    before.map(values => level_at_seam(values[length - depth..], -depth, slope, noise)),
  )
}

// `first` is the position of the first value, counting from the seam.
fn level_at_seam(values: [F64?], first: Int, slope: F64, noise: Noise) -> F64? {
  var levels = List<F64>()
  for index, slot in values {
    if slot is some(value) { levels.push(value - slope * F64(first + index)) }
  }

  stats.typical(levels, noise.deviation)
}

// How much the ground rises with each cell, measured over half a square.
fn shared_slope(before: [List<F64?>], after: [List<F64?>]) -> F64 {
  half = before[0].size / 2
  if half == 0 { return 0.0 }
  rises = (before + after).flat_map(values => {
    stats.differences(values[half..], values[..values.size - half])
  })

  (stats.median(rises) else 0.0) / F64(half)
}
