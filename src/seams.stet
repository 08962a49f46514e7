// Finds the amount by which each whole square reads high or low, from the steps at its edges.
import graph { UnionFind }
import ./noise { Noise }
import ./reading { Value }
import ./stats
import ./survey { Square, Survey }

// Squares start close to their answer, so even a long strip of them settles well within this.
const max_sweeps = 10_000

// A square is plain if this much of it is at one level.
const plain_share = 0.65

// Where two squares meet. `step` is how much higher the neighbor reads there.
data Seam { neighbor: Int, step: F64, weight: F64 }

// Returns the amount to remove from each square, so that it meets its neighbors without a step.
pub fn find(survey: Survey, noise: Noise) -> List<Value> {
  seams = find_seams(survey, noise)
  by_level = offsets_by_level(survey, noise)
  var offsets = close_seams(seams, by_level, F64(noise.resolution) / 10_000.0)

  // Seams can't say how high a whole group of joined squares should be, so its level decides that.
  var groups = UnionFind.new()
  for index, own in seams {
    for seam in own { _ = groups.union(index, seam.neighbor) }
  }

  labels = groups.labels(seams.size)
  for _, members in List.filled_by(seams.size, index => index).group_by(index => labels[index]) {
    excess = stats.median(members.map(index => offsets[index] - by_level[index]))
      else panic("a group has a square")
    for index in members { offsets[index] -= excess }
  }

  offsets.map(offset => noise.correction(offset))
}

// How far each square's plain ground is above the usual square's.
fn offsets_by_level(survey: Survey, noise: Noise) -> List<F64> {
  levels = survey.squares.map(square => {
    stats.typical(square.readings().map(reading => F64(reading.cleaned)), noise.deviation)
  })

  usual = stats.median(levels.filter_map(level => level))
  levels.map(level => if (level, usual) is (some(own), some(target)) { own - target } else { 0.0 })
}

// The steps around a block of squares seldom add up to nothing, so this finds the least-squares
// compromise, by moving each square in turn to suit its neighbors.
fn close_seams(seams: [List<Seam>], start: [F64], tolerance: F64) -> List<F64> {
  var offsets = copy start
  for _ in 0..max_sweeps {
    var largest_move = 0.0
    for index, own in seams {
      if own.is_empty() { continue }
      total = own.sum(seam => seam.weight * (offsets[seam.neighbor] - seam.step))
      best = total / own.sum(seam => seam.weight)
      largest_move = max(largest_move, (best - offsets[index]).abs())
      offsets[index] = best
    }

    if largest_move < tolerance { break }
  }

  offsets
}

fn find_seams(survey: Survey, noise: Noise) -> List<List<Seam>> {
  places = survey.places()
  var seams = List.filled(survey.squares.size, List<Seam>())
  for index, square in survey.squares {
    for (right, down) in [(1, 0), (0, 1)] {
      neighbor = places.get((square.column + right, square.row + down)) else continue
      before = transects(square, is_downward: down == 1)
      after = transects(survey.squares[neighbor], is_downward: down == 1)
      seam = measure_seam(neighbor, before, after, noise) else continue
      seams[index].push(seam)
      seams[neighbor].push(Seam { ..seam, neighbor: index, step: -seam.step })
    }
  }

  seams
}

// A square's values, as strips that run toward the seam or away from it.
fn transects(square: Square, is_downward: Bool) -> List<List<F64?>> {
  lines = square.lines.map(line => line.values())
  if not is_downward { return lines }
  List.filled_by(lines[0].size, position => lines.map(values => values[position]))
}

// Looks a fifth of a square deep, so that a wall along the edge isn't taken for a step however many
// readings it covers, and allows for the ground's own slope.
fn measure_seam(neighbor: Int, before: [List<F64?>], after: [List<F64?>], noise: Noise) -> Seam? {
  length = before[0].size
  slope = shared_slope(before, after)
  sides = Sides {
    before: before.map(values => without_slope(values, -length, slope).reversed()),
    after: after.map(values => without_slope(values, 0, slope)),
  }

  steps = sides.steps(max(5, length / 5), noise)
  var step = try stats.typical(steps, noise.deviation)

  // A wide ditch or a floor beside the edge can fill that depth, and pass for the ground.
  if sides.ground_step(noise) is some(truer) and (truer - step).abs() > 2.0 * noise.deviation {
    step = truer
  }

  Seam { neighbor, step, weight: F64(steps.size) }
}

// `first` is the position of the first value, counting from the seam.
fn without_slope(values: [F64?], first: Int, slope: F64) -> List<F64?> {
  List.filled_by(values.size, at => values[at].map(value => value - slope * F64(first + at)))
}

// The transects on each side of a seam. They all start at the seam.
data Sides { before: List<List<F64?>>, after: List<List<F64?>> }

// The step in each transect that has readings on both sides within this depth.
fn Sides.steps(self, depth: Size, noise: Noise) -> List<F64> {
  var steps = List<F64>()
  for index, before in @before {
    if step_across(before, @after[index], depth, noise) is some(step) { steps.push(step) }
  }

  steps
}

fn step_across(before: [F64?], after: [F64?], depth: Size, noise: Noise) -> F64? {
  count = try sample_size(before, after, depth)
  from = try stats.typical(surveyed(before).first_items(count), noise.deviation)
  to = try stats.typical(surveyed(after).first_items(count), noise.deviation)
  to - from
}

// How many readings to take from each side, or none if a side has none within the depth. A hedge
// could leave little but a wall there. So if there are any blanks, this takes a quarter of a
// square's worth of readings, however far in they lie.
fn sample_size(before: [F64?], after: [F64?], depth: Size) -> Size? {
  found = min(surveyed(before.first_items(depth)).size, surveyed(after.first_items(depth)).size)
  if found == 0 { return none }
  if found < depth { max(depth, before.size / 4) } else { depth }
}

// The step between each two readings that touch across the seam.
fn Sides.touching_steps(self) -> List<F64> {
  stats.differences(@after.map(values => values[0]), @before.map(values => values[0]))
}

// The step between the squares' plain ground. The ground may really be higher in one of them, so
// over a quarter of the readings that touch have to show that step too.
fn Sides.ground_step(self, noise: Noise) -> F64? {
  step = (try plain_level(@after, noise)) - (try plain_level(@before, noise))
  touching = @touching_steps()
  is_seen = not touching.is_empty() and stats.share_near(touching, step, noise.deviation) > 0.25
  if is_seen { step } else { none }
}

fn plain_level(square: [List<F64?>], noise: Noise) -> F64? {
  values = square.flat_map(transect => surveyed(transect))
  level = try stats.typical(values, noise.deviation)
  if stats.share_near(values, level, noise.deviation) >= plain_share { level } else { none }
}

fn surveyed(values: [F64?]) -> List<F64> { values.filter_map(value => value) }

// How much the ground rises with each cell, measured over half a square.
fn shared_slope(before: [List<F64?>], after: [List<F64?>]) -> F64 {
  half = before[0].size / 2
  if half == 0 { return 0.0 }
  rises = (before + after).flat_map(values => {
    stats.differences(values[half..], values[..values.size - half])
  })

  (stats.median(rises) else 0.0) / F64(half)
}
