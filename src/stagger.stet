// Finds the lines in a square that were recorded out of step, and proposes a shift for each.
//
// A wall's edges should line up from one line to the next. When they don't, either a line is out of
// step or the wall crosses at a slant. A slant carries on for many lines, while a line that's out
// of step jumps aside and back. So this charges for each shift and each change of slant, and finds
// the cheapest explanation of the whole square by the Viterbi algorithm.
import ./noise { Noise }
import ./stats
import ./straightness { Move }
import ./survey { Square, is_return_line }

// In standard deviations. An edge counts for no more than this, so that iron can't outvote walls.
const strongest_edge = 6.0

// These are multiples of the score that two lines of noise get by chance.
const shift_price = 11.0
const slant_price = 15.0
const habit_price = 5.0

// Lines are compared at least this many cells out of step, however little they're allowed to move.
const least_max_lag = 24

// Returns how many cells to move each line to the right.
pub fn find(square: Square, noise: Noise, max_shift: Size) -> List<Int> {
  claim every shift in result {
    shift.abs() <= max_shift and 3 * shift.abs() <= square.lines[0].readings.size
  }

  readings = square.lines[0].readings.size

  // Most of a line has to stay beside its neighbors, or there's nothing to judge it by.
  reach = min(max_shift, readings / 3)
  if reach == 0 { return List.filled(square.lines.size, 0) }

  max_lag = min(max(3 * reach, least_max_lag), readings)
  edges = edge_strengths(square, noise)
  pairs = List.filled_by(edges.size - 1, above => Pair(edges[above], edges[above + 1], max_lag))
  search = Search { edges, pairs, reach, max_lag, chance: F64(readings).sqrt() }
  proposal = search.best_proposal()

  // A line that's further out than it may be moved goes as far as it can.
  List.filled_by(edges.size, index => search.checked_shift(proposal, index).clamp(-reach, reach))
}

type Search {
  edges: List<List<F64>>,
  pairs: List<Pair>,
  reach: Size,  // how far a line may be moved

  // How far apart two lines' edges are compared. A wall may slant by all of that, or else shifts
  // would be proposed to make up the rest of a steep slant.
  max_lag: Size,
  chance: F64,  // the score that two lines of noise get
}

// The shifts that would put the lines in step. A habit can take them beyond the reach.
data Proposal { habit: Int, shifts: List<Int>, cost: F64 }

fn Search.best_proposal(self) -> Proposal {
  plain = @cheapest_shifts(0)
  habit = @habitual_shift()
  if habit == 0 { return plain }

  // Two walls that meet at a corner can look like a habit, but it would bend them.
  moves = List.filled_by(@edges.size, index => {
    Move { edges: @edges[index], from: 0, to: usual_shift(index, habit) }
  })

  if straightness.compare(moves, @max_lag).is_clearly_worse() { return plain }

  // So can a few stray lines, so it has to explain the square better than they do.
  habitual = @cheapest_shifts(habit)
  if habitual.cost + shift_price * @chance < plain.cost { habitual } else { plain }
}

// The search follows one slant at a time, in whole cells. So it can take a corner, or a slant that
// falls between two of those, for a stray line. A real one is bent out of its walls.
fn Search.checked_shift(self, proposal: Proposal, index: Int) -> Int {
  (usual, shift) = (usual_shift(index, proposal.habit), proposal.shifts[index])
  if shift == usual or @is_in_step(proposal, index, stride: 1) { return usual }

  // Outward lines that agree with each other stay, even if the others' habit wasn't recognized.
  if not is_return_line(index) and @is_in_step(proposal, index, stride: 2) { usual } else { shift }
}

// Whether the walls are as straight without the proposal's strays, around this line.
fn Search.is_in_step(self, proposal: Proposal, index: Int, stride: Int) -> Bool {
  var moves = List<Move>()
  for other in index - 2 * stride..=index + 2 * stride by stride {
    edges = @edges.get(other) else continue
    moves.push(Move { edges, from: usual_shift(other, proposal.habit), to: proposal.shifts[other] })
  }

  straightness.compare(moves, @max_lag).is_needless()
}

// How steeply each line rises at each position, in standard deviations of plain ground.
fn edge_strengths(square: Square, noise: Noise) -> List<List<F64>> {
  rises = square.lines.map(line => {
    values = line.values()
    List.filled_by(values.size, position => rise(values, position))
  })

  known = rises.flat_map(line => line.filter_map(value => value))
  slope = stats.median(known) else 0.0

  // Blurred noise rises more steeply than independent noise would, but never by much. Any more than
  // that is walls, which can fill a small square.
  independent = 2.0 * noise.deviation
  deviation = (stats.spread(known) else 0.0).clamp(independent, 1.5 * independent)
  rises.map(line => line.map(slot => {
    if slot is some(value) {
      ((value - slope) / deviation).clamp(-strongest_edge, strongest_edge)
    } else {
      0.0
    }
  }))
}

// Takes two cells on each side, to steady the noise. If there's only one, it counts twice.
fn rise(values: [F64?], position: Int) -> F64? {
  (try side_total(values, position, 1)) - (try side_total(values, position, -1))
}

fn side_total(values: [F64?], position: Int, direction: Int) -> F64? {
  near = try try values.get(position + direction)
  near + if values.get(position + 2 * direction) is some(some(far)) { far } else { near }
}

// How well two neighboring lines' edges match, for each distance that the lower one could be moved.
type Pair { scores: List<F64>, max_lag: Int }

fn Pair.new(above: [F64], below: [F64], max_lag: Int) -> Pair {
  // Shifts can add to a slant. Beyond the lags that are compared, there's no evidence either way.
  var scores = List.filled(6 * max_lag + 1, 0.0)
  for lag in -max_lag..=max_lag {
    var score = 0.0
    for position in max(lag, 0)..min(above.size + lag, above.size) {
      score += above[position] * below[position - lag]
    }

    scores[3 * max_lag + lag] = score
  }

  Pair { scores, max_lag }
}

// The score for each slant, from `-max_lag` to `max_lag`, once the lines have been shifted.
fn Pair.by_slant(self, above_shift: Int, below_shift: Int) -> [F64] {
  @scores[2 * @max_lag + below_shift - above_shift..][..2 * @max_lag + 1]
}

fn usual_shift(line_index: Int, habit: Int) -> Int {
  if is_return_line(line_index) { habit } else { 0 }
}

// Some walkers are out of step by the same amount on every return line. Taking all the lines
// together shows that even where the walls are too faint for any one line to.
fn Search.habitual_shift(self) -> Int {
  price = habit_price * @chance * F64(@pairs.size).sqrt()
  var best = 0, best_score = -F64.infinity()
  for habit in -@max_lag..=@max_lag {
    // With a steep slant, a habit could be joining one wall to the next. So that costs more.
    var totals = List.filled_by(2 * @max_lag + 1, index => {
      -price * size_factor(habit) * (1.0 + 0.05 * F64((index - @max_lag).abs()))
    })

    for above, pair in @pairs {
      scores = pair.by_slant(usual_shift(above, habit), usual_shift(above + 1, habit))
      for slant, edit total in totals { total += scores[slant] }
    }

    score = totals.max() else panic("there's always a slant")
    if score > best_score {
      best = habit
      best_score = score
    }
  }

  best
}

// Scales a price, so that no shift is free and the smaller of two equally good ones wins.
fn size_factor(shift: Int) -> F64 {
  if shift == 0 { 0.0 } else { 1.0 + 0.01 * F64(shift.abs()) }
}

// The cheapest ways to explain the lines so far, if the last has this shift. There's a cost for
// each slant that the walls might arrive with, in the order of `Pair.by_slant`.
data Explanation { shift: Int, costs: List<F64>, best_slant: Int, least_cost: F64 }

fn Explanation.new(shift: Int, take costs: List<F64>) -> Explanation {
  best_slant = costs.find_min_by(cost => cost) else panic("there's always a slant")
  Explanation { shift, least_cost: costs[best_slant], best_slant, costs }
}

// The cost of leaving the line with this slant: by keeping it, or by paying to change to it.
fn Explanation.leaving(self, slant: Int, change_price: F64) -> F64 {
  min(@costs[slant], @least_cost + change_price)
}

// The shifts that a line could have, around the nearest to its usual one that it can reach.
fn Search.choices(self, usual: Int) -> List<Int> {
  overshoot = usual - usual.clamp(-@reach, @reach)
  List.filled_by(2 * @reach + 1, index => overshoot + index - @reach)
}

fn Search.cheapest_shifts(self, habit: Int) -> Proposal {
  (slants, change_price) = (2 * @max_lag + 1, slant_price * @chance)
  first = @choices(0).map(shift => {
    Explanation(shift, List.filled(slants, shift_price * @chance * size_factor(shift)))
  })

  var lines: List<List<Explanation>> = [first]
  for above, pair in @pairs {
    usual = usual_shift(above + 1, habit)
    lines.push(@choices(usual).map(shift => {
      price = shift_price * @chance * size_factor(shift - usual)
      var costs = List.filled(slants, F64.infinity())
      for start in lines[above] {
        scores = pair.by_slant(start.shift, shift)
        for slant, edit cost in costs {
          cost = min(cost, start.leaving(slant, change_price) + price - scores[slant])
        }
      }

      Explanation(shift, costs)
    }))
  }

  // Trace the cheapest one back up the square.
  last = lines[@pairs.size].min_by(end => end.least_cost) else panic("there's always a choice")
  var shifts = List.filled(lines.size, last.shift), slant = last.best_slant
  for above, pair in reverse @pairs {
    chosen = lines[above].min_by(start => {
      start.leaving(slant, change_price) - pair.by_slant(start.shift, shifts[above + 1])[slant]
    }) else panic("there's always a choice")

    shifts[above] = chosen.shift
    if chosen.leaving(slant, change_price) < chosen.costs[slant] { slant = chosen.best_slant }
  }

  Proposal { habit, shifts, cost: last.least_cost }
}
