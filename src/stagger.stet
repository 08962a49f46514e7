// Finds the lines in a square that were recorded out of step, and proposes a shift for each.
//
// A wall's edges should line up from one line to the next. When they don't, either a line is out of
// step or the wall crosses at a slant. A slant carries on for many lines, while a line that's out
// of step jumps aside and back. Four things decide the shifts:
//
// 1. The search charges for each shift and each change of slant, and finds the cheapest explanation
//    of the whole square by the Viterbi algorithm (`cheapest_shifts`).
// 2. A walker may have a habit, which is a shift that every return line needs. If there seems to be
//    one, the search is run again with that shift as those lines' usual one, free of charge. The
//    habit is dropped if it would bend the walls, or isn't clearly cheaper (`best_proposal`).
// 3. A stray is a line for which the search wants something other than its usual shift. That's
//    overruled if its walls are straight enough without it (`checked_shift`).
// 4. A line that's further out than it may be moved goes as far as it can (`find`).
//
// agreement.stet then puts back any shift that doesn't help.
import ./noise { Noise }
import ./stats
import ./straightness { Move }
import ./survey { Square, is_return_line }

// In standard deviations. An edge counts for no more than this, so that iron can't outvote walls.
const strongest_edge = 6.0

// These are multiples of the score that two lines of noise get by chance.
const shift_price = 11.0
const slant_price = 15.0
const habit_price = 5.0

// Lines are compared at least this many cells out of step, however little they're allowed to move.
const least_max_lag = 24

// Returns how many cells to move each line to the right.
pub fn find(square: Square, noise: Noise, max_shift: Size) -> List<Int> {
  claim every shift in result {
    shift.abs() <= max_shift and 3 * shift.abs() <= square.lines[0].readings.size
  }

  readings = square.lines[0].readings.size

  // Most of a line has to stay beside its neighbors, or there's nothing to judge it by.
  reach = min(max_shift, readings / 3)
  if reach == 0 { return List.filled(square.lines.size, 0) }

  bounds = Bounds(reach, readings)
  edges = edge_strengths(square, noise)
  pairs = List.filled_by(edges.size - 1, above => Pair(edges[above], edges[above + 1], bounds))
  search = Search { edges, pairs, bounds, chance: F64(readings).sqrt() }
  proposal = search.best_proposal()
  List.filled_by(edges.size, index => search.checked_shift(proposal, index).clamp(-reach, reach))
}

// These are numbers of cells, to the left or the right.
data Bounds {
  reach: Size,      // how far a line may be moved
  max_lag: Size,    // how far out of step two lines are compared
  max_slant: Size,  // how far a wall may move from one line to the next
  max_habit: Size,  // the largest habit that's looked for, and so the largest shift that's tried
}

// Any lag that's compared may be a slant, or else shifts would be proposed to make up the rest of a
// steep one. It may be a habit too, or else the outward lines would be moved to make up the rest.
fn Bounds.new(reach: Size, readings: Size) -> Bounds {
  max_lag = min(max(3 * reach, least_max_lag), readings)
  Bounds { reach, max_lag, max_slant: max_lag, max_habit: max_lag }
}

// A slant is how many cells a wall moves to the right with each line. A list of scores or costs has
// a slot for each, from `max_slant` down to `-max_slant`.
fn Bounds.slot_count(self) -> Size { 2 * @max_slant + 1 }

fn Bounds.slant_in(self, slot: Int) -> Int { @max_slant - slot }

type Search {
  edges: List<List<F64>>,
  pairs: List<Pair>,
  bounds: Bounds,
  chance: F64,  // the score that two lines of noise get
}

// The shifts that would put the lines in step. A habit can take them beyond the reach.
data Proposal { habit: Int, shifts: List<Int>, cost: F64 }

fn Search.best_proposal(self) -> Proposal {
  plain = @cheapest_shifts(0)
  habit = @habitual_shift()
  if habit == 0 { return plain }

  // Two walls that meet at a corner can look like a habit, but it would bend them.
  moves = List.filled_by(@edges.size, index => {
    Move { edges: @edges[index], from: 0, to: usual_shift(index, habit) }
  })

  if straightness.compare(moves, @bounds.max_slant).is_clearly_worse() { return plain }

  // So can a few stray lines, so it has to explain the square better than they do.
  habitual = @cheapest_shifts(habit)
  if habitual.cost + shift_price * @chance < plain.cost { habitual } else { plain }
}

// The search follows one slant at a time, in whole cells. So it can take a corner, or a slant that
// falls between two of those, for a stray line. A real one is bent out of its walls.
fn Search.checked_shift(self, proposal: Proposal, index: Int) -> Int {
  (usual, shift) = (usual_shift(index, proposal.habit), proposal.shifts[index])
  is_stray = shift != usual
    and not @is_straight_with_neighbors(proposal, index)
    and not @is_straight_with_outward_lines(proposal, index)
  if is_stray { shift } else { usual }
}

fn Search.is_straight_with_neighbors(self, proposal: Proposal, index: Int) -> Bool {
  @are_strays_needless(proposal, [index - 2, index - 1, index, index + 1, index + 2])
}

// Outward lines that agree with each other stay, even if the others' habit wasn't recognized.
fn Search.is_straight_with_outward_lines(self, proposal: Proposal, index: Int) -> Bool {
  not is_return_line(index)
    and @are_strays_needless(proposal, [index - 4, index - 2, index, index + 2, index + 4])
}

// Whether the walls run as straight through these lines with just their usual shifts. Any that lie
// outside the square are left out.
fn Search.are_strays_needless(self, proposal: Proposal, lines: [Int]) -> Bool {
  var moves = List<Move>()
  for index in lines {
    edges = @edges.get(index) else continue
    moves.push(Move { edges, from: usual_shift(index, proposal.habit), to: proposal.shifts[index] })
  }

  straightness.compare(moves, @bounds.max_slant).is_needless()
}

// How steeply each line rises at each position, in standard deviations of plain ground.
fn edge_strengths(square: Square, noise: Noise) -> List<List<F64>> {
  rises = square.lines.map(line => {
    values = line.values()
    List.filled_by(values.size, position => rise(values, position))
  })

  known = rises.flat_map(line => line.filter_map(value => value))
  slope = stats.median(known) else 0.0

  // Blurred noise rises more steeply than independent noise would, but never by much. Any more than
  // that is walls, which can fill a small square.
  independent = 2.0 * noise.deviation
  deviation = (stats.spread(known) else 0.0).clamp(independent, 1.5 * independent)
  rises.map(line => line.map(slot => {
    if slot is some(value) {
      ((value - slope) / deviation).clamp(-strongest_edge, strongest_edge)
    } else {
      0.0
    }
  }))
}

// Takes two cells on each side, to steady the noise. If there's only one, it counts twice.
fn rise(values: [F64?], position: Int) -> F64? {
  (try side_total(values, position, 1)) - (try side_total(values, position, -1))
}

fn side_total(values: [F64?], position: Int, direction: Int) -> F64? {
  near = try try values.get(position + direction)
  near + if values.get(position + 2 * direction) is some(some(far)) { far } else { near }
}

// How well two neighboring lines' edges match at each lag, which is how far the lower one is moved
// to the right. A lag of 0 has the score at `middle`.
type Pair { scores: List<F64>, middle: Int, max_slant: Int }

fn Pair.new(above: [F64], below: [F64], bounds: Bounds) -> Pair {
  // There's room for the steepest slant, with the two lines shifted apart as far as they can be.
  // Beyond the lags that are compared, there's no evidence either way.
  middle = bounds.max_slant + 2 * bounds.max_habit
  var scores = List.filled(2 * middle + 1, 0.0)
  for lag in -bounds.max_lag..=bounds.max_lag {
    var score = 0.0
    for position in max(lag, 0)..min(above.size + lag, above.size) {
      score += above[position] * below[position - lag]
    }

    scores[middle + lag] = score
  }

  Pair { scores, middle, max_slant: bounds.max_slant }
}

// The score in each slant's slot, once the lines have been shifted.
fn Pair.by_slant(self, above_shift: Int, below_shift: Int) -> [F64] {
  upright = @middle + below_shift - above_shift
  @scores[upright - @max_slant..upright + @max_slant + 1]
}

fn usual_shift(line_index: Int, habit: Int) -> Int {
  if is_return_line(line_index) { habit } else { 0 }
}

// Some walkers are out of step by the same amount on every return line. Taking all the lines
// together shows that even where the walls are too faint for any one line to.
fn Search.habitual_shift(self) -> Int {
  price = habit_price * @chance * F64(@pairs.size).sqrt()
  var best = 0, best_score = -F64.infinity()
  for habit in -@bounds.max_habit..=@bounds.max_habit {
    // With a steep slant, a habit could be joining one wall to the next. So that costs more.
    var totals = List.filled_by(@bounds.slot_count(), slot => {
      -price * size_factor(habit) * (1.0 + 0.05 * F64(@bounds.slant_in(slot).abs()))
    })

    for above, pair in @pairs {
      scores = pair.by_slant(usual_shift(above, habit), usual_shift(above + 1, habit))
      for slot, edit total in totals { total += scores[slot] }
    }

    score = totals.max() else panic("there's always a slant")
    if score > best_score {
      best = habit
      best_score = score
    }
  }

  best
}

// Scales a price, so that no shift is free and the smaller of two equally good ones wins.
fn size_factor(shift: Int) -> F64 {
  if shift == 0 { 0.0 } else { 1.0 + 0.01 * F64(shift.abs()) }
}

// The cheapest ways to explain the lines so far, if the last has this shift. The costs have a slot
// for each slant that the walls might arrive with.
data Explanation { shift: Int, costs: List<F64>, best_slot: Int, least_cost: F64 }

fn Explanation.new(shift: Int, take costs: List<F64>) -> Explanation {
  best_slot = costs.find_min_by(cost => cost) else panic("there's always a slant")
  Explanation { shift, least_cost: costs[best_slot], best_slot, costs }
}

// The cost of leaving the line with this slot's slant: by keeping it, or by paying to change to it.
fn Explanation.leaving(self, slot: Int, change_price: F64) -> F64 {
  min(@costs[slot], @least_cost + change_price)
}

// The shifts that a line could have, around the nearest to its usual one that it can reach.
fn Search.choices(self, usual: Int) -> List<Int> {
  reach = @bounds.reach
  overshoot = usual - usual.clamp(-reach, reach)
  List.filled_by(2 * reach + 1, index => overshoot + index - reach)
}

fn Search.cheapest_shifts(self, habit: Int) -> Proposal {
  (slots, change_price) = (@bounds.slot_count(), slant_price * @chance)
  first = @choices(0).map(shift => {
    Explanation(shift, List.filled(slots, shift_price * @chance * size_factor(shift)))
  })

  var lines: List<List<Explanation>> = [first]
  for above, pair in @pairs {
    usual = usual_shift(above + 1, habit)
    lines.push(@choices(usual).map(shift => {
      price = shift_price * @chance * size_factor(shift - usual)
      var costs = List.filled(slots, F64.infinity())
      for start in lines[above] {
        scores = pair.by_slant(start.shift, shift)
        for slot, edit cost in costs {
          cost = min(cost, start.leaving(slot, change_price) + price - scores[slot])
        }
      }

      Explanation(shift, costs)
    }))
  }

  // Trace the cheapest one back up the square.
  last = lines[@pairs.size].min_by(end => end.least_cost) else panic("there's always a choice")
  var shifts = List.filled(lines.size, last.shift), slot = last.best_slot
  for above, pair in reverse @pairs {
    chosen = lines[above].min_by(start => {
      start.leaving(slot, change_price) - pair.by_slant(start.shift, shifts[above + 1])[slot]
    }) else panic("there's always a choice")

    shifts[above] = chosen.shift
    if chosen.leaving(slot, change_price) < chosen.costs[slot] { slot = chosen.best_slot }
  }

  Proposal { habit, shifts, cost: last.least_cost }
}
