// Finds the lines in a square that were recorded out of step, and proposes a shift for each.
//
// A wall's edges should line up from one line to the next. When they don't, either a line is out of
// step or the wall crosses at a slant. A slant carries on for many lines, while a line that's out
// of step jumps aside and back. So this charges for each shift and each change of slant, and finds
// the cheapest explanation of the whole square by the Viterbi algorithm.
import ./noise { Noise }
import ./stats
import ./survey { Square, is_return_line }

// In standard deviations. An edge counts for no more than this, so that iron can't outvote walls.
const strongest_edge = 6.0

// These are multiples of the score that two lines of noise get by chance.
const shift_price = 11.0
const slant_price = 15.0
const habit_price = 5.0

// Returns how many cells to move each line to the right.
pub fn find(square: Square, noise: Noise, max_shift: Size) -> List<Int> {
  claim every shift in result {
    shift.abs() <= max_shift and 3 * shift.abs() <= square.lines[0].readings.size
  }

  readings = square.lines[0].readings.size

  // Most of a line has to stay beside its neighbors, or there's nothing to judge it by.
  reach = min(max_shift, readings / 3)
  edges = edge_strengths(square, noise)
  pairs = List.filled_by(edges.size - 1, above => Pair(edges[above], edges[above + 1], 3 * reach))
  chance = F64(readings).sqrt()
  plain = cheapest_shifts(pairs, reach, 0, chance)
  habit = habitual_shift(pairs, reach, chance)
  if habit == 0 { return plain.shifts }

  // A few stray lines can look like a habit, so it has to explain the square better than they do.
  habitual = cheapest_shifts(pairs, reach, habit, chance)
  if habitual.cost + shift_price * chance < plain.cost { habitual.shifts } else { plain.shifts }
}

// How steeply each line rises at each position, in standard deviations of plain ground.
fn edge_strengths(square: Square, noise: Noise) -> List<List<F64>> {
  rises = square.lines.map(line => {
    values = line.values()
    List.filled_by(values.size, position => rise(values, position))
  })

  known = rises.flat_map(line => line.filter_map(value => value))
  slope = stats.median(known) else 0.0

  // Blurred noise rises more steeply than independent noise would, but never by much. Any more than
  // that is walls, which can fill a small square.
  independent = 2.0 * noise.deviation
  deviation = (stats.spread(known) else 0.0).clamp(independent, 1.5 * independent)
  rises.map(line => line.map(slot => {
    if slot is some(value) {
      ((value - slope) / deviation).clamp(-strongest_edge, strongest_edge)
    } else {
      0.0
    }
  }))
}

// Takes two cells on each side, to steady the noise. If there's only one, it counts twice.
fn rise(values: [F64?], position: Int) -> F64? {
  (try side_total(values, position, 1)) - (try side_total(values, position, -1))
}

fn side_total(values: [F64?], position: Int, direction: Int) -> F64? {
  near = try try values.get(position + direction)
  near + if values.get(position + 2 * direction) is some(some(far)) { far } else { near }
}

// How well two neighboring lines' edges match, for each distance that the lower one could be moved.
type Pair { scores: List<F64>, max_lag: Int }

fn Pair.new(above: [F64], below: [F64], max_lag: Int) -> Pair {
  var scores = List<F64>()
  for lag in -max_lag..=max_lag {
    var score = 0.0
    for position in max(lag, 0)..min(above.size + lag, above.size) {
      score += above[position] * below[position - lag]
    }

    scores.push(score)
  }

  Pair { scores, max_lag }
}

fn Pair.score(self, above_shift: Int, below_shift: Int, slant: Int) -> F64 {
  @scores[@max_lag + below_shift - above_shift + slant]
}

fn usual_shift(line_index: Int, habit: Int) -> Int {
  if is_return_line(line_index) { habit } else { 0 }
}

// Some walkers are out of step by the same amount on every return line. Taking all the lines
// together shows that even where the walls are too faint for any one line to.
fn habitual_shift(pairs: [Pair], reach: Int, chance: F64) -> Int {
  price = habit_price * chance * F64(pairs.size).sqrt()
  var best = 0, best_score = -F64.infinity()
  for habit in -reach..=reach {
    for slant in -reach..=reach {
      var score = -price * size_factor(habit)
      for above, pair in pairs {
        score += pair.score(usual_shift(above, habit), usual_shift(above + 1, habit), slant)
      }

      if score > best_score {
        best = habit
        best_score = score
      }
    }
  }

  best
}

// Scales a price, so that no shift is free and the smaller of two equally good ones wins.
fn size_factor(shift: Int) -> F64 {
  if shift == 0 { 0.0 } else { 1.0 + 0.01 * F64(shift.abs()) }
}

// One way to explain the lines so far, and the index of the one that it extends in the line above.
data Explanation { shift: Int, slant: Int, cost: F64, previous: Int }

data Proposal { shifts: List<Int>, cost: F64 }

fn cheapest_shifts(pairs: [Pair], reach: Size, habit: Int, chance: F64) -> Proposal {
  claim every shift in result.shifts { -reach <= shift <= reach }

  choices = 2 * reach + 1

  // Each line has an explanation for every shift and slant, ordered by shift and then by slant.
  var lines: List<List<Explanation>> = [
    List.filled_by(choices * choices, index => {
      shift = index / choices - reach
      cost = shift_price * chance * size_factor(shift)
      Explanation { shift, slant: index % choices - reach, cost, previous: index }
    }),
  ]

  for above, pair in pairs {
    invariant every line in lines {
      every state in line { -reach <= state.shift <= reach }
    }

    usual = usual_shift(above + 1, habit)
    starts = with_slant_changes(lines[above], choices, slant_price * chance)
    lines.push(starts.map(state => {
      price = shift_price * chance * size_factor(state.shift - usual)
      extensions = List.filled_by(choices, choice => {
        start = starts[choice * choices + state.slant + reach]
        cost = start.cost + price - pair.score(start.shift, state.shift, state.slant)
        Explanation { ..state, cost, previous: start.previous }
      })

      extensions[cheapest(extensions)]
    }))
  }

  var shifts = List.filled(lines.size, 0), chosen = cheapest(lines[lines.size - 1])
  cost = lines[lines.size - 1][chosen].cost
  for index, explanations in reverse lines {
    invariant every shift in shifts { -reach <= shift <= reach }

    shifts[index] = explanations[chosen].shift
    chosen = explanations[chosen].previous
  }

  Proposal { shifts, cost }
}

// The cheapest way to leave a line with each shift and slant: by keeping the slant, or by paying to
// change it. Each result's `previous` is its index in `explanations`.
fn with_slant_changes(explanations: [Explanation], choices: Int, price: F64) -> List<Explanation> {
  claim every start in result {
    any kept in explanations { kept.shift == start.shift }
  }

  var starts = List<Explanation>()
  for first in 0..explanations.size by choices {
    best = first + cheapest(explanations[first..first + choices])
    changed_cost = explanations[best].cost + price
    for index in first..first + choices {
      kept = explanations[index]
      starts.push(
        if kept.cost <= changed_cost {
          Explanation { ..kept, previous: index }
        } else {
          Explanation { ..kept, cost: changed_cost, previous: best }
        }
      )
    }
  }

  starts
}

fn cheapest(explanations: [Explanation]) -> Int {
  explanations.find_min_by(explanation => explanation.cost) else panic("there's always a choice")
}
