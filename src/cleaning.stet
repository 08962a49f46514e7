// Cleans a survey. Other modules only estimate the faults, and this one applies the corrections, so
// the claims here hold however good or bad those estimates are.
import ./agreement { every_shift_helps }
import ./noise { Noise }
import ./reading { Value }
import ./seams
import ./spikes { Spike }
import ./stagger
import ./stripes
import ./survey { Square, Survey, same_entries, same_square_entries }

pub const default_max_shift = 4

pub type Step = stripes | squares | spikes | stagger

pub data Options { skipped: List<Step> = [], max_shift: Size = default_max_shift }

pub fn clean(entered: Survey, options: Options = Options {}) -> Survey {
  claim same_entries(result, entered)
  claim every square in result.squares { every_shift_helps(square) }

  noise = Noise.measure(entered)
  var survey = entered
  if not options.skipped.has(:stripes) {
    amounts = stripes.find(survey, noise)
    for index, edit square in survey.squares { remove_stripes(edit square, amounts[index]) }
  }

  if not options.skipped.has(:squares) {
    offsets = seams.find(survey, noise)
    for index, edit square in survey.squares { remove_mismatch(edit square, offsets[index]) }
  }

  if not options.skipped.has(:spikes) {
    for spike in spikes.find(survey, noise) { remove_spike(edit survey, spike) }
  }

  // This comes last, so that a shift is judged by the very values that are drawn.
  max_shift = if options.skipped.has(:stagger) { 0 } else { options.max_shift }
  for edit square in survey.squares {
    shift_lines(edit square, stagger.find(square, noise, max_shift))
  }

  survey
}

fn remove_stripes(edit square: Square, amounts: [Value]) {
  claim same_square_entries(square, old square)

  for index, edit line in square.lines { line.remove(:stripe, amounts[index]) }
}

fn remove_mismatch(edit square: Square, amount: Value) {
  claim same_square_entries(square, old square)

  for edit line in square.lines { line.remove(:mismatch, amount) }
}

fn remove_spike(edit survey: Survey, spike: Spike) {
  claim same_entries(survey, old survey)

  edit line = survey.squares[spike.square].lines[spike.line]
  edit reading = line.readings[spike.position] else panic("a spike is a reading")
  reading.remove(:spike, spike.amount)
}

fn shift_lines(edit square: Square, shifts: [Int]) {
  claim same_square_entries(square, old square)
  claim every_shift_helps(square)

  for index, edit line in square.lines { line.shift = shifts[index] }
  agreement.undo_unhelpful_shifts(edit square)
}
