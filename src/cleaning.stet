// Cleans a survey. Other modules only estimate the faults, and this one applies the corrections, so
// the claims here hold however good or bad those estimates are. Only the limits on a shift rely on
// the search that proposes it.
import ./agreement { every_shift_helps }
import ./noise { Noise }
import ./reading { Cause, Value }
import ./seams
import ./spikes { Spike }
import ./stagger
import ./stripes
import ./survey {
  Square, Survey, is_whole, same_amounts, same_entries, same_square_amounts, same_square_entries,
  shifts_within,
}

pub const default_max_shift = 4

pub type Step = stripes | squares | spikes | stagger

pub data Options { skipped: List<Step> = [], max_shift: Size = default_max_shift }

pub fn clean(entered: Survey, options: Options = Options {}) -> Survey {
  claim same_entries(result, entered)
  claim identical(result, Survey { ..entered, squares: result.squares })
  claim every square in result.squares { every_shift_helps(square) }

  // No line moves further than the user allows, or by more than a third of its length.
  claim every square in result.squares { shifts_within(square, options.max_shift) }
  claim if is_whole(entered) {
    every square in result.squares { shifts_within(square, entered.shape.readings / 3) }
  }

  // A step that's skipped removes nothing, and moves nothing.
  claim if options.skipped.has(:stripes) { same_amounts(result, entered, :stripe) }
  claim if options.skipped.has(:squares) { same_amounts(result, entered, :mismatch) }
  claim if options.skipped.has(:spikes) { same_amounts(result, entered, :spike) }
  claim if options.skipped.has(:stagger) {
    every square in result.squares { shifts_within(square, 0) }
  }

  noise = Noise.measure(entered)
  var survey = entered
  if not options.skipped.has(:stripes) {
    amounts = stripes.find(survey, noise)
    for index, edit square in survey.squares { remove_stripes(edit square, amounts[index]) }
  }

  if not options.skipped.has(:squares) {
    offsets = seams.find(survey, noise)
    for index, edit square in survey.squares { remove_mismatch(edit square, offsets[index]) }
  }

  if not options.skipped.has(:spikes) {
    for spike in spikes.find(survey, noise) { remove_spike(edit survey, spike) }
  }

  // This comes last, so that a shift is judged by the very values that are drawn.
  max_shift = if options.skipped.has(:stagger) { 0 } else { options.max_shift }
  for edit square in survey.squares {
    shift_lines(edit square, stagger.find(square, noise, max_shift))
  }

  survey
}

fn remove_stripes(edit square: Square, amounts: [Value]) {
  claim same_square_entries(square, old square)
  claim every cause: Cause {
    cause == :stripe or same_square_amounts(square, old square, cause)
  }

  for index, edit line in square.lines { line.remove(:stripe, amounts[index]) }
}

fn remove_mismatch(edit square: Square, amount: Value) {
  claim same_square_entries(square, old square)
  claim every cause: Cause {
    cause == :mismatch or same_square_amounts(square, old square, cause)
  }

  for edit line in square.lines { line.remove(:mismatch, amount) }
}

fn remove_spike(edit survey: Survey, spike: Spike) {
  claim same_entries(survey, old survey)
  claim identical(survey, Survey { ..old survey, squares: survey.squares })
  claim every cause: Cause { cause == :spike or same_amounts(survey, old survey, cause) }

  edit line = survey.squares[spike.square].lines[spike.line]
  edit reading = line.readings[spike.position] else panic("a spike is a reading")
  reading.remove(:spike, spike.amount)
}

fn shift_lines(edit square: Square, shifts: [Int]) {
  claim same_square_entries(square, old square)
  claim every cause: Cause { same_square_amounts(square, old square, cause) }
  claim every_shift_helps(square)
  claim every index, line in square.lines { line.shift == 0 or line.shift == shifts.get(index) }

  for index, edit line in square.lines { line.shift = shifts[index] }
  agreement.undo_unhelpful_shifts(edit square)
}
