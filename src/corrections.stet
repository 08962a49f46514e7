// Corrects a cleaned survey by hand. Each correction replaces just what it names, and nothing is
// guessed again.
part corrections_rules

import ./agreement { every_shift_helps }
import ./input_file { Mistake }
import ./reading { Cause, Change, Reading, Value }
import ./survey { Line, Square, Survey, same_entries, same_square_entries }

// Some of a square's lines, or of a line's places. These are indexes, and `last` is included.
pub data Span { first: Size, last: Size, only_even: Bool = false }

// The user counts from 1, so an even line has an odd index.
fn Span.has(self, index: Int) -> Bool {
  @first <= index <= @last and (not @only_even or index % 2 == 1)
}

pub type Action = set(Change) | shift(Int)

pub data Correction {
  line_number: Int,  // in the corrections file
  square: Size,      // its index in the survey
  lines: Span,
  places: Span,  // as the readings were entered, before any shift
  action: Action,
}

// Fails at the first `iron` that has no reading around it.
pub fn apply(edit survey: Survey, corrections: [Correction]) {
  claim same_entries(survey, old survey)
  claim if succeeds {
    identical(survey, Survey {
      ..old survey,
      squares: survey.squares,
      correction_count: corrections.size,
    })
  }

  claim if succeeds { amounts_obey(survey, old survey, corrections) }
  claim if succeeds { shifts_obey(survey, old survey, corrections) }
  claim if succeeds {
    every square in survey.squares { every_shift_helps(square) }
  }

  // Mending one square never disturbs another.
  claim every at, square in (old survey).squares {
    if every_shift_helps(square) and corrections.all(correction => correction.square != at) {
      survey.squares[at] == square
    }
  }

  put_in_place(edit survey, corrections)

  // Only now is it known which readings are iron, and what the others come to.
  tame_all(edit survey, corrections)

  // Any correction can spoil a shift, so they're all judged again by the final values.
  judge_shifts(edit survey)
  survey.correction_count = corrections.size
}

fn put_in_place(edit survey: Survey, corrections: [Correction]) {
  claim amounts_obey(survey, old survey, corrections)
  claim shifts_obey(survey, old survey, corrections)

  for at, correction in corrections {
    invariant amounts_obey(survey, old survey, corrections[..at])
    invariant shifts_obey(survey, old survey, corrections[..at])

    correct_square(edit survey.squares[correction.square], correction)
  }
}

fn tame_all(edit survey: Survey, corrections: [Correction]) {
  claim only_iron_differs(survey, old survey, corrections)

  for correction in corrections {
    invariant only_iron_differs(survey, old survey, corrections)

    if correction.action is :set(:iron) { tame(edit survey.squares[correction.square], correction) }
  }
}

fn judge_shifts(edit survey: Survey) {
  claim only_shifts_are_undone(survey, old survey)

  for edit square in survey.squares { agreement.undo_unhelpful_shifts(edit square) }
}

fn correct_square(edit square: Square, correction: Correction) {
  claim same_square_entries(square, old square)
  claim every index, line in square.lines {
    line.shift == (shift_at(correction, index) else (old square).lines[index].shift)
  }

  claim every index, line in square.lines {
    every place, slot in line.readings {
      every cause: Cause {
        before = (old square).lines[index].readings[place]
        if change_at(correction, index, place, cause) is some(change) {
          obeys(slot, before, cause, change)
        } else {
          is_unchanged(slot, before, cause)
        }
      }
    }
  }

  for index, edit line in square.lines {
    if not correction.lines.has(index) { continue }
    match correction.action {
      :set(change) => correct_line(edit line, correction.places, change)
      :shift(cells) => {
        line.shift = cells
        line.hand_shift = cells
      }
    }
  }
}

fn correct_line(edit line: Line, places: Span, change: Change) {
  for place, edit slot in line.readings {
    if places.has(place) and edit slot is some(reading) { reading.correct(change) }
  }
}

fn tame(edit square: Square, area: Correction) {
  claim same_square_entries(square, old square)
  claim every index, line in square.lines {
    before = (old square).lines[index]
    line.shift == before.shift and every place, slot in line.readings {
      slot == before.readings[place]
        or (is_among(index, area.lines)
          and is_among(place, area.places)
          and is_tamed_from(slot, before.readings[place]))
    }
  }

  ground = lower_median(values_around(square, area)) else fail Mistake {
    line_number: area.line_number,
    message: "there's no reading around this area that isn't iron",
  }

  for index, edit line in square.lines {
    if area.lines.has(index) { tame_line(edit line, area.places, ground) }
  }
}

fn tame_line(edit line: Line, places: Span, ground: Value) {
  for place, edit slot in line.readings {
    if places.has(place) and edit slot is some(reading) and reading.is_marked_iron {
      reading.remove(:spike, reading.cleaned - ground)
    }
  }
}

// The cleaned values of the readings that touch the area, and aren't marked as iron.
fn values_around(square: Square, area: Correction) -> List<Value> {
  var values = List<Value>()
  for index in area.lines.first - 1..=area.lines.last + 1 {
    line = square.lines.get(index) else continue
    for place in area.places.first - 1..=area.places.last + 1 {
      if area.lines.has(index) and area.places.has(place) { continue }
      if line.readings.get(place) is some(some(reading)) and not reading.is_marked_iron {
        values.push(reading.cleaned)
      }
    }
  }

  values
}

fn lower_median(values: [Value]) -> Value? { values.sorted().get((values.size - 1) / 2) }
