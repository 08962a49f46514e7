// Corrects a cleaned survey by hand. Each correction replaces just what it names, and nothing is
// guessed again.
import ./reading { Change }
import ./survey { Line, Square, Survey }

// Some of a square's lines, or of a line's places. These are indexes, and `last` is included.
pub data Span { first: Size, last: Size, only_even: Bool = false }

// The user counts from 1, so an even line has an odd index.
fn Span.has(self, index: Int) -> Bool {
  @first <= index <= @last and (not @only_even or index % 2 == 1)
}

pub data Correction {
  square: Size,  // its index in the survey
  lines: Span,
  places: Span,  // as the readings were entered, before any shift
  change: Change,
}

pub fn apply(edit survey: Survey, corrections: [Correction]) {
  for correction in corrections {
    correct_square(edit survey.squares[correction.square], correction)
  }

  survey.correction_count = corrections.size
}

fn correct_square(edit square: Square, correction: Correction) {
  for index, edit line in square.lines {
    if correction.lines.has(index) {
      correct_line(edit line, correction.places, correction.change)
    }
  }
}

fn correct_line(edit line: Line, places: Span, change: Change) {
  for place, edit slot in line.readings {
    if places.has(place) and edit slot is some(reading) { reading.correct(change) }
  }
}
