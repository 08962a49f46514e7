// Reads a file of corrections, which has one to a line. README.md describes it.
import ./corrections { Action, Correction, Span }
import ./input_file { Row, parse_amount, significant_row }
import ./survey { Count, Shape, Survey }

// The word that starts a correction.
table Kind | example: Str {
  stripe   | "stripe A1 3 -2.5"
  mismatch | "mismatch A1 10"
  shift    | "shift A1 4 -2"
  keep     | "keep A1 4-5 2-3"
  iron     | "iron A1 4-5 2-3"
}

// Whether it lies inside one of the survey's squares, and moves no line by over a third of its
// length.
spec fn fits(correction: Correction, survey: Survey) -> Bool {
  correction.square < survey.squares.size
    and correction.lines.first <= correction.lines.last < survey.shape.lines
    and correction.places.first <= correction.places.last < survey.shape.readings
    and if correction.action is :shift(cells) { 3 * cells.abs() <= survey.shape.readings }
}

// Fails at the first mistake.
pub fn parse(contents: [u8], survey: Survey) -> List<Correction> {
  claim if succeeds {
    every correction in result { fits(correction, survey) }
  }

  var corrections = List<Correction>()
  for index, bytes in contents.split('\n').list() {
    row = significant_row(index + 1, bytes) else continue
    corrections.push(parse_row(row, survey))
  }

  corrections
}

fn parse_row(row: Row, survey: Survey) -> Correction {
  words = row.text.words().list()
  kind =
    Kind.from_name(words[0]) else fail row.mistake("there's no correction called \"{words[0]}\"")
  expected = kind.example.words().count()
  if words.size != expected {
    fail row.mistake("expected {expected} words, as in \"{kind.example}\"")
  }

  square = survey.squares.find_where(square => square.name == words[1])
    else fail row.mistake("square {words[1]} isn't in the layout")
  shape = survey.shape
  all_places = whole(shape.readings)
  (lines, places, action): (Span, Span, Action) = match kind {
    :stripe =>
      (parse_lines(row, words[2], shape), all_places, :set(:stripe(parse_amount(row, words[3]))))
    :mismatch => (whole(shape.lines), all_places, :set(:mismatch(parse_amount(row, words[2]))))
    :shift =>
      (parse_lines(row, words[2], shape), all_places, :shift(parse_shift(row, words[3], shape)))
    :keep | :iron => (
      parse_span(row, words[2], shape.lines, "line"),
      parse_span(row, words[3], shape.readings, "place"),
      :set(if kind is :keep { :keep } else { :iron }),
    )
  }

  Correction { line_number: row.number, square, lines, places, action }
}

fn whole(count: Count) -> Span { Span { first: 0, last: count - 1 } }

fn parse_lines(row: Row, word: Str, shape: Shape) -> Span {
  if word == "even" { return Span { ..whole(shape.lines), only_even: true } }
  parse_span(row, word, shape.lines, "line")
}

fn parse_span(row: Row, word: Str, count: Count, noun: Str) -> Span {
  (from, to) = word.cut('-')
  (some(first), some(last)) = (from.parse_digits(10), (to else from).parse_digits(10))
    else fail row.mistake("\"{word}\" isn't a {noun} or a range of them, such as 4 or 4-5")
  if first > last { fail row.mistake("the range {word} is backwards") }
  if first < 1 or last > count {
    fail row.mistake("{word} is outside the square, whose {noun}s are 1 to {count}")
  }

  Span { first: first - 1, last: last - 1 }
}

fn parse_shift(row: Row, word: Str, shape: Shape) -> Int {
  limit = shape.readings / 3
  if word.to_int() is some(cells) and -limit <= cells <= limit { return cells }
  fail row.mistake("\"{word}\" isn't a whole number from {-limit} to {limit} (a third of a line)")
}
