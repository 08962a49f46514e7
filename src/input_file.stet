// What the survey file and the corrections file have in common: their lines, their numbers, and how
// a mistake in either is reported.
import ./reading { Value }

// Far beyond any soil instrument, and small enough that corrections can't overflow.
const max_amount: Value = 1_000_000

pub data Mistake { line_number: Int, message: Text }

// A line of the file that isn't empty or a comment.
pub data Row { number: Int, text: Str }

pub fn Row.mistake(self, message: Str) -> Mistake { Mistake { line_number: @number, message } }

// Returns none for an empty line or a comment.
pub fn significant_row(number: Int, bytes: [u8]) -> Row? {
  line = bytes.utf8() else fail Mistake { line_number: number, message: "this isn't UTF-8" }
  text = line.trim_prefix("\u{feff}").trim()
  if text.is_empty() or text.starts_with("#") { none } else { Row { number, text } }
}

pub fn parse_amount(row: Row, word: Str) -> Value {
  if Value.read(word) is some(value) and -max_amount <= value <= max_amount { return value }
  fail row.mistake("\"{word}\" isn't a number from -1000000 to 1000000 with at most 6 decimals")
}
