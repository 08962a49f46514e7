import ./cleaning
import ./corrections_file
import ./sketches { plan_of, sketch }

fn corrected(take survey: Survey, text: Str) -> Survey {
  written = corrections_file.parse(text, survey)
  apply(edit survey, written)
  survey
}

test "a stripe or a mismatch replaces the program's, and leaves its spikes as they were" {
  cleaned = cleaning.clean(sketch(["1 1 1 1 1", "5 5 305 5 .", "1 1 1 1 1"]))
  expect plan_of(corrected(cleaned, "stripe S1 2 0.5\nmismatch S1 -2"))
    == ["3 3 3 3 3", "6.5 6.5 6.5 6.5 .", "3 3 3 3 3"]
}

test "the later of two corrections wins, where both set the same thing" {
  flat = sketch(["0 | 0", "0 | 0", "0 | 0", "0 | 0"])
  text = "stripe S1 even 1\nstripe S1 3-4 0.000002\nmismatch S2 3\nmismatch S2 4"
  expect plan_of(corrected(flat, text)) == ["0 | -4", "-1 | -4", "-0.000002 | -4", "-0.000002 | -4"]
}

test "keep gives back what the program tamed, in just its own area" {
  var survey = sketch(["9 9 9", "9 9 9"])
  for edit line in survey.squares[0].lines { line.remove(:spike, 8) }
  expect plan_of(corrected(survey, "keep S1 2 1-2")) == ["1 1 1", "9 9 1"]
}

test "iron takes the lower median of what touches it in its own square, corners included" {
  survey = sketch(["1 8 2 | 0 0 0", "7 90 6 | 0 0 0", "3 5 4 | 0 0 0"])
  expect plan_of(corrected(survey, "iron S1 2 2"))[1] == "7 4 6 | 0 0 0"
  expect plan_of(corrected(survey, "iron S1 2 3"))[1] == "7 90 5 | 0 0 0"
}

test "iron is tamed after the stripes and mismatches, wherever they are in the file" {
  survey = sketch(["5 5 5", ". 90 1", "5 5 5"])
  expect plan_of(corrected(survey, "iron S1 2 1-2\nstripe S1 2 7\nmismatch S1 2"))
    == ["3 3 3", ". 3 -8", "3 3 3"]
}

test "each reading goes by the last keep or iron that covers it" {
  (text, plan): (Text, Text) = each(
    ("iron S1 1 2-3\niron S1 1 3-4", "1 1 5 5 5"),
    ("iron S1 1 3-4\niron S1 1 2-3", "1 1 1 5 5"),
    ("keep S1 1 3\niron S1 1 2-4", "1 1 1 1 5"),
    ("iron S1 1 2-4\nkeep S1 1 3", "1 1 80 1 5"),
    ("iron S1 1 1\niron S1 1 2\nkeep S1 1 2", "70 70 80 90 5"),
  )

  expect plan_of(corrected(sketch(["1 70 80 90 5"]), text)) == [plan]
}

test "the first iron with nothing around it is a mistake, unless there's another kind" {
  survey = sketch(["1 2 3 . 5"])
  expect corrected(survey, "iron S1 1 1\niron S1 1 5\niron S1 1 5") fails Mistake {
    line_number: 2,
    ..,
  }

  expect corrected(survey, "iron S1 1 1\niron S1 1 2") fails Mistake { line_number: 1, .. }
  expect corrected(survey, "iron S1 1 1-5\nkeep S1 1 1-5") fails Mistake { line_number: 1, .. }
  expect corrected(survey, "iron S1 1 5\niron S1 1 6") fails Mistake { line_number: 2, .. }
}

test "iron with nothing around it is a mistake even if later corrections cover it" {
  later = each("iron S1 1 2-4", "iron S1 1 2-4\nkeep S1 1 3")
  expect corrected(sketch(["1 2 3 4 5"]), "iron S1 1 3\n{later}") fails Mistake {
    line_number: 1,
    ..,
  }
}

// The shifts that are left, if the program's own were `guessed`.
fn shifts_after(lines: [Text], guessed: [Int], text: Str) -> List<Int> {
  var survey = sketch(lines)
  for index, edit line in survey.squares[0].lines { line.shift = guessed[index] }
  corrected(survey, text).squares[0].lines.map(line => line.shift)
}

const on_time = "0 0 9 0 0 0"
const late = "0 0 0 9 0 0"

test "the program's shifts are put back before ours, and otherwise the top one first" {
  // Either shift lines the wall up, but together they pass each other.
  expect shifts_after([on_time, late], [0, -1], "shift S1 1 1") == [1, 0]
  expect shifts_after([on_time, late], [1, 0], "shift S1 2 -1") == [0, -1]
  expect shifts_after([on_time, late], [0, -1], "shift S1 2 -1\nshift S1 1 1") == [0, -1]
}

test "shifts that only help together are kept" {
  lines: List<Text> = [on_time, late, late, on_time]
  expect shifts_after(lines, [0, 0, 0, 0], "shift S1 2 -1") == [0, 0, 0, 0]
  expect shifts_after(lines, [0, 0, 0, 0], "shift S1 2 -1\nshift S1 3 -1") == [0, -1, -1, 0]
}

test "a shift of ours that doesn't help goes back to 0, and not to an earlier one" {
  expect shifts_after([on_time, late], [0, -1], "shift S1 2 -1\nshift S1 2 1") == [0, 0]
}

test "the program's shift is put back if it only lined up what we then tame" {
  expect shifts_after([on_time, late], [0, -1], "iron S1 2 4") == [0, 0]
  expect shifts_after([on_time, late], [0, -1], "iron S1 2 3") == [0, -1]
}
