import ./cleaning
import ./corrections_file
import ./sketches { plan_of, sketch }

fn corrected(take survey: Survey, text: Str) -> Survey {
  written = corrections_file.parse(text, survey)
  apply(edit survey, written)
  survey
}

test "a stripe or a mismatch replaces the program's, and leaves its spikes as they were" {
  cleaned = cleaning.clean(sketch(["1 1 1 1 1", "5 5 305 5 .", "1 1 1 1 1"]))
  expect plan_of(corrected(cleaned, "stripe S1 2 0.5\nmismatch S1 -2"))
    == ["3 3 3 3 3", "6.5 6.5 6.5 6.5 .", "3 3 3 3 3"]
}

test "the later of two corrections wins, where both set the same thing" {
  flat = sketch(["0 | 0", "0 | 0", "0 | 0", "0 | 0"])
  text = "stripe S1 even 1\nstripe S1 3-4 0.000002\nmismatch S2 3\nmismatch S2 4"
  expect plan_of(corrected(flat, text)) == ["0 | -4", "-1 | -4", "-0.000002 | -4", "-0.000002 | -4"]
}
