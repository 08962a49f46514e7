import ./sketches { sketch }

test "says what was done to each square" {
  var survey = sketch(["1 2 3 | . . .", "4 5 6 | . . ."])
  survey.title = "Long\u{1b}Acre"
  for edit line in survey.squares[0].lines { line.remove(:mismatch, 12) }
  edit line = survey.squares[0].lines[1]
  line.remove(:stripe, -1.5)
  line.shift = 2
  if edit line.readings[0] is some(reading) { reading.remove(:spike, 90) }

  expect write(survey).lines() == [
    "Long\u{fffd}Acre: 6 readings in 2 squares",
    "",
    "square  largest stripe  mismatch  readings tamed  lines shifted",
    "S1                 1.5        12               1              1",
    "S2                   -         -               0              0",
    "",
    "Shifted off the surveyed ground, and only listed in readings.csv: 2 readings",
  ]
}

expect gaps_note(Gaps { total: 2046, closed: 1042 })
  == "\nGaps closed in smooth.svg: 1,042 of 2,046\n"
