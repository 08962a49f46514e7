import ./survey_file

test "lists every reading as it was walked, even one that's moved off the plan" {
  var survey =
    survey_file.parse("side 3\nlines 2\nreadings 3\nlayout\n. B\nsquare B\n10 . -0.25\n4 5 6")
  survey.squares[0].lines[1].shift = 1
  if edit survey.squares[0].lines[1].readings[0] is some(reading) {
    reading.remove(:stripe, 1.5)
    reading.remove(:spike, 7)
  }

  expect write(survey).lines() == [
    "square,line,reading,x,y,shift,drawn,original,cleaned,removed,stripe,mismatch,spike",
    "B,1,1,3.5,0.75,0,yes,10,10,0,0,0,0",
    "B,1,3,5.5,0.75,0,yes,-0.25,-0.25,0,0,0,0",
    "B,2,1,6.5,2.25,1,no,4,4,0,0,0,0",
    "B,2,2,5.5,2.25,1,yes,5,5,0,0,0,0",
    "B,2,3,4.5,2.25,1,yes,6,-2.5,8.5,1.5,0,7",
  ]
}
