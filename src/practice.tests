import ./survey_file

test "a seed always gives the same site, and another seed gives another" {
  expect invent(1).survey == invent(1).survey
  expect invent(1).truth.squares != invent(2).truth.squares
}

test "a site has walls, iron, lines out of step and unsurveyed ground" {
  practice = invent(each(-1, 1))
  walls = practice.truth.readings().count(reading => reading.original > 3)
  expect 1000 < walls < 5000
  expect practice.survey.readings().count(reading => reading.original > 30) > 30
  expect practice.shifts.all(shifts => shifts.size == 40)
  expect practice.shifts.sum(shifts => shifts.count(shift => shift != 0)) > 20
  expect practice.survey.squares.size == 11 and practice.survey.readings().size < 11 * 40 * 80
}

test "a site's survey file reads back as the same survey" {
  survey = invent(3).survey
  expect survey_file.parse(survey_file.write(survey)) == survey
}
