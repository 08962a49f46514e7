import ./survey_file

fn one_line(readings: Str) -> Survey {
  count = readings.words().count()
  survey_file.parse("side 1\nlines 1\nreadings {count}\nlayout\nA\nsquare A\n{readings}")
}

test "one wild reading doesn't flatten the picture" {
  scale = Scale.fit(one_line("0 8 ".repeat(500) + "9000"), :cleaned)
  expect scale.shade(0.0) == 0 and scale.shade(4.0) == 32 and scale.shade(9000.0) == darkest
}

test "a lone feature in flat ground still shows" {
  scale = Scale.fit(one_line("5 ".repeat(1000) + "6"), :cleaned)
  expect scale.shade(5.0) == 0 and scale.shade(6.0) == darkest
}

test "flat ground is mid gray" { expect Scale.fit(one_line("5 5"), :cleaned).shade(5.0) == 32 }

test "what's removed is white if it's nothing, and shows even if it's faint" {
  var survey = one_line("1 2 3")
  expect Scale.fit(survey, :removed).shade(0.0) == 32

  if edit survey.squares[0].lines[0].readings[0] is some(reading) { reading.remove(:spike, 100) }
  scale = Scale.fit(survey, :removed)
  expect Layer.removed.color(scale.shade(0.0)) == white
  expect scale.shade(-0.1) < 32 < scale.shade(0.1)
}

test "blank ground is much greener than it is blue, unlike any reading" {
  color = each(barley, gap_color)
  expect color.green >= color.blue + 40
}

test "a spike in a small survey doesn't wash out the stripes" {
  var survey = one_line("0 ".repeat(100))
  edit line = survey.squares[0].lines[0]
  line.remove(:stripe, 2)
  if edit line.readings[0] is some(reading) { reading.remove(:spike, 400) }
  expect Scale.fit(survey, :removed).high == 6.0
}

test "the key's values get the shades that they label" (layer: Layer, shade: Shade) {
  scale = Scale { layer, low: -8.0, high: 8.0 }
  expect scale.shade(scale.value(shade)) == shade
}
