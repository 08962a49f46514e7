// These tests leave ground unsurveyed beside a wall. The blanks mustn't change what's made of it.
import ./cleaning { clean }
import ./sketches { site }

test "a wall that ends a reading or two short of blanks is kept" {
  survey = site(2, 2, :coarse, (x, y) => {
    if (x, y) == (39, 10) or (x >= 35 and y >= 20) { return none }
    if (y == 10 and x < 38) or (y == 30 and x < 33) { 70 } else { 50 }
  })

  expect clean(survey) == survey
}
