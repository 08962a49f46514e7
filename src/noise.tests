import ./practice
import ./sketches { sketch }

test "finds the instrument's noise in spite of the walls and the faults" {
  noise = Noise.measure(practice.invent(1).survey)
  expect 0.55 < noise.deviation < 0.8 and noise.resolution == 0.1
}

test "steady readings still have a little noise" {
  expect Noise.measure(sketch(["10 10", "30 30"])) == Noise { deviation: 0.5, resolution: 1 }
  expect Noise.measure(sketch(["0.25"])) == Noise { deviation: 0.005, resolution: 0.01 }
}

expect Noise { deviation: 1.0, resolution: 0.1 }.correction(-1.23456) == -1.23
expect Noise { deviation: 1.0, resolution: 0.000_001 }.correction(0.000_001_2) == 0.000_001
