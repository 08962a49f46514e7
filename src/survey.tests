test "a shifted line leaves a gap, and doesn't cover unsurveyed ground" {
  line = Line { readings: [Reading(1), Reading(2), none, Reading(4), Reading(5)], shift: 1 }
  shown = List.filled_by(7, index => line.at(index - 1)?.original)
  expect shown == [none, none, 1, none, none, 4, none]
}
