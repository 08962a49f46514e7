// Statistics that a few wild readings can't upset.
import sorted

// The value that has this fraction of the others below it, or none if there are no values.
pub fn quantile(values: [F64], fraction: F64) -> F64? {
  (try sorted.quantiles(values, [fraction]))[0]
}

pub fn median(values: [F64]) -> F64? { quantile(values, 0.5) }

// How much height most of these have in common. That's their median, except that the median of two
// would give half of one's height to the other.
pub fn in_common(heights: [F64]) -> F64? {
  if heights is [first, second] { median([first, second, 0.0]) } else { median(heights) }
}

// Estimates the standard deviation, from the median distance to the median.
pub fn spread(values: [F64]) -> F64? {
  middle = try median(values)
  1.4826 * try median(values.map(value => (value - middle).abs()))
}

// Where most of the values gather. Unlike the median, it isn't dragged by a minority on one side.
pub fn typical(values: [F64], deviation: F64) -> F64? {
  middle = nearest_cluster(values, try median(values), deviation)

  // If the values are evenly split between two levels, the median is stranded between them. It
  // takes a narrow look to see that, since a wide one takes in some of both.
  narrow = deviation / 2.0
  for quartile in [0.25, 0.75] {
    side = nearest_cluster(values, try quantile(values, quartile), deviation)
    if share_near(values, side, narrow) > 1.5 * share_near(values, middle, narrow) { return side }
  }

  middle
}

fn is_near(value: F64, center: F64, deviation: F64) -> Bool {
  (value - center).abs() <= 2.0 * deviation
}

// The fraction of the values that noise could have carried away from this center.
pub fn share_near(values: [F64], center: F64, deviation: F64) -> F64 {
  F64(values.count(value => is_near(value, center, deviation))) / F64(values.size)
}

// Moves from `start` to the mean of the values around it, until it settles. A median would be too
// coarse, since it can't fall between the steps of an instrument that only shows whole numbers.
pub fn nearest_cluster(values: [F64], start: F64, deviation: F64) -> F64 {
  var center = start
  for _ in 0..8 {
    near = values.filter(value => is_near(value, center, deviation))
    if near.is_empty() { break }
    next = near.sum() / F64(near.size)
    if next == center { break }
    center = next
  }

  center
}

// Subtracts one list from another of the same size, wherever both have a value.
pub fn differences(first: [F64?], second: [F64?]) -> List<F64> {
  require first.size == second.size

  var found = List<F64>()
  for index, value in first {
    if (value, second[index]) is (some(a), some(b)) { found.push(a - b) }
  }

  found
}

expect median([9.0, -500.0, 2.0]) == 2.0
expect median([]) is none
expect in_common([0.0, 20.0]) == 0.0 and in_common([-3.0, -20.0]) == -3.0
expect spread([1.0, 2.0, 3.0, 900.0, -900.0]) == 1.4826
expect typical([-1.0, 0.0, 1.0, 9.0, 9.0], 1.0) == 0.0
expect typical([3.0, 3.0, 3.0, 4.0], 1.0) == 3.25
expect typical([0.0, 0.0, 0.0, 5.0, 9.0, 9.0, 9.0], 1.0) == 0.0
expect differences([5.0, none, 1.0], [2.0, 2.0, none]) == [3.0]
