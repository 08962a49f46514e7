// Statistics that a few wild readings can't upset.
import sorted

// The value that has this fraction of the others below it, or none if there are no values.
pub fn quantile(values: [F64], fraction: F64) -> F64? {
  (try sorted.quantiles(values, [fraction]))[0]
}

pub fn median(values: [F64]) -> F64? { quantile(values, 0.5) }

// Estimates the standard deviation, from the median distance to the median.
pub fn spread(values: [F64]) -> F64? {
  middle = try median(values)
  1.4826 * try median(values.map(value => (value - middle).abs()))
}

// Where most of the values gather. Unlike the median, it isn't dragged by a minority on one side.
pub fn typical(values: [F64], deviation: F64) -> F64? {
  nearest_cluster(values, try median(values), deviation)
}

// Moves from `start` to the middle of the values around it, until it settles.
pub fn nearest_cluster(values: [F64], start: F64, deviation: F64) -> F64 {
  var center = start
  for _ in 0..8 {
    next = median(values.filter(value => (value - center).abs() <= 2.0 * deviation)) else break
    if next == center { break }
    center = next
  }

  center
}

// Subtracts one list from another of the same size, wherever both have a value.
pub fn differences(first: [F64?], second: [F64?]) -> List<F64> {
  require first.size == second.size

  var found = List<F64>()
  for index, value in first {
    if (value, second[index]) is (some(a), some(b)) { found.push(a - b) }
  }

  found
}

expect median([9.0, -500.0, 2.0]) == 2.0
expect median([]) is none
expect spread([1.0, 2.0, 3.0, 900.0, -900.0]) == 1.4826
expect typical([-1.0, 0.0, 1.0, 9.0, 9.0], 1.0) == 0.0
expect differences([5.0, none, 1.0], [2.0, 2.0, none]) == [3.0]
