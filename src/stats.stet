// Statistics that a few wild readings can't upset.
import sorted

// The value that has this fraction of the others below it, or none if there are no values.
pub fn quantile(values: [F64], fraction: F64) -> F64? {
  (try sorted.quantiles(values, [fraction]))[0]
}

pub fn median(values: [F64]) -> F64? { quantile(values, 0.5) }

expect median([9.0, -500.0, 2.0]) == 2.0
expect median([]) is none
