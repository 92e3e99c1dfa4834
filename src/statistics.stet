import sorted

// The median size of normal noise, in standard deviations.
const median_deviation = 0.6745

// Returns the value that has `fraction` of the values below it.
pub fn quantile(values: [F64], fraction: F64) -> F64 {
  found = sorted.quantiles(values, [fraction]) else panic("a trace is finite, and isn't empty")
  found[0]
}

// Estimates the standard deviation of values around 0, in a way that a few peaks can't affect.
pub fn noise_level(values: [F64]) -> F64 {
  quantile(values.map(value => value.abs()), 0.5) / median_deviation
}
