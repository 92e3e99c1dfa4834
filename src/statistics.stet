import sorted

// The median size of normal noise, in standard deviations.
const median_deviation = 0.6745

// Returns the value that has `fraction` of the values below it.
pub fn quantile(values: [F64], fraction: F64) -> F64 {
  proved require values.size > 0 and 0.0 <= fraction <= 1.0

  found = sorted.quantiles(values, [fraction]) else trace_has_nan()
  found[0]
}

// Samples are finite F32s, and no sum of them or of their squares comes near overflowing an F64.
pub fn trace_has_nan() -> never { panic("a trace has no NaN") }

pub fn standard_deviation(values: [F64]) -> F64 {
  mean = values.sum() / F64(values.size)
  (values.sum(value => (value - mean) * (value - mean)) / F64(values.size)).sqrt()
}

// Estimates the standard deviation of values around 0, in a way that a few peaks can't affect.
pub fn noise_level(values: [F64]) -> F64 {
  proved require values.size > 0

  quantile(values.map(value => value.abs()), 0.5) / median_deviation
}

// The number of some values, their sum, and the sum of their squares.
pub data Totals { count: F64, sum: F64, squares: F64 }

pub fn Totals.remove(edit self, value: F64) {
  @count -= 1.0
  @sum -= value
  @squares -= value * value
}

// That of the values' mean.
pub fn Totals.standard_error(self) -> F64 {
  variance = (@squares - @sum * (@sum / @count)) / (@count - 1.0)
  (max(variance, 0.0) / @count).sqrt()  // Rounding can take a variance of 0 just below it.
}
