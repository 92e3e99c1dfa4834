import sorted

// Returns the value that has `fraction` of the values below it.
pub fn quantile(values: [F64], fraction: F64) -> F64 {
  found = sorted.quantiles(values, [fraction]) else panic("a trace is finite, and isn't empty")
  found[0]
}
