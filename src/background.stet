// Measures what a peak in a residual has to stand out from.

import ./statistics { quantile }

// Resampling is only accurate to about this fraction of the average's range, so in a very clean
// recording the background is taken to be no lower.
const resampling_error = 0.002

// How much a shaft's live turns differ at one angle.
pub data Spread {
  standard_error: F64,

  // How far the mean would move if the lowest turn became like the highest.
  one_turn_error: F64 = 0.0,

  // About what the standard error would be if every turn were as far from the mean as the farthest.
  // Knocks do count in this.
  worst_error: F64 = 0.0,
}

// The lowest that an average's background is taken to be.
pub fn min_background(mean: [F64]) -> F64 {
  proved require mean.size > 0

  resampling_error * (quantile(mean, 1.0) - quantile(mean, 0.0))
}
