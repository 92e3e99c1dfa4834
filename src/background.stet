// Measures what a peak in a residual has to stand out from.

import ./statistics { noise_level, quantile }

// Resampling is only accurate to about this fraction of the average's range, so in a very clean
// recording the background is taken to be no lower.
const resampling_error = 0.002

// A peak is also measured against the mean's error at its angle. With this weight, knocks would
// have to meet on about nine turns to score 6, while a chip that strikes harder on some turns still
// scores well.
pub const error_weight = 0.5

// Tones that don't follow the shaft make its turns differ, but cancel far better than noise does.
// So the standard error is scaled down if its median is over this multiple of the background.
const max_usual_error = 3.0

// How much a shaft's live turns differ at one angle.
pub data Spread {
  standard_error: F64,

  // How far the mean would move if the lowest turn became like the highest.
  one_turn_error: F64 = 0.0,

  // About what the standard error would be if every turn were as far from the mean as the farthest.
  // Knocks do count in this.
  worst_error: F64 = 0.0,
}

// The lowest that an average's background is taken to be.
pub fn min_background(mean: [F64]) -> F64 {
  proved require mean.size > 0

  resampling_error * (quantile(mean, 1.0) - quantile(mean, 0.0))
}

// `level` is the standard deviation of the residual's noise, and is 0 if the average is flat.
// `usual_error` is the median of the angles' standard errors.
pub data Background { level: F64, usual_error: F64 }

pub fn Background.new(residual: [F64], mean: [F64], spreads: [Spread]) -> Background {
  proved require residual.size > 0 and mean.size > 0 and spreads.size > 0

  Background {
    level: max(noise_level(residual), min_background(mean)),
    usual_error: quantile(spreads.map(spread => spread.standard_error), 0.5),
  }
}

// Returns the height of a peak that would score 1, at an angle that has that `spread`.
pub fn Background.unit(self, spread: Spread) -> F64 {
  if @level == 0.0 { return 0.0 }

  scale = min(max_usual_error * @level / @usual_error, 1.0)
  max(@level, error_weight * max(scale * spread.standard_error, spread.one_turn_error))
}
