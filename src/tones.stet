// Finds the tones in an averaged turn, and subtracts them.

import ./fourier { Complex }
import ./statistics { quantile }

// An order is compared with those around it. Their level is taken above the median, because two or
// three evenly spaced chips leave most orders empty.
const level_quantile = 0.7

// Which orders to look for tones at. Each is compared with others as far as `reach` each way.
pub data Search { is_candidate: List<Bool>, reach: Size }

// The tones that have been found in a turn, and what's left of it.
pub type Fit { pub readonly residual: List<F64>, is_tone: List<Bool> }
  where residual.size.is_power_of_two() and is_tone.size == residual.size / 2 + 1

// At first, the only tone is the offset.
pub fn Fit.new(mean: [F64]) -> Fit {
  proved require mean.size.is_power_of_two()
  claim result.residual.size == mean.size

  Fit { residual: mean, is_tone: List.filled_by(mean.size / 2 + 1, order => order == 0) }
}

// Adds the tones of `values` that are over `factor` times the level around them.
pub fn Fit.find_tones(edit self, values: [F64], search: Search, factor: F64) {
  proved require values.size == @residual.size

  amplitudes = fourier.amplitudes_of(fourier.transform(values))
  for order, is_candidate in search.is_candidate {
    if is_candidate and stands_out(amplitudes, order, search.reach, factor) {
      @is_tone[order] = true
    }
  }
}

// Measures the tones in `values`, and subtracts them from the residual.
pub fn Fit.subtract_tones(edit self, values: [F64]) {
  proved require values.size == @residual.size
  claim @residual.size == old @residual.size

  var spectrum = fourier.transform(values)
  @remove_from(edit spectrum)
  for point, rest in fourier.invert(spectrum) { @residual[point] -= values[point] - rest }
}

fn Fit.remove_from(self, edit spectrum: [Complex]) {
  proved require spectrum.size == @residual.size

  for at, edit part in spectrum {
    if @is_tone[min(at, @residual.size - at)] { part = Complex {} }
  }
}

// Whether there's such an order, and it's over `factor` times the level around it.
pub fn stands_out(amplitudes: [F64], order: Int, reach: Size, factor: F64) -> Bool {
  claim if result { 1 <= order < amplitudes.size }

  if not 1 <= order < amplitudes.size { return false }

  // Counting is much quicker than finding the level, and rules out most orders.
  rivals = around(amplitudes, order, reach).count(other => factor * other > amplitudes[order])
  rivals <= reach and amplitudes[order] > factor * level_near(amplitudes, order, reach)
}

fn level_near(amplitudes: [F64], order: Int, reach: Size) -> F64 {
  proved require 1 <= order < amplitudes.size

  quantile(around(amplitudes, order, reach), level_quantile)
}

fn around(amplitudes: [F64], order: Int, reach: Size) -> [F64] {
  proved require 1 <= order < amplitudes.size
  claim result.size > 0

  amplitudes[max(order - reach, 1)..min(order + reach + 1, amplitudes.size)]
}
