// Finds the tones in an averaged turn, and subtracts them.

import ./fourier { Complex }
import ./statistics { quantile }
import ./strays

// An order is compared with the level of those around it, as far as this each way.
pub const max_reach = 24

// That level is taken above the median, because two or three evenly spaced chips leave most orders
// empty.
const level_quantile = 0.7

// Noise hardly ever reaches this multiple of the level.
pub const hearing_factor = 3.0

// A stray that isn't there would leave a jump of its own. So it has to reach this multiple of the
// level, and be this much louder than any two orders that could pass for it.
const stray_factor = 4.0
const stray_margin = 1.15

// Where to look for tones: at each order that's a candidate, and at the `frequencies` next to
// one. An order is compared with others as far as `reach` each way.
pub data Search { is_candidate: List<Bool>, frequencies: List<F64>, reach: Size }

// The tones that have been found in a turn, and what's left of it.
pub type Fit { pub readonly residual: List<F64>, is_tone: List<Bool>, strays: List<F64> = [] }
  where residual.size.is_power_of_two() and is_tone.size == residual.size / 2 + 1

// At first, the only tones are the offset and the `known` orders.
pub fn Fit.new(mean: [F64], known: [Int] = []) -> Fit {
  proved require mean.size.is_power_of_two()
  claim result.residual.size == mean.size

  Fit {
    residual: mean,
    is_tone: List.filled_by(mean.size / 2 + 1, order => order == 0 or known.has(order)),
  }
}

// Adds the tones of `values` that are over `factor` times the level around them. The loudest come
// first, so that a stray is gone before the orders that it spreads to are judged.
pub fn Fit.find_tones(edit self, values: [F64], search: Search, factor: F64) {
  proved require values.size == @residual.size

  var spectrum = fourier.transform(values)
  amplitudes = fourier.amplitudes_of(spectrum)
  @remove_from(edit spectrum)

  var loud = List<Size>()
  for order, is_candidate in search.is_candidate {
    if is_candidate and stands_out(amplitudes, order, search.reach, factor) { loud.push(order) }
  }

  for order in loud.sorted_by(order => -amplitudes[order]) {
    level = level_near(amplitudes, order, search.reach)
    @find_stray(edit spectrum, order, search.frequencies, stray_factor * level)
    if spectrum[order].amplitude(values.size) > factor * level {
      (@is_tone[order], spectrum[order]) = (true, Complex {})

      // One that's very near the order only shows now.
      @find_stray(edit spectrum, order, search.frequencies, stray_factor * level)
    }
  }
}

fn Fit.find_stray(
  edit self,
  edit spectrum: [Complex],
  order: Size,
  frequencies: [F64],
  needed: F64,
) {
  proved require spectrum.size == @residual.size and 1 <= order < spectrum.size / 2

  stray = strays.loudest_near(order, frequencies, spectrum, @is_tone) else return
  near = spectrum[order - 1..=order + 1].map(part => part.amplitude(spectrum.size)).sorted()
  if stray.amplitude > max(needed, stray_margin * near[2].hypot(near[1])) {
    @strays.push(stray.frequency)
    strays.subtract(edit spectrum, stray.frequency, @is_tone)
  }
}

// Measures the tones in `values`, and subtracts `gain` times that from the residual.
pub fn Fit.subtract_tones(edit self, values: [F64], gain: F64 = 1.0) {
  proved require values.size == @residual.size
  claim @residual.size == old @residual.size

  var spectrum = fourier.transform(values)
  @remove_from(edit spectrum)
  for point, rest in fourier.invert(spectrum) { @residual[point] -= gain * (values[point] - rest) }
}

fn Fit.remove_from(self, edit spectrum: [Complex]) {
  proved require spectrum.size == @residual.size

  for at, edit part in spectrum {
    if @is_tone[min(at, @residual.size - at)] { part = Complex {} }
  }

  for frequency in @strays { strays.subtract(edit spectrum, frequency, @is_tone) }
}

// Whether a turn can be searched for the tones of gears that have those `teeth`.
pub spec fn can_resolve(mean: [F64], teeth: [Int]) -> Bool {
  mean.size.is_power_of_two()
    and teeth.size > 0
    and every count in teeth { 6 <= count <= mean.size }
}

// A burst as wide as a tooth spreads over only as many orders as there are teeth, so everything has
// to be narrower for a small gear, or its burst would be taken for tones.
pub fn reach_for(fewest_teeth: Size) -> Size { min(fewest_teeth * 2 / 3, max_reach) }

// Whether there's such an order, and it's over `factor` times the level around it.
pub fn stands_out(amplitudes: [F64], order: Int, reach: Size, factor: F64) -> Bool {
  claim if result { 1 <= order < amplitudes.size }

  if not 1 <= order < amplitudes.size { return false }

  // Counting is much quicker than finding the level, and rules out most orders.
  rivals = around(amplitudes, order, reach).count(other => factor * other > amplitudes[order])
  rivals <= reach and amplitudes[order] > factor * level_near(amplitudes, order, reach)
}

fn level_near(amplitudes: [F64], order: Int, reach: Size) -> F64 {
  proved require 1 <= order < amplitudes.size

  quantile(around(amplitudes, order, reach), level_quantile)
}

fn around(amplitudes: [F64], order: Int, reach: Size) -> [F64] {
  proved require 1 <= order < amplitudes.size
  claim result.size > 0

  amplitudes[max(order - reach, 1)..min(order + reach + 1, amplitudes.size)]
}
