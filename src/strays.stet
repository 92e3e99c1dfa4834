// Fits strays, which are other shafts' tones that make no whole number of cycles in this one's
// turn.
//
// Averaging weakens a stray, but what's left keeps its frequency, so it jumps where the turn's end
// meets its start. That spreads it over every order. Removing just the nearest orders would leave
// the jump, as a burst on the first and last teeth.

import math { pi }
import ./fourier { Complex }

// A tone that's this near a whole order has too small a jump to matter.
const min_offset = 0.001

// A stray that lies well between two orders is tried at both, since it may not show until then.
const max_offset = 0.75

// Nearly all of a stray is within this many orders of its frequency.
const reach = 8

pub data Stray { frequency: F64, amplitude: F64 }

// Returns the loudest of the `frequencies` that are next to `order`. Orders that `is_removed` count
// for nothing, here and below, so a stray is measured by what they don't account for.
pub fn loudest_near(
  order: Size,
  frequencies: [F64],
  spectrum: [Complex],
  is_removed: [Bool],
) -> Stray? {
  proved require is_removed.size > spectrum.size / 2

  var loudest: Stray? = none
  for frequency in frequencies {
    is_whole = (frequency - frequency.round()).abs() <= min_offset
    if is_whole or (frequency - F64(order)).abs() > max_offset { continue }

    var sum = Complex {}, power = 0.0
    for near in max(order - reach, 1)..min(order + reach + 1, spectrum.size / 2) {
      if is_removed[near] { continue }

      share = 1.0 / (F64(near) - frequency)
      sum = sum.plus(spectrum[near].scaled(share))
      power += share * share
    }

    amplitude = sum.amplitude(spectrum.size) / power.sqrt()
    if amplitude > (loudest?.amplitude else 0.0) { loudest = Stray { frequency, amplitude } }
  }

  loudest
}

// Subtracts the tone of that frequency that fits `spectrum` best.
pub fn subtract(edit spectrum: [Complex], frequency: F64, is_removed: [Bool]) {
  proved require is_removed.size > spectrum.size / 2

  size = spectrum.size
  (step, own) = (Complex.at(pi / F64(size)), Complex.at(pi * frequency / F64(size)))
  var sums = Complex {}, powers = Complex {}, shift = Complex { re: 1.0 }
  for order in 1..=size / 2 {
    shift = shift.times(step)
    if is_removed[order] { continue }

    shape = shape_at(shift, own)
    sums = sums.plus(by_parts(shape, spectrum[order].times(shift.conjugate())))
    powers = powers.plus(by_parts(shape, shape))
  }

  if powers.re == 0.0 or powers.im == 0.0 { return }  // No order is left to fit.

  heights = Complex { re: sums.re / powers.re, im: sums.im / powers.im }
  shift = Complex { re: 1.0 }
  for order in 1..=size / 2 {
    shift = shift.times(step)
    if is_removed[order] { continue }

    spectrum[order] = spectrum[order].minus(by_parts(heights, shape_at(shift, own)).times(shift))
    spectrum[size - order] = spectrum[order].conjugate()
  }
}

// A tone is the sum of a cosine and a sine about the middle of the trace. Once the trace is shifted
// by half a point, the cosine's spectrum is real and the sine's is imaginary. This returns both, up
// to a factor, given how that shift turns the order and the tone itself.
inline fn shape_at(order: Complex, own: Complex) -> Complex {
  order.scaled(1.0 / (order.times(own).im * order.times(own.conjugate()).im))
}

inline fn by_parts(a: Complex, b: Complex) -> Complex {
  Complex { re: a.re * b.re, im: a.im * b.im }
}
