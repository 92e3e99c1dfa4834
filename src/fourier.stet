// Converts between one turn's values and its orders. Order k repeats k times in the turn.

import math { tau }

pub data Complex { re: F64 = 0.0, im: F64 = 0.0 }

// Order k of a real signal is split between items k and size - k.
pub fn transform(values: [F64]) -> List<Complex> {
  proved require values.size.is_power_of_two()
  claim result.size == values.size

  var spectrum = values.map(re => Complex { re })
  transform_in_place(edit spectrum, -1.0)
  spectrum
}

// Undoes `transform`.
pub fn invert(take spectrum: List<Complex>) -> List<F64> {
  proved require spectrum.size.is_power_of_two()
  claim result.size == old spectrum.size

  transform_in_place(edit spectrum, 1.0)
  spectrum.map(value => value.re / F64(spectrum.size))
}

// Returns the amplitude of each order's tone.
pub fn amplitudes_of(spectrum: [Complex]) -> List<F64> {
  spectrum[..spectrum.size / 2].map(part => part.amplitude(spectrum.size))
}

// The radix-2 Cooley-Tukey algorithm. `direction` is the sign of the exponent.
fn transform_in_place(edit values: [Complex], direction: F64) {
  require values.size.is_power_of_two()

  size = values.size
  reorder_by_reversed_bits(edit values)
  roots = List.filled_by(size / 2, k => Complex.at(direction * tau * F64(k) / F64(size)))

  var half = 1
  while half < size {
    stride = size / (2 * half)
    for block in 0..stride {
      for k in 0..half {
        at = 2 * half * block + k
        (a, b) = (values[at], values[at + half].times(roots[k * stride]))
        values[at] = a.plus(b)
        values[at + half] = a.minus(b)
      }
    }

    half *= 2
  }
}

fn reorder_by_reversed_bits(edit values: [Complex]) {
  proved require values.size.is_power_of_two()

  var reversed = 0
  for at in 1..values.size {
    invariant 0 <= reversed < values.size

    // This adds 1 to `reversed`, carrying from its top bit downward.
    var bit = values.size / 2
    while (reversed & bit) != 0 {
      decreases bit

      (reversed, bit) = (reversed ^ bit, bit / 2)
    }

    reversed |= bit
    if at < reversed { values.swap(at, reversed) }
  }
}

// The amplitude of the tone that gives this item, in a spectrum of `size` items.
pub fn Complex.amplitude(self, size: Int) -> F64 { 2.0 * @magnitude() / F64(size) }

// The number of magnitude 1 at an angle, in radians.
pub fn Complex.at(angle: F64) -> Complex { Complex { re: angle.cos(), im: angle.sin() } }

pub fn Complex.angle(self) -> F64 { @im.atan2(@re) }
pub fn Complex.magnitude(self) -> F64 { @re.hypot(@im) }
pub fn Complex.conjugate(self) -> Complex { Complex { re: @re, im: -@im } }

pub fn Complex.scaled(self, factor: F64) -> Complex {
  Complex { re: factor * @re, im: factor * @im }
}

pub fn Complex.plus(self, other: Complex) -> Complex {
  Complex { re: @re + other.re, im: @im + other.im }
}

pub fn Complex.minus(self, other: Complex) -> Complex {
  Complex { re: @re - other.re, im: @im - other.im }
}

pub fn Complex.times(self, other: Complex) -> Complex {
  Complex { re: @re * other.re - @im * other.im, im: @re * other.im + @im * other.re }
}
