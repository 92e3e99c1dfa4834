// Converts between one turn's values and its orders. Order k repeats k times in the turn.

import math { tau }

pub data Complex { re: F64 = 0.0, im: F64 = 0.0 }

// Order k of a real signal is split between items k and size - k.
pub fn transform(values: [F64]) -> List<Complex> {
  proved require values.size.is_power_of_two()
  claim result.size == values.size

  var spectrum = values.map(re => Complex { re })
  transform_in_place(edit spectrum, -1.0)
  spectrum
}

// Undoes `transform`.
pub fn invert(take spectrum: List<Complex>) -> List<F64> {
  proved require spectrum.size.is_power_of_two()
  claim result.size == old spectrum.size

  transform_in_place(edit spectrum, 1.0)
  spectrum.map(value => value.re / F64(spectrum.size))
}

// Returns the amplitude of each order's tone.
pub fn amplitudes_of(spectrum: [Complex]) -> List<F64> {
  spectrum[..spectrum.size / 2].map(part => 2.0 * part.re.hypot(part.im) / F64(spectrum.size))
}

// The radix-2 Cooley-Tukey algorithm. `direction` is the sign of the exponent.
fn transform_in_place(edit values: [Complex], direction: F64) {
  require values.size.is_power_of_two()

  size = values.size
  reorder_by_reversed_bits(edit values)
  roots = List.filled_by(size / 2, k => {
    angle = direction * tau * F64(k) / F64(size)
    Complex { re: angle.cos(), im: angle.sin() }
  })

  var half = 1
  while half < size {
    stride = size / (2 * half)
    for block in 0..stride {
      for k in 0..half {
        at = 2 * half * block + k
        (a, b) = (values[at], values[at + half].times(roots[k * stride]))
        values[at] = Complex { re: a.re + b.re, im: a.im + b.im }
        values[at + half] = Complex { re: a.re - b.re, im: a.im - b.im }
      }
    }

    half *= 2
  }
}

fn reorder_by_reversed_bits(edit values: [Complex]) {
  proved require values.size.is_power_of_two()

  var reversed = 0
  for at in 1..values.size {
    invariant 0 <= reversed < values.size

    // This adds 1 to `reversed`, carrying from its top bit downward.
    var bit = values.size / 2
    while (reversed & bit) != 0 {
      decreases bit

      (reversed, bit) = (reversed ^ bit, bit / 2)
    }

    reversed |= bit
    if at < reversed { values.swap(at, reversed) }
  }
}

fn Complex.times(self, other: Complex) -> Complex {
  Complex { re: @re * other.re - @im * other.im, im: @re * other.im + @im * other.re }
}
