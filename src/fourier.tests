import random

test "the transform matches its definition, and inverts" (seed: u8) {
  var rng = random.new(seed), values = List<F64>()
  for _ in 0..1 << rng.below(7) { values.push(rng.normal()) }

  spectrum = transform(values)
  for order, found in spectrum {
    var re = 0.0, im = 0.0
    for point, value in values {
      angle = tau * F64(order * point) / F64(values.size)
      (re, im) = (re + value * angle.cos(), im - value * angle.sin())
    }

    expect (found.re - re).hypot(found.im - im) < 1e-10
  }

  for point, value in invert(spectrum) { expect (value - values[point]).abs() < 1e-12 }
}
