// Vibration over one turn, for the tests of removing and hearing the meshing.

import math { tau }

// Samples one turn of a function of the angle, in turns.
pub fn turn_of(f: fn(F64) -> F64) -> List<F64> { List.filled_by(1024, i => f(F64(i) / 1024.0)) }

pub fn tone(order: Int, angle: F64) -> F64 { (tau * F64(order) * angle + 1.0).sin() }

pub fn burst(angle: F64) -> F64 {
  (-(angle * 100.0).powi(2)).exp() * (tau * 50.0 * angle).cos()
}

pub fn normal_running(angle: F64) -> F64 {
  eccentric = (1.0 + 0.3 * tone(1, angle)) * tone(23, angle)
  5.0 + tone(1, angle) + eccentric + 0.4 * tone(46, angle) + 0.1 * tone(230, angle)
}
