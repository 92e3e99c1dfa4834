import math { tau }

// Samples one turn of a function of the angle, in turns.
fn turn_of(f: fn(F64) -> F64) -> List<F64> { List.filled_by(1024, i => f(F64(i) / 1024.0)) }

fn tone(order: Int, angle: F64) -> F64 { (tau * F64(order) * angle + 1.0).sin() }

fn burst(angle: F64) -> F64 {
  (-(angle * 100.0).powi(2)).exp() * (tau * 50.0 * angle).cos()
}

fn normal_running(angle: F64) -> F64 {
  eccentric = (1.0 + 0.3 * tone(1, angle)) * tone(23, angle)
  5.0 + tone(1, angle) + eccentric + 0.4 * tone(46, angle) + 0.1 * tone(230, angle)
}

test "offset, imbalance, meshing and its sidebands are all removed" {
  separation = separate(turn_of(normal_running), [23], [])
  expect separation.residual.all(value => value.abs() < 1e-9)
  expect (separation.weakest_mesh - 1.0).abs() < 1e-9
}

test "the meshing of a second gear, or of another shaft, is removed" {
  mean = turn_of(angle => normal_running(angle) + 0.5 * tone(35, angle))
  expect separate(mean, [23], []).residual.any(value => value > 0.49)
  expect separate(mean, [23, 35], []).residual.all(value => value.abs() < 1e-9)
  expect separate(mean, [23], [17.5]).residual.all(value => value.abs() < 1e-9)
}

test "a burst is kept, where it was" {
  mean = turn_of(angle => normal_running(angle) + burst(angle - 0.25))
  for point, value in separate(mean, [23], []).residual {
    expect (value - burst(F64(point) / 1024.0 - 0.25)).abs() < 0.06
  }
}

test "evenly spaced bursts aren't taken for meshing" {
  count = F64(each(2, 3, 4, 6))
  mean = turn_of(angle => tone(24, angle) + burst(((angle * count + 0.5) % 1.0 - 0.5) / count))
  expect separate(mean, [24], []).residual[0] > 0.7
}

test "a gear with no tone isn't heard" {
  expect separate(turn_of(_ => 3.0), [23], []).weakest_mesh == 0.0
  mean = turn_of(angle => normal_running(angle) + burst(angle - 0.25))
  expect separate(mean, [23, 35], []).weakest_mesh == 0.0
}
