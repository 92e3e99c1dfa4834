import ./shapes { burst, normal_running, tone, turn_of }

fn separated(mean: [F64], teeth: [Int], others: [Source]) -> List<F64> {
  separate(mean, teeth, teeth.map(count => Source { speed: 1.0, teeth: count }) + others).residual
}

test "offset, imbalance, meshing and its sidebands are all removed" {
  mean = turn_of(normal_running)
  expect separated(mean, [23], []).all(value => value.abs() < 1e-9)
}

test "the meshing of a second gear, or of another shaft, is removed" {
  mean = turn_of(angle => normal_running(angle) + 0.5 * tone(35, angle))
  expect separated(mean, [23], []).any(value => value > 0.49)
  expect separated(mean, [23, 35], []).all(value => value.abs() < 1e-9)
  expect separated(mean, [23], [Source { speed: 0.5, teeth: 35 }]).all(value => value.abs() < 1e-9)
}

test "the engine's firing is removed from a shaft at a third of its speed" {
  mean = turn_of(angle => normal_running(angle) + tone(9, angle))
  residual = separated(mean, [23], [Source { speed: 3.0, teeth: 20 }])
  expect residual.all(value => value.abs() < 1e-9)
}

test "another shaft's meshing is removed at every angle, whatever its speed" {
  other = Source { speed: 2.0 + 0.0137 * F64(each(0..100)), teeth: 29 }
  mean = turn_of(angle => normal_running(angle) + 0.5 * tone(29, other.speed * angle))
  expect separated(mean, [23], [other]).all(value => value.abs() < 0.03)
}

test "a burst is kept where it was, and leaves no ghost" {
  mean = turn_of(angle => normal_running(angle) + burst(angle - 0.25))
  for point, value in separated(mean, [23], []) {
    expect (value - burst(F64(point) / 1024.0 - 0.25)).abs() < 0.001
  }
}

test "evenly spaced bursts aren't taken for meshing" {
  count = F64(each(2, 3, 4, 6))
  mean = turn_of(angle => tone(24, angle) + burst(((angle * count + 0.5) % 1.0 - 0.5) / count))
  expect separated(mean, [24], [])[0] > 0.9
}
