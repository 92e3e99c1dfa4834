import ./shapes { burst, normal_running, tone, turn_of }

test "a gear is heard at its tone's amplitude, despite an offset, imbalance and sidebands" {
  mean = turn_of(normal_running)
  expect (weakest_mesh(mean, [23]) - 1.0).abs() < 1e-9
}

test "a gear with no tone isn't heard" {
  expect weakest_mesh(turn_of(_ => 3.0), [23]) == 0.0
  mean = turn_of(angle => normal_running(angle) + burst(angle - 0.25))
  expect weakest_mesh(mean, [23, 35]) == 0.0
}

test "the quietest gear is found wherever it's listed" {
  mean = turn_of(angle => tone(23, angle) + 0.25 * tone(35, angle) + 0.5 * tone(51, angle))
  teeth = each([35, 23, 51], [23, 35, 51], [23, 51, 35])
  expect (weakest_mesh(mean, teeth) - 0.25).abs() < 1e-9
}

test "a gear is heard by any of its first three harmonics" {
  harmonic = each(1..=4)
  mean = turn_of(angle => tone(23 * harmonic, angle) + burst(angle - 0.25))
  expect (weakest_mesh(mean, [23]) > 0.9) == (harmonic <= 3)
}
