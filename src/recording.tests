fn validated(samples: [F32], sample_rate: F64, pulse_times: [F64]) {
  Recording { samples, sample_rate, pulse_times }.validate()
}

test "numbers that no sensor could give are refused" {
  bad = each(F64.nan(), F64.infinity(), -F64.infinity())
  expect validated([], each(bad, 0.0, -1.0), []) fails :bad_sample_rate
  expect validated([0.0, F32(bad)], 1.0, []) fails :bad_sample(1)
  expect validated([], 1.0, [0.0, bad]) fails :bad_pulse_time(1)
}

test "pulses may coincide, but not go backward" {
  expect validated([], 1.0, [1.0, 1.0]) succeeds
  expect validated([], 1.0, [1.0, 0.9]) fails :bad_pulse_time(1)
}

test "pulses from before or after the samples are left out" {
  (samples, pulse_times) = ([F32(0); 5], [-0.1, 0.0, 2.0, 2.1])
  expect Recording { samples, sample_rate: 2.0, pulse_times }.covered_pulse_times() == [0.0, 2.0]
}
