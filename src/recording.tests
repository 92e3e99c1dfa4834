fn validated(samples: [F32], sample_rate: F64, pulse_times: [F64]) {
  Recording { samples, sample_rate, pulse_times }.validate()
}

test "numbers that no sensor could give are refused" {
  bad = each(F64.nan(), F64.infinity(), -F64.infinity())
  expect validated([], each(bad, 0.0, -1.0), []) fails :bad_sample_rate
  expect validated([0.0, F32(bad)], 1.0, []) fails :bad_sample(1)
  expect validated([], 1.0, [0.0, bad]) fails :bad_pulse_time(1)
}

test "pulses may coincide, but not go backward" {
  expect validated([], 1.0, [1.0, 1.0]) succeeds
  expect validated([], 1.0, [1.0, 0.9]) fails :bad_pulse_time(1)
}

test "pulses from before or after the samples are left out" {
  (samples, pulse_times) = ([F32(0); 5], [-0.1, 0.0, 2.0, 2.1])
  expect Recording { samples, sample_rate: 2.0, pulse_times }.covered_pulse_times() == [0.0, 2.0]
}

fn checked(samples: [F32]) {
  Recording { samples, sample_rate: 1.0, pulse_times: [] }.check_for_clipping()
}

// The samples that aren't at either extreme are all equal, which doesn't count.
fn with_extremes(size: Size, highest: Size, lowest: Size) -> List<F32> {
  List.filled_by(size, at => if at < highest {
    F32(7)
  } else if at < size - lowest {
    F32(3)
  } else {
    F32(2)
  })
}

test "clipping takes more than 20 extreme samples, and more than 1 in 2,000" {
  expect checked(with_extremes(100_000, 30, 20)) succeeds
  expect checked(with_extremes(100_000, 30, 21)) fails :clipped
  expect checked(with_extremes(99_999, 30, 20)) fails :clipped
  expect checked(with_extremes(1000, 10, 10)) succeeds
  expect checked(with_extremes(1000, 11, 10)) fails :clipped
}

test "samples that are all equal aren't clipped" {
  expect checked(List.filled(each(0, 1, 1000), F32(each(0.0, 2.0)))) succeeds
  expect checked(List.filled(500, F32(0.0)) + List.filled(500, F32(-0.0))) succeeds
}
