import math { tau }
import ./pulses
import ./turns { usable_turns }

// Averages three seconds in which shaft 0 speeds up evenly from 10 turns a second to 22. The
// vibration is a function of that shaft's angle, in turns.
fn speed_up(speed: Ratio, vibration: fn(F64) -> F64) -> Average {
  samples = List.filled_by(6000, i => {
    time = F64(i) / 2000.0
    F32(vibration(10.0 * time + 2.0 * time * time))
  })

  pulse_times = List.filled_by(48, turn => ((100.0 + 8.0 * F64(turn)).sqrt() - 10.0) / 4.0)
  repaired = pulses.repair(pulse_times)
  recording = Recording { samples, sample_rate: 2000.0, pulse_times }
  average_turns(recording, repaired, speed, usable_turns(speed, repaired), 64)
}

test "a tone that follows the shaft keeps its size and angle as the speed doubles" {
  (turns, tach_turns) = each((1, 1), (23, 47), (7, 3), (3, 19))
  average = speed_up(
    Ratio { turns, tach_turns },
    angle => (tau * 3.0 * angle * F64(turns) / F64(tach_turns)).sin(),
  )

  for point, value in average.mean {
    expect (value - (tau * 3.0 * F64(point) / F64(average.mean.size)).sin()).abs() < 0.002
    expect average.standard_error[point] < 0.001
  }
}

test "a tone that follows another shaft averages out" {
  average = speed_up(Ratio { turns: 1, tach_turns: 1 }, angle => (tau * 3.4 * angle).sin())
  expect average.mean.all(value => value.abs() < 0.001)

  // There are 45 turns, and a sine's variance is a half.
  expect average.standard_error.all(value => (value - (0.5 / 44.0).sqrt()).abs() < 0.001)
}

test "the slowest turn has a point for each of its samples" {
  expect speed_up(Ratio { turns: 1, tach_turns: 1 }, _ => 0.0).mean.size == 256
  expect speed_up(Ratio { turns: 10, tach_turns: 1 }, _ => 0.0).mean.size == 64
}
