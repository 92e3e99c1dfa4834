import ./averaging { average_turns }
import ./pulses
import ./ratio { direct }
import ./recording { Recording }
import ./turns { usable_turns }

test "a shaft that makes 2 turns to the burst's 3 gets 3 echoes of half its height" {
  var echo = List.filled(24, Estimate {})
  burst = Burst {
    ratio: direct,
    start: 1,
    points: 16,
    values: [Estimate { value: 4.0, error: 1.0 }],
  }

  burst.add_echo(edit echo, Ratio { turns: 2, tach_turns: 3 }, [6, 7])
  for point, found in echo {
    expect (found.value - if point % 8 == 1 { 2.0 } else { 0.0 }).abs() < 1e-9
  }

  expect echo[9].error == 0.5 and echo[13].error == 0.0
}

// A swing of height 0.43 across the end of each turn.
fn swing(angle: F64) -> F64 {
  offset = 40.0 * (angle - angle.round())
  offset * (-offset * offset).exp()
}

test "an echo is what averaging the vibration itself gives, even with turns left out" {
  (turns, tach_turns) = each((1, 2), (2, 1), (2, 3), (23, 47), (7, 3), (3, 19))
  ratio = Ratio { turns, tach_turns }
  samples = List.filled_by(60_001, at => F32(swing(F64(at) / 1000.0)))
  pulse_times = List.filled_by(61, turn => F64(turn)).filter(time => time != 30.0)
  recording = Recording { samples, sample_rate: 1000.0, pulse_times }
  repaired = pulses.repair(pulse_times)
  used = usable_turns(ratio, repaired)
  mean = average_turns(recording, repaired, ratio, used, 64).mean

  values = List.filled_by(200, at => Estimate { value: swing(F64(924 + at) / 1024.0) })
  var echo = List.filled(mean.size, Estimate {})
  Burst { ratio: direct, start: 924, points: 1024, values }.add_echo(edit echo, ratio, used)
  for point, found in echo { expect (found.value - mean[point]).abs() < 1e-4 }
}
