// Resamples a shaft's turns at equal angles, and averages them.

import ./pulses { Pulse }
import ./ratio { Ratio }
import ./recording { Recording }
import ./turns { are_usable }

// Both lists cover one turn, at equal angles from 0.
pub data Average {
  mean: List<F64>,

  // How far the mean could be off at each angle, judging by how much the turns differ there.
  standard_error: List<F64>,
}

// Averages `turns`, at a number of angles that's a power of two and at least `min_points`.
pub fn average_turns(
  recording: Recording,
  repaired: [Pulse],
  speed: Ratio,
  turns: [Size],
  min_points: Size,
) -> Average {
  require turns.size >= 2
  proved require are_usable(turns, speed, repaired)  // **Only trustworthy turns.**

  // With a point for every sample of the slowest turn, no high tone aliases to a lower one.
  var points: Size = 1
  for turn in turns {
    seconds = start_time(turn + 1, speed, repaired) - start_time(turn, speed, repaired)
    while points < min_points or F64(points) < seconds * recording.sample_rate { points *= 2 }
  }

  var positions = List.filled(points, 0.0)
  var sums = List.filled(points, 0.0), squares = List.filled(points, 0.0)
  for turn in turns {
    locate_angles(edit positions, turn, speed, repaired, recording.sample_rate)
    add_turn(edit sums, edit squares, positions, recording.samples)
  }

  count = F64(turns.size)
  mean = sums.map(sum => sum / count)
  standard_error = List.filled_by(points, i => {
    variance = (squares[i] - sums[i] * mean[i]) / (count - 1.0)
    (max(variance, 0.0) / count).sqrt()  // Rounding can take a variance of 0 just below it.
  })

  Average { mean, standard_error }
}

// A smooth curve between the middle two of four equally spaced values (a Catmull-Rom spline).
data Cubic { constant: F64, linear: F64, square: F64, cube: F64 }

inline fn Cubic.through(before: F64, start: F64, end: F64, after: F64) -> Cubic {
  (rise, start_slope, end_slope) = (end - start, 0.5 * (end - before), 0.5 * (after - start))
  Cubic {
    constant: start,
    linear: start_slope,
    square: 3.0 * rise - 2.0 * start_slope - end_slope,
    cube: start_slope + end_slope - 2.0 * rise,
  }
}

inline fn Cubic.at(self, fraction: F64) -> F64 {
  @constant + fraction * (@linear + fraction * (@square + fraction * @cube))
}

// Time against angle, for the tachometer's turn that begins at `pulse`. A straight line would have
// the speed jump at each pulse. Both ends of the turn are trusted, so both have a pulse beyond.
fn time_curve(repaired: [Pulse], pulse: Int) -> Cubic {
  near = repaired[pulse - 1..=pulse + 2]
  Cubic.through(near[0].time, near[1].time, near[2].time, near[3].time)
}

fn start_time(turn: Size, speed: Ratio, repaired: [Pulse]) -> F64 {
  start = speed.start_of(turn)
  if start.remainder == 0 { return repaired[start.pulse].time }
  time_curve(repaired, start.pulse).at(F64(start.remainder) / F64(speed.turns))
}

// Fills `positions` with the times, counted in samples, of equal angles through `turn`.
fn locate_angles(
  edit positions: [F64],
  turn: Size,
  speed: Ratio,
  repaired: [Pulse],
  sample_rate: F64,
) {
  start = speed.start_of(turn)
  first = F64(start.remainder) / F64(speed.turns)
  step = F64(speed.tach_turns) / F64(speed.turns) / F64(positions.size)

  var pulses_passed = 0, curve = time_curve(repaired, start.pulse)
  for point in 0..positions.size {
    angle = first + F64(point) * step
    while angle > F64(pulses_passed + 1) {
      pulses_passed += 1
      curve = time_curve(repaired, start.pulse + pulses_passed)
    }

    positions[point] = curve.at(angle - F64(pulses_passed)) * sample_rate
  }
}

fn add_turn(edit sums: [F64], edit squares: [F64], positions: [F64], samples: [F32]) {
  require sums.size == positions.size, squares.size == positions.size

  for point, position in positions {
    value = sample_at(samples, position)
    sums[point] += value
    squares[point] += value * value
  }
}

inline fn sample_at(samples: [F32], position: F64) -> F64 {
  at = position.to_int() else panic("a trusted turn lies inside the recording")

  // At either end of the recording, the end sample stands in for its missing neighbors.
  last = samples.size - 1
  curve = Cubic.through(
    samples[max(at - 1, 0)],
    samples[at],
    samples[min(at + 1, last)],
    samples[min(at + 2, last)],
  )

  curve.at(position - F64(at))
}
