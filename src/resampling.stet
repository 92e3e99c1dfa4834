// Resamples a shaft's turn from equal steps of time to equal steps of angle.

import ./cubic { Cubic }
import ./pulses { Pulse, is_trust_earned }
import ./ratio { Ratio, TachAngle }
import ./recording { Recording }
import ./turns { closing_pulse, is_usable }

// Returns the vibration at `points` equal angles through `turn`.
pub fn resample(
  recording: Recording,
  repaired: [Pulse],
  speed: Ratio,
  turn: Size,
  points: Size,
) -> List<F64> {
  proved require can_locate(turn, speed, repaired) and recording.samples.size > 0
  claim result.size == points

  var values = List.filled(points, 0.0)
  locate_angles(edit values, turn, speed, repaired, recording.sample_rate)
  for edit value in values { value = sample_at(recording.samples, value) }
  values
}

// With a point for every sample of the slowest turn, no high tone aliases to a lower one.
pub fn count_points(
  recording: Recording,
  repaired: [Pulse],
  speed: Ratio,
  turns: [Size],
  min_points: Size,
) -> Size {
  proved require every turn in turns { can_locate(turn, speed, repaired) }
  proved require min_points <= 1 << 55
  claim result.is_power_of_two() and result >= min_points

  var needed = min_points
  for turn in turns {
    samples = duration(turn, speed, repaired) * recording.sample_rate
    needed =
      max(needed, samples.ceil().to_int(0, recording.samples.size) else turn_is_outside_recording())
  }

  var points: Size = 1
  while points < needed { points *= 2 }

  points
}

// A turn's pulses are inside the recording, and the curve between two steady ones stays between
// them. The prover can't follow that through the rounding.
pub fn turn_is_outside_recording() -> never { panic("a trusted turn lies inside the recording") }

pub spec fn can_locate(turn: Size, speed: Ratio, repaired: [Pulse]) -> Bool {
  turn < 1 << 56 and is_usable(turn, speed, repaired) and is_trust_earned(repaired)
}

// Whether the pulses from `first` to `last` are all trusted.
spec fn are_trusted(repaired: [Pulse], first: Int, last: Int) -> Bool {
  0 <= first and last < repaired.size and every i in first..=last { repaired[i].kind is :trusted }
}

// Time against angle, for the tachometer's turn that begins at `pulse`. A straight line would have
// the speed jump at each pulse. Both ends of the turn are trusted, so both have a pulse beyond.
fn time_curve(repaired: [Pulse], pulse: Int) -> Cubic {
  proved require is_trust_earned(repaired) and are_trusted(repaired, pulse, pulse + 1)

  near = repaired[pulse - 1..=pulse + 2]
  Cubic.through(near[0].time, near[1].time, near[2].time, near[3].time)
}

// In seconds.
fn duration(turn: Size, speed: Ratio, repaired: [Pulse]) -> F64 {
  proved require can_locate(turn, speed, repaired)

  time_at(speed.start_of(turn + 1), speed, repaired)
    - time_at(speed.start_of(turn), speed, repaired)
}

fn time_at(angle: TachAngle, speed: Ratio, repaired: [Pulse]) -> F64 {
  proved require is_trust_earned(repaired)
  proved require are_trusted(
    repaired,
    angle.pulse,
    angle.pulse + if angle.remainder == 0 { 0 } else { 1 },
  )

  if angle.remainder == 0 { return repaired[angle.pulse].time }
  time_curve(repaired, angle.pulse).at(F64(angle.remainder) / F64(speed.turns))
}

// Fills `positions` with the times, counted in samples, of equal angles through `turn`.
fn locate_angles(
  edit positions: [F64],
  turn: Size,
  speed: Ratio,
  repaired: [Pulse],
  sample_rate: F64,
) {
  proved require can_locate(turn, speed, repaired)

  start = speed.start_of(turn)
  pulses_spanned = closing_pulse(turn, speed) - start.pulse

  // A usable turn spans only trusted pulses, which is what each `time_curve` below needs.
  prove pulses_spanned >= 1 and are_trusted(repaired, start.pulse, start.pulse + pulses_spanned)

  first = F64(start.remainder) / F64(speed.turns)
  step = F64(speed.tach_turns) / F64(speed.turns) / F64(positions.size)

  var pulses_passed = 0, curve = time_curve(repaired, start.pulse)
  for point in 0..positions.size {
    invariant 0 <= pulses_passed < pulses_spanned

    // The angle is rounded, so it's the exact count that keeps this among the trusted pulses.
    angle = first + F64(point) * step
    while angle > F64(pulses_passed + 1) and pulses_passed + 1 < pulses_spanned {
      pulses_passed += 1
      curve = time_curve(repaired, start.pulse + pulses_passed)
    }

    positions[point] = curve.at(angle - F64(pulses_passed)) * sample_rate
  }
}

inline fn sample_at(samples: [F32], position: F64) -> F64 {
  proved require samples.size > 0

  // Passing this range to `to_int` makes the whole analysis a tenth slower.
  last = samples.size - 1
  at = position.to_int() else turn_is_outside_recording()
  if not 0 <= at <= last { turn_is_outside_recording() }

  // At either end of the recording, the end sample stands in for its missing neighbors.
  curve = Cubic.through(
    samples[max(at - 1, 0)],
    samples[at],
    samples[min(at + 1, last)],
    samples[min(at + 2, last)],
  )

  curve.at(position - F64(at))
}
