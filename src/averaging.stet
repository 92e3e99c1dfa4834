// Averages a shaft's turns.

import ./pulses { Pulse, is_trust_earned }
import ./ratio { Ratio }
import ./recording { Recording }
import ./resampling { can_locate, count_points, resample, turn_is_outside_recording }
import ./statistics { Totals, quantile }
import ./turns { are_usable }

// Each list covers one turn, at equal angles from 0.
pub data Average {
  mean: List<F64>,

  // How far the mean could be off at each angle, judging by how much the turns differ there.
  standard_error: List<F64>,
}

// The sum of `count` turns at each angle, and the sum of their squares.
pub data Sums { count: Size = 0, values: List<F64>, squares: List<F64> }

pub spec fn Average.has_points(self, points: Int) -> Bool {
  @mean.size == @standard_error.size == points
}

pub spec fn Sums.has_points(self, points: Int) -> Bool { @values.size == @squares.size == points }

// A tone that doesn't follow the shaft still leaks into its average, but by less than this.
pub fn Average.leakage(self) -> F64 {
  proved require @standard_error.size > 0

  quantile(@standard_error, 0.5)
}

// Averages `turns`, at a number of angles that's a power of two and at least `min_points`.
pub fn average_turns(
  recording: Recording,
  repaired: [Pulse],
  speed: Ratio,
  turns: [Size],
  min_points: Size,
) -> Average {
  require turns.size >= 2
  proved require can_average(recording, repaired, speed, turns, min_points)
  claim result.mean.size.is_power_of_two() and result.mean.size >= min_points
  claim result.has_points(result.mean.size)
  claim is_mean_of(result.mean, recording, repaired, speed, turns)
  claim never panics except [turn_is_outside_recording]
  claim terminates

  points = count_points(recording, repaired, speed, turns, min_points)
  var sums = Sums(points)
  for done, turn in turns {
    invariant sums.has_points(points) and sums.add_up(recording, repaired, speed, turns[..done])

    sums.add(resample(recording, repaired, speed, turn, points))
  }

  sums.average()
}

pub fn Sums.new(points: Size) -> Sums {
  Sums { values: List.filled(points, 0.0), squares: List.filled(points, 0.0) }
}

pub fn Sums.add(edit self, turn: [F64]) {
  proved require @has_points(turn.size) and @count < 1 << 56
  claim @has_points(turn.size) and @count == old @count + 1
  claim every point, value in turn { identical(@values[point], (old @values)[point] + value) }

  @count += 1
  for point, value in turn {
    @values[point] += value
    @squares[point] += value * value
  }
}

pub fn Sums.at(self, point: Size) -> Totals {
  proved require point < @values.size == @squares.size

  Totals { count: F64(@count), sum: @values[point], squares: @squares[point] }
}

pub fn Sums.average(self) -> Average {
  proved require @has_points(@values.size)

  Average {
    mean: @values.map(sum => sum / F64(@count)),
    standard_error: List.filled_by(@values.size, point => @at(point).standard_error()),
  }
}

// **Only trustworthy turns.**
pub spec fn can_average(
  recording: Recording,
  repaired: [Pulse],
  speed: Ratio,
  turns: [Size],
  min_points: Int,
) -> Bool {
  are_usable(turns, speed, repaired)
    and is_trust_earned(repaired)
    and (every turn in turns { turn < 1 << 56 })
    and turns.size >= 2
    and recording.samples.size > 0
    and 0 <= min_points <= 1 << 55
}

// Whether each of `turns` has an equal share in `trace`, and nothing else has any.
pub spec fn is_mean_of(
  trace: [F64],
  recording: Recording,
  repaired: [Pulse],
  speed: Ratio,
  turns: [Size],
) -> Bool {
  every point, value in trace {
    identical(
      value,
      total_at(point, trace.size, recording, repaired, speed, turns) / F64(turns.size),
    )
  }
}

// Whether these are the sums of `turns`, and of nothing else.
pub spec fn Sums.add_up(
  self,
  recording: Recording,
  repaired: [Pulse],
  speed: Ratio,
  turns: [Size],
) -> Bool {
  @count == turns.size and every point, sum in @values {
    identical(sum, total_at(point, @values.size, recording, repaired, speed, turns))
  }
}

spec fn total_at(
  point: Int,
  points: Int,
  recording: Recording,
  repaired: [Pulse],
  speed: Ratio,
  turns: [Size],
) -> F64 {
  turn = turns.last() else return 0.0
  earlier = total_at(point, points, recording, repaired, speed, turns[..turns.size - 1])
  if not (can_locate(turn, speed, repaired)
      and recording.samples.size > 0
      and 0 <= points <= 1 << 56) {
    return F64.nan()
  }

  values = resampled(recording, repaired, speed, turn, points) else return F64.nan()
  earlier + (values.get(point) else F64.nan())
}

// Only `total_at` calls this. To a proof, it's none if `resample` panics.
fn resampled(
  recording: Recording,
  repaired: [Pulse],
  speed: Ratio,
  turn: Size,
  points: Size,
) -> List<F64>? {
  proved require can_locate(turn, speed, repaired) and recording.samples.size > 0

  resample(recording, repaired, speed, turn, points)
}
