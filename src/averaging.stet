// Averages a shaft's turns.

import ./dropouts { Dropouts, count_loud_turns }
import ./knocks { Extremes }
import ./pulses { Pulse, is_trust_earned }
import ./ratio { Ratio }
import ./recording { Recording }
import ./resampling { can_locate, count_points, resample, turn_is_outside_recording }
import ./statistics { Totals, quantile, standard_deviation }
import ./turns { are_usable }

// Each list covers one turn, at equal angles from 0.
pub data Average {
  mean: List<F64>,

  // What the live turns add to the mean, with knocks left out. A faint one can't be told from
  // noise, so each angle's highest and lowest values are also brought in to the next ones.
  without_knocks: List<F64>,

  // What was left out.
  knocks: List<F64>,

  // How far the mean could be off at each angle, judging by how much the turns differ there.
  standard_error: List<F64>,

  // How much the live turns differ at each angle, knocks aside.
  spreads: List<Spread>,

  // The rest is by turn, and not by angle. These are the turns in which the sensor worked.
  live_turns: List<Size> = [],

  // Each turn's standard deviation.
  loudnesses: List<F64> = [],

  // How many turns weren't far quieter than those that the mean mostly came from.
  loud_turns: Size = 0,
}

pub data Spread {
  standard_error: F64,

  // How far the mean would move if the lowest turn became like the highest.
  one_turn_error: F64 = 0.0,

  // About what the standard error would be if every turn were as far from the mean as the farthest.
  // Knocks do count in this.
  worst_error: F64 = 0.0,
}

// A tone that doesn't follow the shaft still leaks into its average, but by less than this.
pub fn Average.leakage(self) -> F64 {
  proved require @standard_error.size > 0

  quantile(@standard_error, 0.5)
}

pub spec fn Average.has_points(self, points: Int) -> Bool {
  @mean.size
    == @without_knocks.size
    == @standard_error.size
    == @spreads.size
    == @knocks.size
    == points
}

// Averages `turns`, at a number of angles that's a power of two and at least `min_points`.
pub fn average_turns(
  recording: Recording,
  repaired: [Pulse],
  speed: Ratio,
  turns: [Size],
  min_points: Size,
  dead: Dropouts = Dropouts {},
) -> Average {
  require turns.size >= 2
  proved require can_average(recording, repaired, speed, turns, min_points)
  claim result.mean.size.is_power_of_two() and result.mean.size >= min_points
  claim result.has_points(result.mean.size) and result.loudnesses.size == turns.size
  claim result.live_turns.size == turns.count(turn => dead.is_live(turn, speed))
  claim is_mean_of(result.mean, recording, repaired, speed, turns)
  claim never panics except [turn_is_outside_recording]
  claim terminates

  points = count_points(recording, repaired, speed, turns, min_points)
  average_at(recording, repaired, speed, turns, points, dead)
}

// With under 2 live turns, nothing is known to repeat, so `without_knocks` is flat.
pub fn average_at(
  recording: Recording,
  repaired: [Pulse],
  speed: Ratio,
  turns: [Size],
  points: Size,
  dead: Dropouts = Dropouts {},
) -> Average {
  proved require can_average(recording, repaired, speed, turns, 0) and points > 0
  claim result.has_points(points) and result.loudnesses.size == turns.size
  claim result.live_turns.size == turns.count(turn => dead.is_live(turn, speed))
  claim is_mean_of(result.mean, recording, repaired, speed, turns)

  var sums = List.filled(points, 0.0), squares = List.filled(points, 0.0)
  var live_sums = List.filled(points, 0.0), live_squares = List.filled(points, 0.0)
  var extremes = List.filled(points, Extremes {})
  var loudnesses = List<F64>(), live_turns = List<Size>()
  for done, turn in turns {
    invariant every point, sum in sums {
      identical(sum, total_at(point, points, recording, repaired, speed, turns[..done]))
    }

    values = resample(recording, repaired, speed, turn, points)
    add_turn(edit sums, edit squares, values)
    loudnesses.push(standard_deviation(values))

    // Among dead turns, a few live ones would pass for knocks, and more would seem to disagree.
    if dead.is_live(turn, speed) {
      live_turns.push(turn)
      add_turn(edit live_sums, edit live_squares, values)
      for point, value in values { extremes[point].add(value) }
    }
  }

  count = F64(turns.size)
  var without_knocks = List.filled(points, 0.0), left_out = List.filled(points, 0.0)
  var spreads = List.filled(points, Spread { standard_error: 0.0 })
  if live_turns.size >= 2 {
    (limit, live) = (knocks.find_limit(extremes, live_turns.size), F64(live_turns.size))
    for point, edit seen in extremes {
      var totals = Totals { count: live, sum: live_sums[point], squares: live_squares[point] }
      (without_knocks[point], spreads[point]) =
        leave_out_knocks(edit seen, edit totals, limit, live / count)
      left_out[point] = live_sums[point] / count - without_knocks[point]
    }
  }

  Average {
    mean: sums.map(sum => sum / count),
    without_knocks,
    knocks: left_out,
    standard_error: List.filled_by(points, point => {
      Totals { count, sum: sums[point], squares: squares[point] }.standard_error()
    }),
    spreads,
    live_turns,
    loud_turns: count_loud_turns(loudnesses, standard_deviation(sums)),
    loudnesses,
  }
}

// Returns the mean and the spread of the values at one angle, knocks aside, times `scale`.
fn leave_out_knocks(
  edit seen: Extremes,
  edit totals: Totals,
  limit: knocks.Limit,
  scale: F64,
) -> (F64, Spread) {
  full_range = seen.range()
  worst_error = seen.farthest_from(totals.sum / totals.count) / totals.count.sqrt()
  seen.remove_knocks(limit, edit totals)

  // A knock that counted in full would hide a chip that all the other turns have at its angle. So
  // it widens the range only as much as a value that stayed could have.
  spread = Spread {
    standard_error: scale * totals.standard_error(),
    one_turn_error: scale * min(full_range, seen.range() + limit.lead) / totals.count,
    worst_error: scale * worst_error,
  }

  (scale * (totals.sum - seen.knock()) / totals.count, spread)
}

// **Only trustworthy turns.**
pub spec fn can_average(
  recording: Recording,
  repaired: [Pulse],
  speed: Ratio,
  turns: [Size],
  min_points: Int,
) -> Bool {
  are_usable(turns, speed, repaired)
    and is_trust_earned(repaired)
    and (every turn in turns { turn < 1 << 56 })
    and turns.size >= 2
    and recording.samples.size > 0
    and 0 <= min_points <= 1 << 55
}

// Whether each of `turns` has an equal share in `trace`, and nothing else has any.
pub spec fn is_mean_of(
  trace: [F64],
  recording: Recording,
  repaired: [Pulse],
  speed: Ratio,
  turns: [Size],
) -> Bool {
  every point, value in trace {
    identical(
      value,
      total_at(point, trace.size, recording, repaired, speed, turns) / F64(turns.size),
    )
  }
}

spec fn total_at(
  point: Int,
  points: Int,
  recording: Recording,
  repaired: [Pulse],
  speed: Ratio,
  turns: [Size],
) -> F64 {
  turn = turns.last() else return 0.0
  earlier = total_at(point, points, recording, repaired, speed, turns[..turns.size - 1])
  if not (can_locate(turn, speed, repaired)
      and recording.samples.size > 0
      and 0 <= points <= 1 << 56) {
    return F64.nan()
  }

  values = resampled(recording, repaired, speed, turn, points) else return F64.nan()
  earlier + (values.get(point) else F64.nan())
}

// Only `total_at` calls this. To a proof, it's none if `resample` panics.
fn resampled(
  recording: Recording,
  repaired: [Pulse],
  speed: Ratio,
  turn: Size,
  points: Size,
) -> List<F64>? {
  proved require can_locate(turn, speed, repaired) and recording.samples.size > 0

  resample(recording, repaired, speed, turn, points)
}

fn add_turn(edit sums: [F64], edit squares: [F64], values: [F64]) {
  require sums.size == values.size, squares.size == values.size
  claim every point, value in values { identical(sums[point], (old sums)[point] + value) }

  for point, value in values {
    sums[point] += value
    squares[point] += value * value
  }
}
