// Goes through a shaft's turns, and hands each to the stages that need it. Resampling takes most of
// the time, so they share this one pass.

import ./averaging { Average, Sums, can_average, is_mean_of }
import ./dropouts { Dropouts }
import ./knocks { Cleaned, Sieve }
import ./loudness { loud_threshold }
import ./pulses { Pulse }
import ./ratio { Ratio }
import ./recording { Recording }
import ./resampling { count_points, resample, turn_is_outside_recording }
import ./statistics { standard_deviation }

pub data Survey {
  // This has every turn, even a dead one.
  average: Average,

  // The turns in which the sensor worked, and what they add to the average, knocks aside.
  live_turns: List<Size>,
  cleaned: Cleaned,

  // How many turns weren't far quieter than those that the average mostly came from.
  loud_count: Size,
}

// Surveys `turns`, at a number of angles that's a power of two and at least `min_points`.
pub fn Survey.new(
  recording: Recording,
  repaired: [Pulse],
  speed: Ratio,
  turns: [Size],
  min_points: Size,
  dead: Dropouts,
) -> Survey {
  proved require can_average(recording, repaired, speed, turns, min_points)
  claim result.average.mean.size.is_power_of_two() and result.average.mean.size >= min_points
  claim result.average.has_points(result.average.mean.size)
    and result.cleaned.has_points(result.average.mean.size)
  claim result.live_turns.size == turns.count(turn => dead.is_live(turn, speed))
  claim is_mean_of(result.average.mean, recording, repaired, speed, turns)
  claim never panics except [turn_is_outside_recording]
  claim terminates

  points = count_points(recording, repaired, speed, turns, min_points)
  var sums = Sums(points), sieve = Sieve(points)
  var loudnesses = List<F64>(), live_turns = List<Size>()
  for done, turn in turns {
    invariant sums.has_points(points) and sums.add_up(recording, repaired, speed, turns[..done])
    invariant sieve.has_points(points) and sieve.sums.count <= done

    values = resample(recording, repaired, speed, turn, points)
    sums.add(values)
    loudnesses.push(standard_deviation(values))

    // Among dead turns, a few live ones would pass for knocks, and more would seem to disagree.
    if dead.is_live(turn, speed) {
      live_turns.push(turn)
      sieve.add(values)
    }
  }

  cleaned = sieve.clean(turns.size)
  threshold = loud_threshold(loudnesses, standard_deviation(sums.values))
  loud_count = loudnesses.count(loudness => loudness > threshold)
  Survey { average: sums.average(), live_turns, cleaned, loud_count }
}
