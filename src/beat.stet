// Picks out the steady beat of real pulses from among the extra ones.
//
// Throughout, `times` is every pulse that the tachometer gave, in order, and a pulse is named by
// its position there.

// An engine's speed doesn't change by more than this fraction from one turn to the next.
const max_speed_change = 0.1

// How far a pulse may be from where the last two turns predict it, as a fraction of a turn.
const max_surprise = 0.02

// A chattering sensor, or the far edge of its target, gives bounces soon after the real pulse. One
// that came later in the turn couldn't be told from a real pulse whose neighbors were missed.
const bounce_span = 0.25
const max_bounces = 7

// Whether no time is earlier than one before it.
pub spec fn is_in_order(times: [F64]) -> Bool {
  every j in 0..times.size {
    every i in 0..=j { times[i] <= times[j] }
  }
}

// Whether the turn from `middle` to `end` lasts within 10% of the one from `start` to `middle`.
pub spec fn is_steady(start: F64, middle: F64, end: F64) -> Bool {
  -0.1 <= (end - middle) / (middle - start) - 1.0 <= 0.1
}

// Whether each position in `streak` is later than the one before, and each turn is steady.
pub spec fn is_steady_streak(streak: [Size], times: [F64]) -> Bool {
  (every at in streak { at < times.size })
    and (every i in 1..streak.size {
      streak[i - 1] < streak[i] and times[streak[i - 1]] < times[streak[i]]
    })
    and every i in 2..streak.size {
      is_steady(times[streak[i - 2]], times[streak[i - 1]], times[streak[i]])
    }
}

// Whether the pulses at two positions could begin and end a turn.
pub spec fn is_turn(times: [F64], first: Int, second: Int) -> Bool {
  0 <= first < second < times.size and times[first] < times[second]
}

// Returns `first`, `second` and the pulses that keep up their beat, for at most `max_turns` turns.
// It passes over extra pulses, and stops where one is missing or out of place.
pub fn follow(times: [F64], first: Size, second: Size, max_turns: Size) -> List<Size> {
  proved require is_in_order(times) and is_turn(times, first, second)
  claim result.size >= 2 and result[0] == first and result[1] == second
  claim is_steady_streak(result, times)

  var streak: List<Size> = [first, second], last = second
  var period = times[second] - times[first]
  var least_change = -max_speed_change, most_change = max_speed_change

  while streak.size <= max_turns {
    invariant streak.size >= 2
      and streak[0] == first
      and streak[1] == second
      and streak[streak.size - 1] == last
    invariant is_steady_streak(streak, times)
    invariant identical(period, times[last] - times[streak[streak.size - 2]])
    invariant least_change >= -0.1 and most_change <= 0.1
    decreases times.size - last

    // If several pulses fit, the earliest is the real one and the rest are its bounces.
    earliest = times[last] + period * (1.0 + least_change)
    next = last + 1 + times[last + 1..].partition_point(time => time < earliest)
    if next == times.size { break }

    next_period = times[next] - times[last]
    change = next_period / period - 1.0
    if not least_change <= change <= most_change { break }

    prove times[last] < times[next]

    // The speed should go on changing much as it just did.
    least_change = max(change - max_surprise, -max_speed_change)
    most_change = min(change + max_surprise, max_speed_change)
    (last, period) = (next, next_period)
    streak.push(next)
  }

  streak
}

// If `first` begins `turns` steady turns with nothing but bounces inside them, returns the pulse
// that ends the first of those. A beat is only picked up at such a place, since every second real
// pulse keeps a steady beat too, and so do the bounces.
pub fn pick_up(times: [F64], first: Size, turns: Size) -> Size? {
  proved require is_in_order(times)
  claim if result is some(second) { is_turn(times, first, second) }

  for second in first + 1..min(first + 2 + max_bounces, times.size) {
    period = times[second] - times[first]
    is_bounce = first > 0 and times[first] - times[first - 1] < bounce_span * period
    if is_bounce or not has_only_bounces(times, first, second, period) { continue }

    streak = follow(times, first, second, turns)
    is_clean = every i in 1..streak.size {
      has_only_bounces(times, streak[i - 1], streak[i], period)
    }

    if streak.size > turns and is_clean { return second }
  }

  none
}

// Which neighbor of a real pulse is its double.
pub table Side | step: Int {
  before       | -1
  after        | 1
}

// Returns the doubles of `first` and `second`, and the pulses that keep up their beat, for at most
// `max_turns` turns. It's empty unless both have a double that's too far off to fit the real beat.
pub fn follow_doubles(
  times: [F64],
  first: Size,
  second: Size,
  side: Side,
  max_turns: Size,
) -> List<Size> {
  proved require is_in_order(times) and is_turn(times, first, second)

  (start, end) = (first + side.step, second + side.step)
  if not (0 <= start and end < times.size and times[start] < times[end]) { return [] }

  period = times[second] - times[first]
  offsets = [times[start] - times[first], times[end] - times[second]]
  if not offsets.all(offset => max_surprise < offset.abs() / period < bounce_span) { return [] }
  follow(times, start, end, max_turns)
}

// Whether any pulses between `first` and `second` are bounces of `first`.
pub fn has_only_bounces(times: [F64], first: Size, second: Size, period: F64) -> Bool {
  proved require first < second < times.size

  times[second - 1] - times[first] < bounce_span * period
}
