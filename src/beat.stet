// Picks out the steady beat of real pulses from among the extra ones.
//
// Throughout, `times` is every pulse that the tachometer gave, in order, and a pulse is named by
// its position there.

// An engine's speed doesn't change by more than this fraction from one turn to the next.
const max_speed_change = 0.1

// How far a pulse may be from where the last two turns predict it, as a fraction of a turn.
const max_surprise = 0.02

// A bouncing sensor, or the far edge of its target, gives echoes soon after the real pulse. One
// that came later in the turn couldn't be told from a real pulse whose neighbors were missed.
const echo_span = 0.25
const max_echoes = 7

// Returns `first`, `second` and the pulses that keep up their beat, for at most `max_turns` turns.
// It passes over extra pulses, and stops where one is missing or out of place.
pub fn follow(times: [F64], first: Size, second: Size, max_turns: Size) -> List<Size> {
  var run: List<Size> = [first, second], last = second
  var period = times[second] - times[first]
  var least_change = -max_speed_change, most_change = max_speed_change

  while run.size <= max_turns {
    // If several pulses fit, the earliest is the real one and the rest are its echoes.
    earliest = times[last] + period * (1.0 + least_change)
    next = last + 1 + times[last + 1..].partition_point(time => time < earliest)
    if next == times.size { break }

    next_period = times[next] - times[last]
    change = next_period / period - 1.0
    if not least_change <= change <= most_change { break }

    // The speed should go on changing much as it just did.
    least_change = max(change - max_surprise, -max_speed_change)
    most_change = min(change + max_surprise, max_speed_change)
    (last, period) = (next, next_period)
    run.push(next)
  }

  run
}

// If `first` begins `turns` steady turns with nothing but echoes inside them, returns the pulse
// that ends the first of those. A beat is only picked up at such a place, since every second real
// pulse keeps a steady beat too, and so do the echoes.
pub fn pick_up(times: [F64], first: Size, turns: Size) -> Size? {
  for second in first + 1..min(first + 2 + max_echoes, times.size) {
    period = times[second] - times[first]
    is_echo = first > 0 and times[first] - times[first - 1] < echo_span * period
    if is_echo or not has_only_echoes(times, first, second, period) { continue }

    run = follow(times, first, second, turns)
    is_clean = every i in 1..run.size { has_only_echoes(times, run[i - 1], run[i], period) }
    if run.size > turns and is_clean { return second }
  }

  none
}

// Whether any pulses between `first` and `second` are echoes of `first`.
pub fn has_only_echoes(times: [F64], first: Size, second: Size, period: F64) -> Bool {
  times[second - 1] - times[first] < echo_span * period
}
