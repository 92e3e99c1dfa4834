// Chooses which of a shaft's turns may be averaged. Its turn 0 begins at the first pulse.

import ./pulses { Pulse }
import ./ratio { Ratio }

// Whether a turn ends by the last pulse, and every pulse that's inside it, or less than one turn of
// the tachometer's shaft away from it, is trusted.
pub spec fn is_usable(turn: Int, speed: Ratio, repaired: [Pulse]) -> Bool {
  (start, end) = (turn * speed.tach_turns, (turn + 1) * speed.tach_turns)
  end <= (repaired.size - 1) * speed.turns and every i in 0..repaired.size {
    if start < (i + 1) * speed.turns and (i - 1) * speed.turns < end {
      repaired[i].kind is :trusted
    }
  }
}

// Whether all of `turns` are usable, and none is counted twice.
pub spec fn are_usable(turns: [Size], speed: Ratio, repaired: [Pulse]) -> Bool {
  (every turn in turns { is_usable(turn, speed, repaired) })
    and every i in 1..turns.size { turns[i - 1] < turns[i] }
}

// Returns the numbers of the turns to average, in order.
pub fn usable_turns(speed: Ratio, repaired: [Pulse]) -> List<Size> {
  proved require count_complete(speed, repaired) < 1 << 56

  // **Only trustworthy turns,** all of them, and each once.
  claim every turn: Size { result.has(turn) == is_usable(turn, speed, repaired) }
  claim are_usable(result, speed, repaired)
  claim result.size <= count_complete(speed, repaired)
  claim never panics

  var usable = List<Size>()
  for turn in 0..Size(count_complete(speed, repaired)) {
    if has_trusted_pulses(turn, speed, repaired) { usable.push(turn) }
  }

  usable
}

// Returns how many turns end by the last pulse.
pub fn count_complete(speed: Ratio, repaired: [Pulse]) -> i128 {
  if repaired.is_empty() { return 0 }
  i128(repaired.size - 1) * speed.turns / speed.tach_turns
}

// Returns the first pulse that comes at or after the end of `turn`.
pub fn closing_pulse(turn: Size, speed: Ratio) -> Int {
  proved require turn < 1 << 56 and (turn + 1) * speed.tach_turns <= (1 << 56) * speed.turns
  claim (result - 1) * speed.turns < (turn + 1) * speed.tach_turns <= result * speed.turns

  end = speed.start_of(turn + 1)
  if end.remainder == 0 { end.pulse } else { end.pulse + 1 }
}

fn has_trusted_pulses(turn: Size, speed: Ratio, repaired: [Pulse]) -> Bool {
  proved require turn < 1 << 56
    and (turn + 1) * speed.tach_turns <= (repaired.size - 1) * speed.turns
  claim result == is_usable(turn, speed, repaired)

  (first, last) = (speed.start_of(turn).pulse, closing_pulse(turn, speed))
  repaired[first..=last].all(pulse => pulse.kind is :trusted)
}
