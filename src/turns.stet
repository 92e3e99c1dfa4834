// Chooses which of a shaft's turns may be averaged. Its turn 0 begins at the first pulse.

import ./pulses { Pulse }
import ./ratio { Ratio }

// Whether a turn ends by the last pulse, and every pulse that's inside it, or less than one turn of
// the tachometer's shaft away from it, is trusted.
pub spec fn is_usable(turn: Int, speed: Ratio, repaired: [Pulse]) -> Bool {
  (start, end) = (turn * speed.tach_turns, (turn + 1) * speed.tach_turns)
  end <= (repaired.size - 1) * speed.turns and every i in 0..repaired.size {
    if start < (i + 1) * speed.turns and (i - 1) * speed.turns < end {
      repaired[i].kind is :trusted
    }
  }
}

// Whether all of `turns` are usable, and none is counted twice.
pub spec fn are_usable(turns: [Size], speed: Ratio, repaired: [Pulse]) -> Bool {
  (every turn in turns { is_usable(turn, speed, repaired) })
    and every i in 1..turns.size { turns[i - 1] < turns[i] }
}

// Returns the numbers of the turns to average, in order.
pub fn usable_turns(speed: Ratio, repaired: [Pulse]) -> List<Size> {
  // **Only trustworthy turns,** all of them, and each once.
  claim every turn: Size { result.has(turn) == is_usable(turn, speed, repaired) }
  claim are_usable(result, speed, repaired)

  var usable = List<Size>()
  if repaired.is_empty() { return usable }

  complete = Size(i128(repaired.size - 1) * speed.turns / speed.tach_turns)
  for turn in 0..complete {
    if has_trusted_pulses(turn, speed, repaired) { usable.push(turn) }
  }

  usable
}

fn has_trusted_pulses(turn: Size, speed: Ratio, repaired: [Pulse]) -> Bool {
  claim result == is_usable(turn, speed, repaired)

  (start, end) = (speed.start_of(turn), speed.start_of(turn + 1))
  last = if end.remainder == 0 { end.pulse } else { end.pulse + 1 }
  repaired[start.pulse..=last].all(pulse => pulse.kind is :trusted)
}
