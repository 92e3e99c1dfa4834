// Tells a knock, such as a stone's, from damage. A knock is in just one of the turns at its angle.

// The two highest and the two lowest values that the turns have had at one angle.
pub data Extremes {
  highest: F64 = -F64.infinity(),
  next_highest: F64 = -F64.infinity(),
  next_lowest: F64 = F64.infinity(),
  lowest: F64 = F64.infinity(),
}

pub inline fn Extremes.add(edit self, value: F64) {
  if value > @next_highest {
    (@highest, @next_highest) = (max(value, @highest), min(value, @highest))
  }

  if value < @next_lowest {
    (@lowest, @next_lowest) = (min(value, @lowest), max(value, @lowest))
  }
}

// How much of the values' sum is due to one that lies beyond all the others, on either side.
pub fn Extremes.knock(self) -> F64 { (@highest - @next_highest) + (@lowest - @next_lowest) }
