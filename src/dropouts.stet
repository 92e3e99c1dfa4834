// Finds the turns during which the vibration sensor wasn't working.

// A turn is live if it's more than this fraction as loud as the turns that the average came from.
const min_live_loudness = 0.25

// Takes the standard deviation of each turn, and that of their sum.
//
// The loudest turn may just have a knock, and most turns may be dead. So the one to compare with is
// found by going down from the loudest, until there are enough to make half of the sum.
pub fn count_live_turns(loudnesses: [F64], loudness_of_sum: F64) -> Int {
  var total = 0.0
  for typical in reverse loudnesses.sorted() {
    total += typical
    if total >= loudness_of_sum / 2.0 {
      return loudnesses.count(loudness => loudness > min_live_loudness * typical)
    }
  }

  0  // Every turn is flat, and their sum is only uneven by rounding.
}
