// Tells loud turns from those that are far quieter. A turn's loudness is its standard deviation.

// A turn is loud if it's more than this fraction as loud as the turns that the average came from.
const min_loudness = 0.25

// Returns the loudness that a turn has to exceed, given that of each turn and that of their sum.
//
// The loudest turn may just have a knock, and most turns may be dead. So the one to compare with is
// found by going down from the loudest, until there are enough to make half of the sum.
pub fn loud_threshold(loudnesses: [F64], loudness_of_sum: F64) -> F64 {
  var total = 0.0
  for typical in reverse loudnesses.sorted() {
    total += typical
    if total >= loudness_of_sum / 2.0 { return min_loudness * typical }
  }

  F64.infinity()  // Every turn is flat, and their sum is only uneven by rounding.
}
