// Tells knocks, such as stones', from damage. Few of the turns have a knock at any one angle.

import ./statistics { Totals }

// Up to this many turns may have a knock of each sign at one angle, and no more than one in five.
const max_knocks = 3
const turns_per_knock = 5

// A knock lies beyond the other turns by more than this multiple of their range.
const min_lead = 1.25

// That range is taken where it's nearly widest. Another shaft's chip may hit many angles a few
// times each, and leaving it out at only some of them would make marks there.
const range_percentile = 98

// The highest and lowest values that the turns have had at one angle, from the outermost in.
pub data Extremes {
  highest: [F64; max_knocks + 1] = [-F64.infinity(); max_knocks + 1],
  lowest: [F64; max_knocks + 1] = [F64.infinity(); max_knocks + 1],
}

// The first `count` extremes on each side are knocks if they're over `lead` beyond the next one.
pub data Limit { count: Size, lead: F64 } where count <= max_knocks

pub inline fn Extremes.add(edit self, value: F64) {
  if value > @highest[max_knocks] {
    var rest = value
    for edit kept in @highest {
      if rest > kept { swap(edit kept, edit rest) }
    }
  }

  if value < @lowest[max_knocks] {
    var rest = value
    for edit kept in @lowest {
      if rest < kept { swap(edit kept, edit rest) }
    }
  }
}

// Takes the extremes at each angle, of that many `turns`.
pub fn find_limit(angles: [Extremes], turns: Size) -> Limit {
  proved require angles.size > 0

  count = min(turns / turns_per_knock, max_knocks)
  ranges = angles.map(seen => seen.highest[count] - seen.lowest[count]).sorted()
  Limit { count, lead: min_lead * ranges[ranges.size * range_percentile / 100] }
}

// Leaves any knocks out of these extremes, and out of the `totals` of all the values.
pub fn Extremes.remove_knocks(edit self, limit: Limit, edit totals: Totals) {
  (low, high) = (@lowest[limit.count] - limit.lead, @highest[limit.count] + limit.lead)
  for _ in 0..limit.count {
    if @highest[0] > high { totals.remove(take_outermost(edit @highest)) }
    if @lowest[0] < low { totals.remove(take_outermost(edit @lowest)) }
  }
}

// The innermost value stands in for the next, which isn't known.
fn take_outermost(edit side: [F64; max_knocks + 1]) -> F64 {
  outermost = side[0]
  for i in 0..max_knocks { side[i] = side[i + 1] }
  outermost
}

pub fn Extremes.range(self) -> F64 { @highest[0] - @lowest[0] }

pub fn Extremes.farthest_from(self, mean: F64) -> F64 { max(@highest[0] - mean, mean - @lowest[0]) }

// How much of the values' sum is due to one that lies beyond all the others, on either side.
pub fn Extremes.knock(self) -> F64 { (@highest[0] - @highest[1]) + (@lowest[0] - @lowest[1]) }
