// Tells knocks, such as stones', from damage. Few of the turns have a knock at any one angle.
//
// Every rule on knocks is here, in the order in which one meets them:
// 1. Its peaks are left out of the average, before the meshing is removed.
// 2. What's left of it counts as noise, when the residual is scored.
// 3. What was left out may really be an echo, which matters when the echoes are taken out.

import ./arcs { Arc, tooth_at }
import ./averaging { Sums }
import ./background { Background, Spread, error_weight }
import ./statistics { Totals, quantile }

// Up to this many turns may have a knock of each sign at one angle, and no more than one in five.
const max_knocks = 3
const turns_per_knock = 5

// A knock lies beyond the other turns by more than this multiple of their range.
const min_clearance = 1.25

// That range is taken where it's nearly widest. Another shaft's chip may hit many angles a few
// times each, and leaving it out at only some of them would make marks there.
const range_percentile = 98

// Tails are measured in this many sectors, each together with its neighbors. That evens out a
// knock's ringing, and thins out a chip that strikes harder on some turns.
const max_sectors = 128

// A sector has had a knock if some turn is this many of the usual standard deviations off the mean.
const min_knock = 4.5

// Some of a tail is removed as meshing, which spreads about this much of the loudest to every
// angle.
const spread_share = 0.1

// Knocks may have taken some of a chip's height, so among them a peak is obscured if it would
// otherwise have this much of a suspicious score.
const obscured_share = 0.9

// ---- 1. Leaving out the peaks ----

// What has to be kept of a shaft's live turns, to leave their knocks out once all have been seen.
pub data Sieve { sums: Sums, extremes: List<Extremes> }

// The highest and lowest values that the turns have had at one angle, from the outermost in.
pub data Extremes {
  highest: [F64; max_knocks + 1] = [-F64.infinity(); max_knocks + 1],
  lowest: [F64; max_knocks + 1] = [F64.infinity(); max_knocks + 1],
}

// A knock is one of the first `count` extremes on a side, if it's over `clearance` beyond the next.
data Fence { count: Size, clearance: F64 } where count <= max_knocks

// What the live turns add to a shaft's average. Each list covers one turn, at equal angles from 0.
pub data Cleaned {
  without_knocks: List<F64>,
  left_out: List<F64>,

  // How much the turns differ, knocks aside.
  spreads: List<Spread>,
}

pub spec fn Sieve.has_points(self, points: Int) -> Bool {
  @sums.has_points(points) and @extremes.size == points
}

pub spec fn Cleaned.has_points(self, points: Int) -> Bool {
  @without_knocks.size == @left_out.size == @spreads.size == points
}

pub fn Sieve.new(points: Size) -> Sieve {
  claim result.has_points(points) and result.sums.count == 0

  Sieve { sums: Sums(points), extremes: List.filled(points, Extremes {}) }
}

pub fn Sieve.add(edit self, turn: [F64]) {
  proved require @has_points(turn.size) and @sums.count < 1 << 56
  claim @has_points(turn.size) and @sums.count == old @sums.count + 1

  @sums.add(turn)
  for point, edit seen in @extremes { seen.add(turn[point]) }
}

// `all_turns` counts those in the average, dead ones included. With under 2 live turns, nothing is
// known to repeat, so the result is flat.
pub fn Sieve.clean(take self, all_turns: Size) -> Cleaned {
  proved require @extremes.size > 0 and @has_points(@extremes.size)
  claim result.has_points(old @extremes.size)

  points = @extremes.size
  var without_knocks = List.filled(points, 0.0), left_out = List.filled(points, 0.0)
  var spreads = List.filled(points, Spread { standard_error: 0.0 })
  if @sums.count >= 2 {
    (fence, live_share) = (find_fence(@extremes, @sums.count), F64(@sums.count) / F64(all_turns))
    for point, edit seen in @extremes {
      var totals = @sums.at(point)
      (without_knocks[point], spreads[point]) =
        clean_angle(edit seen, edit totals, fence, live_share)
      left_out[point] = @sums.values[point] / F64(all_turns) - without_knocks[point]
    }
  }

  Cleaned { without_knocks, left_out, spreads }
}

// Returns the mean and the spread of the values at one angle, knocks aside, times `scale`.
fn clean_angle(
  edit seen: Extremes,
  edit totals: Totals,
  fence: Fence,
  scale: F64,
) -> (F64, Spread) {
  full_range = seen.range()
  worst_error = seen.farthest_from(totals.sum / totals.count) / totals.count.sqrt()
  seen.remove_knocks(fence, edit totals)

  // A knock that counted in full would hide a chip that all the other turns have at its angle. So
  // it widens the range only as much as a value that stayed could have.
  spread = Spread {
    standard_error: scale * totals.standard_error(),
    one_turn_error: scale * min(full_range, seen.range() + fence.clearance) / totals.count,
    worst_error: scale * worst_error,
  }

  // A blow that stays inside the fence can't be told from noise. So at every angle, the highest and
  // lowest values that are left are brought in to the next ones.
  (scale * (totals.sum - seen.overhang()) / totals.count, spread)
}

inline fn Extremes.add(edit self, value: F64) {
  if value > @highest[max_knocks] {
    var rest = value
    for edit kept in @highest {
      if rest > kept { swap(edit kept, edit rest) }
    }
  }

  if value < @lowest[max_knocks] {
    var rest = value
    for edit kept in @lowest {
      if rest < kept { swap(edit kept, edit rest) }
    }
  }
}

// Takes the extremes at each angle, of that many `turns`.
fn find_fence(angles: [Extremes], turns: Size) -> Fence {
  proved require angles.size > 0

  count = min(turns / turns_per_knock, max_knocks)
  ranges = angles.map(seen => seen.highest[count] - seen.lowest[count]).sorted()
  Fence { count, clearance: min_clearance * ranges[ranges.size * range_percentile / 100] }
}

// Leaves any knocks out of these extremes, and out of the `totals` of all the values.
fn Extremes.remove_knocks(edit self, fence: Fence, edit totals: Totals) {
  (low, high) = (@lowest[fence.count] - fence.clearance, @highest[fence.count] + fence.clearance)
  for _ in 0..fence.count {
    if @highest[0] > high { totals.remove(take_outermost(edit @highest)) }
    if @lowest[0] < low { totals.remove(take_outermost(edit @lowest)) }
  }
}

// The innermost value stands in for the next, which isn't known.
fn take_outermost(edit side: [F64; max_knocks + 1]) -> F64 {
  outermost = side[0]
  for i in 0..max_knocks { side[i] = side[i + 1] }
  outermost
}

fn Extremes.range(self) -> F64 { @highest[0] - @lowest[0] }

fn Extremes.farthest_from(self, mean: F64) -> F64 { max(@highest[0] - mean, mean - @lowest[0]) }

// What the outermost value on each side adds to the sum, by lying beyond the next one.
fn Extremes.overhang(self) -> F64 { (@highest[0] - @highest[1]) + (@lowest[0] - @lowest[1]) }

// ---- 2. Counting the tails as noise ----
//
// Knocks' fading tails stay, and so do any peaks beyond the first few at one angle. That's noise,
// but it's at just some of the angles, so the background doesn't show it. How the turns differ
// does.

pub data Units {
  // For each angle, the height of a peak in the residual that would score 1.
  heights: List<F64>,

  // The highest score among knocks, if their tails weren't counted as noise.
  obscured_score: F64 = 0.0,
}

// Returns the background's units, raised wherever there are tails. `run` has any teeth that were
// taken for a run of chips.
pub fn Cleaned.find_units(self, residual: [F64], run: Arc? = none) -> Units {
  proved require @has_points(residual.size) and residual.size > 0
  claim result.heights.size == residual.size

  background = Background(residual, @without_knocks, @spreads)
  var units = Units { heights: @spreads.map(spread => background.unit(spread)) }
  if background.level == 0.0 { return units }

  for point, noise in tail_noise(@spreads, run) {
    if noise > 0.0 {
      edit height = units.heights[point]
      units.obscured_score = max(units.obscured_score, residual[point].abs() / height)

      // Knocks don't cancel as tones do, so the error that they add isn't scaled down.
      variance = @spreads[point].standard_error.powi(2) - background.usual_error.powi(2)
      added = max(variance, 0.0).sqrt()
      height = max(height, background.level.hypot(max(noise, error_weight * added)))
    }
  }

  units
}

// Whether there's a peak that may be a chip, or may just be what knocks have left.
pub fn Units.has_obscured_peak(self, suspicious_score: F64) -> Bool {
  @obscured_score >= obscured_share * suspicious_score
}

// Returns the standard deviation of the tails at each angle. It's 0 if there was no knock.
// `run` has any teeth that were taken for a run of chips.
fn tail_noise(spreads: [Spread], run: Arc?) -> List<F64> {
  proved require spreads.size > 0
  claim result.size == spreads.size

  (points, sectors) = (spreads.size, noise_by_sector(spreads))
  least = spread_share * quantile(sectors, 1.0)
  var found =
    List.filled_by(points, point => max(sectors[tooth_at(point, points, sectors.size)], least))

  // The meshing was carried across the run from the teeth on each side, and their noise with it.
  if run is some(arc) {
    var most = 0.0
    for point in arc.points(points, margin: points / arc.teeth) { most = max(most, found[point]) }
    for point in arc.points(points) { found[point] = most }
  }

  found
}

data Sector { variance: F64 = 0.0, worst_error: F64 = 0.0 }

fn noise_by_sector(spreads: [Spread]) -> List<F64> {
  proved require spreads.size > 0
  claim result.size > 0

  count = min(spreads.size, max_sectors)
  sectors =
    List.filled_by(count, first => measure_sector(spreads, Arc { first, size: 1, teeth: count }))
  usual = quantile(sectors.map(sector => sector.variance), 0.5)
  sectors.map(sector => {
    had_knock = sector.worst_error > min_knock * usual.sqrt()
    if had_knock and sector.variance > usual { (sector.variance - usual).sqrt() } else { 0.0 }
  })
}

fn measure_sector(spreads: [Spread], arc: Arc) -> Sector {
  proved require spreads.size > 0

  points = arc.points(spreads.size, margin: spreads.size / arc.teeth)
  var sector = Sector {}
  for point in points {
    sector.variance += spreads[point].standard_error.powi(2) / F64(points.size)
    sector.worst_error = max(sector.worst_error, spreads[point].worst_error)
  }

  sector
}

// ---- 3. Allowing for echoes ----

// Returns the error in taking an `echo` out of a cleaned average at one angle. Any of the echo that
// was `left_out` as knocks is taken out twice.
pub fn echo_error(echo: F64, left_out: F64) -> F64 { min(echo.abs(), left_out.abs()) }
