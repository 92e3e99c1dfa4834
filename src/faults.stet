// Gathers the suspicious points of the shafts' traces into faults.

import ./arcs { Arc, tooth_at }
import ./echoes { Burst, Estimate }
import ./ratio { Ratio }
import ./sources { Source }

// Removing the meshing can spread about this much of an echo's height to any angle.
const echo_spread = 0.1

// A fault's vibration is known to within these multiples of its height, since some of it is removed
// with the meshing, of its sharpest bend, since a trace may be coarse, and of the background.
const height_error = 0.1
const bend_error = 0.25
const background_error = 2.0

// What's kept of a shaft that has a suspicious tooth.
pub data Trace {
  ratio: Ratio,
  tooth_counts: List<Int>,
  sources: List<Source>,

  // The live turns, and their share of all the turns. Every height has shrunk by that share.
  turns: List<Size>,
  live_share: F64 = 1.0,

  // Each list from here on has an item for each point. These are as the teeth were scored.
  without_knocks: List<F64>,
  residual: List<F64>,
  units: List<F64>,
  scores: List<F64>,

  // What was left out of the average as knocks.
  left_out: List<F64>,

  // What other shafts' faults are known to add to the average, and the residual without that.
  echo: List<F64>,
  own: List<F64>,

  // Whether the point is suspicious, and not just because of an echo.
  is_damage: List<Bool>,
}
  where scores.size.is_power_of_two()
    and tooth_counts.size > 0
    and (every count in tooth_counts { 6 <= count <= scores.size })
    and without_knocks.size == residual.size == units.size == scores.size
    and left_out.size == echo.size == own.size == is_damage.size == scores.size

// Damage on neighboring teeth, of whichever shafts turn at one speed.
pub data Fault {
  ratio: Ratio,
  arc: Arc,
  peak: Peak,

  // The residual's largest magnitude.
  height: F64,

  // Its vibration in a live turn, without any echoes that fall on it.
  burst: Burst,

  // Its height above the noise, times the square root of its shaft's speed. Each of p echoes that
  // are 1/q as high is weaker by the square root of pq, even if it scores higher.
  strength: F64,
}

// A fault's highest-scoring point, of the `points` in its trace.
pub data Peak { point: Size, points: Size, score: F64 } where point < points

pub fn all(traces: [Trace?]) -> List<Fault> {
  var found = List<Fault>()
  for kept in traces {
    trace = kept else continue
    for point, is_damage in trace.is_damage {
      if is_damage and not found.any(fault => fault.has(point, trace)) {
        found.push(around(point, trace, traces))
      }
    }
  }

  found
}

// Returns the fault that has `point` of `trace`, which is one of `traces`.
pub fn around(point: Size, trace: Trace, traces: [Trace?]) -> Fault {
  proved require point < trace.scores.size

  is_damaged = damaged_teeth(trace, traces)
  arc = arcs.around(tooth_at(point, trace.scores.size, is_damaged.size), is_damaged)

  // It's described by the shaft on which it scores highest, of those that show it.
  var fault = trace.measure(arc, point)
  for kept in traces {
    other = kept else continue
    if other.ratio != trace.ratio { continue }

    damage = arc.points(other.scores.size).first_where(at => other.is_damage[at]) else continue
    seen = other.measure(arc, damage)
    height = max(fault.height, seen.height)
    if seen.peak.score > fault.peak.score { fault = seen }
    fault.height = height
  }

  fault
}

// Returns whether each tooth has damage, on the largest gear that turns at the speed of `trace`.
// Shafts of one speed can't be told apart, so they count as one.
fn damaged_teeth(trace: Trace, traces: [Trace?]) -> List<Bool> {
  claim result.size > 0

  var teeth = trace.most_teeth()
  for found in traces {
    if found is some(other) and other.ratio == trace.ratio {
      teeth = max(teeth, other.most_teeth())
    }
  }

  var is_damaged = List.filled(teeth, false)
  for found in traces {
    other = found else continue
    if other.ratio != trace.ratio { continue }

    for point, is_damage in other.is_damage {
      if is_damage { is_damaged[tooth_at(point, other.scores.size, teeth)] = true }
    }
  }

  is_damaged
}

fn Trace.most_teeth(self) -> Size { @tooth_counts.max() else never }

// Measures the fault on `arc`, which has damage at the point `damage`.
fn Trace.measure(self, arc: Arc, damage: Size) -> Fault {
  proved require damage < @scores.size

  points = @scores.size
  var highest = damage, height = @residual[damage].abs(), clear_height = 0.0
  for point in arc.points(points) {
    is_mostly_echo = 2.0 * @own[point].abs() < @residual[point].abs()
    if @is_damage[point] or not is_mostly_echo { height = max(height, @residual[point].abs()) }
    if not @is_damage[point] { continue }

    if @scores[point] > @scores[highest] { highest = point }

    // Noise raises the highest point, and would favor the noisier shaft.
    clear_height = max(clear_height, @residual[point].abs() - @units[point])
  }

  // Its edges are too faint to be suspicious here, but may not be on another shaft. With half a
  // tooth more on each side, it stops where the next fault's edge may begin.
  span = arc.points(points, margin: max(points / arc.teeth / 2, 1))
  values = span.map(point => @estimate_at(point))
  Fault {
    ratio: @ratio,
    arc,
    peak: Peak { point: highest, points, score: @scores[highest] },
    height,
    burst: Burst { ratio: @ratio, start: span[0], points, values },
    strength: clear_height / @live_share * @ratio.to_float().sqrt(),
  }
}

fn Trace.estimate_at(self, point: Size) -> Estimate {
  proved require point < @scores.size

  near = [-2, -1, 0, 1, 2].map(offset => @own[(point + offset).floor_mod(@own.size)])
  var bend = 0.0
  for i in 1..4 {
    bend = max(bend, (near[i - 1] - 2.0 * near[i] + near[i + 1]).abs())
  }

  value = @own[point]
  error = height_error * value.abs() + bend_error * bend + background_error * @units[point]
  Estimate { value: value / @live_share, error: error / @live_share }
}

// Whether it shares a tooth with one of `others`.
pub fn Fault.is_among(self, others: [Fault]) -> Bool {
  others.any(other => other.ratio == @ratio and other.arc.overlaps(@arc))
}

// Adds the fault's echo on `trace` to `echo`. It has none on a shaft of its own speed.
pub fn Fault.add_echo(self, edit echo: [Estimate], trace: Trace) {
  if trace.ratio != @ratio {
    @burst.add_echo(edit echo, trace.ratio, trace.turns, trace.live_share)
  }
}

// Whether a point of `trace` is part of this fault.
pub fn Fault.has(self, point: Size, trace: Trace) -> Bool {
  proved require point < trace.scores.size

  trace.ratio == @ratio and trace.is_damage[point] and @arc.covers(point, trace.scores.size)
}

// Returns the highest-scoring point of a tooth, on a gear that has `teeth`.
pub fn Trace.highest_point(self, tooth: Size, teeth: Size) -> Size {
  proved require tooth < teeth <= @scores.size
  claim result < @scores.size

  points = Arc { first: tooth, size: 1, teeth }.points(@scores.size)
  points.max_by(point => @scores[point]) else never
}

// Returns, for each point, the position of the fault that accounts for it if it's suspicious.
pub fn Trace.causes(self, faults: [Fault]) -> List<Size> {
  proved require faults.size > 0
  claim result.size == @scores.size and every cause in result { cause < faults.size }

  points = @scores.size
  var causes = List.filled(points, Size(0)), largest_shares = List.filled(points, 0.0)
  for index, fault in faults {
    var echo = List.filled(points, Estimate {})
    fault.add_echo(edit echo, self)
    heights = echo.map(found => found.value.abs())
    spread = echo_spread * (heights.max() else never)
    for point, height in heights {
      share = if fault.has(point, self) { F64.infinity() } else { max(height, spread) }
      if share > largest_shares[point] { (causes[point], largest_shares[point]) = (index, share) }
    }
  }

  causes
}
