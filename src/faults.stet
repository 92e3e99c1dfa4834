// Gathers the suspicious points of the shafts' traces into faults.

import ./arcs { Arc, tooth_at }
import ./ratio { Ratio }

// What's kept of a shaft that has a suspicious tooth. Each list has an item for each point.
pub data Trace {
  ratio: Ratio,
  tooth_counts: List<Int>,
  residual: List<F64>,
  scores: List<F64>,

  // Whether the point is suspicious.
  is_damage: List<Bool>,
} where tooth_counts.size > 0 and residual.size == is_damage.size == scores.size

// Damage on neighboring teeth, of whichever shafts turn at one speed.
pub data Fault {
  ratio: Ratio,
  arc: Arc,
  peak: Peak,

  // The residual's largest magnitude.
  height: F64,
}

// A fault's highest-scoring point, of the `points` in its trace.
pub data Peak { point: Size, points: Size, score: F64 } where point < points

// Returns the fault that has `point` of `trace`, which is one of `traces`.
pub fn around(point: Size, trace: Trace, traces: [Trace?]) -> Fault {
  proved require point < trace.scores.size

  is_damaged = damaged_teeth(trace, traces)
  arc = arcs.around(tooth_at(point, trace.scores.size, is_damaged.size), is_damaged)
  var fault = Fault { ratio: trace.ratio, arc, peak: trace.peak_at(point), height: 0.0 }
  for found in traces {
    if found is some(other) and other.ratio == trace.ratio { fault.measure(other) }
  }

  fault
}

// Returns whether each tooth has damage, on the largest gear that turns at the speed of `trace`.
// Shafts of one speed can't be told apart, so they count as one.
fn damaged_teeth(trace: Trace, traces: [Trace?]) -> List<Bool> {
  var teeth = trace.most_teeth()
  for found in traces {
    if found is some(other) and other.ratio == trace.ratio {
      teeth = max(teeth, other.most_teeth())
    }
  }

  var is_damaged = List.filled(teeth, false)
  for found in traces {
    other = found else continue
    if other.ratio != trace.ratio { continue }

    for point, is_damage in other.is_damage {
      if is_damage { is_damaged[tooth_at(point, other.scores.size, teeth)] = true }
    }
  }

  is_damaged
}

fn Trace.most_teeth(self) -> Size { @tooth_counts.max() else never }

fn Trace.peak_at(self, point: Size) -> Peak {
  proved require point < @scores.size

  Peak { point, points: @scores.size, score: @scores[point] }
}

// Raises the peak and the height to those in `trace`, if the fault shows there.
fn Fault.measure(edit self, trace: Trace) {
  points = @arc.points(trace.scores.size)
  if not points.any(point => trace.is_damage[point]) { return }

  for point in points {
    if trace.scores[point] > @peak.score { @peak = trace.peak_at(point) }
    @height = max(@height, trace.residual[point].abs())
  }
}

// Whether a point of `trace` is part of this fault.
pub fn Fault.has(self, point: Size, trace: Trace) -> Bool {
  proved require point < trace.scores.size

  trace.ratio == @ratio and trace.is_damage[point] and @arc.covers(point, trace.scores.size)
}

// Returns the highest-scoring point of a tooth, on a gear that has `teeth`.
pub fn Trace.highest_point(self, tooth: Size, teeth: Size) -> Size {
  proved require tooth < teeth <= @scores.size
  claim result < @scores.size

  points = Arc { first: tooth, size: 1, teeth }.points(@scores.size)
  points.max_by(point => @scores[point]) else never
}

// Returns, for each point, the position of the fault that accounts for it if it's suspicious.
pub fn Trace.causes(self, faults: [Fault]) -> List<Size> {
  proved require faults.size > 0
  claim result.size == @scores.size and every cause in result { cause < faults.size }

  var causes = List.filled(@scores.size, Size(0))
  for index, fault in faults {
    for point, edit cause in causes {
      if fault.has(point, self) { cause = index }
    }
  }

  causes
}
