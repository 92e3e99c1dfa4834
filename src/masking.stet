// Tells damage from the echoes of damage on other shafts.
//
// The strongest mark in the gearbox can't be an echo. So it's accepted as real, its echoes are
// taken out of the other shafts' averages, and the search goes on among the marks that remain.

import ./echoes { Estimate }
import ./faults { Fault, Trace }
import ./knocks
import ./meshing

// An echo has at most 0.71 of its fault's strength. So a mark is real if it has this much of the
// strength of any that it might come from.
const sure_strength = 0.85

// A mark with less than this of the strongest one's strength waits for a later round, since it may
// only be an error in the echoes that have been taken out so far.
const min_strength = 0.25

// With the echoes taken out, damage keeps this much of a suspicious score. That's under 1, so that
// a slight echo doesn't take a faint chip with it, and yet more than noise reaches.
const kept_score = 0.75

// Taking out too much echo makes a new mark, so damage has to keep its sign and grow no more than
// this. That happens when a fault is measured together with an echo that lies beside it.
const max_growth = 2.0

// Faults that echo on each other are measured in turn, until no echo moves a score by this much.
const settled_score = 0.5
const max_settling_passes = 6

// Leaves `is_damage` set only at the points that aren't echoes.
pub fn discount_echoes(edit traces: [Trace?], suspicious_score: F64) {
  claim have_same_points(traces, old traces)

  var accepted = List<Fault>()

  // Each round accepts at least one more tooth.
  for _ in 0..traces.sum(trace => i128(trace?.scores.size else 0)) {
    pending = faults.all(traces).filter(fault => not fault.is_among(accepted))
    strongest = pending.max_by(fault => fault.strength) else return
    var needed = min_strength * strongest.strength
    for fault in pending {
      if fault.ratio != strongest.ratio { needed = max(needed, sure_strength * fault.strength) }
    }

    accepted += pending.filter(fault => fault.ratio == strongest.ratio and fault.strength >= needed)

    for _ in 0..max_settling_passes {
      if not update_echoes(edit traces, accepted, suspicious_score) { break }
    }
  }
}

pub spec fn have_same_points(traces: [Trace?], others: [Trace?]) -> Bool {
  traces.size == others.size
    and every shaft, trace in traces { trace?.scores.size == others[shaft]?.scores.size }
}

// Takes the accepted faults' echoes out of each trace in turn, and returns whether any changed.
fn update_echoes(edit traces: [Trace?], accepted: [Fault], suspicious_score: F64) -> Bool {
  claim have_same_points(traces, old traces)

  var has_changed = false
  for shaft in 0..traces.size {
    real = faults.all(traces).filter(fault => fault.is_among(accepted))
    edit trace = traces[shaft] else continue

    var echo = List.filled(trace.scores.size, Estimate {})
    for fault in real { fault.add_echo(edit echo, trace) }
    if not is_settled(trace, echo) {
      take_out(edit trace, echo, suspicious_score)
      has_changed = true
    }
  }

  has_changed
}

fn is_settled(trace: Trace, echo: [Estimate]) -> Bool {
  proved require echo.size == trace.scores.size

  every point, found in echo {
    (found.value - trace.echo[point]).abs() <= settled_score * trace.units[point]
  }
}

// The meshing is removed afresh, because evenly spaced echoes look like tones. Removing some of
// those spreads the echoes over the whole turn.
fn take_out(edit trace: Trace, echo: [Estimate], suspicious_score: F64) {
  proved require echo.size == trace.scores.size

  trace.echo = echo.map(found => found.value)
  mean = List.filled_by(echo.size, point => trace.without_knocks[point] - trace.echo[point])
  trace.own = meshing.separate(mean, trace.tooth_counts, trace.sources).residual
  trace.is_damage = List.filled_by(echo.size, point => {
    error = echo[point].error + knocks.echo_error(echo[point].value, trace.left_out[point])
    needed = max(kept_score * suspicious_score * trace.units[point], error)
    trace.scores[point] >= suspicious_score
      and trace.own[point].abs() >= needed
      and 0.0 < trace.own[point] / trace.residual[point] <= max_growth
  })
}
