// Examines every shaft, and then decides which are suspect and marks their teeth.

part of gearbox

// Returns the shafts by number, and the trace of each one that's suspect. A suspect shaft may yet
// turn out to be masked.
fn FieldTest.examine_all(self) -> (List<Shaft>, List<Trace?>) {
  proved require every shaft in 0..@ratios.size { @can_examine(shaft) }
  claim result.0.size == @ratios.size and are_traced(result.0, result.1, @gears)
  claim every number, shaft in result.0 { @is_true_of(shaft, number) }
  claim every shaft in result.0 { @has_true_marks(shaft) }
  claim @has_live_witness(result.0)

  var examined = List<Examined>()
  for shaft in 0..@ratios.size {
    invariant examined.size == shaft
    invariant every number, done in examined { @is_true_of(done.shaft, number) }
    invariant every done in examined { @is_unmarked(done.shaft, done.trace) }

    examined.push(@examine(shaft))
  }

  spec unmarked = examined
  (shafts, traces) = take @mark_suspects(examined)
  prove every number, shaft in shafts { @is_true_of(shaft, number) } by {
    @marking_keeps_truth(shaft, unmarked[number].shaft, number)
  }

  (shafts, traces)
}

// Whether a shaft is as it was, or has just been made suspect, with enough turns and marked teeth.
spec fn FieldTest.is_at_most_accused(self, shaft: Shaft, before: Shaft) -> Bool {
  identical(shaft, before)
    or (identical(shaft, Shaft { ..before, verdict: :suspect, teeth: shaft.teeth })
      and shaft.turns.size >= @options.min_turns
      and shaft.has_suspicious_tooth()
      and teeth.differ_only_in_marks(shaft.teeth, before.teeth))
}

proof fn FieldTest.marking_keeps_truth(self, shaft: Shaft, before: Shaft, number: Int) {
  require @is_true_of(before, number), @is_at_most_accused(shaft, before), @options.min_turns >= 2
  claim @is_true_of(shaft, number)
}

fn FieldTest.mark_suspects(self, take examined: List<Examined>) -> (List<Shaft>, List<Trace?>) {
  proved require every found in examined { @is_unmarked(found.shaft, found.trace) }
  spec before = old examined

  claim result.0.size == before.size and are_traced(result.0, result.1, @gears)
  claim every number, shaft in result.0 { @is_at_most_accused(shaft, before[number].shaft) }
  claim every shaft in result.0 { @has_true_marks(shaft) }
  claim @has_live_witness(result.0)

  lowest_witness = examined
    .filter_map(found => if @is_witness(found) { found.shaft.top_score() } else { none })
    .min()

  var shafts = List<Shaft>(), traces = List<Trace?>()
  for number, found in take examined {
    invariant shafts.size == number and are_traced(shafts, traces, @gears)
    invariant every done, shaft in shafts { @is_at_most_accused(shaft, before[done].shaft) }
    invariant every shaft in shafts { @has_true_marks(shaft) }
    invariant every done, shaft in shafts {
      if @is_witness(before[done]) {
        shaft.has_suspicious_tooth() and @has_enough_live_turns(shaft)
      }
    }

    invariant lowest_witness is not none
      or every shaft in shafts { not shaft.has_suspicious_tooth() }

    is_suspect = @is_suspect(found, lowest_witness)
    var shaft = take found.shaft
    if is_suspect {
      shaft.verdict = :suspect
      teeth.mark(edit shaft.teeth, @options.suspicious_score)
    }

    shafts.push(shaft)
    traces.push(if is_suspect { take found.trace } else { none })
  }

  (shafts, traces)
}

// A witness is suspect in its own right. It could be suspect, and has `min_turns` live turns.
fn FieldTest.is_witness(self, examined: Examined) -> Bool {
  examined.trace is some(trace) and trace.turns.size >= @options.min_turns
}

// A witness's marks may be the echoes of a chip that scores higher, on a shaft with too few live
// turns. Unless that chip is marked too, the sound shaft would get the blame.
fn FieldTest.is_suspect(self, examined: Examined, lowest_witness: F64?) -> Bool {
  outscores_witness = lowest_witness is some(score) and examined.shaft.top_score() > score
  @is_witness(examined) or (examined.trace is not none and outscores_witness)
}

fn Shaft.top_score(self) -> F64 { @teeth.first()?.score else 0.0 }
