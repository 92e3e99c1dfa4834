// The terms in which `analyze` makes its claims. None of this is built.
//
// A promise about one shaft is a method of the FieldTest, and takes the shaft and its number.

part of gearbox

// The field test that a report describes, worked out afresh from the report and the input.
spec fn Report.field_test(
  self,
  recording: Recording,
  gears: [Gear],
  options: Options,
) -> FieldTest {
  require pulses.is_trust_earned(@pulses) and every gear in gears { gear.teeth >= 6 }

  FieldTest {
    recording,
    repaired: @pulses,
    gears,
    ratios: @shafts.map(shaft => shaft.ratio),
    options,
    dropouts: dropouts.find(recording, @pulses, gears),
  }
}

// ---- Turns ----

// Whether a shaft lists enough turns to have traces, teeth and a limit.
spec fn Shaft.is_averaged(self) -> Bool { @turns.size >= 2 }

spec fn FieldTest.count_live(self, shaft: Shaft) -> Int {
  shaft.turns.count(turn => @dropouts.is_live(turn, shaft.ratio))
}

spec fn FieldTest.has_enough_live_turns(self, shaft: Shaft) -> Bool {
  @count_live(shaft) >= @options.min_turns
}

// Whether a shaft has all of its usable turns, or else has a gear that's too fast for the samples.
spec fn FieldTest.has_all_turns(self, shaft: Shaft, number: Int) -> Bool {
  has_fast_gear = any gear in @gears {
    gear.shaft == number and @outruns_samples(gear.teeth, shaft.ratio)
  }

  (shaft.verdict is :untested(:sampled_too_slowly)) == has_fast_gear
    and (has_fast_gear or every turn: Size {
      shaft.turns.has(turn) == is_usable(turn, shaft.ratio, @repaired)
    })
}

// Whether a gear gets no more than two samples for each tooth, between the first pulse and the
// last.
spec fn FieldTest.outruns_samples(self, teeth: Int, ratio: Ratio) -> Bool {
  tach_turns = @repaired.size - 1
  if tach_turns < 1 { return false }

  samples = (@repaired[tach_turns].time - @repaired[0].time) * @recording.sample_rate
  teeth_passed = F64(tach_turns) * (F64(ratio.turns) / F64(ratio.tach_turns)) * F64(teeth)
  samples <= 2.0 * teeth_passed
    or tach_turns * ratio.turns / ratio.tach_turns * teeth > @recording.samples.size
}

// ---- Measurements ----

// Whether `average` is the mean of the shaft's `turns`, `residual` covers the same angles, and
// there's a limit exactly when there are traces.
spec fn FieldTest.has_true_traces(self, shaft: Shaft) -> Bool {
  shaft.residual.size == shaft.average.size
    and (shaft.average.size > 0) == shaft.is_averaged()
    and (shaft.detection_limit is not none) == shaft.is_averaged()
    and averaging.is_mean_of(shaft.average, @recording, @repaired, shaft.ratio, shaft.turns)
}

// The survey of the turns that the shaft lists.
spec fn FieldTest.survey_of(self, shaft: Shaft, number: Int) -> Survey? {
  min_points = (train.tooth_counts(number, @gears).max() else 0) * min_points_per_tooth
  if not averaging.can_average(@recording, @repaired, shaft.ratio, shaft.turns, min_points) {
    return none
  }

  Survey(@recording, @repaired, shaft.ratio, shaft.turns, min_points, @dropouts)
}

// The residual and the units that the shaft's live turns give. Neither this nor `survey_of` reads
// `options`, so `min_turns` can't affect them.
spec fn FieldTest.residual_of(self, shaft: Shaft, number: Int) -> (List<F64>, Units)? {
  survey = @survey_of(shaft, number) else return none
  (cleaned, counts) = (survey.cleaned, train.tooth_counts(number, @gears))
  if not (can_resolve(cleaned.without_knocks, counts) and fit_shafts(@gears, @ratios.size)) {
    return none
  }

  seen = sources.seen_from(shaft.ratio, @gears, @ratios)
  meshing.Separated { residual, run } = meshing.separate(cleaned.without_knocks, counts, seen)
  if residual.size == 0 or not cleaned.has_points(residual.size) { return none }

  (residual, cleaned.find_units(residual, run))
}

// Whether the residual, the limit and each tooth's score are those that the shaft's turns give.
spec fn FieldTest.has_true_scores(self, shaft: Shaft, number: Int) -> Bool {
  if not shaft.is_averaged() { return true }

  (residual, units) = @residual_of(shaft, number) else return false
  identical(shaft.residual, residual)
    and shaft.detection_limit is some(limit)
    and identical(limit, teeth.detection_limit(units.heights, @options.suspicious_score))
    and teeth.have_peak_scores(shaft.teeth, teeth.score_angles(residual, units.heights), @gears)
}

// Whether a shaft with traces ranks every tooth once, and any other has none.
spec fn FieldTest.has_all_teeth(self, shaft: Shaft, number: Int) -> Bool {
  if not shaft.is_averaged() { return shaft.teeth.size == 0 }

  lists_each_once(shaft.teeth, number, @gears) and are_ranked(shaft.teeth)
}

// ---- Verdicts ----

// Whether just the teeth that reach the score are suspicious. With too few live turns, it may
// instead be that none is.
spec fn FieldTest.has_true_marks(self, shaft: Shaft) -> Bool {
  are_marked_from(shaft.teeth, @options.suspicious_score)
    or not (@has_enough_live_turns(shaft) or shaft.has_suspicious_tooth())
}

// Whether the verdict fits the number of turns, and whether any tooth is suspicious.
spec fn Shaft.has_fair_verdict(self, min_turns: Int) -> Bool {
  has_suspect = @has_suspicious_tooth()
  match @verdict {
    :untested(:sampled_too_slowly) => @turns.size == 0 and not has_suspect
    :untested(:too_few_turns) => @turns.size < min_turns and not has_suspect
    :untested(:needs_faster_sampling | :meshing_not_heard | :too_noisy | :bad_timing) | :healthy =>
      @turns.size >= min_turns and not has_suspect
    :suspect | :untested(:masked) => @turns.size >= min_turns and has_suspect
  }
}

// Whether a shaft with `min_turns` turns and no suspicious tooth gets the verdict of the first
// check that it fails, and is healthy if it fails none.
spec fn FieldTest.has_checked_verdict(self, shaft: Shaft, number: Int) -> Bool {
  if shaft.turns.size < @options.min_turns or shaft.verdict is :suspect | :untested(:masked) {
    return true
  }

  if @has_coarse_gear(number, shaft.ratio) {
    return shaft.verdict is :untested(:needs_faster_sampling)
  }

  survey = @survey_of(shaft, number) else return false
  (_, units) = @residual_of(shaft, number) else return false
  counts = train.tooth_counts(number, @gears)
  if not (can_resolve(shaft.average, counts) and survey.average.has_points(shaft.average.size)) {
    return false
  }

  leakage = quantile(survey.average.standard_error, 0.5)
  is_heard = (every count in counts { hearing.mesh_tone(shaft.average, counts, count) > leakage })
    and @has_enough_live_turns(shaft)
    and survey.loud_count >= @options.min_turns
  if not is_heard {
    shaft.verdict is :untested(:meshing_not_heard)
  } else if not @is_within_allowance(shaft, number)
      or units.has_obscured_peak(@options.suspicious_score) {
    shaft.verdict is :untested(:too_noisy)
  } else if not @is_lined_up(shaft, number) {
    shaft.verdict is :untested(:bad_timing)
  } else {
    shaft.verdict is :healthy
  }
}

// Whether a gear gets fewer than five samples for each tooth, between the first pulse and the last.
spec fn FieldTest.has_coarse_gear(self, number: Int, ratio: Ratio) -> Bool {
  tach_turns = @repaired.size - 1
  if tach_turns < 1 { return false }

  samples = (@repaired[tach_turns].time - @repaired[0].time) * @recording.sample_rate
  shaft_turns = F64(tach_turns) * (F64(ratio.turns) / F64(ratio.tach_turns))
  any gear in @gears {
    gear.shaft == number and samples < 5.0 * (shaft_turns * F64(gear.teeth))
  }
}

// Whether the shaft has a limit, of at most `allowance` times its quietest gear's meshing tone.
spec fn FieldTest.is_within_allowance(self, shaft: Shaft, number: Int) -> Bool {
  counts = train.tooth_counts(number, @gears)
  can_resolve(shaft.average, counts)
    and shaft.detection_limit is some(limit)
    and limit <= @options.allowance * hearing.weakest_mesh(shaft.average, counts)
}

// Whether the turns that the shaft lists pass the rule on timing.
spec fn FieldTest.is_lined_up(self, shaft: Shaft, number: Int) -> Bool {
  counts = train.tooth_counts(number, @gears)
  if not averaging.can_average(@recording, @repaired, shaft.ratio, shaft.turns, 0) { return false }
  if not (can_resolve(shaft.average, counts) and fit_shafts(@gears, @ratios.size)) { return false }

  seen = sources.seen_from(shaft.ratio, @gears, @ratios)
  timing.are_lined_up(@recording, @repaired, shaft.ratio, shaft.turns, shaft.average, counts, seen)
}

// This guards the two rules on verdicts themselves, against a change that lets more shafts pass.
pub proof fn FieldTest.healthy_takes_evidence(self, shaft: Shaft, number: Int) {
  require shaft.has_fair_verdict(@options.min_turns), @has_checked_verdict(shaft, number)
  require shaft.verdict is :healthy
  claim not @has_coarse_gear(number, shaft.ratio)
  claim @is_within_allowance(shaft, number) and @is_lined_up(shaft, number)
}

// Whether no tooth is suspicious, or else one is on a shaft that has `min_turns` live turns.
spec fn FieldTest.has_live_witness(self, shafts: [Shaft]) -> Bool {
  (every shaft in shafts { not shaft.has_suspicious_tooth() }) or any shaft in shafts {
    shaft.has_suspicious_tooth() and @has_enough_live_turns(shaft)
  }
}

// ---- Findings ----

spec fn Shaft.has_suspicious_tooth(self) -> Bool {
  any tooth in @teeth { tooth.is_suspicious }
}

// Whether each suspicious tooth belongs to one of that many findings, and no other tooth does.
spec fn Shaft.has_assigned_teeth(self, findings: Int) -> Bool {
  every tooth in @teeth {
    if tooth.finding is some(index) {
      tooth.is_suspicious and index < findings
    } else {
      not tooth.is_suspicious
    }
  }
}

spec fn Shaft.has_tooth_of(self, finding: Int) -> Bool {
  any tooth in @teeth {
    tooth.is_suspicious and tooth.finding is some(index) and index == finding
  }
}

spec fn is_named(shaft: Int, findings: [Finding]) -> Bool {
  any finding in findings {
    any named in finding.shafts { named == shaft }
  }
}

// Whether the finding at `index` names one or more shafts, in order and all of one speed, each of
// which has a suspicious tooth that belongs to it.
spec fn Finding.is_founded(self, index: Int, shafts: [Shaft]) -> Bool {
  @shafts.size > 0
    and (every i in 1..@shafts.size { @shafts[i - 1] < @shafts[i] })
    and (every number in @shafts { number < shafts.size and shafts[number].has_tooth_of(index) })
    and every number in @shafts { shafts[number].ratio == shafts[@shafts[0]].ratio }
}

// Whether it names one real tooth on each gear of its shafts, in the gears' order, and no other.
spec fn Finding.names_each_gear(self, gears: [Gear]) -> Bool {
  (every i in 1..@teeth.size { @teeth[i - 1].gear < @teeth[i].gear })
    and (every tooth in @teeth {
      gears.get(tooth.gear) is some(gear)
        and 0 <= tooth.number < gear.teeth
        and any number in @shafts { number == gear.shaft }
    })
    and every position, gear in gears {
      if any number in @shafts { number == gear.shaft } {
        any tooth in @teeth { tooth.gear == position }
      }
    }
}

spec fn are_highest_first(findings: [Finding]) -> Bool {
  every j in 0..findings.size {
    every i in 0..j { not findings[i].height < findings[j].height }
  }
}

// Whether a shaft is ready for the findings. It's suspect exactly when a tooth is suspicious, and
// then has a trace with a point for each tooth. No tooth has a finding yet.
spec fn Shaft.is_traced_by(self, trace: Trace?, gears: [Gear]) -> Bool {
  (@verdict is :suspect) == @has_suspicious_tooth()
    and (every tooth in @teeth { tooth.finding is none })
    and if trace is some(kept) {
      every tooth in @teeth {
        tooth.gear < gears.size and tooth.number < gears[tooth.gear].teeth <= kept.scores.size
      }
    } else {
      not @has_suspicious_tooth()
    }
}

// Whether a shaft differs only in its teeth's findings, or by being masked in place of suspect.
spec fn Shaft.keeps_measurements(self, before: Shaft) -> Bool {
  identical(self, Shaft { ..before, verdict: @verdict, teeth: @teeth })
    and (@verdict == before.verdict
      or (before.verdict is :suspect and @verdict is :untested(:masked)))
    and @teeth.size == before.teeth.size
    and every rank, tooth in @teeth {
      identical(tooth, Tooth { ..before.teeth[rank], finding: tooth.finding })
    }
}

// ---- Refusals ----

spec fn Options.are_valid(self) -> Bool {
  @min_turns >= 2
    and @suspicious_score.is_finite()
    and @suspicious_score > 0.0
    and @allowance.is_finite()
    and @allowance > 0.0
}

spec fn is_at_fault(
  problem: Problem,
  recording: Recording,
  gears: [Gear],
  meshes: [Mesh],
  options: Options,
) -> Bool {
  match problem {
    :bad_min_turns => options.min_turns < 2
    :bad_suspicious_score =>
      not (options.suspicious_score.is_finite() and options.suspicious_score > 0.0)
    :bad_allowance => not (options.allowance.is_finite() and options.allowance > 0.0)
    :clipped => options.are_valid() and recording.is_valid() and recording.is_clipped()
    else => recording.is_at_fault(problem) or train.is_train_at_fault(problem, gears, meshes)
  }
}
