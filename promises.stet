// The terms in which `analyze` makes its claims. None of this is built.

part of gearbox

// Whether a shaft lists enough turns to have traces, teeth and a limit.
spec fn Shaft.is_averaged(self) -> Bool { @turns.size >= 2 }

spec fn Shaft.count_live(self, dead: Dropouts) -> Int {
  @turns.count(turn => dead.is_live(turn, @ratio))
}

// Whether no tooth is suspicious, or else one is on a shaft that has `min_turns` live turns.
spec fn marks_have_live_witness(shafts: [Shaft], dead: Dropouts, min_turns: Int) -> Bool {
  (every shaft in shafts { not shaft.has_suspicious_tooth() }) or any shaft in shafts {
    shaft.has_suspicious_tooth() and shaft.count_live(dead) >= min_turns
  }
}

spec fn Shaft.has_fair_verdict(self, min_turns: Int) -> Bool {
  has_suspect = @has_suspicious_tooth()
  match @verdict {
    :untested(:sampled_too_slowly) => @turns.size == 0 and not has_suspect
    :untested(:too_few_turns) => @turns.size < min_turns and not has_suspect
    :untested(:needs_faster_sampling | :meshing_not_heard | :too_noisy | :bad_timing) | :healthy =>
      @turns.size >= min_turns and not has_suspect
    :suspect | :untested(:masked) => @turns.size >= min_turns and has_suspect
  }
}

// Whether a shaft has all of its usable turns, or else has a gear that's too fast for the samples.
spec fn Shaft.has_all_turns(
  self,
  number: Int,
  gears: [Gear],
  recording: Recording,
  repaired: [Pulse],
) -> Bool {
  has_fast_gear = any gear in gears {
    gear.shaft == number and outruns_samples(gear.teeth, @ratio, recording, repaired)
  }

  (@verdict is :untested(:sampled_too_slowly)) == has_fast_gear
    and (has_fast_gear
      or every turn: Size { @turns.has(turn) == is_usable(turn, @ratio, repaired) })
}

// Whether a gear gets no more than two samples for each tooth, between the first pulse and the
// last.
spec fn outruns_samples(teeth: Int, ratio: Ratio, recording: Recording, repaired: [Pulse]) -> Bool {
  tach_turns = repaired.size - 1
  if tach_turns < 1 { return false }

  samples = (repaired[tach_turns].time - repaired[0].time) * recording.sample_rate
  teeth_passed = F64(tach_turns) * (F64(ratio.turns) / F64(ratio.tach_turns)) * F64(teeth)
  samples <= 2.0 * teeth_passed
    or tach_turns * ratio.turns / ratio.tach_turns * teeth > recording.samples.size
}

// Whether a gear gets fewer than five samples for each tooth, between the first pulse and the last.
spec fn has_coarse_gear(
  number: Int,
  ratio: Ratio,
  gears: [Gear],
  recording: Recording,
  repaired: [Pulse],
) -> Bool {
  tach_turns = repaired.size - 1
  if tach_turns < 1 { return false }

  samples = (repaired[tach_turns].time - repaired[0].time) * recording.sample_rate
  shaft_turns = F64(tach_turns) * (F64(ratio.turns) / F64(ratio.tach_turns))
  any gear in gears {
    gear.shaft == number and samples < 5.0 * (shaft_turns * F64(gear.teeth))
  }
}

spec fn Shaft.has_all_teeth(
  self,
  number: Int,
  gears: [Gear],
  dead: Dropouts,
  options: Options,
) -> Bool {
  if not @is_averaged() { return @teeth.size == 0 }

  lists_each_once(@teeth, number, gears)
    and are_ranked(@teeth)
    and (are_marked_from(@teeth, options.suspicious_score)
      or (@count_live(dead) < options.min_turns and not @has_suspicious_tooth()))
}

// Whether `average` is the mean of the shaft's `turns`, `residual` covers the same angles, and
// there's a limit exactly when there are traces.
spec fn Shaft.has_true_traces(self, recording: Recording, repaired: [Pulse]) -> Bool {
  @residual.size == @average.size
    and (@average.size > 0) == @is_averaged()
    and (@detection_limit is not none) == @is_averaged()
    and averaging.is_mean_of(@average, recording, repaired, @ratio, @turns)
}

// The residual and the units that the shaft's live turns give. This isn't told `min_turns`, so that
// can't affect them.
spec fn Shaft.measure(
  self,
  number: Int,
  gears: [Gear],
  ratios: [Ratio],
  recording: Recording,
  repaired: [Pulse],
  dead: Dropouts,
) -> (List<F64>, Units)? {
  counts = train.tooth_counts(number, gears)
  min_points = (counts.max() else 0) * min_points_per_tooth
  if not averaging.can_average(recording, repaired, @ratio, @turns, min_points) { return none }

  cleaned = Survey(recording, repaired, @ratio, @turns, min_points, dead).cleaned
  if not can_resolve(cleaned.without_knocks, counts) { return none }
  if not fit_shafts(gears, ratios.size) { return none }

  seen = sources.seen_from(@ratio, gears, ratios)
  meshing.Separated { residual, run } = meshing.separate(cleaned.without_knocks, counts, seen)
  (residual, cleaned.find_units(residual, run))
}

// Whether the residual, the limit and each tooth's score are those that were measured.
spec fn Shaft.is_scored_by_its_turns(
  self,
  number: Int,
  gears: [Gear],
  ratios: [Ratio],
  recording: Recording,
  repaired: [Pulse],
  dead: Dropouts,
  suspicious_score: F64,
) -> Bool {
  if not @is_averaged() { return true }

  (residual, units) = @measure(number, gears, ratios, recording, repaired, dead) else return false
  identical(@residual, residual)
    and @detection_limit is some(limit)
    and identical(limit, teeth.detection_limit(units.heights, suspicious_score))
    and teeth.have_peak_scores(@teeth, teeth.score_angles(residual, units.heights), gears)
}

// Whether a shaft with `min_turns` turns and no suspicious tooth gets the first of these that fits:
// - It needs faster sampling if it has a coarse gear.
// - It isn't heard unless each of its gears has a meshing tone above the average's median standard
//   error, and it has `min_turns` live turns and as many loud ones.
// - It's too noisy unless it's within the allowance, and knocks obscure no peak.
// - It's healthy if its turns line up, and otherwise has bad timing.
spec fn Shaft.is_judged_by_ear(
  self,
  number: Int,
  gears: [Gear],
  ratios: [Ratio],
  recording: Recording,
  repaired: [Pulse],
  dead: Dropouts,
  options: Options,
) -> Bool {
  if @turns.size < options.min_turns or @verdict is :suspect | :untested(:masked) { return true }
  if has_coarse_gear(number, @ratio, gears, recording, repaired) {
    return @verdict is :untested(:needs_faster_sampling)
  }

  counts = train.tooth_counts(number, gears)
  min_points = (counts.max() else 0) * min_points_per_tooth
  if not averaging.can_average(recording, repaired, @ratio, @turns, min_points) { return false }
  if not can_resolve(@average, counts) { return false }

  survey = Survey(recording, repaired, @ratio, @turns, min_points, dead)
  (_, units) = @measure(number, gears, ratios, recording, repaired, dead) else return false
  leakage = quantile(survey.average.standard_error, 0.5)
  has_tones = every count in counts { hearing.mesh_tone(@average, counts, count) > leakage }
  if not has_tones or min(@count_live(dead), survey.loud_count) < options.min_turns {
    @verdict is :untested(:meshing_not_heard)
  } else if not @is_within_allowance(number, gears, options.allowance)
      or units.has_obscured_peak(options.suspicious_score) {
    @verdict is :untested(:too_noisy)
  } else if @is_lined_up(number, gears, ratios, recording, repaired) {
    @verdict is :healthy
  } else {
    @verdict is :untested(:bad_timing)
  }
}

// Whether the turns that the shaft lists pass the rule on timing.
spec fn Shaft.is_lined_up(
  self,
  number: Int,
  gears: [Gear],
  ratios: [Ratio],
  recording: Recording,
  repaired: [Pulse],
) -> Bool {
  counts = train.tooth_counts(number, gears)
  if not averaging.can_average(recording, repaired, @ratio, @turns, 0) { return false }
  if not (can_resolve(@average, counts) and fit_shafts(gears, ratios.size)) { return false }

  seen = sources.seen_from(@ratio, gears, ratios)
  timing.are_lined_up(recording, repaired, @ratio, @turns, @average, counts, seen)
}

// Whether the shaft has a limit, of at most `allowance` times its quietest gear's meshing tone.
spec fn Shaft.is_within_allowance(self, number: Int, gears: [Gear], allowance: F64) -> Bool {
  counts = train.tooth_counts(number, gears)
  can_resolve(@average, counts)
    and @detection_limit is some(limit)
    and limit <= allowance * hearing.weakest_mesh(@average, counts)
}

spec fn Shaft.has_suspicious_tooth(self) -> Bool {
  any tooth in @teeth { tooth.is_suspicious }
}

// Whether each suspicious tooth belongs to one of that many findings, and no other tooth does.
spec fn Shaft.has_assigned_teeth(self, findings: Int) -> Bool {
  every tooth in @teeth {
    if tooth.finding is some(index) {
      tooth.is_suspicious and index < findings
    } else {
      not tooth.is_suspicious
    }
  }
}

spec fn Shaft.has_tooth_of(self, finding: Int) -> Bool {
  any tooth in @teeth {
    tooth.is_suspicious and tooth.finding is some(index) and index == finding
  }
}

spec fn is_named(shaft: Int, findings: [Finding]) -> Bool {
  any finding in findings {
    any named in finding.shafts { named == shaft }
  }
}

// Whether the finding at `index` names one or more shafts, in order and all of one speed, each of
// which has a suspicious tooth that belongs to it.
spec fn Finding.is_founded(self, index: Int, shafts: [Shaft]) -> Bool {
  @shafts.size > 0
    and (every i in 1..@shafts.size { @shafts[i - 1] < @shafts[i] })
    and (every number in @shafts { number < shafts.size and shafts[number].has_tooth_of(index) })
    and every number in @shafts { shafts[number].ratio == shafts[@shafts[0]].ratio }
}

// Whether it names one real tooth on each gear of its shafts, in the gears' order, and no other.
spec fn Finding.names_each_gear(self, gears: [Gear]) -> Bool {
  (every i in 1..@teeth.size { @teeth[i - 1].gear < @teeth[i].gear })
    and (every tooth in @teeth {
      gears.get(tooth.gear) is some(gear)
        and 0 <= tooth.number < gear.teeth
        and any number in @shafts { number == gear.shaft }
    })
    and every position, gear in gears {
      if any number in @shafts { number == gear.shaft } {
        any tooth in @teeth { tooth.gear == position }
      }
    }
}

spec fn are_highest_first(findings: [Finding]) -> Bool {
  every j in 0..findings.size {
    every i in 0..j { not findings[i].height < findings[j].height }
  }
}

// Whether a shaft is as `examine` leaves it: suspect, and with a trace that has a point for each
// tooth, exactly when a tooth is suspicious. No tooth has a finding yet.
spec fn Shaft.is_traced_by(self, trace: Trace?, gears: [Gear]) -> Bool {
  (@verdict is :suspect) == @has_suspicious_tooth()
    and (every tooth in @teeth { tooth.finding is none })
    and if trace is some(kept) {
      every tooth in @teeth {
        tooth.gear < gears.size and tooth.number < gears[tooth.gear].teeth <= kept.scores.size
      }
    } else {
      not @has_suspicious_tooth()
    }
}

// Whether a shaft differs only in its teeth's findings, or by being masked in place of suspect.
spec fn Shaft.keeps_measurements(self, before: Shaft) -> Bool {
  identical(self, Shaft { ..before, verdict: @verdict, teeth: @teeth })
    and (@verdict == before.verdict
      or (before.verdict is :suspect and @verdict is :untested(:masked)))
    and @teeth.size == before.teeth.size
    and every rank, tooth in @teeth {
      identical(tooth, Tooth { ..before.teeth[rank], finding: tooth.finding })
    }
}

spec fn Options.are_valid(self) -> Bool {
  @min_turns >= 2
    and @suspicious_score.is_finite()
    and @suspicious_score > 0.0
    and @allowance.is_finite()
    and @allowance > 0.0
}

spec fn is_at_fault(
  problem: Problem,
  recording: Recording,
  gears: [Gear],
  meshes: [Mesh],
  options: Options,
) -> Bool {
  match problem {
    :bad_min_turns => options.min_turns < 2
    :bad_suspicious_score =>
      not (options.suspicious_score.is_finite() and options.suspicious_score > 0.0)
    :bad_allowance => not (options.allowance.is_finite() and options.allowance > 0.0)
    :clipped => options.are_valid() and recording.is_valid() and recording.is_clipped()
    else => recording.is_at_fault(problem) or train.is_train_at_fault(problem, gears, meshes)
  }
}
