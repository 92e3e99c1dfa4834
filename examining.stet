// Measures and judges one shaft by itself.

part of gearbox

const min_points_per_tooth = 8

// With fewer, there's no telling what repeats.
const min_turns_to_average = 2

// With fewer, the meshing can still be heard, but a chip's ring may fall between the samples.
const min_samples_per_tooth = 5.0

// What a shaft's turns show. Nothing in it depends on `min_turns`.
data Measured {
  survey: Survey,
  tooth_counts: List<Int>,
  sources: List<sources.Source>,
  residual: List<F64>,
  units: Units,
  scores: List<F64>,
  detection_limit: F64,
}

// A shaft with none of its teeth marked yet. It has a trace if it could be suspect, which takes
// `min_turns` usable turns and a tooth that reaches the suspicious score.
data Examined { shaft: Shaft, trace: Trace? = none }

spec fn FieldTest.can_examine(self, shaft: Size) -> Bool {
  shaft < @ratios.size
    and has_gear(shaft, @gears)
    and fit_shafts(@gears, @ratios.size)
    and pulses.is_trust_earned(@repaired)
    and @options.min_turns >= 2
}

spec fn FieldTest.can_measure(self, shaft: Size, turns: [Size]) -> Bool {
  @can_examine(shaft)
    and turns.size >= min_turns_to_average
    and are_usable(turns, @ratios[shaft], @repaired)
    and (every turn in turns { turn < 1 << 56 })
    and every gear in @gears {
      if gear.shaft == shaft { gear.teeth <= @recording.samples.size }
    }
}

// Whether all of its traces cover the same angles, and have enough of them for the gears.
spec fn Measured.is_whole(self) -> Bool {
  points = @survey.average.mean.size
  can_resolve(@survey.average.mean, @tooth_counts)
    and @survey.average.has_points(points)
    and @survey.cleaned.has_points(points)
    and @residual.size == @units.heights.size == @scores.size == points
}

// What's promised of each shaft by itself, whichever of its teeth are marked.
spec fn FieldTest.is_true_of(self, shaft: Shaft, number: Int) -> Bool {
  @ratios.get(number) == shaft.ratio
    and are_usable(shaft.turns, shaft.ratio, @repaired)
    and shaft.has_fair_verdict(@options.min_turns)
    and @has_all_turns(shaft, number)
    and @has_all_teeth(shaft, number)
    and @has_true_traces(shaft)
    and @has_true_scores(shaft, number)
    and @has_checked_verdict(shaft, number)
}

// Whether a shaft and its trace are as an Examined should have them.
spec fn FieldTest.is_unmarked(self, shaft: Shaft, trace: Trace?) -> Bool {
  could_be_suspect = shaft.turns.size >= @options.min_turns
    and any tooth in shaft.teeth { tooth.score >= @options.suspicious_score }
  not shaft.has_suspicious_tooth()
    and shaft.is_traced_by(trace, @gears)
    and (trace is not none) == could_be_suspect
    and if trace is some(kept) { kept.turns.size == @count_live(shaft) }
}

fn FieldTest.examine(self, shaft: Size) -> Examined {
  proved require @can_examine(shaft)
  claim @is_true_of(result.shaft, shaft) and @is_unmarked(result.shaft, result.trace)

  ratio = @ratios[shaft]
  tooth_counts = train.tooth_counts(shaft, @gears)

  // This comes first, as it also keeps the numbers of turns and teeth below the number of samples.
  if tooth_counts.any(count => @is_sampled_too_slowly(ratio, count)) {
    return Examined { shaft: Shaft { verdict: :untested(:sampled_too_slowly), ratio } }
  }

  turns = usable_turns(ratio, @repaired)
  if turns.size < min_turns_to_average {
    return Examined { shaft: Shaft { verdict: :untested(:too_few_turns), ratio, turns } }
  }

  @examine_turns(shaft, turns)
}

fn FieldTest.examine_turns(self, shaft: Size, take turns: List<Size>) -> Examined {
  proved require @can_measure(shaft, turns)
  claim result.shaft.ratio == @ratios[shaft] and result.shaft.turns == old turns
  claim result.shaft.has_fair_verdict(@options.min_turns) and @has_all_teeth(result.shaft, shaft)
  claim @has_true_traces(result.shaft) and @has_true_scores(result.shaft, shaft)
  claim @has_checked_verdict(result.shaft, shaft)
  claim @is_unmarked(result.shaft, result.trace)

  ratio = @ratios[shaft]
  measured = @measure(shaft, turns)
  ranked = teeth.rank(measured.scores, shaft, @gears)
  verdict = @judge(shaft, turns, measured)
  could_be_suspect = turns.size >= @options.min_turns
    and ranked.any(tooth => tooth.score >= @options.suspicious_score)
  trace = if could_be_suspect { @trace_of(ratio, turns, measured) } else { none }

  Measured { survey, residual, detection_limit, .. } = take measured
  average = take survey.average.mean
  Examined {
    shaft: Shaft { verdict, ratio, turns, average, residual, teeth: ranked, detection_limit },
    trace,
  }
}

fn FieldTest.measure(self, shaft: Size, turns: [Size]) -> Measured {
  proved require @can_measure(shaft, turns)
  claim result.is_whole()

  ratio = @ratios[shaft]
  tooth_counts = train.tooth_counts(shaft, @gears)
  min_points = (tooth_counts.max() else never) * min_points_per_tooth
  survey = Survey(@recording, @repaired, ratio, turns, min_points, @dropouts)

  seen = sources.seen_from(ratio, @gears, @ratios)
  meshing.Separated { residual, run } =
    take meshing.separate(survey.cleaned.without_knocks, tooth_counts, seen)
  units = survey.cleaned.find_units(residual, run)
  scores = teeth.score_angles(residual, units.heights)
  detection_limit = teeth.detection_limit(units.heights, @options.suspicious_score)
  Measured { survey, tooth_counts, sources: seen, residual, units, scores, detection_limit }
}

// Returns the verdict that the shaft keeps unless it's accused.
fn FieldTest.judge(self, shaft: Size, turns: [Size], measured: Measured) -> Verdict {
  proved require @can_measure(shaft, turns) and measured.is_whole()

  if turns.size < @options.min_turns { return :untested(:too_few_turns) }

  // Judging the sampling takes two pulses, and any usable turn has them.
  prove is_usable(turns[0], @ratios[shaft], @repaired) and @repaired.size >= 2

  Measured { survey, tooth_counts, sources: seen, units, detection_limit, .. } = measured
  mean = survey.average.mean
  quietest_tone = hearing.weakest_mesh(mean, tooth_counts)
  verdict_of_checks(
    is_sampled_finely: not @is_sampled_coarsely(shaft),
    is_meshing_heard: quietest_tone > survey.average.leakage()
      and min(survey.live_turns.size, survey.loud_count) >= @options.min_turns,
    is_quiet_enough: detection_limit <= @options.allowance * quietest_tone
      and not units.has_obscured_peak(@options.suspicious_score),
    is_lined_up: timing.are_lined_up(
      @recording,
      @repaired,
      @ratios[shaft],
      turns,
      mean,
      tooth_counts,
      seen,
    ),
  )
}

// A shaft is healthy only if a chip would have shown. If a gear's meshing didn't survive the
// averaging, its damage wouldn't have either.
table verdict_of_checks(
  is_sampled_finely: Bool,
  is_meshing_heard: Bool,
  is_quiet_enough: Bool,
  is_lined_up: Bool,
) -> Verdict {
  false | _     | _     | _     => :untested(:needs_faster_sampling)
  true  | false | _     | _     => :untested(:meshing_not_heard)
  true  | true  | false | _     => :untested(:too_noisy)
  true  | true  | true  | false => :untested(:bad_timing)
  true  | true  | true  | true  => :healthy
}

// At first, no echo is known, so every suspicious point counts as damage.
fn FieldTest.trace_of(self, ratio: Ratio, turns: [Size], measured: Measured) -> Trace {
  proved require measured.is_whole()

  Measured { survey, residual, scores, .. } = measured
  Trace {
    ratio,
    turns: survey.live_turns,
    live_share: F64(survey.live_turns.size) / F64(turns.size),
    tooth_counts: measured.tooth_counts,
    sources: measured.sources,
    without_knocks: survey.cleaned.without_knocks,
    residual,
    units: measured.units.heights,
    scores,
    left_out: survey.cleaned.left_out,
    echo: List.filled(scores.size, 0.0),
    own: residual,
    is_damage: scores.map(score => score >= @options.suspicious_score),
  }
}

fn FieldTest.is_sampled_too_slowly(self, ratio: Ratio, tooth_count: Int) -> Bool {
  proved require tooth_count > 0
  claim result == @outruns_samples(tooth_count, ratio)
  claim result or count_complete(ratio, @repaired) * tooth_count <= @recording.samples.size

  if @repaired.size < 2 { return false }

  // The test below covers this case too, but it rounds, so it couldn't be proved to bound a size.
  if count_complete(ratio, @repaired) > @recording.samples.size / tooth_count { return true }

  @samples_spanned() <= 2.0 * @teeth_passed(ratio, tooth_count)
}

fn FieldTest.is_sampled_coarsely(self, shaft: Size) -> Bool {
  proved require shaft < @ratios.size and @repaired.size >= 2
  claim result == @has_coarse_gear(shaft, @ratios[shaft])

  @gears.any(gear => {
    gear.shaft == shaft
      and @samples_spanned() < min_samples_per_tooth * @teeth_passed(@ratios[shaft], gear.teeth)
  })
}

// From the first pulse to the last.
fn FieldTest.samples_spanned(self) -> F64 {
  proved require @repaired.size >= 2

  (@repaired[@repaired.size - 1].time - @repaired[0].time) * @recording.sample_rate
}

// From the first pulse to the last.
fn FieldTest.teeth_passed(self, ratio: Ratio, tooth_count: Int) -> F64 {
  F64(@repaired.size - 1) * ratio.to_float() * F64(tooth_count)
}
