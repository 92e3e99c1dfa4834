// Finds damaged gear teeth in vibration that was recorded while the engine's speed wandered.

must only panic explicitly

part findings, promises, pulse_rate

import ./src/arcs { tooth_at }
import ./src/averaging
import ./src/dropouts { Dropouts }
import ./src/faults { Fault, Peak, Trace }
import ./src/hearing
import ./src/knocks { Units }
import ./src/masking
import ./src/meshing
import ./src/problem { Problem }
import ./src/pulses { Pulse }
import ./src/ratio { Ratio, direct }
import ./src/recording { Recording }
import ./src/resampling { turn_is_outside_recording }
import ./src/sources
import ./src/statistics { quantile, trace_has_nan }
import ./src/survey { Survey }
import ./src/teeth { Tooth, are_marked_from, are_ranked, lists_each_once }
import ./src/timing
import ./src/tones { can_resolve }
import ./src/train { Gear, Mesh, fit_shafts, has_gear, is_in_step }
import ./src/turns { are_usable, count_complete, is_usable, usable_turns }

const min_points_per_tooth = 8

// With fewer, there's no telling what repeats.
const min_turns_to_average = 2

// With fewer, the meshing can still be heard, but a chip's ring may fall between the samples.
const min_samples_per_tooth = 5.0

pub data Options {
  // A shaft with fewer usable turns is untested. It takes at least 2 to see what repeats.
  min_turns: Int = 20,

  // A tooth that scores this much is suspicious, if its shaft has `min_turns` live turns. Normal
  // noise hardly ever reaches 6.
  suspicious_score: F64 = 6.0,

  // A healthy shaft's detection limit is at most this multiple of its quietest gear's meshing tone.
  allowance: F64 = 1.0,
}

// `sampled_too_slowly` means that a gear meshes faster than half the sample rate.
// `meshing_not_heard` suggests a dead or failing sensor, violent knocks, the wrong gear selected,
// or a wrong tooth count.
// `too_noisy` means that the detection limit is over what `allowance` permits, or that a peak can't
// be told from the knocks around it.
// `needs_faster_sampling` means that a gear gets over 2 samples for each tooth, but fewer than 5.
// `masked` means that its suspicious teeth are all echoes of a fault on another shaft.
// `bad_timing` means that its turns don't line up, so the pulse times and clocks need checking.
pub type Untested =
  | too_few_turns
  | sampled_too_slowly
  | meshing_not_heard
  | too_noisy
  | needs_faster_sampling
  | masked
  | bad_timing

// `untested` comes first, so that a zeroed struct in C doesn't read as healthy.
pub type Verdict = untested(Untested) | suspect | healthy

// A shaft has traces, teeth and a limit if it lists at least 2 turns. With fewer than `min_turns`,
// it's still untested, and none of its teeth is suspicious, whatever it scores.
pub data Shaft {
  verdict: Verdict,
  ratio: Ratio,

  // The numbers of its complete turns with trustworthy pulses.
  turns: List<Size> = [],

  // The average of those turns, at equal angles from 0, in the samples' unit.
  average: List<F64> = [],

  // The same trace, without normal meshing or knocks. Turns that aren't live add nothing to it.
  residual: List<F64> = [],

  // Every tooth of every gear on the shaft, highest score first.
  teeth: List<Tooth> = [],

  // The height that a peak in the residual needs to be suspicious, in the samples' unit. It's the
  // median over the angles.
  detection_limit: F64? = none,
}

// A tooth, by its gear's position among those that were given, and its number on that gear.
pub data GearTooth { gear: Size, number: Int }

// One fault, however many teeth it marks.
pub data Finding {
  // Its shaft's number. Shafts of exactly the same speed can't be told apart, so this has each of
  // those that has a suspicious tooth at the fault, in order.
  shafts: List<Size>,

  // The angle of its highest-scoring point, in degrees from 0 to under 360, and that point's score.
  angle: F64,
  score: F64,

  // The residual's largest magnitude at the fault, in the samples' unit. Unlike a score, it doesn't
  // grow with the recording's length.
  height: F64,

  // The tooth at that angle on each gear of those shafts, in the gears' order.
  teeth: List<GearTooth>,
}

pub data Report {
  // One for each turn of shaft 0. The first is where every shaft has angle 0 and begins turn 0.
  pulses: List<Pulse>,

  // By shaft number.
  shafts: List<Shaft>,

  // The greatest height comes first. Ties go to the lower shaft, and then to the lower angle.
  findings: List<Finding>,
}

export fn default_options() -> Options { Options {} }

// Examines every shaft. Give it only the gears that were in mesh throughout the recording.
export fn analyze(recording: Recording, gears: [Gear], meshes: [Mesh], options: Options) -> Report
    fails Problem {
  spec test = result.field_test(recording, gears, options)

  // **No drift.** The ratios that are reported keep every mesh in step.
  claim if succeeds { result.shafts.size > 0 and result.shafts[0].ratio == direct }
  claim if succeeds {
    every mesh in meshes { is_in_step(mesh, gears, test.ratios) }
  }

  // **Only trustworthy turns.**
  claim if succeeds { pulses.are_honest(result.pulses, recording.pulse_times) }
  claim if succeeds {
    every shaft in result.shafts {
      are_usable(shaft.turns, shaft.ratio, result.pulses) and test.has_true_traces(shaft)
    }
  }

  // **Nothing is left out:** no usable turn, and no tooth.
  claim if succeeds {
    every number, shaft in result.shafts {
      test.has_all_turns(shaft, number) and test.has_all_teeth(shaft, number)
    }
  }

  // **The minimum changes no measurement.** They all follow from the turns that are listed.
  claim if succeeds {
    every number, shaft in result.shafts { test.has_true_scores(shaft, number) }
  }

  // **Never healthy without evidence.** Each shaft gets the first verdict that fits.
  claim if succeeds {
    every number, shaft in result.shafts {
      shaft.has_fair_verdict(options.min_turns) and test.has_checked_verdict(shaft, number)
    }
  }

  // **A few live turns accuse no gearbox.**
  claim if succeeds { test.has_live_witness(result.shafts) }

  // **Each suspicious tooth has one finding,** and a shaft is suspect exactly when one names it.
  claim if succeeds {
    every number, shaft in result.shafts {
      shaft.has_assigned_teeth(result.findings.size)
        and (shaft.verdict is :suspect) == is_named(number, result.findings)
    }
  }

  claim if succeeds {
    every index, finding in result.findings {
      finding.is_founded(index, result.shafts) and finding.names_each_gear(gears)
    }
  }

  claim if succeeds { are_highest_first(result.findings) }

  // **A mark is never explained away.** The dealer always has a shaft to inspect.
  claim if succeeds and any shaft in result.shafts { shaft.has_suspicious_tooth() } {
    any shaft in result.shafts { shaft.verdict is :suspect }
  }

  // **No crash.** These two panics stand for the facts about rounding that aren't proved.
  claim never panics except [turn_is_outside_recording, trace_has_nan]
  claim terminates

  // **Bad input is refused,** and the item that's blamed is at fault.
  claim if fails problem { is_at_fault(problem, recording, gears, meshes, options) }
  claim if succeeds { options.are_valid() and recording.is_valid() }
  claim if succeeds {
    fit_shafts(gears, result.shafts.size)
      and (every shaft in 0..result.shafts.size { has_gear(shaft, gears) })
      and every mesh in meshes { train.is_between_shafts(mesh, gears) }
  }

  // **A clipped recording is refused,** and every other refusal comes first.
  claim if succeeds { not recording.is_clipped() }
  claim before Recording.check_for_clipping(_) { train.shaft_ratios returned _ }

  if options.min_turns < min_turns_to_average { fail :bad_min_turns }
  if not 0.0 < options.suspicious_score < F64.infinity() { fail :bad_suspicious_score }
  if not 0.0 < options.allowance < F64.infinity() { fail :bad_allowance }
  ratios = train.shaft_ratios(gears, meshes)
  recording.validate()
  recording.check_for_clipping()

  counted = pulses.repair(recording.covered_pulse_times())
  trial = FieldTest { recording, repaired: counted, gears, ratios, options }
  repaired = if trial.is_pulse_rate_wrong() { List<Pulse>() } else { counted }

  dead = dropouts.find(recording, repaired, gears)
  field_test = FieldTest { recording, repaired, gears, ratios, options, dropouts: dead }
  var traces = List<Trace?>()
  var shafts = field_test.examine_all(edit traces)
  masking.discount_echoes(edit traces, options.suspicious_score)

  spec examined = shafts
  findings = gather_findings(edit shafts, traces, gears)
  prove every number, shaft in shafts { field_test.is_true_of(shaft, number) } by {
    field_test.findings_keep_truth(shaft, examined[number], number)
  }

  Report { pulses: repaired, shafts, findings }
}

// The input, once it's checked, with what all the shafts share.
data FieldTest {
  recording: Recording,
  repaired: [Pulse],
  gears: [Gear],
  ratios: [Ratio],
  options: Options,
  dropouts: Dropouts = Dropouts {},
}

spec fn FieldTest.can_examine(self, shaft: Size) -> Bool {
  shaft < @ratios.size
    and has_gear(shaft, @gears)
    and fit_shafts(@gears, @ratios.size)
    and pulses.is_trust_earned(@repaired)
    and @options.min_turns >= 2
}

// What's promised of each shaft by itself.
spec fn FieldTest.is_true_of(self, shaft: Shaft, number: Int) -> Bool {
  @ratios.get(number) == shaft.ratio
    and are_usable(shaft.turns, shaft.ratio, @repaired)
    and shaft.has_fair_verdict(@options.min_turns)
    and @has_all_turns(shaft, number)
    and @has_all_teeth(shaft, number)
    and @has_true_traces(shaft)
    and @has_true_scores(shaft, number)
    and @has_checked_verdict(shaft, number)
}

proof fn FieldTest.findings_keep_truth(self, shaft: Shaft, before: Shaft, number: Int) {
  require @is_true_of(before, number), shaft.keeps_measurements(before)
  claim @is_true_of(shaft, number)
}

fn FieldTest.examine_all(self, edit traces: List<Trace?>) -> List<Shaft> {
  proved require traces.size == 0 and every shaft in 0..@ratios.size { @can_examine(shaft) }
  claim result.size == @ratios.size and are_traced(result, traces, @gears)
  claim every number, shaft in result { @is_true_of(shaft, number) }
  claim @has_live_witness(result)

  var shafts = List<Shaft>()
  for shaft in 0..@ratios.size {
    invariant shafts.size == shaft and are_traced(shafts, traces, @gears)
    invariant every number, done in shafts { @is_true_of(done, number) }
    invariant every done in shafts {
      if done.has_suspicious_tooth() { @has_enough_live_turns(done) }
    }

    var trace: Trace? = none
    shafts.push(@examine(shaft, @options.min_turns, edit trace))
    traces.push(trace)
  }

  suspects =
    shafts.filter_map(shaft => if shaft.verdict is :suspect { shaft.top_score() } else { none })
  echo_score = suspects.min() else return shafts

  // A suspect shaft's marks may be the echoes of a chip that scores higher, on a shaft with too few
  // live turns. Unless that chip is marked too, the sound shaft would get the blame.
  for shaft in 0..@ratios.size {
    invariant shafts.size == @ratios.size and are_traced(shafts, traces, @gears)
    invariant every number, done in shafts { @is_true_of(done, number) }
    invariant any done in shafts { done.verdict is :suspect and @has_enough_live_turns(done) }

    if shafts[shaft].verdict is :suspect | :untested(:too_few_turns) { continue }
    if shafts[shaft].top_score() <= echo_score { continue }

    var trace: Trace? = none
    shafts[shaft] = @examine(shaft, min_turns_to_average, edit trace)
    traces[shaft] = trace
  }

  shafts
}

fn Shaft.top_score(self) -> F64 { @teeth.first()?.score else 0.0 }

// With fewer than `min_live_turns`, no tooth is suspicious. If one is, this also sets `trace`.
fn FieldTest.examine(self, shaft: Size, min_live_turns: Int, edit trace: Trace?) -> Shaft {
  proved require @can_examine(shaft) and trace is none and min_live_turns <= @options.min_turns
  claim if result.has_suspicious_tooth() { @count_live(result) >= min_live_turns }
  claim @is_true_of(result, shaft)
  claim result.is_traced_by(trace, @gears)

  ratio = @ratios[shaft]
  tooth_counts = train.tooth_counts(shaft, @gears)

  // This comes first, as it also keeps the numbers of turns and teeth below the number of samples.
  if tooth_counts.any(count => @is_sampled_too_slowly(ratio, count)) {
    return Shaft { verdict: :untested(:sampled_too_slowly), ratio }
  }

  turns = usable_turns(ratio, @repaired)
  if turns.size < min_turns_to_average {
    return Shaft { verdict: :untested(:too_few_turns), ratio, turns }
  }

  @examine_turns(shaft, turns, min_live_turns, edit trace)
}

fn FieldTest.examine_turns(
  self,
  shaft: Size,
  take turns: List<Size>,
  min_live_turns: Int,
  edit trace: Trace?,
) -> Shaft {
  proved require @can_examine(shaft) and turns.size >= min_turns_to_average and trace is none
  proved require min_live_turns <= @options.min_turns
  proved require are_usable(turns, @ratios[shaft], @repaired)
    and every turn in turns { turn < 1 << 56 }
  proved require every gear in @gears {
    if gear.shaft == shaft { gear.teeth <= @recording.samples.size }
  }

  claim result.ratio == @ratios[shaft] and result.turns == old turns
  claim result.has_fair_verdict(@options.min_turns)
  claim @has_all_teeth(result, shaft)
  claim if result.has_suspicious_tooth() { @count_live(result) >= min_live_turns }
  claim @has_true_traces(result) and @has_true_scores(result, shaft)
  claim @has_checked_verdict(result, shaft)
  claim result.is_traced_by(trace, @gears)

  ratio = @ratios[shaft]

  // Judging the sampling takes two pulses, and any usable turn has them.
  prove is_usable(turns[0], ratio, @repaired) and @repaired.size >= 2

  tooth_counts = train.tooth_counts(shaft, @gears)
  min_points = (tooth_counts.max() else never) * min_points_per_tooth
  Survey { average, live_turns: live, cleaned, loud_count } =
    Survey(@recording, @repaired, ratio, turns, min_points, @dropouts)
  seen = sources.seen_from(ratio, @gears, @ratios)
  meshing.Separated { residual, run } = meshing.separate(cleaned.without_knocks, tooth_counts, seen)
  units = cleaned.find_units(residual, run)
  scores = teeth.score_angles(residual, units.heights)
  detection_limit = teeth.detection_limit(units.heights, @options.suspicious_score)

  // A shaft under the minimum stays untested, and a suspicious tooth could make it suspect.
  has_enough_turns = turns.size >= @options.min_turns
  is_judged = has_enough_turns and live.size >= min_live_turns
  marked_from = if is_judged { @options.suspicious_score } else { none }
  ranked = teeth.rank(scores, shaft, @gears, marked_from)

  quietest_tone = hearing.weakest_mesh(average.mean, tooth_counts)
  verdict = judge(
    has_enough_turns,
    has_suspicious_tooth: ranked.any(tooth => tooth.is_suspicious),
    is_sampled_finely: not @is_sampled_coarsely(shaft),
    is_meshing_heard: quietest_tone > average.leakage()
      and min(live.size, loud_count) >= @options.min_turns,
    is_quiet_enough: detection_limit <= @options.allowance * quietest_tone
      and not units.has_obscured_peak(@options.suspicious_score),
    is_lined_up: has_enough_turns
      and timing.are_lined_up(
        @recording, @repaired, ratio, turns, average.mean, tooth_counts, seen,
      ),
  )

  if verdict is :suspect {
    trace = Trace {
      ratio,
      turns: live,
      live_share: F64(live.size) / F64(turns.size),
      tooth_counts,
      sources: seen,
      without_knocks: cleaned.without_knocks,
      residual,
      units: units.heights,
      scores,
      left_out: cleaned.left_out,
      echo: List.filled(scores.size, 0.0),
      own: residual,
      is_damage: scores.map(score => score >= @options.suspicious_score),
    }
  }

  Shaft { verdict, ratio, turns, average: average.mean, residual, teeth: ranked, detection_limit }
}

// A shaft is healthy only if a chip would have shown. If a gear's meshing didn't survive the
// averaging, its damage wouldn't have either. A suspect shaft may yet turn out to be masked.
table judge(
  has_enough_turns: Bool,
  has_suspicious_tooth: Bool,
  is_sampled_finely: Bool,
  is_meshing_heard: Bool,
  is_quiet_enough: Bool,
  is_lined_up: Bool,
) -> Verdict {
  false | _     | _     | _     | _     | _     => :untested(:too_few_turns)
  true  | true  | _     | _     | _     | _     => :suspect
  true  | false | false | _     | _     | _     => :untested(:needs_faster_sampling)
  true  | false | true  | false | _     | _     => :untested(:meshing_not_heard)
  true  | false | true  | true  | false | _     => :untested(:too_noisy)
  true  | false | true  | true  | true  | false => :untested(:bad_timing)
  true  | false | true  | true  | true  | true  => :healthy
}

fn FieldTest.is_sampled_too_slowly(self, ratio: Ratio, tooth_count: Int) -> Bool {
  proved require tooth_count > 0
  claim result == @outruns_samples(tooth_count, ratio)
  claim result or count_complete(ratio, @repaired) * tooth_count <= @recording.samples.size

  if @repaired.size < 2 { return false }

  // The test below covers this case too, but it rounds, so it couldn't be proved to limit a size.
  if count_complete(ratio, @repaired) > @recording.samples.size / tooth_count { return true }

  @samples_spanned() <= 2.0 * @teeth_passed(ratio, tooth_count)
}

fn FieldTest.is_sampled_coarsely(self, shaft: Size) -> Bool {
  proved require shaft < @ratios.size and @repaired.size >= 2
  claim result == @has_coarse_gear(shaft, @ratios[shaft])

  @gears.any(gear => {
    gear.shaft == shaft
      and @samples_spanned() < min_samples_per_tooth * @teeth_passed(@ratios[shaft], gear.teeth)
  })
}

// From the first pulse to the last.
fn FieldTest.samples_spanned(self) -> F64 {
  proved require @repaired.size >= 2

  (@repaired[@repaired.size - 1].time - @repaired[0].time) * @recording.sample_rate
}

// From the first pulse to the last.
fn FieldTest.teeth_passed(self, ratio: Ratio, tooth_count: Int) -> F64 {
  F64(@repaired.size - 1) * ratio.to_float() * F64(tooth_count)
}
