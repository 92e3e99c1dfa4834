// Finds damaged gear teeth in vibration that was recorded while the engine's speed wandered.

must only panic explicitly

part examining, findings, promises, pulse_rate, suspects

import ./src/arcs { tooth_at }
import ./src/averaging
import ./src/dropouts { Dropouts }
import ./src/faults { Fault, Peak, Trace }
import ./src/hearing
import ./src/knocks { Units }
import ./src/masking
import ./src/meshing
import ./src/problem { Problem }
import ./src/pulses { Pulse }
import ./src/ratio { Ratio, direct }
import ./src/recording { Recording }
import ./src/resampling { turn_is_outside_recording }
import ./src/sources
import ./src/statistics { quantile, trace_has_nan }
import ./src/survey { Survey }
import ./src/teeth { Tooth, are_marked_from, are_ranked, lists_each_once }
import ./src/timing
import ./src/tones { can_resolve }
import ./src/train { Gear, Mesh, fit_shafts, has_gear, is_in_step }
import ./src/turns { are_usable, count_complete, is_usable, usable_turns }

pub data Options {
  // A shaft with fewer usable turns is untested. It takes at least 2 to see what repeats.
  min_turns: Int = 20,

  // A tooth that scores this much is suspicious, if its shaft has `min_turns` live turns. Normal
  // noise hardly ever reaches 6.
  suspicious_score: F64 = 6.0,

  // A healthy shaft's detection limit is at most this multiple of its quietest gear's meshing tone.
  allowance: F64 = 1.0,
}

// `sampled_too_slowly` means that a gear meshes faster than half the sample rate.
// `meshing_not_heard` suggests a dead or failing sensor, violent knocks, the wrong gear selected,
// or a wrong tooth count.
// `too_noisy` means that the detection limit is over what `allowance` permits, or that a peak can't
// be told from the knocks around it.
// `needs_faster_sampling` means that a gear gets over 2 samples for each tooth, but fewer than 5.
// `masked` means that its suspicious teeth are all echoes of a fault on another shaft.
// `bad_timing` means that its turns don't line up, so the pulse times and clocks need checking.
pub type Untested =
  | too_few_turns
  | sampled_too_slowly
  | meshing_not_heard
  | too_noisy
  | needs_faster_sampling
  | masked
  | bad_timing

// `untested` comes first, so that a zeroed struct in C doesn't read as healthy.
pub type Verdict = untested(Untested) | suspect | healthy

// A shaft has traces, teeth and a limit if it lists at least 2 turns. With fewer than `min_turns`,
// it's still untested, and none of its teeth is suspicious, whatever it scores.
pub data Shaft {
  verdict: Verdict,
  ratio: Ratio,

  // The numbers of its complete turns with trustworthy pulses.
  turns: List<Size> = [],

  // The average of those turns, at equal angles from 0, in the samples' unit.
  average: List<F64> = [],

  // The same trace, without normal meshing or knocks. Turns that aren't live add nothing to it.
  residual: List<F64> = [],

  // Every tooth of every gear on the shaft, highest score first.
  teeth: List<Tooth> = [],

  // The height that a peak in the residual needs to be suspicious, in the samples' unit. It's the
  // median over the angles.
  detection_limit: F64? = none,
}

// A tooth, by its gear's position among those that were given, and its number on that gear.
pub data GearTooth { gear: Size, number: Int }

// One fault, however many teeth it marks.
pub data Finding {
  // Its shaft's number. Shafts of exactly the same speed can't be told apart, so this has each of
  // those that has a suspicious tooth at the fault, in order.
  shafts: List<Size>,

  // The angle of its highest-scoring point, in degrees from 0 to under 360, and that point's score.
  angle: F64,
  score: F64,

  // The residual's largest magnitude at the fault, in the samples' unit. Unlike a score, it doesn't
  // grow with the recording's length.
  height: F64,

  // The tooth at that angle on each gear of those shafts, in the gears' order.
  teeth: List<GearTooth>,
}

pub data Report {
  // One for each turn of shaft 0. The first is where every shaft has angle 0 and begins turn 0.
  pulses: List<Pulse>,

  // By shaft number.
  shafts: List<Shaft>,

  // The greatest height comes first. Ties go to the lower shaft, and then to the lower angle.
  findings: List<Finding>,
}

export fn default_options() -> Options { Options {} }

// Examines every shaft. Give it only the gears that were in mesh throughout the recording.
export fn analyze(recording: Recording, gears: [Gear], meshes: [Mesh], options: Options) -> Report
    fails Problem {
  spec test = result.field_test(recording, gears, options)

  // **No drift.** The ratios that are reported keep every mesh in step.
  claim if succeeds { result.shafts.size > 0 and result.shafts[0].ratio == direct }
  claim if succeeds {
    every mesh in meshes { is_in_step(mesh, gears, test.ratios) }
  }

  // **Only trustworthy turns.**
  claim if succeeds { pulses.are_honest(result.pulses, recording.pulse_times) }
  claim if succeeds {
    every shaft in result.shafts {
      are_usable(shaft.turns, shaft.ratio, result.pulses) and test.has_true_traces(shaft)
    }
  }

  // **Nothing is left out:** no usable turn, and no tooth.
  claim if succeeds {
    every number, shaft in result.shafts {
      test.has_all_turns(shaft, number) and test.has_all_teeth(shaft, number)
    }
  }

  // **The minimum changes no measurement.** They all follow from the turns that are listed.
  claim if succeeds {
    every number, shaft in result.shafts { test.has_true_scores(shaft, number) }
  }

  // **Never healthy without evidence.** Each shaft gets the first verdict that fits.
  claim if succeeds {
    every number, shaft in result.shafts {
      shaft.has_fair_verdict(options.min_turns) and test.has_checked_verdict(shaft, number)
    }
  }

  // **A tooth that reaches the score is suspicious,** but a few live turns accuse no gearbox.
  claim if succeeds {
    every shaft in result.shafts { test.has_true_marks(shaft) }
  }

  claim if succeeds { test.has_live_witness(result.shafts) }

  // **Each suspicious tooth has one finding,** and a shaft is suspect exactly when one names it.
  claim if succeeds {
    every number, shaft in result.shafts {
      shaft.has_assigned_teeth(result.findings.size)
        and (shaft.verdict is :suspect) == is_named(number, result.findings)
    }
  }

  claim if succeeds {
    every index, finding in result.findings {
      finding.is_founded(index, result.shafts) and finding.names_each_gear(gears)
    }
  }

  claim if succeeds { are_highest_first(result.findings) }

  // **A mark is never explained away.** The dealer always has a shaft to inspect.
  claim if succeeds and any shaft in result.shafts { shaft.has_suspicious_tooth() } {
    any shaft in result.shafts { shaft.verdict is :suspect }
  }

  // **No crash.** These two panics stand for the facts about rounding that aren't proved.
  claim never panics except [turn_is_outside_recording, trace_has_nan]
  claim terminates

  // **Bad input is refused,** and the item that's blamed is at fault.
  claim if fails problem { is_at_fault(problem, recording, gears, meshes, options) }
  claim if succeeds { options.are_valid() and recording.is_valid() }
  claim if succeeds {
    fit_shafts(gears, result.shafts.size)
      and (every shaft in 0..result.shafts.size { has_gear(shaft, gears) })
      and every mesh in meshes { train.is_between_shafts(mesh, gears) }
  }

  // **A clipped recording is refused,** and every other refusal comes first.
  claim if succeeds { not recording.is_clipped() }
  claim before Recording.check_for_clipping(_) { train.shaft_ratios returned _ }

  if options.min_turns < min_turns_to_average { fail :bad_min_turns }
  if not 0.0 < options.suspicious_score < F64.infinity() { fail :bad_suspicious_score }
  if not 0.0 < options.allowance < F64.infinity() { fail :bad_allowance }
  ratios = train.shaft_ratios(gears, meshes)
  recording.validate()
  recording.check_for_clipping()

  counted = pulses.repair(recording.covered_pulse_times())
  trial = FieldTest { recording, repaired: counted, gears, ratios, options }
  repaired = if trial.is_pulse_rate_wrong() { List<Pulse>() } else { counted }

  dead = dropouts.find(recording, repaired, gears)
  field_test = FieldTest { recording, repaired, gears, ratios, options, dropouts: dead }
  var (shafts, traces) = field_test.examine_all()
  masking.discount_echoes(edit traces, options.suspicious_score)

  spec marked = shafts
  findings = gather_findings(edit shafts, traces, gears)
  prove every number, shaft in shafts {
    field_test.is_true_of(shaft, number) and field_test.has_true_marks(shaft)
  } by {
    field_test.findings_keep_truth(shaft, marked[number], number)
  }

  prove shafts.map(shaft => shaft.ratio) == ratios
  prove field_test.has_live_witness(shafts)
  Report { pulses: repaired, shafts, findings }
}

// The input, once it's checked, with what all the shafts share.
data FieldTest {
  recording: Recording,
  repaired: [Pulse],
  gears: [Gear],
  ratios: [Ratio],
  options: Options,
  dropouts: Dropouts = Dropouts {},
}

proof fn FieldTest.findings_keep_truth(self, shaft: Shaft, before: Shaft, number: Int) {
  require @is_true_of(before, number), @has_true_marks(before), shaft.keeps_measurements(before)
  claim @is_true_of(shaft, number) and @has_true_marks(shaft)
}
