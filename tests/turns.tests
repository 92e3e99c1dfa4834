// A shaft's turns and traces, and whether it has enough turns and samples to be judged.

import math { tau }
import random
import /gearbox { Options, Shaft, Untested, Verdict }
import ./drawing { draw_chip, draw_tractor, ordinary }
import ./reading { suspects, verdicts }
import ./simulated { Chip, Tractor, engine_angle, steady_gear }

test "the average keeps the meshing, and the residual doesn't" {
  shaft = Tractor { stages: [(23, 47)], noise: 0.0 }.capture().report().shafts[0]
  expect shaft.average.size == 512 and shaft.residual.size == 512

  for point, value in shaft.average {
    radians = tau * F64(point) / 512.0
    meshing = (1.0 + 0.2 * radians.sin()) * ((23.0 * radians).sin() + 0.3 * (46.0 * radians).cos())
    expect (value - (0.5 * (2.0 * radians).sin() + meshing)).abs() < 0.03

    // Scoring allows for a resampling error of 0.2% of the average's range, which is over 3.
    expect shaft.residual[point].abs() < 0.002 * 3.0
  }
}

test "the residual's highest peak is the chip, at about its real height" {
  residual = Tractor { chips: [Chip { gear: 0, tooth: 4 }] }.capture().report().shafts[0].residual
  peak = residual.find_max_by(value => value.abs()) else panic("there's a trace")
  expect peak * 23 / residual.size == 4

  // The simulated swing reaches 1.72.
  expect (residual[peak].abs() - 1.72).abs() < 0.2
}

test "each turn that's reported has an equal share in the average, and no other has any" {
  (number, speed) = each((0, 1.0), (1, 23.0 / 47.0), (2, 437.0 / 1457.0))
  var capture = Tractor {}.capture(), rng = random.new(1)
  capture.pulse_times.remove(50)

  // Every turn of this shaft has one smooth hump, of a height of its own.
  heights = List.filled_by(121, _ => rng.float())
  for at, edit sample in capture.samples {
    angle = speed * engine_angle(F64(at) / capture.sample_rate)
    turn = angle.to_int() else panic("the angle is finite")
    sample = F32(heights[turn] * (1.0 - (tau * angle).cos()))
  }

  shaft = capture.report().shafts[number]
  expect shaft.turns.size == [118 - 4, 57 - 3, 34 - 2][number]  // Some turns touch the gap.
  height = shaft.turns.sum(turn => heights[turn]) / F64(shaft.turns.size)
  for point, value in shaft.average {
    expect (value - height * (1.0 - (tau * F64(point) / F64(shaft.average.size)).cos())).abs()
      < 1e-4
  }
}

test "a trace has at least 8 points for each tooth, however few the samples" {
  shaft = Tractor { stages: [(23, 47)], sample_rate: 1400.0 }.capture().report().shafts[0]
  expect shaft.average.size == 256
}

test "a shaft with one turn too few is untested" {
  capture = Tractor {}.capture()
  expect capture.report(Options { min_turns: 34 }).shafts[2].verdict == :healthy

  report = capture.report(Options { min_turns: 35 })
  expect verdicts(report) == [:healthy, :healthy, :untested(:too_few_turns)]
  expect report.shafts.map(shaft => shaft.turns.size) == [118, 57, 34]
}

test "a shaft has traces, teeth and a limit from 2 turns up" {
  turns = each(1, 2)
  shaft = Tractor { tach_turns: 6 + 3 * turns }.capture().report().shafts[2]
  expect shaft.verdict == :untested(:too_few_turns) and shaft.turns.size == turns
  expect (shaft.average.size, shaft.residual.size, shaft.teeth.size)
    == if turns == 2 { (1024, 1024, 31) } else { (0, 0, 0) }
  expect (shaft.detection_limit is not none) == (turns == 2)
}

test "a chip on a shaft with too few turns is ranked first, but the shaft stays untested" {
  capture = Tractor { chips: [Chip { gear: 3, tooth: 12 }] }.capture()
  expect suspects(capture.report(Options { min_turns: 34 }).shafts[2], 3) == [12]

  report = capture.report(Options { min_turns: 35 })
  expect verdicts(report) == [:healthy, :healthy, :untested(:too_few_turns)]
  expect report.findings.is_empty()

  ranked = report.shafts[2].teeth
  expect ranked[0].number == 12 and ranked[0].score > 6.0
  expect ranked.all(tooth => not tooth.is_suspicious and tooth.finding is none)
}

test "a gear that meshes too fast for the sample rate is untested" {
  too_slow = Verdict.untested(:sampled_too_slowly)
  expect verdicts(Tractor { sample_rate: 1000.0 }.capture().report())
    == [too_slow, too_slow, :untested(:needs_faster_sampling)]
}

test "a shaft is averaged with over 2 samples for each tooth, and can be healthy from 5" {
  coarse = Verdict.untested(:needs_faster_sampling)
  (samples_per_turn, verdict, turns) = each(
    (32, Verdict.untested(:sampled_too_slowly), 0),
    (33, coarse, 23),
    (79, coarse, 23),
    (80, Verdict.healthy, 23),
  )

  shaft = steady_gear(samples_per_turn, 1.0).report().shafts[0]
  expect shaft.verdict == verdict and shaft.turns.size == turns
}

test "a shaft isn't healthy unless each of its gears is heard" {
  unheard = Verdict.untested(:meshing_not_heard)
  expect verdicts(Tractor { silent_stage: 0 }.capture().report()) == [unheard, unheard, :healthy]
  expect verdicts(Tractor { silent_stage: 1 }.capture().report()) == [:healthy, unheard, unheard]
}

test "a wrong tooth count doesn't let the shafts behind it pass" {
  var capture = Tractor { chips: [Chip { gear: 3, tooth: 12 }] }.capture()
  capture.gears[1].teeth = 48
  unheard = Verdict.untested(:meshing_not_heard)
  expect verdicts(capture.report()) == [:healthy, unheard, unheard]
}

test "too few turns comes first, then faster sampling, meshing not heard and too noisy" {
  (min_turns, samples_per_turn, loudness, reason) = each(
    (24, 79, 0.0, Untested.too_few_turns),
    (20, 79, 0.0, Untested.needs_faster_sampling),
    (20, 79, 1.0, Untested.needs_faster_sampling),
    (20, 80, 0.0, Untested.meshing_not_heard),
    (20, 80, 1.0, Untested.too_noisy),
  )

  var capture = steady_gear(samples_per_turn, loudness), rng = random.new(1)
  for edit sample in capture.samples { sample += F32(0.1 * rng.normal()) }
  expect verdicts(capture.report(Options { min_turns, allowance: 0.01 })) == [:untested(reason)]
}

// ---- Drawn gearboxes ----

// The shaft, less its verdict and its teeth's marks.
fn Shaft.measurements(take self) -> Shaft {
  @verdict = :untested(:too_few_turns)
  for edit tooth in @teeth { (tooth.is_suspicious, tooth.finding) = (false, none) }
  self
}

test "the minimum changes no measurement, and no shaft under it is judged" {
  var rng = random.new(each(8000..8100))
  var tractor = draw_tractor(edit rng, ordinary, turns: 2.0 + 30.0 * rng.float())
  _ = draw_chip(edit tractor, edit rng)
  (capture, min_turns) = (tractor.capture(), rng.between(3, 60))
  (lenient, strict) =
    (capture.report(Options { min_turns: 2 }), capture.report(Options { min_turns }))

  expect strict.pulses == lenient.pulses
  for number, shaft in strict.shafts {
    expect shaft.measurements() == lenient.shafts[number].measurements()
    if shaft.turns.size < min_turns { expect shaft == shaft.measurements() }
  }
}
