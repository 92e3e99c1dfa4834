// Pulses that are missed, doubled or at the wrong rate.

import math { tau }
import random { Rng }
import /gearbox { Options, Verdict }
import ./drawing { count_errors, draw_chip, draw_tractor, ordinary }
import ./reading { blamed_tooth, suspects, verdicts }
import ./simulated { Capture, Chip, Tractor, engine_angle, engine_time }

test "missed and doubled pulses don't move the blame" {
  var capture = Tractor { chips: [Chip { gear: 3, tooth: 12 }], tach_turns: 160 }.capture()
  real = copy capture.pulse_times
  for turn in [131, 92, 91, 90, 47, 20] { capture.pulse_times.remove(turn) }
  capture.pulse_times.extend([real[12] + 0.0002, real[60] + 0.02, real[110] - 0.004])
  capture.pulse_times.sort()

  report = capture.report()
  expect report.pulses.size == real.size
  expect verdicts(report) == [:healthy, :healthy, :suspect]
  expect suspects(report.shafts[2], 3) == [12]
}

test "vibration near an untrusted pulse has no effect on the report" {
  var capture = Tractor {}.capture()
  real = copy capture.pulse_times
  capture.pulse_times.remove(50)
  before = capture.report()

  for at, edit sample in capture.samples {
    time = F64(at) / capture.sample_rate
    is_untrusted = time < real[1] - 0.001 or real[48] + 0.001 < time < real[52] - 0.001
    if is_untrusted or time > real[119] + 0.001 { sample = F32(1e9 * (1.0 + time)) }
  }

  expect verdicts(before) == [:healthy, :healthy, :healthy]
  expect capture.report() == before
}

test "after the count is lost, teeth are numbered from the first pulse that's reported" {
  var capture = Tractor { chips: [Chip { gear: 1, tooth: 5 }] }.capture()
  capture.pulse_times.remove_range(20, 40)

  report = capture.report()
  expect report.pulses[0].time == capture.pulse_times[20]
  expect suspects(report.shafts[1], 1) == [(5 - 40 * 23).floor_mod(47)]
}

test "a dead tachometer leaves every shaft untested" {
  var capture = Tractor {}.capture()
  capture.pulse_times.truncate(each(0, 1, 12))
  expect verdicts(capture.report()) == List.filled(3, Verdict.untested(:too_few_turns))
}

test "a tachometer that also fires at every half turn leaves every shaft untested" {
  var capture = Tractor { chips: [Chip { gear: 3, tooth: 12 }] }.capture()
  capture.pulse_times = List.filled_by(241, half => engine_time(F64(half) / 2.0))
  expect verdicts(capture.report(Options { min_turns: 40 }))
    == List.filled(3, Verdict.untested(:too_few_turns))
}

test "good pulses aren't doubted for a loud mesh that's an octave from another" {
  stages: List<(Int, Int)> = each([(23, 40), (20, 31)], [(23, 20), (40, 31)])
  loudness: List<F64> = each([1.0, 3.0], [3.0, 1.0])
  expect verdicts(Tractor { stages, loudness }.capture().report()) == [:healthy, :healthy, :healthy]
}

test "good pulses aren't doubted for loud firing or a loud second harmonic" {
  order = each(6.0, 24.0)
  var capture = Tractor { stages: [(12, 29)] }.capture()
  for at, edit sample in capture.samples {
    sample += F32(3.0 * (tau * order * engine_angle(F64(at) / capture.sample_rate)).sin())
  }

  expect verdicts(capture.report()) == [:healthy, :healthy]
}

// ---- Drawn gearboxes ----

// Adds up to one extra pulse for every ten real ones, and makes three gaps of up to four pulses.
fn Capture.damage_pulses(edit self, edit rng: Rng) {
  extras = rng.sample(@pulse_times, 1 + rng.below(@pulse_times.size / 10))
  for _ in 0..3 {
    start = rng.below(@pulse_times.size - 4)
    @pulse_times.remove_range(start, start + rng.between(1, 4))
  }

  for time in extras { @pulse_times.push(time + rng.float() / 25.0) }
  @pulse_times.sort()
}

test "missed and doubled pulses don't move the blame, wherever they fall" {
  var rng = random.new(each(3000..3200))
  var tractor = draw_tractor(edit rng, ordinary, turns: 80.0)
  chip = draw_chip(edit tractor, edit rng)
  var capture = tractor.capture()
  capture.damage_pulses(edit rng)
  report = capture.report()

  // Teeth are numbered from the report's first pulse, which may not be the real first.
  teeth = F64(tractor.tooth_count(chip.gear))
  passed = engine_angle(report.pulses[0].time).round() * tractor.mesh_order(chip.gear)

  // A chip's two peaks are 0.12 of a tooth from its middle, so they may then fall on two teeth.
  expected = [-0.15, 0.15].map(peak => {
    angle = F64(chip.tooth) + 0.5 + peak - passed
    (angle - teeth * (angle / teeth).floor()).to_int()
  })

  expect expected.has(blamed_tooth(chip, report))
}

test "pulses at twice or half the real rate get a verdict at most 1 time in 10" {
  set_time_limit(300s)
  step = each(0.5, 2.0)
  judged = count_errors(200, (edit rng) => {
    var tractor = draw_tractor(edit rng, ordinary, turns: 80.0)
    _ = draw_chip(edit tractor, edit rng)
    var capture = tractor.capture(), angle = 0.0

    // The fault lasts for most of the recording, or all of it.
    recovery = F64(tractor.tach_turns) * (0.7 + 0.6 * rng.float())
    capture.pulse_times.clear()
    while angle <= F64(tractor.tach_turns) {
      capture.pulse_times.push(engine_time(angle))
      angle += if angle < recovery or angle % 1.0 != 0.0 { step } else { 1.0 }
    }

    // With this allowance, a wrong rate that goes unnoticed can't be let off as too noisy.
    capture.report(Options { allowance: 1e9 }).shafts
      .any(shaft => shaft.verdict is not :untested(_))
  })

  expect judged <= 20
}

test "a chip that drowns out the meshing doesn't get good pulses doubted" {
  var rng = random.new(each(7000..7100))
  var tractor = draw_tractor(edit rng, ordinary)
  (tractor.loudness, tractor.noise) = ([0.025, 0.025, 0.025], 0.01)
  chip = draw_chip(edit tractor, edit rng)
  expect blamed_tooth(chip, tractor.capture().report()) == chip.tooth
}
