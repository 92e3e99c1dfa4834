// The detection limit, and vibration that drowns out a chip.

import random { Rng }
import /gearbox { Options, Report, Shaft, Verdict }
import ./drawing { count_errors, draw_chip, draw_din, draw_tractor, ordinary, small }
import ./reading { blamed_tooth, shaft_of, suspects, verdicts }
import ./simulated { Chip, Tractor }

test "in loud noise, a sound gearbox's slower shafts are healthy only with a larger allowance" {
  (capture, noisy) = (Tractor { noise: 1.5 }.capture(), Verdict.untested(:too_noisy))
  expect verdicts(capture.report()) == [:healthy, noisy, noisy]
  expect verdicts(capture.report(Options { allowance: 2.0 })) == [:healthy, :healthy, :healthy]
}

test "a shaft is too noisy just when its limit is over the allowance for its quietest gear" {
  loudness: List<F64> = each([2.0, 0.5], [0.5, 2.0])
  capture = Tractor { loudness }.capture()
  shaft = capture.report().shafts[1]
  needed = (shaft.detection_limit else panic("it has traces")) / 0.5

  expect capture.report(Options { allowance: 1.05 * needed }).shafts[1]
    == Shaft { ..shaft, verdict: :healthy }
  expect capture.report(Options { allowance: 0.95 * needed }).shafts[1]
    == Shaft { ..shaft, verdict: :untested(:too_noisy) }
}

test "a chip shows if it's well over the limit, and not if it's well under" {
  sound = Tractor {}.capture()
  limit = sound.report().shafts[0].detection_limit else panic("it has traces")

  // The simulated swing reaches 1.72, and is scaled to a multiple of the limit.
  (multiple, verdict) = each((1.5, Verdict.suspect), (0.5, Verdict.healthy))
  var chipped = Tractor { chips: [Chip { gear: 0, tooth: 4 }] }.capture()
  for at, edit sample in chipped.samples {
    sample = sound.samples[at] + (sample - sound.samples[at]) * F32(multiple * limit / 1.72)
  }

  expect chipped.report().shafts[0].verdict == verdict
}

test "a louder mesh, which averages out, doesn't hide a chip" {
  tractor = Tractor { chips: [Chip { gear: 3, tooth: 12 }], loudness: [6.0, 1.0] }
  expect suspects(tractor.capture().report().shafts[2], 3) == [12]
}

// ---- Drawn gearboxes ----

test "louder vibration from elsewhere hides at most 1 chip in 100" {
  set_time_limit(300s)
  missed = count_errors(300, (edit rng) => {
    var tractor = draw_tractor(edit rng, ordinary)
    chip = draw_chip(edit tractor, edit rng)
    draw_din(edit tractor, edit rng, chip.gear / 2)
    blamed_tooth(chip, tractor.capture().report()) != chip.tooth
  })

  expect missed <= 3
}

fn is_too_noisy(report: Report) -> Bool {
  report.shafts.any(shaft => shaft.verdict is :untested(:too_noisy))
}

test "with only small gears, at most 1 sound gearbox in 25 is too noisy" {
  set_time_limit(300s)
  noisy = count_errors(1000, (edit rng) => {
    is_too_noisy(draw_tractor(edit rng, small).capture().report())
  })

  expect noisy <= 40
}

test "with louder vibration from elsewhere, at most 1 sound gearbox in 4 is too noisy" {
  set_time_limit(300s)
  noisy = count_errors(300, (edit rng) => {
    var tractor = draw_tractor(edit rng, ordinary)
    draw_din(edit tractor, edit rng, 0)
    is_too_noisy(tractor.capture().report())
  })

  expect noisy <= 75
}

// Adds noise, or a pump that may follow shaft 0, up to 4 times as loud as the meshing.
fn Tractor.draw_masking(edit self, edit rng: Rng) {
  level = 4.0 * rng.float()
  match rng.below(3) {
    0 => @noise = level
    1 => (@pump, @pump_order) = (level, F64(rng.between(9, 40)))
    else => (@pump, @pump_order) = (level, 40.0 * rng.float())
  }
}

test "a chip that's drowned out doesn't pass as healthy" {
  set_time_limit(300s)
  passed = count_errors(300, (edit rng) => {
    var tractor = draw_tractor(edit rng, ordinary)
    chip = draw_chip(edit tractor, edit rng)
    tractor.draw_masking(edit rng)
    shaft_of(chip, tractor.capture().report()).verdict is :healthy
  })

  expect passed == 0
}
