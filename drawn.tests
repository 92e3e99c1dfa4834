// Tests on gearboxes that are drawn at random.

import random
import ./gearbox { Options, Shaft }
import ./tests/drawing { count_errors, draw_chip, draw_tractor, ordinary }
import ./tests/reading { is_accused }

test "an overloaded sensor doesn't get a sound gearbox accused" {
  set_time_limit(300s)
  accused = count_errors(300, (edit rng) => {
    var capture = draw_tractor(edit rng, ordinary).capture()
    (low, high) = (F32(-5.0 * rng.float()), F32(5.0 * rng.float()))
    for edit sample in capture.samples { sample = sample.clamp(low, high) }
    report = capture.report() catch :clipped { return false }
    is_accused(report)
  })

  expect accused == 0
}

// The shaft, less its verdict and its teeth's marks.
fn Shaft.measurements(take self) -> Shaft {
  @verdict = :untested(:too_few_turns)
  for edit tooth in @teeth { (tooth.is_suspicious, tooth.finding) = (false, none) }
  self
}

test "the minimum changes no measurement, and no shaft under it is judged" {
  var rng = random.new(each(8000..8100))
  var tractor = draw_tractor(edit rng, ordinary, turns: 2.0 + 30.0 * rng.float())
  _ = draw_chip(edit tractor, edit rng)
  (capture, min_turns) = (tractor.capture(), rng.between(3, 60))
  (lenient, strict) =
    (capture.report(Options { min_turns: 2 }), capture.report(Options { min_turns }))

  expect strict.pulses == lenient.pulses
  for number, shaft in strict.shafts {
    expect shaft.measurements() == lenient.shafts[number].measurements()
    if shaft.turns.size < min_turns { expect shaft == shaft.measurements() }
  }
}
