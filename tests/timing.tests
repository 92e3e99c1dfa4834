// Pulse times that are rounded, jittered, late or drifting.

import random { Rng }
import /gearbox { Options, Verdict }
import ./drawing { count_errors, draw_chip, draw_tractor, ordinary }
import ./reading { found_teeth, is_accused, shaft_of, verdicts }
import ./simulated { Capture, Chip, Tractor, steady_gear }

test "a shaft has bad timing once its meshing wanders by a 25th of a tooth" {
  // Half of the turns are within a quarter of the drift, so the wander is 0.37 of it.
  (drift, verdict) = each((0.1, Verdict.healthy), (0.13, Verdict.untested(:bad_timing)))
  var capture = steady_gear(320, 1.0)
  for edit time in capture.pulse_times { time *= 1.0 - drift / 16.0 / 23.0 }
  expect verdicts(capture.report()) == [verdict]
}

test "bad timing comes after too noisy, and doesn't clear a chip that shows" {
  var capture = Tractor { chips: [Chip { gear: 0, tooth: 4 }] }.capture()
  for edit time in capture.pulse_times { time *= 0.9999 }
  expect found_teeth(capture.report()) == [(0, 4)]
  expect capture.report().shafts[1].verdict == :untested(:bad_timing)
  expect capture.report(Options { allowance: 0.01 }).shafts[1].verdict == :untested(:too_noisy)
}

test "a slow shaft has bad timing even if its pulses' errors cancel over each turn" {
  var capture = Tractor { stages: [(6, 120)], tach_turns: 500 }.capture(), rng = random.new(1)
  expect capture.report().shafts[1].verdict == :healthy
  for turn, edit time in capture.pulse_times {
    time += 0.001 * (0.6 * F64(turn) + 0.1 * rng.float()).sin()
  }

  expect capture.report().shafts[1].verdict == :untested(:bad_timing)
}

test "a louder mesh at nearly the same frequency isn't taken for bad timing" {
  tractor = Tractor { stages: [(23, 47), (each(46, 48), 31)], loudness: [1.0, each(2.0, 4.0)] }
  expect verdicts(tractor.capture().report()) == [:healthy, :healthy, :healthy]
}

// ---- Drawn gearboxes ----

test "a sound gearbox isn't accused if pulse times are rounded to samples" {
  var rng = random.new(each(1000..1100))
  var capture = draw_tractor(edit rng, ordinary).capture()
  for edit time in capture.pulse_times {
    time = (time * capture.sample_rate).round() / capture.sample_rate
  }

  expect not is_accused(capture.report())
}

// Puts the pulses off by about `seconds`, through rounding, jitter, a delay or a clock that drifts.
fn Capture.mistime_pulses(edit self, edit rng: Rng, seconds: F64) {
  (kind, duration) = (rng.below(4), F64(@samples.size) / @sample_rate)
  for edit time in @pulse_times {
    time = match kind {
      0 => (time / seconds).round() * seconds
      1 => time + seconds * (rng.float() - 0.5)
      2 => time + 3.0 * seconds  // A delay matters only as far as the speed changes.
      else => time + seconds * time / duration
    }
  }
}

test "a sharp chip doesn't pass as healthy, however the pulse times are off" {
  set_time_limit(300s)
  passed = count_errors(300, (edit rng) => {
    var tractor = draw_tractor(edit rng, ordinary)
    chip = Chip { ..draw_chip(edit tractor, edit rng), sharpness: 16.0 }
    (tractor.chips, tractor.sample_rate) = ([chip], 2.0 * tractor.sample_rate)
    tractor.noise = 0.3

    // The error is up to twice the time that the chipped tooth is in mesh.
    tooth_seconds = 1.0 / (25.0 * tractor.mesh_order(chip.gear))
    var capture = tractor.capture()
    capture.mistime_pulses(edit rng, 2.0 * tooth_seconds * (1.0 - rng.float()))
    shaft_of(chip, capture.report()).verdict is :healthy
  })

  expect passed == 0
}
