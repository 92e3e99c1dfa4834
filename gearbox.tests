import math { tau }
import random
import ./tests/reading { suspects, verdicts }
import ./tests/simulated { Capture, Chip, Tractor, engine_angle, steady_gear }

test "a shaft with one turn too few is untested" {
  capture = Tractor {}.capture()
  expect capture.report(Options { min_turns: 34 }).shafts[2].verdict == :healthy

  report = capture.report(Options { min_turns: 35 })
  expect verdicts(report) == [:healthy, :healthy, :untested(:too_few_turns)]
  expect report.shafts.map(shaft => shaft.turns.size) == [118, 57, 34]
}

test "a shaft has traces, teeth and a limit from 2 turns up" {
  turns = each(1, 2)
  shaft = Tractor { tach_turns: 6 + 3 * turns }.capture().report().shafts[2]
  expect shaft.verdict == :untested(:too_few_turns) and shaft.turns.size == turns
  expect (shaft.average.size, shaft.residual.size, shaft.teeth.size)
    == if turns == 2 { (1024, 1024, 31) } else { (0, 0, 0) }
  expect (shaft.detection_limit is not none) == (turns == 2)
}

test "a chip on a shaft with too few turns is ranked first, but the shaft stays untested" {
  capture = Tractor { chips: [Chip { gear: 3, tooth: 12 }] }.capture()
  expect suspects(capture.report(Options { min_turns: 34 }).shafts[2], 3) == [12]

  report = capture.report(Options { min_turns: 35 })
  expect verdicts(report) == [:healthy, :healthy, :untested(:too_few_turns)]
  expect report.findings.is_empty()

  ranked = report.shafts[2].teeth
  expect ranked[0].number == 12 and ranked[0].score > 6.0
  expect ranked.all(tooth => not tooth.is_suspicious and tooth.finding is none)
}

expect default_options() == Options { min_turns: 20, suspicious_score: 6.0, allowance: 1.0 }

test "the average keeps the meshing, and the residual doesn't" {
  shaft = Tractor { stages: [(23, 47)], noise: 0.0 }.capture().report().shafts[0]
  expect shaft.average.size == 512 and shaft.residual.size == 512

  for point, value in shaft.average {
    radians = tau * F64(point) / 512.0
    meshing = (1.0 + 0.2 * radians.sin()) * ((23.0 * radians).sin() + 0.3 * (46.0 * radians).cos())
    expect (value - (0.5 * (2.0 * radians).sin() + meshing)).abs() < 0.03

    // Scoring allows for a resampling error of 0.2% of the average's range, which is over 3.
    expect shaft.residual[point].abs() < 0.002 * 3.0
  }
}

test "the residual's highest peak is the chip, at about its real height" {
  residual = Tractor { chips: [Chip { gear: 0, tooth: 4 }] }.capture().report().shafts[0].residual
  peak = residual.find_max_by(value => value.abs()) else panic("there's a trace")
  expect peak * 23 / residual.size == 4

  // The simulated swing reaches 1.72.
  expect (residual[peak].abs() - 1.72).abs() < 0.2
}

test "each turn that's reported has an equal share in the average, and no other has any" {
  (number, speed) = each((0, 1.0), (1, 23.0 / 47.0), (2, 437.0 / 1457.0))
  var capture = Tractor {}.capture(), rng = random.new(1)
  capture.pulse_times.remove(50)

  // Every turn of this shaft has one smooth hump, of a height of its own.
  heights = List.filled_by(121, _ => rng.float())
  for at, edit sample in capture.samples {
    angle = speed * engine_angle(F64(at) / capture.sample_rate)
    turn = angle.to_int() else panic("the angle is finite")
    sample = F32(heights[turn] * (1.0 - (tau * angle).cos()))
  }

  shaft = capture.report().shafts[number]
  expect shaft.turns.size == [118 - 4, 57 - 3, 34 - 2][number]  // Some turns touch the gap.
  height = shaft.turns.sum(turn => heights[turn]) / F64(shaft.turns.size)
  for point, value in shaft.average {
    expect (value - height * (1.0 - (tau * F64(point) / F64(shaft.average.size)).cos())).abs()
      < 1e-4
  }
}

test "options that could pass anything as healthy are refused" {
  capture = Tractor { tach_turns: 1 }.capture()
  expect capture.report(Options { min_turns: each(1, 0, -1) }) fails :bad_min_turns
  suspicious_score = each(0.0, F64.nan(), F64.infinity())
  expect capture.report(Options { suspicious_score }) fails :bad_suspicious_score
}

test "an allowance that isn't finite and positive is refused" {
  allowance = each(0.0, -1.0, F64.infinity(), F64.nan())
  expect Tractor { tach_turns: 1 }.capture().report(Options { allowance }) fails :bad_allowance
}

test "every other refusal comes before clipping" {
  var capture = Tractor { tach_turns: 2 }.capture()
  for edit sample in capture.samples { sample = sample.clamp(-1.0, 1.0) }
  expect capture.report() fails :clipped
  expect capture.report(Options { allowance: 0.0 }) fails :bad_allowance
  expect Capture { ..capture, meshes: [] }.report() fails :shaft_not_driven(1)
  expect Capture { ..capture, pulse_times: [1.0, 0.0] }.report() fails :bad_pulse_time(1)
}

expect Problem.clipped.message() == "the recording is clipped: lower the sensor's gain"

test "a shaft isn't healthy unless each of its gears is heard" {
  unheard = Verdict.untested(:meshing_not_heard)
  expect verdicts(Tractor { silent_stage: 0 }.capture().report()) == [unheard, unheard, :healthy]
  expect verdicts(Tractor { silent_stage: 1 }.capture().report()) == [:healthy, unheard, unheard]
}

test "a wrong tooth count doesn't let the shafts behind it pass" {
  var capture = Tractor { chips: [Chip { gear: 3, tooth: 12 }] }.capture()
  capture.gears[1].teeth = 48
  unheard = Verdict.untested(:meshing_not_heard)
  expect verdicts(capture.report()) == [:healthy, unheard, unheard]
}

test "a gear that meshes too fast for the sample rate is untested" {
  too_slow = Verdict.untested(:sampled_too_slowly)
  expect verdicts(Tractor { sample_rate: 1000.0 }.capture().report())
    == [too_slow, too_slow, :untested(:needs_faster_sampling)]
}

test "a shaft is averaged with over 2 samples for each tooth, and can be healthy from 5" {
  coarse = Verdict.untested(:needs_faster_sampling)
  (samples_per_turn, verdict, turns) = each(
    (32, Verdict.untested(:sampled_too_slowly), 0),
    (33, coarse, 23),
    (79, coarse, 23),
    (80, Verdict.healthy, 23),
  )

  shaft = steady_gear(samples_per_turn, 1.0).report().shafts[0]
  expect shaft.verdict == verdict and shaft.turns.size == turns
}

test "too few turns comes first, then faster sampling, meshing not heard and too noisy" {
  (min_turns, samples_per_turn, loudness, reason) = each(
    (24, 79, 0.0, Untested.too_few_turns),
    (20, 79, 0.0, Untested.needs_faster_sampling),
    (20, 79, 1.0, Untested.needs_faster_sampling),
    (20, 80, 0.0, Untested.meshing_not_heard),
    (20, 80, 1.0, Untested.too_noisy),
  )

  var capture = steady_gear(samples_per_turn, loudness), rng = random.new(1)
  for edit sample in capture.samples { sample += F32(0.1 * rng.normal()) }
  expect verdicts(capture.report(Options { min_turns, allowance: 0.01 })) == [:untested(reason)]
}

test "a trace has at least 8 points for each tooth, however few the samples" {
  shaft = Tractor { stages: [(23, 47)], sample_rate: 1400.0 }.capture().report().shafts[0]
  expect shaft.average.size == 256
}

fn is_in_range(found: Finding) -> Bool {
  0.0 <= found.angle < 360.0 and found.score.is_finite() and 0.0 < found.height < F64.infinity()
}

test "absurd but valid input gets a report, in finite numbers" (seed: u32) {
  var rng = random.new(seed)
  sample_rate = 10.0.powi(rng.between(-304, 308))
  var capture = Capture { sample_rate, meshes: [Mesh { first: 0, second: 1 }] }
  for shaft in 0..2 {
    teeth_bits = if rng.chance(0.8) { 5 } else { rng.below(63) }
    capture.gears.push(Gear { shaft, teeth: 6 + rng.below(1 << teeth_bits) })
  }

  loudness = 3.0 * 10.0.powi(rng.between(-45, 38))
  for _ in 0..2000 {
    capture.samples.push(F32(loudness * (2.0 * rng.float() - 1.0)))
  }

  capture.add_lone_extremes(F32(loudness))

  var position = -10.0, period = 1.0 + 100.0 * rng.float()
  growth = 0.9 + 0.2 * rng.float()
  while position < 2100.0 and capture.pulse_times.size < 300 {
    capture.pulse_times.push(position / sample_rate)
    (position, period) = (position + period, period * growth)
  }

  for shaft in capture.report(Options { min_turns: 2 }).shafts {
    expect (shaft.average + shaft.residual).all(value => value.is_finite())
    expect shaft.teeth.all(tooth => tooth.score.is_finite())
    if shaft.detection_limit is some(limit) { expect 0.0 <= limit < F64.infinity() }
  }

  expect capture.report(Options { min_turns: 2, suspicious_score: 1.0 }).findings.all(is_in_range)
}

// This aims at the two panics that aren't ruled out by proof.
test "the wildest speed that's trusted stays inside the recording, at any scale" (seed: u32) {
  var rng = random.new(seed), positions: List<F64> = [0.0]
  var period = 40.0, change = 0.0
  for turn in 0..rng.between(20, 60) {
    // The speed swerves as hard as a steady beat allows, until it's changing by nearly 10% a turn.
    is_slowing = if 20.0 < period < 200.0 { rng.chance(0.5 + 4.0 * change) } else { period < 40.0 }
    change = (change + if is_slowing { 0.0199 } else { -0.0199 }).clamp(-0.0999, 0.0999)
    period *= 1.0 + change
    positions.push(positions[turn] + period)
  }

  // The last pulse is on the last sample or just before it, and may have about the largest time.
  end = positions[positions.size - 1]
  sample_rate = each(end / 1.79e308, 1.0, 1.79e308)
  var capture = Capture { sample_rate, meshes: [Mesh { first: 0, second: 1 }] }
  capture.pulse_times = positions.map(position => position / sample_rate)
  for shaft in 0..2 { capture.gears.push(Gear { shaft, teeth: rng.between(6, 9) }) }

  loudness = each(F32.max_value().nextafter(0.0), F32.from_bits(1))
  while F64(capture.samples.size - 1) < end {
    capture.samples.push(if rng.chance(0.5) { loudness } else { -loudness })
  }

  capture.add_lone_extremes(loudness)
  report = capture.report(Options { min_turns: 2 })
  expect report.pulses.size == positions.size
  for shaft in report.shafts {
    expect not shaft.average.is_empty()
    expect (shaft.average + shaft.residual).all(value => value.is_finite())
    expect shaft.teeth.all(tooth => tooth.score.is_finite())
    if shaft.detection_limit is some(limit) { expect 0.0 <= limit < F64.infinity() }
  }

  // At this score, noise makes faults on both shafts, whose echoes are then taken out.
  expect capture.report(Options { min_turns: 2, suspicious_score: 1.0 }).findings.all(is_in_range)
}

test "a train of idlers is accepted, however long and however it's listed" (seed: u32) {
  var rng = random.new(seed), capture = Capture { sample_rate: 1.0 }
  for shaft in 0..rng.between(1, 30) {
    capture.gears.push(Gear { shaft, teeth: rng.between(6, 200) })
    if shaft == 0 { continue }

    flip = rng.below(2)
    capture.meshes.push(Mesh { first: shaft - 1 + flip, second: shaft - flip })
  }

  rng.shuffle(edit capture.meshes)
  shafts = capture.report().shafts
  for number, gear in capture.gears {
    expect shafts[number].ratio == direct.through(capture.gears[0].teeth, gear.teeth)
  }
}

test "any added gear is analyzed, or refused with a reason" (gear: Gear, meshes: List<Mesh>) {
  var capture = Tractor { tach_turns: 12 }.capture()
  capture.gears.push(gear)
  capture.meshes.extend(meshes)
  report = capture.report(Options { min_turns: 2 }) catch problem {
    expect not problem.message().is_empty()
    return
  }

  expect report.shafts.size == max(3, gear.shaft + 1)
}
