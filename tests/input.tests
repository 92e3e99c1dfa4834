// Input that's refused, and input that's absurd but has to get a report.

import random
import /gearbox { Finding, Options, default_options }
import /src/problem { Problem }
import /src/ratio { direct }
import /src/train { Gear, Mesh }
import ./drawing { count_errors, draw_tractor, ordinary }
import ./reading { is_accused }
import ./simulated { Capture, Tractor }

expect default_options() == Options { min_turns: 20, suspicious_score: 6.0, allowance: 1.0 }

test "options that could pass anything as healthy are refused" {
  capture = Tractor { tach_turns: 1 }.capture()
  expect capture.report(Options { min_turns: each(1, 0, -1) }) fails :bad_min_turns
  suspicious_score = each(0.0, F64.nan(), F64.infinity())
  expect capture.report(Options { suspicious_score }) fails :bad_suspicious_score
}

test "an allowance that isn't finite and positive is refused" {
  allowance = each(0.0, -1.0, F64.infinity(), F64.nan())
  expect Tractor { tach_turns: 1 }.capture().report(Options { allowance }) fails :bad_allowance
}

test "every other refusal comes before clipping" {
  var capture = Tractor { tach_turns: 2 }.capture()
  for edit sample in capture.samples { sample = sample.clamp(-1.0, 1.0) }
  expect capture.report() fails :clipped
  expect capture.report(Options { allowance: 0.0 }) fails :bad_allowance
  expect Capture { ..capture, meshes: [] }.report() fails :shaft_not_driven(1)
  expect Capture { ..capture, pulse_times: [1.0, 0.0] }.report() fails :bad_pulse_time(1)
}

expect Problem.clipped.message() == "the recording is clipped: lower the sensor's gain"

test "a train of idlers is accepted, however long and however it's listed" (seed: u32) {
  var rng = random.new(seed), capture = Capture { sample_rate: 1.0 }
  for shaft in 0..rng.between(1, 30) {
    capture.gears.push(Gear { shaft, teeth: rng.between(6, 200) })
    if shaft == 0 { continue }

    flip = rng.below(2)
    capture.meshes.push(Mesh { first: shaft - 1 + flip, second: shaft - flip })
  }

  rng.shuffle(edit capture.meshes)
  shafts = capture.report().shafts
  for number, gear in capture.gears {
    expect shafts[number].ratio == direct.through(capture.gears[0].teeth, gear.teeth)
  }
}

test "any added gear is analyzed, or refused with a reason" (gear: Gear, meshes: List<Mesh>) {
  var capture = Tractor { tach_turns: 12 }.capture()
  capture.gears.push(gear)
  capture.meshes.extend(meshes)
  report = capture.report(Options { min_turns: 2 }) catch problem {
    expect not problem.message().is_empty()
    return
  }

  expect report.shafts.size == max(3, gear.shaft + 1)
}

fn is_in_range(found: Finding) -> Bool {
  0.0 <= found.angle < 360.0 and found.score.is_finite() and 0.0 < found.height < F64.infinity()
}

test "absurd but valid input gets a report, in finite numbers" (seed: u32) {
  var rng = random.new(seed)
  sample_rate = 10.0.powi(rng.between(-304, 308))
  var capture = Capture { sample_rate, meshes: [Mesh { first: 0, second: 1 }] }
  for shaft in 0..2 {
    teeth_bits = if rng.chance(0.8) { 5 } else { rng.below(63) }
    capture.gears.push(Gear { shaft, teeth: 6 + rng.below(1 << teeth_bits) })
  }

  loudness = 3.0 * 10.0.powi(rng.between(-45, 38))
  for _ in 0..2000 {
    capture.samples.push(F32(loudness * (2.0 * rng.float() - 1.0)))
  }

  capture.add_lone_extremes(F32(loudness))

  var position = -10.0, period = 1.0 + 100.0 * rng.float()
  growth = 0.9 + 0.2 * rng.float()
  while position < 2100.0 and capture.pulse_times.size < 300 {
    capture.pulse_times.push(position / sample_rate)
    (position, period) = (position + period, period * growth)
  }

  for shaft in capture.report(Options { min_turns: 2 }).shafts {
    expect (shaft.average + shaft.residual).all(value => value.is_finite())
    expect shaft.teeth.all(tooth => tooth.score.is_finite())
    if shaft.detection_limit is some(limit) { expect 0.0 <= limit < F64.infinity() }
  }

  expect capture.report(Options { min_turns: 2, suspicious_score: 1.0 }).findings.all(is_in_range)
}

// This aims at the two panics that aren't ruled out by proof.
test "the wildest speed that's trusted stays inside the recording, at any scale" (seed: u32) {
  var rng = random.new(seed), positions: List<F64> = [0.0]
  var period = 40.0, change = 0.0
  for turn in 0..rng.between(20, 60) {
    // The speed swerves as hard as a steady beat allows, until it's changing by nearly 10% a turn.
    is_slowing = if 20.0 < period < 200.0 { rng.chance(0.5 + 4.0 * change) } else { period < 40.0 }
    change = (change + if is_slowing { 0.0199 } else { -0.0199 }).clamp(-0.0999, 0.0999)
    period *= 1.0 + change
    positions.push(positions[turn] + period)
  }

  // The last pulse is on the last sample or just before it, and may have about the largest time.
  end = positions[positions.size - 1]
  sample_rate = each(end / 1.79e308, 1.0, 1.79e308)
  var capture = Capture { sample_rate, meshes: [Mesh { first: 0, second: 1 }] }
  capture.pulse_times = positions.map(position => position / sample_rate)
  for shaft in 0..2 { capture.gears.push(Gear { shaft, teeth: rng.between(6, 9) }) }

  loudness = each(F32.max_value().nextafter(0.0), F32.from_bits(1))
  while F64(capture.samples.size - 1) < end {
    capture.samples.push(if rng.chance(0.5) { loudness } else { -loudness })
  }

  capture.add_lone_extremes(loudness)
  report = capture.report(Options { min_turns: 2 })
  expect report.pulses.size == positions.size
  for shaft in report.shafts {
    expect not shaft.average.is_empty()
    expect (shaft.average + shaft.residual).all(value => value.is_finite())
    expect shaft.teeth.all(tooth => tooth.score.is_finite())
    if shaft.detection_limit is some(limit) { expect 0.0 <= limit < F64.infinity() }
  }

  // At this score, noise makes faults on both shafts, whose echoes are then taken out.
  expect capture.report(Options { min_turns: 2, suspicious_score: 1.0 }).findings.all(is_in_range)
}

// ---- Drawn gearboxes ----

test "an overloaded sensor doesn't get a sound gearbox accused" {
  set_time_limit(300s)
  accused = count_errors(300, (edit rng) => {
    var capture = draw_tractor(edit rng, ordinary).capture()
    (low, high) = (F32(-5.0 * rng.float()), F32(5.0 * rng.float()))
    for edit sample in capture.samples { sample = sample.clamp(low, high) }
    report = capture.report() catch :clipped { return false }
    is_accused(report)
  })

  expect accused == 0
}
