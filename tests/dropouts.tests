// A vibration sensor that's dead, or works for only part of the test.

import random { Rng }
import /gearbox { GearTooth, Options, Report, Verdict }
import ./drawing { count_errors, draw_chip, draw_tractor, ordinary }
import ./reading { found_teeth, is_named, verdicts }
import ./simulated { Capture, Chip, Tractor, engine_angle }

test "a dead vibration sensor leaves every shaft untested" {
  var capture = Tractor {}.capture(), rng = random.new(1)
  (offset, hiss) = each((0.0, 0.0), (9.8, 0.0), (9.8, 0.01))
  for edit sample in capture.samples { sample = F32(offset + hiss * rng.normal()) }
  expect verdicts(capture.report()) == List.filled(3, Verdict.untested(:meshing_not_heard))
}

test "a vibration sensor that dies after a few turns leaves every shaft untested" {
  var capture = Tractor { chips: [Chip { gear: 3, tooth: 12 }] }.capture()
  for edit sample in capture.samples[capture.samples.size / 10..] { sample = 0.0 }
  expect verdicts(capture.report()) == List.filled(3, Verdict.untested(:meshing_not_heard))
}

// Silences the sensor once shaft 0 has made that many `turns`.
fn Capture.lose_sensor(edit self, turns: F64) {
  for at, edit sample in @samples {
    if engine_angle(F64(at) / @sample_rate) >= turns { sample = 0.0 }
  }
}

test "a shaft is judged from 20 live turns up, whether it's sound or chipped" {
  chips = each(List<Chip>(), [Chip { gear: 3, tooth: 12 }])
  verdict: Verdict = if chips.is_empty() { :healthy } else { :suspect }
  var capture = Tractor { chips }.capture()

  // Shaft 2's 20th usable turn ends after 70.02 of shaft 0's.
  capture.lose_sensor(71.5)
  expect verdicts(capture.report()) == [:healthy, :healthy, verdict]

  capture.lose_sensor(69.9)
  expect verdicts(capture.report()) == [:healthy, :healthy, :untested(:meshing_not_heard)]
}

test "a chip with too few live turns is suspect if its echo would be blamed instead" {
  var capture = Tractor { stages: [(20, 40)], chips: [Chip { gear: 1, tooth: 27 }] }.capture()
  capture.lose_sensor(30.0)
  report = capture.report()
  expect found_teeth(report) == [(1, 27)] and verdicts(report) == [:untested(:masked), :suspect]
}

test "a chip is found even if the sensor is knocked off, or loses its offset" {
  (knock, offset) = each((300.0, F32(0.0)), (0.0, F32(100.0)))
  var capture = Tractor { chips: [Chip { gear: 0, tooth: 4 }] }.capture()
  capture.knock(7000, knock, 0.02, 0.005)
  for edit sample in capture.samples { sample += offset }
  capture.lose_sensor(40.5)
  capture.add_lone_extremes(1000.0)
  expect found_teeth(capture.report()) == [(0, 4)]
}

test "the quiet between a very loud chip's blows isn't a dead sensor" {
  chips: List<Chip> = [Chip { gear: 1, tooth: 27, scale: 100.0 }]
  report = Tractor { stages: [(20, each(40, 60, 61))], chips }.capture().report()
  expect report.findings[0].teeth == [GearTooth { gear: 1, number: 27 }]
}

// ---- Drawn gearboxes ----

test "a shaft is healthy only if the vibration sensor worked for enough of its turns" {
  var rng = random.new(each(6000..6200))
  var capture = draw_tractor(edit rng, ordinary).capture()

  // The sensor works from `start` to `end`, and otherwise sticks at `level`, perhaps with a hiss.
  working = 1 + rng.below(capture.samples.size * 3 / 4)
  start = rng.below(capture.samples.size - working)
  end = start + working
  (level, hiss) = ([0.0, 0.0, 2.0][rng.below(3)], [0.0, 0.01, 0.1][rng.below(3)])
  for at, edit sample in capture.samples {
    if not start <= at < end { sample = F32(level + hiss * rng.normal()) }
  }

  // A sensor that sticks at its highest value can't be told from an overloaded one.
  if hiss == 0.0 and capture.samples.max() == F32(level) {
    expect capture.report() fails :clipped
    return
  }

  [first, last] = [start, end].map(at => engine_angle(F64(at) / capture.sample_rate)) else never

  // In the loudest noise, 30 turns can leave a limit just over the default allowance.
  for shaft in capture.report(Options { allowance: 1.1 }).shafts {
    turns = (last - first) * shaft.ratio.to_float()
    if turns < 20.0 { expect shaft.verdict is :untested(:meshing_not_heard) }
    if turns > 30.0 { expect shaft.verdict is :healthy }
  }
}

// A time for which the sensor worked, from one angle of shaft 0 to another.
data Spell { start: F64, end: F64 }

// Leaves the sensor working at the start, at the end, or for one or many spells in between. At
// other times it's silent, or hisses.
fn Capture.draw_spells(edit self, edit rng: Rng) -> List<Spell> {
  count = [1, 1, 1, rng.between(2, 30)][rng.below(4)]
  (period, share) = (F64(@pulse_times.size) / F64(count), rng.float().powi(2))
  spells = List.filled_by(count, earlier => {
    start = period * (F64(earlier) + (1.0 - share) * [0.0, rng.float(), 1.0][rng.below(3)])
    Spell { start, end: start + share * period }
  })

  hiss = [0.0, 0.01, 0.1][rng.below(3)]
  for at, edit sample in @samples {
    angle = engine_angle(F64(at) / @sample_rate)
    if not spells.any(spell => spell.start <= angle < spell.end) {
      sample = F32(hiss * rng.normal())
    }
  }

  // With next to nothing else, silence could be the highest or lowest value, and count as clipping.
  (@samples[0], @samples[1]) = (1.0, -1.0)
  spells
}

// Whether there's a finding on a sound shaft, or on one whose chip no finding names.
fn is_misleading(report: Report, chips: [Chip]) -> Bool {
  named = chips.filter(chip => is_named(chip, report))
  report.findings.any(found => not named.any(chip => found.shafts.has(chip.shaft())))
}

test "a sensor that stops and starts gets no sound shaft accused" {
  set_time_limit(300s)
  has_chip = each(false, true)
  accused = count_errors(500, (edit rng) => {
    var tractor = draw_tractor(edit rng, ordinary)
    if has_chip { _ = draw_chip(edit tractor, edit rng) }
    var capture = tractor.capture()
    _ = capture.draw_spells(edit rng)
    is_misleading(capture.report(), tractor.chips)
  })

  expect accused == 0
}

// A sensor that cuts out again and again may leave a slow shaft with no live turns at all.
test "few live turns get at most 1 echo in 50 blamed, and none if the sensor worked just once" {
  set_time_limit(300s)
  accused = count_errors(300, (edit rng) => {
    var tractor = draw_tractor(edit rng, ordinary)
    (driver, reduction) = (rng.between(13, 20), rng.between(2, 5))
    (tractor.stages, tractor.tach_turns) = ([(driver, reduction * driver)], 40 * reduction)
    tractor.chips = [Chip { gear: 1, tooth: rng.below(reduction * driver) }]
    var capture = tractor.capture()
    spells = capture.draw_spells(edit rng)
    is_wrong = is_misleading(capture.report(), tractor.chips)
    expect not is_wrong or spells.size > 1
    is_wrong
  })

  expect accused <= 6
}

test "a chip is found if its shaft has enough live turns, however many are dead" {
  set_time_limit(300s)
  missed = count_errors(200, (edit rng) => {
    var tractor = Tractor { ..draw_tractor(edit rng, ordinary, turns: 120.0), noise: 0.3 }
    chip = Chip { ..draw_chip(edit tractor, edit rng), scale: 0.6 }
    tractor.chips = [chip]
    var capture = tractor.capture()
    spells = capture.draw_spells(edit rng)
    report = capture.report()

    // A spell may lose a turn of shaft 0 at each end, and then part of a turn of the chip's shaft.
    speed = tractor.speed(chip.shaft())
    turns = spells.sum(spell => max((spell.end - spell.start - 2.0) * speed - 2.0, 0.0))
    turns >= 20.0 and not is_named(chip, report)
  })

  expect missed == 0
}
