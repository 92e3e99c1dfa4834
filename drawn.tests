// Rules 4 and 5, the findings, and the rates of error, on gearboxes that are drawn at random.
//
// The seeds are fixed, because a verdict is statistical: noise alone gets about one sound gearbox
// in a few thousand accused, so fresh seeds would fail now and then with nothing wrong.

import math { tau }
import random { Rng }
import ./gearbox { GearTooth, Options, Report, Shaft }
import ./simulated { Capture, Chip, Harmonic, Tractor, engine_angle, engine_time }

// The range of every gear's tooth count.
data Sizes { fewest: Int, most: Int }

const ordinary = Sizes { fewest: 13, most: 60 }
const small = Sizes { fewest: 6, most: 12 }

// Draws one to three stages. The slowest shaft makes `turns` turns, and the fastest mesh gets 10 to
// 16 samples for each tooth.
fn draw_tractor(edit rng: Rng, sizes: Sizes, turns: F64 = 40.0) -> Tractor {
  var stages = List<(Int, Int)>(), speed = 1.0, slowest = 1.0, fastest_mesh = 0.0
  for _ in 0..rng.between(1, 3) {
    driver = rng.between(sizes.fewest, sizes.most)
    driven = rng.between(sizes.fewest, sizes.most)
    stages.push((driver, driven))
    fastest_mesh = max(fastest_mesh, speed * F64(driver))
    speed *= F64(driver) / F64(driven)
    slowest = min(slowest, speed)
  }

  Tractor {
    stages,
    noise: [0.0, 0.02, 0.3, 1.0][rng.below(4)],
    tach_turns: (turns / slowest).to_int() else panic("a speed is positive"),
    sample_rate: 25.0 * fastest_mesh * (10.0 + 6.0 * rng.float()),
    seed: rng.below(1_000_000),
  }
}

fn Tractor.tooth_count(self, gear: Int) -> Int {
  (driver, driven) = @stages[gear / 2]
  if gear % 2 == 0 { driver } else { driven }
}

fn Tractor.draw_chip(edit self, edit rng: Rng) -> Chip {
  gear = rng.below(2 * @stages.size)
  chip = Chip { gear, tooth: rng.below(@tooth_count(gear)) }
  @chips.push(chip)
  chip
}

fn Chip.shaft(self) -> Int { (@gear + 1) / 2 }
fn Chip.shaft_in(self, report: Report) -> Shaft { report.shafts[@shaft()] }

// The gear's first tooth in the ranking, if that's suspicious.
fn Chip.blamed_tooth(self, report: Report) -> Int? {
  first = try @shaft_in(report).teeth.first_where(tooth => tooth.gear == @gear)
  if first.is_suspicious { first.number } else { none }
}

test "a sound gearbox is healthy" {
  var rng = random.new(each(0..300))
  report = draw_tractor(edit rng, ordinary).capture().report()
  expect report.shafts.all(shaft => shaft.verdict is :healthy)
}

test "a sound gearbox isn't accused if pulse times are rounded to samples" {
  var rng = random.new(each(1000..1100))
  var capture = draw_tractor(edit rng, ordinary).capture()
  for edit time in capture.pulse_times {
    time = (time * capture.sample_rate).round() / capture.sample_rate
  }

  expect not capture.report().shafts.any(shaft => shaft.verdict is :suspect)
}

test "a chipped tooth is ranked first on its gear" {
  var rng = random.new(each(2000..2300))
  var tractor = draw_tractor(edit rng, ordinary)
  chip = tractor.draw_chip(edit rng)
  report = tractor.capture().report()
  expect chip.blamed_tooth(report) == chip.tooth
  expect chip.shaft_in(report).verdict == :suspect
}

// Counts the seeds for which `goes_wrong` is true.
fn count_errors(seeds: Size, goes_wrong: fn(edit Rng) -> Bool) -> Int {
  var errors = 0
  for seed in 0..seeds {
    var rng = random.new(seed)
    if goes_wrong(edit rng) { errors += 1 }
  }

  errors
}

fn Shaft.highest_score(self) -> F64 { @teeth.first()?.score else 0.0 }

test "at most 1 chip in 5 also marks another shaft" {
  set_time_limit(300s)
  spread = count_errors(300, (edit rng) => {
    var tractor = draw_tractor(edit rng, ordinary)
    _ = tractor.draw_chip(edit rng)
    shafts = tractor.capture().report().shafts
    shafts.count(shaft => shaft.teeth.any(tooth => tooth.is_suspicious)) > 1
  })

  expect spread <= 60
}

test "at most 1 chip in 30 scores higher on another shaft" {
  set_time_limit(300s)
  misled = count_errors(300, (edit rng) => {
    var tractor = draw_tractor(edit rng, ordinary)
    chip = tractor.draw_chip(edit rng)
    report = tractor.capture().report()
    report.shafts.any(shaft => shaft.highest_score() > chip.shaft_in(report).highest_score())
  })

  expect misled <= 10
}

// The tones of small gears can add up to the very shape of a chip, so some errors have to remain.
test "with only small gears, at most 1 sound gearbox in 200 is accused" {
  set_time_limit(300s)
  accused = count_errors(1000, (edit rng) => {
    draw_tractor(edit rng, small).capture().report().shafts.any(shaft => shaft.verdict is :suspect)
  })

  expect accused <= 5
}

test "with only small gears, at most 1 chip in 200 is missed" {
  set_time_limit(300s)
  missed = count_errors(1000, (edit rng) => {
    var tractor = draw_tractor(edit rng, small)
    chip = tractor.draw_chip(edit rng)
    chip.blamed_tooth(tractor.capture().report()) != chip.tooth
  })

  expect missed <= 5
}

// Adds up to one extra pulse for every ten real ones, and makes three gaps of up to four pulses.
fn Capture.damage_pulses(edit self, edit rng: Rng) {
  extras = rng.sample(@pulse_times, 1 + rng.below(@pulse_times.size / 10))
  for _ in 0..3 {
    start = rng.below(@pulse_times.size - 4)
    @pulse_times.remove_range(start, start + rng.between(1, 4))
  }

  for time in extras { @pulse_times.push(time + rng.float() / 25.0) }
  @pulse_times.sort()
}

test "missed and doubled pulses don't move the blame" {
  var rng = random.new(each(3000..3200))
  var tractor = draw_tractor(edit rng, ordinary, turns: 80.0)
  chip = tractor.draw_chip(edit rng)
  var capture = tractor.capture()
  capture.damage_pulses(edit rng)
  report = capture.report()

  // Teeth are numbered from the report's first pulse, which may not be the real first.
  teeth = F64(tractor.tooth_count(chip.gear))
  var passed = engine_angle(report.pulses[0].time).round() * teeth
  for (driver, driven) in tractor.stages[..(chip.gear + 1) / 2] {
    passed *= F64(driver) / F64(driven)
  }

  // A chip's two peaks are 0.12 of a tooth from its middle, so they may then fall on two teeth.
  expected = [-0.15, 0.15].map(peak => {
    angle = F64(chip.tooth) + 0.5 + peak - passed
    (angle - teeth * (angle / teeth).floor()).to_int()
  })

  expect expected.has(chip.blamed_tooth(report))
}

// Puts the pulses off by about `seconds`, through rounding, jitter, a delay or a clock that drifts.
fn Capture.mistime_pulses(edit self, edit rng: Rng, seconds: F64) {
  (kind, duration) = (rng.below(4), F64(@samples.size) / @sample_rate)
  for edit time in @pulse_times {
    time = match kind {
      0 => (time / seconds).round() * seconds
      1 => time + seconds * (rng.float() - 0.5)
      2 => time + 3.0 * seconds  // A delay matters only as far as the speed changes.
      else => time + seconds * time / duration
    }
  }
}

test "a sharp chip doesn't pass as healthy, however the pulse times are off" {
  set_time_limit(300s)
  passed = count_errors(300, (edit rng) => {
    var tractor = draw_tractor(edit rng, ordinary)
    chip = Chip { ..tractor.draw_chip(edit rng), sharpness: 16.0 }
    (tractor.chips, tractor.sample_rate) = ([chip], 2.0 * tractor.sample_rate)
    tractor.noise = 0.3

    // The error is up to twice the time that the chipped tooth is in mesh.
    var tooth_seconds = 1.0 / (25.0 * F64(tractor.tooth_count(chip.gear)))
    for (driver, driven) in tractor.stages[..chip.shaft()] {
      tooth_seconds *= F64(driven) / F64(driver)
    }

    var capture = tractor.capture()
    capture.mistime_pulses(edit rng, 2.0 * tooth_seconds * (1.0 - rng.float()))
    chip.shaft_in(capture.report()).verdict is :healthy
  })

  expect passed == 0
}

// Draws two steep reductions, and a clean recording of 40 usable turns or so.
fn draw_final_drive(edit rng: Rng) -> Tractor {
  stages = List.filled_by(2, _ => (rng.between(13, 17), rng.between(45, 60)))
  tach_turns = 60 * stages[0].1 * stages[1].1 / (stages[0].0 * stages[1].0)
  Tractor { stages, eccentricity: 0.0, noise: 0.02, tach_turns, seed: rng.below(1_000_000) }
}

// Each gap lets more of the faster shafts' tones into a slow shaft's average.
fn Tractor.report_with_gaps(self, edit rng: Rng) -> Report {
  var capture = @capture()
  period = rng.between(40, 60)
  for gap in reverse 1..capture.pulse_times.size / period {
    capture.pulse_times.remove(gap * period)
  }

  capture.report()
}

test "a sound final drive is healthy, however its turns are broken up" {
  set_time_limit(300s)
  unhealthy = count_errors(100, (edit rng) => {
    report = draw_final_drive(edit rng).report_with_gaps(edit rng)
    report.shafts.any(shaft => shaft.verdict is not :healthy)
  })

  expect unhealthy == 0
}

test "a chip on a final drive's first or last tooth gives just its finding" {
  var rng = random.new(each(9000..9030))
  var tractor = draw_final_drive(edit rng)
  chip = Chip { gear: 3, tooth: rng.below(2) * (tractor.tooth_count(3) - 1) }
  tractor.chips.push(chip)
  report = tractor.report_with_gaps(edit rng)
  expect chip.is_named_in(report) and report.findings.size == 1
}

// Gives every tooth the same three to eight harmonics, and samples fast enough for them.
fn Tractor.draw_harmonics(edit self, edit rng: Rng) {
  @harmonics = List.filled_by(rng.between(3, 8), below => {
    Harmonic { amplitude: (1.0 + 0.5 * rng.float()) / F64(below + 1), phase: 0.0 }
  })

  // In phase, they add up to a sharp peak on each tooth, which is the most like a chip.
  if rng.chance(0.25) {
    for edit harmonic in @harmonics { harmonic.phase = tau * rng.float() }
  }

  (@eccentricity, @sample_rate) = (0.0, 2.0 * @sample_rate)
}

test "a gearbox whose teeth are all alike is healthy, whatever their harmonics" {
  set_time_limit(300s)
  unhealthy = count_errors(200, (edit rng) => {
    var tractor = draw_tractor(edit rng, ordinary)
    tractor.draw_harmonics(edit rng)
    tractor.capture().report().shafts.any(shaft => shaft.verdict is not :healthy)
  })

  expect unhealthy == 0
}

test "a chip gives just its finding, whatever the meshing's harmonics" {
  var rng = random.new(each(9100..9150))
  var tractor = draw_tractor(edit rng, ordinary)
  tractor.draw_harmonics(edit rng)
  chip = tractor.draw_chip(edit rng)
  report = tractor.capture().report()
  expect chip.is_named_in(report) and report.findings.size == 1
}

// Adds `count` knocks, each up to `height` times as loud as the meshing.
fn Capture.draw_knocks(edit self, edit rng: Rng, count: Int, height: F64) {
  for _ in 0..count {
    (pitch, seconds) = (0.05 + 0.2 * rng.float(), 0.0005 + 0.003 * rng.float())
    @knock(rng.below(@samples.size), height * rng.float(), pitch, seconds)
  }
}

test "knocks don't get a sound gearbox accused" {
  (count, height) = each((1, 300.0), (20, 20.0))
  var rng = random.new(each(4000..4100))
  var capture = draw_tractor(edit rng, ordinary).capture()
  capture.draw_knocks(edit rng, count, height)
  expect not capture.report().shafts.any(shaft => shaft.verdict is :suspect)
}

test "a knock doesn't hide a chip" {
  var rng = random.new(each(4100..4200))
  var tractor = draw_tractor(edit rng, ordinary)
  chip = tractor.draw_chip(edit rng)
  var capture = tractor.capture()
  capture.draw_knocks(edit rng, 1, 300.0)
  expect chip.blamed_tooth(capture.report()) == chip.tooth
}

test "a knock doesn't hide a chip that it lands on" {
  set_time_limit(300s)
  hidden = count_errors(200, (edit rng) => {
    var tractor = draw_tractor(edit rng, ordinary)
    chip = tractor.draw_chip(edit rng)

    // It begins as the chipped tooth comes into mesh, in one of the shaft's turns.
    var angle = F64(rng.between(15, 30)) + F64(chip.tooth) / F64(tractor.tooth_count(chip.gear))
    for (driver, driven) in tractor.stages[..chip.shaft()] { angle *= F64(driven) / F64(driver) }
    start = (engine_time(angle) * tractor.sample_rate).to_int() else panic("the time is finite")

    var capture = tractor.capture()
    (pitch, seconds) = (0.01 + 0.2 * rng.float(), 0.0005 + 0.005 * rng.float())
    capture.knock(start, 300.0.pow(rng.float()), pitch, seconds)
    chip.blamed_tooth(capture.report()) != chip.tooth
  })

  expect hidden == 0
}

// Adds knocks that all ring alike, for several of `gear`'s teeth and near the pitch of its meshing.
// Either up to 40 come at any time, or 4 to 7 meet at one angle of its shaft.
fn Tractor.capture_among_stones(self, edit rng: Rng, gear: Int) -> Capture {
  var speed = 1.0
  for (driver, driven) in @stages[..(gear + 1) / 2] { speed *= F64(driver) / F64(driven) }
  meshing = 25.0 * speed * F64(@tooth_count(gear))
  (height, seconds) = (5.0 + 25.0 * rng.float(), (1.0 + 2.0 * rng.float()) / meshing)
  pitch = (0.7 + 0.8 * rng.float()) * meshing / @sample_rate

  angles = if rng.chance(0.5) {
    List.filled_by(rng.between(4, 40), _ => F64(@tach_turns) * rng.float())
  } else {
    first = 2.0 + rng.float()
    List.filled_by(rng.between(4, 7), earlier => (first + 5.0 * F64(earlier)) / speed)
  }

  var capture = @capture()
  for angle in angles {
    start = (engine_time(angle) * @sample_rate).to_int() else panic("the time is finite")
    capture.knock(start, height, pitch, seconds)
  }

  capture
}

test "knocks that ring for long, or meet at one angle, don't get a sound gearbox accused" {
  set_time_limit(300s)
  accused = count_errors(600, (edit rng) => {
    tractor = draw_tractor(edit rng, ordinary)
    gear = rng.below(2 * tractor.stages.size)
    not tractor.capture_among_stones(edit rng, gear).report().findings.is_empty()
  })

  expect accused == 0
}

test "knocks that ring for long, or meet at one angle, don't let a chip pass as healthy" {
  set_time_limit(300s)
  passed = count_errors(300, (edit rng) => {
    var tractor = draw_tractor(edit rng, ordinary)
    chip = tractor.draw_chip(edit rng)
    chip.shaft_in(tractor.capture_among_stones(edit rng, chip.gear).report()).verdict is :healthy
  })

  expect passed == 0
}

// Makes the rocking, or each stage but `quiet_stage`, up to 6 times as loud as that stage.
fn Tractor.draw_din(edit self, edit rng: Rng, quiet_stage: Int) {
  if @stages.size == 1 or rng.chance(0.25) {
    @rocking = 6.0 * rng.float()
  } else {
    for stage, edit level in @loudness {
      if stage != quiet_stage { level = 1.0 + 5.0 * rng.float() }
    }
  }
}

test "louder vibration from elsewhere hides at most 1 chip in 100" {
  set_time_limit(300s)
  missed = count_errors(300, (edit rng) => {
    var tractor = draw_tractor(edit rng, ordinary)
    chip = tractor.draw_chip(edit rng)
    tractor.draw_din(edit rng, chip.gear / 2)
    chip.blamed_tooth(tractor.capture().report()) != chip.tooth
  })

  expect missed <= 3
}

test "louder vibration from elsewhere doesn't get a sound gearbox accused, even with a knock" {
  var rng = random.new(each(5000..5200))
  var tractor = draw_tractor(edit rng, ordinary)
  tractor.draw_din(edit rng, 0)
  var capture = tractor.capture()
  capture.draw_knocks(edit rng, 1, 30.0)
  expect not capture.report().shafts.any(shaft => shaft.verdict is :suspect)
}

fn is_too_noisy(report: Report) -> Bool {
  report.shafts.any(shaft => shaft.verdict is :untested(:too_noisy))
}

test "with only small gears, at most 1 sound gearbox in 25 is too noisy" {
  set_time_limit(300s)
  noisy = count_errors(1000, (edit rng) => {
    is_too_noisy(draw_tractor(edit rng, small).capture().report())
  })

  expect noisy <= 40
}

test "with louder vibration from elsewhere, at most 1 sound gearbox in 4 is too noisy" {
  set_time_limit(300s)
  noisy = count_errors(300, (edit rng) => {
    var tractor = draw_tractor(edit rng, ordinary)
    tractor.draw_din(edit rng, 0)
    is_too_noisy(tractor.capture().report())
  })

  expect noisy <= 75
}

// Adds noise, or a pump that may follow shaft 0, up to 4 times as loud as the meshing.
fn Tractor.draw_masking(edit self, edit rng: Rng) {
  level = 4.0 * rng.float()
  match rng.below(3) {
    0 => @noise = level
    1 => (@pump, @pump_order) = (level, F64(rng.between(9, 40)))
    else => (@pump, @pump_order) = (level, 40.0 * rng.float())
  }
}

test "a chip that's drowned out doesn't pass as healthy" {
  set_time_limit(300s)
  passed = count_errors(300, (edit rng) => {
    var tractor = draw_tractor(edit rng, ordinary)
    chip = tractor.draw_chip(edit rng)
    tractor.draw_masking(edit rng)
    chip.shaft_in(tractor.capture().report()).verdict is :healthy
  })

  expect passed == 0
}

test "an overloaded sensor doesn't get a sound gearbox accused" {
  set_time_limit(300s)
  accused = count_errors(300, (edit rng) => {
    var capture = draw_tractor(edit rng, ordinary).capture()
    (low, high) = (F32(-5.0 * rng.float()), F32(5.0 * rng.float()))
    for edit sample in capture.samples { sample = sample.clamp(low, high) }
    report = capture.report() catch :clipped { return false }
    report.shafts.any(shaft => shaft.verdict is :suspect)
  })

  expect accused == 0
}

test "a shaft is healthy only if the vibration sensor worked for enough of its turns" {
  var rng = random.new(each(6000..6200))
  var capture = draw_tractor(edit rng, ordinary).capture()

  // The sensor works from `start` to `end`, and otherwise sticks at `level`, perhaps with a hiss.
  working = 1 + rng.below(capture.samples.size * 3 / 4)
  start = rng.below(capture.samples.size - working)
  end = start + working
  (level, hiss) = ([0.0, 0.0, 2.0][rng.below(3)], [0.0, 0.01, 0.1][rng.below(3)])
  for at, edit sample in capture.samples {
    if not start <= at < end { sample = F32(level + hiss * rng.normal()) }
  }

  // A sensor that sticks at its highest value can't be told from an overloaded one.
  if hiss == 0.0 and capture.samples.max() == F32(level) {
    expect capture.report() fails :clipped
    return
  }

  [first, last] = [start, end].map(at => engine_angle(F64(at) / capture.sample_rate)) else never

  // In the loudest noise, 30 turns can leave a limit just over the default allowance.
  for shaft in capture.report(Options { allowance: 1.1 }).shafts {
    turns = (last - first) * shaft.ratio.to_float()
    if turns < 20.0 { expect shaft.verdict is :untested(:meshing_not_heard) }
    if turns > 30.0 { expect shaft.verdict is :healthy }
  }
}

// A time for which the sensor worked, from one angle of shaft 0 to another.
data Spell { start: F64, end: F64 }

// Leaves the sensor working at the start, at the end, or for one or many spells in between. At
// other times it's silent, or hisses.
fn Capture.draw_spells(edit self, edit rng: Rng) -> List<Spell> {
  count = [1, 1, 1, rng.between(2, 30)][rng.below(4)]
  (period, share) = (F64(@pulse_times.size) / F64(count), rng.float().powi(2))
  spells = List.filled_by(count, earlier => {
    start = period * (F64(earlier) + (1.0 - share) * [0.0, rng.float(), 1.0][rng.below(3)])
    Spell { start, end: start + share * period }
  })

  hiss = [0.0, 0.01, 0.1][rng.below(3)]
  for at, edit sample in @samples {
    angle = engine_angle(F64(at) / @sample_rate)
    if not spells.any(spell => spell.start <= angle < spell.end) {
      sample = F32(hiss * rng.normal())
    }
  }

  // With next to nothing else, silence could be the highest or lowest value, and count as clipping.
  (@samples[0], @samples[1]) = (1.0, -1.0)
  spells
}

test "a sensor that stops and starts gets no sound shaft accused" {
  set_time_limit(300s)
  has_chip = each(false, true)
  accused = count_errors(500, (edit rng) => {
    var tractor = draw_tractor(edit rng, ordinary)
    if has_chip { _ = tractor.draw_chip(edit rng) }
    var capture = tractor.capture()
    _ = capture.draw_spells(edit rng)
    is_misleading(capture.report(), tractor.chips)
  })

  expect accused == 0
}

// A sensor that cuts out again and again may leave a slow shaft with no live turns at all.
test "few live turns get at most 1 echo in 50 blamed, and none if the sensor worked just once" {
  set_time_limit(300s)
  accused = count_errors(300, (edit rng) => {
    var tractor = draw_tractor(edit rng, ordinary)
    (driver, reduction) = (rng.between(13, 20), rng.between(2, 5))
    (tractor.stages, tractor.tach_turns) = ([(driver, reduction * driver)], 40 * reduction)
    tractor.chips = [Chip { gear: 1, tooth: rng.below(reduction * driver) }]
    var capture = tractor.capture()
    spells = capture.draw_spells(edit rng)
    is_wrong = is_misleading(capture.report(), tractor.chips)
    expect not is_wrong or spells.size > 1
    is_wrong
  })

  expect accused <= 6
}

test "a chip is found if its shaft has enough live turns, however many are dead" {
  set_time_limit(300s)
  missed = count_errors(200, (edit rng) => {
    var tractor = Tractor { ..draw_tractor(edit rng, ordinary, turns: 120.0), noise: 0.3 }
    chip = Chip { ..tractor.draw_chip(edit rng), scale: 0.6 }
    tractor.chips = [chip]
    var capture = tractor.capture()
    spells = capture.draw_spells(edit rng)
    report = capture.report()

    // A spell may lose a turn of shaft 0 at each end, and then part of a turn of the chip's shaft.
    speed = chip.shaft_in(report).ratio.to_float()
    turns = spells.sum(spell => max((spell.end - spell.start - 2.0) * speed - 2.0, 0.0))
    turns >= 20.0 and not chip.is_named_in(report)
  })

  expect missed == 0
}

test "pulses at twice or half the real rate get a verdict at most 1 time in 10" {
  set_time_limit(300s)
  step = each(0.5, 2.0)
  judged = count_errors(200, (edit rng) => {
    var tractor = draw_tractor(edit rng, ordinary, turns: 80.0)
    _ = tractor.draw_chip(edit rng)
    var capture = tractor.capture(), angle = 0.0

    // The fault lasts for most of the recording, or all of it.
    recovery = F64(tractor.tach_turns) * (0.7 + 0.6 * rng.float())
    capture.pulse_times.clear()
    while angle <= F64(tractor.tach_turns) {
      capture.pulse_times.push(engine_time(angle))
      angle += if angle < recovery or angle % 1.0 != 0.0 { step } else { 1.0 }
    }

    // With this allowance, a wrong rate that goes unnoticed can't be let off as too noisy.
    capture.report(Options { allowance: 1e9 }).shafts
      .any(shaft => shaft.verdict is not :untested(_))
  })

  expect judged <= 20
}

test "a chip that drowns out the meshing doesn't get good pulses doubted" {
  var rng = random.new(each(7000..7100))
  var tractor = draw_tractor(edit rng, ordinary)
  (tractor.loudness, tractor.noise) = ([0.025, 0.025, 0.025], 0.01)
  chip = tractor.draw_chip(edit rng)
  expect chip.blamed_tooth(tractor.capture().report()) == chip.tooth
}

fn Chip.is_named_in(self, report: Report) -> Bool {
  report.findings.any(found => {
    found.shafts.has(@shaft()) and found.teeth.has(GearTooth { gear: @gear, number: @tooth })
  })
}

// Whether there's a finding on a sound shaft, or on one whose chip no finding names.
fn is_misleading(report: Report, chips: [Chip]) -> Bool {
  named = chips.filter(chip => chip.is_named_in(report))
  report.findings.any(found => not named.any(chip => found.shafts.has(chip.shaft())))
}

// How many gearboxes had a finding for each chip, and how many of those had no other.
data Tally { named: Int = 0, exact: Int = 0 }

// Draws 300 gearboxes, each with `chips` chips on different shafts.
fn tally_findings(sizes: Sizes, chips: Int, scale: F64 = 1.0) -> Tally {
  var tally = Tally {}
  for seed in 0..300 {
    var rng = random.new(seed)
    var tractor = draw_tractor(edit rng, sizes)
    while tractor.chips.size < chips {
      _ = tractor.draw_chip(edit rng)
      tractor.chips.dedup_by(chip => chip.shaft())
    }

    for edit chip in tractor.chips { chip.scale = scale }
    report = tractor.capture().report()
    if tractor.chips.all(chip => chip.is_named_in(report)) {
      tally.named += 1
      if report.findings.size == chips { tally.exact += 1 }
    }
  }

  tally
}

test "one chip always has a finding, and at least 97 in 100 have no other" {
  set_time_limit(300s)
  tally = tally_findings(ordinary, 1, scale: each(1.0, 5.0))
  expect tally.named == 300 and tally.exact >= 291
}

test "at least 95 in 100 pairs of chips on different shafts give just their two findings" {
  set_time_limit(300s)
  expect tally_findings(ordinary, 2, scale: each(1.0, 5.0)).exact >= 285
}

test "with only small gears, 97 in 100 chips and 85 in 100 pairs give just their findings" {
  set_time_limit(300s)
  expect tally_findings(small, 1).exact >= 291
  expect tally_findings(small, 2).exact >= 255
}

// Chips two to five teeth in a row, on under a third of their gear.
fn Tractor.draw_run(edit self, edit rng: Rng) {
  first = @draw_chip(edit rng)
  teeth = @tooth_count(first.gear)
  for later in 1..min(rng.between(2, 5), (teeth - 1) / 3) {
    @chips.push(Chip { ..first, tooth: (first.tooth + later) % teeth })
  }
}

// Whether one of a gear's chips is ranked first on it, and there are findings, which all name one.
fn are_blamed(chips: [Chip], report: Report) -> Bool {
  chipped = chips.map(chip => GearTooth { gear: chip.gear, number: chip.tooth })
  chips.any(chip => chip.blamed_tooth(report) == chip.tooth)
    and chips[0].shaft_in(report).verdict is :suspect
    and report.findings.all(found => found.teeth.any(tooth => chipped.has(tooth)))
}

test "a run of chips gets the blame, and no sound tooth does" {
  set_time_limit(300s)
  pinions = Sizes { fewest: 13, most: 24 }
  (sizes, lowest, highest) = each((ordinary, 1.0, 1.0), (pinions, 1.0, 1.0), (ordinary, 0.7, 2.0))
  misled = count_errors(300, (edit rng) => {
    var tractor = draw_tractor(edit rng, sizes)
    tractor.draw_run(edit rng)
    for edit chip in tractor.chips { chip.scale = lowest + (highest - lowest) * rng.float() }
    not are_blamed(tractor.chips, tractor.capture().report())
  })

  expect misled == 0
}

test "at most 1 faint chip in 100 is found alone, and passes as healthy in a run" {
  set_time_limit(300s)
  hidden = count_errors(300, (edit rng) => {
    var tractor = draw_tractor(edit rng, ordinary)
    tractor.draw_run(edit rng)
    scale = 0.1 + 0.5 * rng.float()
    for edit chip in tractor.chips { chip.scale = scale }
    first = tractor.chips[0]
    if first.shaft_in(tractor.capture().report()).verdict is not :healthy { return false }

    // Only one that noise has just lifted over the limit may be lost.
    alone = Tractor { ..tractor, chips: [first] }.capture().report()
    expect first.shaft_in(alone).highest_score() < 6.5
    first.is_named_in(alone)
  })

  expect hidden <= 3
}

// The shaft, less its verdict and its teeth's marks.
fn Shaft.measurements(take self) -> Shaft {
  @verdict = :untested(:too_few_turns)
  for edit tooth in @teeth { (tooth.is_suspicious, tooth.finding) = (false, none) }
  self
}

test "the minimum changes no measurement, and no shaft under it is judged" {
  var rng = random.new(each(8000..8100))
  var tractor = draw_tractor(edit rng, ordinary, turns: 2.0 + 30.0 * rng.float())
  _ = tractor.draw_chip(edit rng)
  (capture, min_turns) = (tractor.capture(), rng.between(3, 60))
  (lenient, strict) =
    (capture.report(Options { min_turns: 2 }), capture.report(Options { min_turns }))

  expect strict.pulses == lenient.pulses
  for number, shaft in strict.shafts {
    expect shaft.measurements() == lenient.shafts[number].measurements()
    if shaft.turns.size < min_turns { expect shaft == shaft.measurements() }
  }
}
