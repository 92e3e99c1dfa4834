// Chips get the blame, alone or in a run, and normal meshing doesn't.

import math { tau }
import random { Rng }
import /gearbox { GearTooth, Options, Report, Verdict }
import ./drawing { Sizes, count_errors, draw_chip, draw_tractor, ordinary, small }
import ./reading {
  blamed_tooth, highest_score, is_accused, is_healthy, is_named, shaft_of, suspects, verdicts,
}
import ./simulated { Chip, Harmonic, Tractor }

test "a sound gearbox is healthy, however clean the recording" {
  report = Tractor { noise: each(0.0, 0.02) }.capture().report()
  expect verdicts(report) == [:healthy, :healthy, :healthy]
}

test "a chipped tooth is found, and no other shaft is blamed" {
  (gear, tooth, shaft) = each((0, 0, 0), (1, 46, 1), (2, 7, 1), (3, 12, 2))
  report = Tractor { chips: [Chip { gear, tooth }] }.capture().report()
  expect suspects(report.shafts[shaft], gear) == [tooth]
  for number, verdict in verdicts(report) {
    expect verdict == if number == shaft { Verdict.suspect } else { Verdict.healthy }
  }
}

test "a tooth is suspicious from the caller's score upward" {
  // The highest score is far above the default with a chip, and below it without one. A score that
  // would overlook the chip puts the limit over the allowance.
  chips = each(List<Chip>(), [Chip { gear: 0, tooth: 4 }])
  unsuspected: Verdict = if chips.is_empty() { :healthy } else { :untested(:too_noisy) }
  capture = Tractor { chips }.capture()
  highest = capture.report().shafts[0].teeth[0]

  reached = capture.report(Options { suspicious_score: highest.score }).shafts[0]
  expect reached.verdict == :suspect and suspects(reached, 0) == [highest.number]

  missed = capture.report(Options { suspicious_score: highest.score + 1e-9 }).shafts[0]
  expect missed.verdict == unsuspected and suspects(missed, 0).is_empty()
}

test "two chips on one gear are both found" {
  chips: List<Chip> = [Chip { gear: 0, tooth: 4 }, Chip { gear: 0, tooth: each(5, 16) }]
  shaft = Tractor { chips }.capture().report().shafts[0]
  expect suspects(shaft, 0).sorted() == [4, chips[1].tooth]
}

test "a chip on a small pinion is found" {
  stages: List<(Int, Int)> = [(each(6..13), 29)]
  report = Tractor { stages, chips: [Chip { gear: 0, tooth: 3 }] }.capture().report()
  expect suspects(report.shafts[0], 0) == [3]
}

test "the crowded tones of small gears don't hide a chip" {
  chips: List<Chip> = [Chip { gear: 0, tooth: 4 }]
  tractor = Tractor {
    stages: [(6, 11)],
    chips,
    noise: 1.0,
    tach_turns: 73,
    sample_rate: 2230.4,
    seed: 275196,
  }

  expect suspects(tractor.capture().report().shafts[0], 0) == [4]
}

test "the crowded tones of small gears don't add up to a chip" {
  stages: List<(Int, Int)> = each([(6, 12), (7, 12)], [(11, 11), (7, 9), (8, 10)])
  report = Tractor { stages, noise: 0.0, sample_rate: 2400.0 }.capture().report()
  expect verdicts(report).all(verdict => verdict is :healthy)
}

// ---- Drawn gearboxes ----

test "a sound gearbox is healthy" {
  var rng = random.new(each(0..300))
  report = draw_tractor(edit rng, ordinary).capture().report()
  expect is_healthy(report)
}

test "a chipped tooth is ranked first on its gear" {
  var rng = random.new(each(2000..2300))
  var tractor = draw_tractor(edit rng, ordinary)
  chip = draw_chip(edit tractor, edit rng)
  report = tractor.capture().report()
  expect blamed_tooth(chip, report) == chip.tooth
  expect shaft_of(chip, report).verdict == :suspect
}

// The tones of small gears can add up to the very shape of a chip, so some errors have to remain.
test "with only small gears, at most 1 sound gearbox in 200 is accused" {
  set_time_limit(300s)
  accused = count_errors(1000, (edit rng) => {
    is_accused(draw_tractor(edit rng, small).capture().report())
  })

  expect accused <= 5
}

test "with only small gears, at most 1 chip in 200 is missed" {
  set_time_limit(300s)
  missed = count_errors(1000, (edit rng) => {
    var tractor = draw_tractor(edit rng, small)
    chip = draw_chip(edit tractor, edit rng)
    blamed_tooth(chip, tractor.capture().report()) != chip.tooth
  })

  expect missed <= 5
}

// Draws two steep reductions, and a clean recording of 40 usable turns or so.
fn draw_final_drive(edit rng: Rng) -> Tractor {
  stages = List.filled_by(2, _ => (rng.between(13, 17), rng.between(45, 60)))
  tach_turns = 60 * stages[0].1 * stages[1].1 / (stages[0].0 * stages[1].0)
  Tractor { stages, eccentricity: 0.0, noise: 0.02, tach_turns, seed: rng.below(1_000_000) }
}

// Each gap lets more of the faster shafts' tones into a slow shaft's average.
fn Tractor.report_with_gaps(self, edit rng: Rng) -> Report {
  var capture = @capture()
  period = rng.between(40, 60)
  for gap in reverse 1..capture.pulse_times.size / period {
    capture.pulse_times.remove(gap * period)
  }

  capture.report()
}

test "a sound final drive is healthy, however its turns are broken up" {
  set_time_limit(300s)
  unhealthy = count_errors(100, (edit rng) => {
    report = draw_final_drive(edit rng).report_with_gaps(edit rng)
    not is_healthy(report)
  })

  expect unhealthy == 0
}

test "a chip on a final drive's first or last tooth gives just its finding" {
  var rng = random.new(each(9000..9030))
  var tractor = draw_final_drive(edit rng)
  chip = Chip { gear: 3, tooth: rng.below(2) * (tractor.tooth_count(3) - 1) }
  tractor.chips.push(chip)
  report = tractor.report_with_gaps(edit rng)
  expect is_named(chip, report) and report.findings.size == 1
}

// Gives every tooth the same three to eight harmonics, and samples fast enough for them.
fn Tractor.draw_harmonics(edit self, edit rng: Rng) {
  @harmonics = List.filled_by(rng.between(3, 8), below => {
    Harmonic { amplitude: (1.0 + 0.5 * rng.float()) / F64(below + 1), phase: 0.0 }
  })

  // In phase, they add up to a sharp peak on each tooth, which is the most like a chip.
  if rng.chance(0.25) {
    for edit harmonic in @harmonics { harmonic.phase = tau * rng.float() }
  }

  (@eccentricity, @sample_rate) = (0.0, 2.0 * @sample_rate)
}

test "a gearbox whose teeth are all alike is healthy, whatever their harmonics" {
  set_time_limit(300s)
  unhealthy = count_errors(200, (edit rng) => {
    var tractor = draw_tractor(edit rng, ordinary)
    tractor.draw_harmonics(edit rng)
    not is_healthy(tractor.capture().report())
  })

  expect unhealthy == 0
}

test "a chip gives just its finding, whatever the meshing's harmonics" {
  var rng = random.new(each(9100..9150))
  var tractor = draw_tractor(edit rng, ordinary)
  tractor.draw_harmonics(edit rng)
  chip = draw_chip(edit tractor, edit rng)
  report = tractor.capture().report()
  expect is_named(chip, report) and report.findings.size == 1
}

// Chips two to five teeth in a row, on under a third of their gear.
fn Tractor.draw_run(edit self, edit rng: Rng) {
  first = draw_chip(edit self, edit rng)
  teeth = @tooth_count(first.gear)
  for later in 1..min(rng.between(2, 5), (teeth - 1) / 3) {
    @chips.push(Chip { ..first, tooth: (first.tooth + later) % teeth })
  }
}

// Whether one of a gear's chips is ranked first on it, and there are findings, which all name one.
fn are_blamed(chips: [Chip], report: Report) -> Bool {
  chipped = chips.map(chip => GearTooth { gear: chip.gear, number: chip.tooth })
  chips.any(chip => blamed_tooth(chip, report) == chip.tooth)
    and shaft_of(chips[0], report).verdict is :suspect
    and report.findings.all(found => found.teeth.any(tooth => chipped.has(tooth)))
}

test "a run of chips gets the blame, and no sound tooth does" {
  set_time_limit(300s)
  pinions = Sizes { fewest: 13, most: 24 }
  (sizes, lowest, highest) = each((ordinary, 1.0, 1.0), (pinions, 1.0, 1.0), (ordinary, 0.7, 2.0))
  misled = count_errors(300, (edit rng) => {
    var tractor = draw_tractor(edit rng, sizes)
    tractor.draw_run(edit rng)
    for edit chip in tractor.chips { chip.scale = lowest + (highest - lowest) * rng.float() }
    not are_blamed(tractor.chips, tractor.capture().report())
  })

  expect misled == 0
}

test "at most 1 faint chip in 100 is found alone, and passes as healthy in a run" {
  set_time_limit(300s)
  hidden = count_errors(300, (edit rng) => {
    var tractor = draw_tractor(edit rng, ordinary)
    tractor.draw_run(edit rng)
    scale = 0.1 + 0.5 * rng.float()
    for edit chip in tractor.chips { chip.scale = scale }
    first = tractor.chips[0]
    if shaft_of(first, tractor.capture().report()).verdict is not :healthy { return false }

    // Only one that noise has just lifted over the limit may be lost.
    alone = Tractor { ..tractor, chips: [first] }.capture().report()
    expect highest_score(shaft_of(first, alone)) < 6.5
    is_named(first, alone)
  })

  expect hidden <= 3
}
