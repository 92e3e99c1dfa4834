// Each fault gets one finding, and its echoes belong to it.

import random
import /gearbox { Options }
import ./drawing { Sizes, count_errors, draw_chip, draw_tractor, ordinary, small }
import ./reading { found_teeth, highest_score, is_named, shaft_of, suspects, verdicts }
import ./simulated { Chip, Tractor }

test "with a simple ratio a chip shows on both shafts, and scores higher on its own" {
  report = Tractor { stages: [(20, 40)], chips: [Chip { gear: 1, tooth: 27 }] }.capture().report()
  expect suspects(report.shafts[0], 0) == [7] and suspects(report.shafts[1], 1) == [27]
  expect report.shafts[1].teeth[0].score > report.shafts[0].teeth[0].score
}

test "chips that lie beside each other's echoes get a finding each" {
  chips: List<Chip> = [
    Chip { gear: 0, tooth: 12 },
    Chip { gear: 1, tooth: 29, scale: each(0.5, 1.0) },
  ]
  report = Tractor { stages: [(18, 36)], chips, noise: each(0.0, 0.1) }.capture().report()
  expect found_teeth(report) == [(0, 12), (1, 29)]
}

test "chips on two teeth that meet get a finding each" {
  chips: List<Chip> = [Chip { gear: 0, tooth: 14 }, Chip { gear: 1, tooth: 14 }]
  report = Tractor { stages: [(50, 25)], chips, sample_rate: 15_000.0 }.capture().report()
  expect found_teeth(report) == [(0, 14), (1, 14)]
}

test "a chip keeps its echoes when its own shaft has by far the worst background" {
  chips: List<Chip> = [Chip { gear: 4, tooth: 2 }]
  tractor = Tractor {
    stages: [(24, 32), (24, 36), (15, 32)],
    chips,
    pump: 0.15,
    pump_order: 27.5,
    noise: 0.0,
    tach_turns: 170,
    sample_rate: 8000.0,
  }

  report = tractor.capture().report()
  expect found_teeth(report) == [(3, 5)] and report.findings[0].teeth[1].number == 2
  expect report.shafts[1].verdict == :untested(:masked)
  expect report.shafts[1].teeth[0].score > 2.0 * report.findings[0].score
}

test "two like chips half a turn apart are taken for one on a shaft that's twice as fast" {
  chips: List<Chip> = [Chip { gear: 1, tooth: 7 }, Chip { gear: 1, tooth: 27 }]
  report = Tractor { stages: [(20, 40)], chips }.capture().report()
  expect found_teeth(report) == [(0, 7)] and verdicts(report) == [:suspect, :untested(:masked)]
}

test "shafts of one speed share a finding, and mask the shaft between them" {
  chips: List<Chip> = [Chip { gear: 3, tooth: 7 }]
  report = Tractor { stages: [(20, 40), (30, 15)], chips }.capture().report()
  expect report.findings.map(found => found.shafts) == [[0, 2]]
  expect report.findings[0].teeth.map(tooth => tooth.gear) == [0, 3]
  expect verdicts(report) == [:suspect, :untested(:masked), :suspect]
}

test "an echo doesn't mask a shaft with too few turns" {
  capture = Tractor { stages: [(20, 40)], chips: [Chip { gear: 0, tooth: 7 }] }.capture()
  report = capture.report(Options { min_turns: 100 })
  expect found_teeth(report) == [(0, 7)]
  expect verdicts(report) == [:suspect, :untested(:too_few_turns)]
  expect report.shafts[1].teeth[0].score > 6.0 and suspects(report.shafts[1], 1).is_empty()
}

test "a chip on a shaft with too few turns may be reported where it echoes" {
  capture = Tractor { stages: [(20, 40)], chips: [Chip { gear: 1, tooth: 27 }] }.capture()
  report = capture.report(Options { min_turns: 100 })
  expect found_teeth(report) == [(0, 7)]
  expect verdicts(report) == [:suspect, :untested(:too_few_turns)]
}

// ---- Drawn gearboxes ----

test "at most 1 chip in 5 also marks another shaft" {
  set_time_limit(300s)
  spread = count_errors(300, (edit rng) => {
    var tractor = draw_tractor(edit rng, ordinary)
    _ = draw_chip(edit tractor, edit rng)
    shafts = tractor.capture().report().shafts
    shafts.count(shaft => shaft.teeth.any(tooth => tooth.is_suspicious)) > 1
  })

  expect spread <= 60
}

test "at most 1 chip in 30 scores higher on another shaft" {
  set_time_limit(300s)
  misled = count_errors(300, (edit rng) => {
    var tractor = draw_tractor(edit rng, ordinary)
    chip = draw_chip(edit tractor, edit rng)
    report = tractor.capture().report()
    report.shafts.any(shaft => highest_score(shaft) > highest_score(shaft_of(chip, report)))
  })

  expect misled <= 10
}

// How many gearboxes had a finding for each chip, and how many of those had no other.
data Tally { named: Int = 0, exact: Int = 0 }

// Draws 300 gearboxes, each with `chips` chips on different shafts.
fn tally_findings(sizes: Sizes, chips: Int, scale: F64 = 1.0) -> Tally {
  var tally = Tally {}
  for seed in 0..300 {
    var rng = random.new(seed)
    var tractor = draw_tractor(edit rng, sizes)
    while tractor.chips.size < chips {
      _ = draw_chip(edit tractor, edit rng)
      tractor.chips.dedup_by(chip => chip.shaft())
    }

    for edit chip in tractor.chips { chip.scale = scale }
    report = tractor.capture().report()
    if tractor.chips.all(chip => is_named(chip, report)) {
      tally.named += 1
      if report.findings.size == chips { tally.exact += 1 }
    }
  }

  tally
}

test "one chip always has a finding, and at least 97 in 100 have no other" {
  set_time_limit(300s)
  tally = tally_findings(ordinary, 1, scale: each(1.0, 5.0))
  expect tally.named == 300 and tally.exact >= 291
}

test "at least 95 in 100 pairs of chips on different shafts give just their two findings" {
  set_time_limit(300s)
  expect tally_findings(ordinary, 2, scale: each(1.0, 5.0)).exact >= 285
}

test "with only small gears, 97 in 100 chips and 85 in 100 pairs give just their findings" {
  set_time_limit(300s)
  expect tally_findings(small, 1).exact >= 291
  expect tally_findings(small, 2).exact >= 255
}
