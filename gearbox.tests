import ./simulated { Chip, Tractor }

fn verdicts(report: Report) -> List<Verdict> { report.shafts.map(shaft => shaft.verdict) }

fn suspects(shaft: Shaft, gear: Int) -> List<Size> {
  shaft.teeth.filter(tooth => tooth.is_suspicious and tooth.gear == gear).map(tooth => tooth.number)
}

test "a sound gearbox is healthy, however clean or noisy the recording" {
  report = Tractor { noise: each(0.0, 0.02, 1.5) }.capture().report()
  expect verdicts(report) == [:healthy, :healthy, :healthy]
}

test "a chipped tooth is found, and no other shaft is blamed" {
  (gear, tooth, shaft) = each((0, 0, 0), (1, 46, 1), (2, 7, 1), (3, 12, 2))
  report = Tractor { chips: [Chip { gear, tooth }] }.capture().report()
  expect suspects(report.shafts[shaft], gear) == [tooth]
  for number, verdict in verdicts(report) {
    expect verdict == if number == shaft { Verdict.suspect } else { Verdict.healthy }
  }
}

test "a shaft with one turn too few is untested" {
  capture = Tractor {}.capture()
  expect capture.report(Options { min_turns: 34 }).shafts[2].verdict == :healthy

  report = capture.report(Options { min_turns: 35 })
  expect verdicts(report) == [:healthy, :healthy, :untested(:too_few_turns)]
  expect report.shafts.map(shaft => shaft.turns.size) == [118, 57, 34]
}

test "options that could pass anything as healthy are refused" {
  capture = Tractor { tach_turns: 1 }.capture()
  expect capture.report(Options { min_turns: each(1, 0, -1) }) fails :bad_min_turns
  suspicious_score = each(0.0, F64.nan(), F64.infinity())
  expect capture.report(Options { suspicious_score }) fails :bad_suspicious_score
}
