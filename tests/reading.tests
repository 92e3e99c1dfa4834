// The questions that the tests ask of a report.

import /gearbox { GearTooth, Report, Shaft, Verdict }
import ./simulated { Chip }

pub fn verdicts(report: Report) -> List<Verdict> { report.shafts.map(shaft => shaft.verdict) }

pub fn suspects(shaft: Shaft, gear: Int) -> List<Size> {
  shaft.teeth.filter(tooth => tooth.is_suspicious and tooth.gear == gear).map(tooth => tooth.number)
}

// Each finding's first gear and its tooth there, in order of those.
pub fn found_teeth(report: Report) -> List<(Size, Int)> {
  report.findings.map(found => (found.teeth[0].gear, found.teeth[0].number)).sorted()
}

pub fn is_healthy(report: Report) -> Bool { report.shafts.all(shaft => shaft.verdict is :healthy) }
pub fn is_accused(report: Report) -> Bool { report.shafts.any(shaft => shaft.verdict is :suspect) }

pub fn highest_score(shaft: Shaft) -> F64 { shaft.teeth.first()?.score else 0.0 }

pub fn shaft_of(chip: Chip, report: Report) -> Shaft { report.shafts[chip.shaft()] }

// The first tooth of the chip's gear in the ranking, if that's suspicious.
pub fn blamed_tooth(chip: Chip, report: Report) -> Int? {
  first = try shaft_of(chip, report).teeth.first_where(tooth => tooth.gear == chip.gear)
  if first.is_suspicious { first.number } else { none }
}

pub fn is_named(chip: Chip, report: Report) -> Bool {
  tooth = GearTooth { gear: chip.gear, number: chip.tooth }
  report.findings.any(found => found.shafts.has(chip.shaft()) and found.teeth.has(tooth))
}
