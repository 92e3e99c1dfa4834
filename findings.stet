// Makes a finding of each fault, and gives each suspicious tooth to one of them.

part of gearbox

// A fault, with the tooth at which it was found: the one at `rank` among the teeth of `shaft`.
data Lead { fault: Fault, shaft: Size, rank: Size }

// Returns the findings, tells the teeth which they belong to, and masks each suspect shaft that
// none of them names. `traces` is by shaft number.
fn gather_findings(edit shafts: [Shaft], traces: [Trace?], gears: [Gear]) -> List<Finding> {
  var leads = find_leads(shafts, traces, gears, skips_echoes: true)

  // Should the faults all lie under each other's echoes, the marks still have to be reported.
  if leads.is_empty() {
    leads = find_leads(shafts, traces, gears, skips_echoes: false)
  }

  if leads.is_empty() { return [] }

  leads.sort_by(lead => (-lead.fault.height, lead.shaft, degrees(lead.fault.peak)))
  for number, edit shaft in shafts {
    if traces[number] is some(trace) { shaft.assign_teeth(number, trace, leads, gears) }
  }

  findings = List.filled_by(leads.size, index => describe(leads[index], index, shafts, gears))
  for number, edit shaft in shafts {
    if shaft.verdict is :suspect and not findings.any(finding => finding.shafts.has(number)) {
      shaft.verdict = :untested(:masked)
    }
  }

  findings
}

// Returns each fault that has the highest-scoring point of some suspicious tooth.
fn find_leads(shafts: [Shaft], traces: [Trace?], gears: [Gear], skips_echoes: Bool) -> List<Lead> {
  var leads = List<Lead>()
  for number, shaft in shafts {
    trace = traces[number] else continue
    for rank, tooth in shaft.teeth {
      if not tooth.is_suspicious { continue }

      point = trace.highest_point(tooth.number, gears[tooth.gear].teeth)
      if skips_echoes and not trace.is_damage[point] { continue }
      if not leads.any(lead => lead.fault.has(point, trace)) {
        leads.push(Lead { fault: faults.around(point, trace, traces), shaft: number, rank })
      }
    }
  }

  leads
}

// A tooth goes with its highest-scoring point.
fn Shaft.assign_teeth(edit self, number: Size, trace: Trace, leads: [Lead], gears: [Gear]) {
  causes = trace.causes(leads.map(lead => lead.fault))
  for rank, edit tooth in @teeth {
    if not tooth.is_suspicious { continue }

    tooth.finding = leads.find_where(lead => lead.shaft == number and lead.rank == rank)
      else causes[trace.highest_point(tooth.number, gears[tooth.gear].teeth)]
  }
}

fn describe(lead: Lead, index: Size, shafts: [Shaft], gears: [Gear]) -> Finding {
  Fault { ratio, peak, height, .. } = lead.fault

  // Leads are looked for in the shafts' order, so any others of the same speed come later.
  var named: List<Size> = [lead.shaft]
  for number in lead.shaft + 1..shafts.size {
    shaft = shafts[number]
    if shaft.ratio == ratio and shaft.teeth.any(tooth => tooth.finding == index) {
      named.push(number)
    }
  }

  var in_mesh = List<GearTooth>()
  for position, gear in gears {
    if named.any(number => number == gear.shaft) {
      in_mesh.push(GearTooth {
        gear: position,
        number: tooth_at(peak.point, peak.points, gear.teeth),
      })
    }
  }

  Finding { shafts: named, angle: degrees(peak), score: peak.score, height, teeth: in_mesh }
}

fn degrees(peak: Peak) -> F64 { 360.0 * F64(peak.point) / F64(peak.points) }
