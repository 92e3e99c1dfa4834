// Makes a finding of each fault, and gives each suspicious tooth to one of them.

part of gearbox

// A fault, with the tooth at which it was found: the one at `rank` among the teeth of `shaft`.
data Lead { fault: Fault, shaft: Size, rank: Size }

spec fn are_traced(shafts: [Shaft], traces: [Trace?], gears: [Gear]) -> Bool {
  traces.size == shafts.size
    and every number, shaft in shafts { shaft.is_traced_by(traces[number], gears) }
}

// Whether each lead is at a suspicious tooth, and no two are at the same one.
spec fn are_sound(leads: [Lead], shafts: [Shaft]) -> Bool {
  (every lead in leads {
    lead.shaft < shafts.size
      and lead.rank < shafts[lead.shaft].teeth.size
      and shafts[lead.shaft].teeth[lead.rank].is_suspicious
  }) and are_apart(leads)
}

spec fn are_apart(leads: [Lead]) -> Bool {
  every j in 0..leads.size {
    every i in 0..j {
      leads[i].shaft != leads[j].shaft or leads[i].rank != leads[j].rank
    }
  }
}

// Returns the findings, tells the teeth which they belong to, and masks each suspect shaft that
// none of them names. `traces` is by shaft number.
fn gather_findings(edit shafts: [Shaft], traces: [Trace?], gears: [Gear]) -> List<Finding> {
  proved require are_traced(shafts, traces, gears) and fit_shafts(gears, shafts.size)

  // **Findings change no measurement.**
  claim every number, shaft in shafts { shaft.keeps_measurements((old shafts)[number]) }
  claim every shaft in shafts { shaft.has_assigned_teeth(result.size) }
  claim every number, shaft in shafts { (shaft.verdict is :suspect) == is_named(number, result) }
  claim every index, finding in result { finding.is_founded(index, shafts) }
  claim every finding in result { finding.names_each_gear(gears) }
  claim are_highest_first(result)
  claim if any shaft in shafts { shaft.has_suspicious_tooth() } {
    result.size > 0 and shafts[result[0].shafts[0]].verdict is :suspect
  }

  leads = rank_leads(shafts, traces, gears)
  if leads.is_empty() { return [] }

  assign_teeth(edit shafts, traces, leads, gears)
  findings = List.filled_by(leads.size, index => describe(leads[index], index, shafts, gears))
  mask_unnamed(edit shafts, findings)
  findings
}

// Returns the leads in the findings' order.
fn rank_leads(shafts: [Shaft], traces: [Trace?], gears: [Gear]) -> List<Lead> {
  proved require are_traced(shafts, traces, gears)
  claim are_sound(result, shafts)
  claim result.size > 0 or every shaft in shafts { not shaft.has_suspicious_tooth() }
  claim every j in 0..result.size {
    every i in 0..j { not result[i].fault.height < result[j].fault.height }
  }

  var leads = find_leads(shafts, traces, gears, skips_echoes: true)

  // Should the faults all lie under each other's echoes, the marks still have to be reported.
  if leads.is_empty() {
    leads = find_leads(shafts, traces, gears, skips_echoes: false)
  }

  leads.sort_by(lead => (lead.shaft, degrees(lead.fault.peak)))  // This settles ties.
  leads.sort_by(lead => -lead.fault.height)
  leads
}

// Returns each fault that has the highest-scoring point of some suspicious tooth.
fn find_leads(shafts: [Shaft], traces: [Trace?], gears: [Gear], skips_echoes: Bool) -> List<Lead> {
  proved require are_traced(shafts, traces, gears)
  claim are_sound(result, shafts)
  claim skips_echoes
    or result.size > 0
    or every shaft in shafts { not shaft.has_suspicious_tooth() }

  var leads = List<Lead>()
  for number, shaft in shafts {
    trace = traces[number] else continue
    for rank, tooth in shaft.teeth {
      invariant every lead in leads {
        lead.shaft < number or (lead.shaft == number and lead.rank < rank)
      }

      if not tooth.is_suspicious { continue }

      point = trace.highest_point(tooth.number, gears[tooth.gear].teeth)
      if skips_echoes and not trace.is_damage[point] { continue }
      if not leads.any(lead => lead.fault.has(point, trace)) {
        leads.push(Lead { fault: faults.around(point, trace, traces), shaft: number, rank })
      }
    }
  }

  leads
}

fn assign_teeth(edit shafts: [Shaft], traces: [Trace?], leads: [Lead], gears: [Gear]) {
  proved require are_traced(shafts, traces, gears) and are_sound(leads, shafts) and leads.size > 0
  claim every number, shaft in shafts {
    shaft.keeps_measurements((old shafts)[number]) and shaft.verdict == (old shafts)[number].verdict
  }

  claim every shaft in shafts { shaft.has_assigned_teeth(leads.size) }
  claim every index, lead in leads { shafts[lead.shaft].has_tooth_of(index) }

  for number, edit shaft in shafts {
    if traces[number] is some(trace) { shaft.assign_teeth(number, trace, leads, gears) }
  }
}

// A tooth goes with its highest-scoring point.
fn Shaft.assign_teeth(edit self, number: Size, trace: Trace, leads: [Lead], gears: [Gear]) {
  proved require @is_traced_by(trace, gears) and are_apart(leads) and leads.size > 0
  claim @keeps_measurements(old self) and @verdict == old @verdict
  claim @has_assigned_teeth(leads.size)
  claim every index, lead in leads {
    if lead.shaft == number and lead.rank < @teeth.size and @teeth[lead.rank].is_suspicious {
      @teeth[lead.rank].finding is some(found) and found == index
    }
  }

  causes = trace.causes(leads.map(lead => lead.fault))
  for rank, edit tooth in @teeth {
    if not tooth.is_suspicious { continue }

    tooth.finding = leads.find_where(lead => lead.shaft == number and lead.rank == rank)
      else causes[trace.highest_point(tooth.number, gears[tooth.gear].teeth)]
  }
}

fn describe(lead: Lead, index: Size, shafts: [Shaft], gears: [Gear]) -> Finding {
  proved require lead.shaft < shafts.size and shafts[lead.shaft].has_tooth_of(index)
  proved require fit_shafts(gears, shafts.size)
  claim result.is_founded(index, shafts)
  claim result.names_each_gear(gears)
  claim identical(result.height, lead.fault.height)

  Fault { peak, height, .. } = lead.fault
  ratio = shafts[lead.shaft].ratio

  // Leads are looked for in the shafts' order, so any others of the same speed come later.
  var named: List<Size> = [lead.shaft]
  for number in lead.shaft + 1..shafts.size {
    shaft = shafts[number]
    if shaft.ratio == ratio
        and shaft.teeth.any(tooth => tooth.is_suspicious and tooth.finding == index) {
      named.push(number)
    }
  }

  var in_mesh = List<GearTooth>()
  for position, gear in gears {
    if named.any(number => number == gear.shaft) {
      in_mesh.push(GearTooth {
        gear: position,
        number: tooth_at(peak.point, peak.points, gear.teeth),
      })
    }
  }

  Finding { shafts: named, angle: degrees(peak), score: peak.score, height, teeth: in_mesh }
}

fn degrees(peak: Peak) -> F64 { 360.0 * F64(peak.point) / F64(peak.points) }

fn mask_unnamed(edit shafts: [Shaft], findings: [Finding]) {
  claim every number, shaft in old shafts {
    is_masked = shaft.verdict is :suspect and not is_named(number, findings)
    identical(
      shafts[number],
      if is_masked { Shaft { ..shaft, verdict: :untested(:masked) } } else { shaft },
    )
  }

  for number, edit shaft in shafts {
    if shaft.verdict is :suspect and not findings.any(finding => finding.shafts.has(number)) {
      shaft.verdict = :untested(:masked)
    }
  }
}
