// Works out how fast each shaft turns from the gears' tooth counts.

import ./problem { Problem }
import ./ratio { Ratio, direct, keeps_step }

// A damaged tooth is found by how it differs from the rest, so there have to be several.
pub const min_teeth = 6

// Shafts are numbered from 0 with no gaps, and shaft 0 is the one that the tachometer watches.
pub data Gear { shaft: Int, teeth: Int }

// Two gears that are engaged, by their positions among the gears, in either order.
pub data Mesh { first: Int, second: Int }

// Returns each shaft's ratio, by its number.
pub fn shaft_ratios(gears: [Gear], meshes: [Mesh]) -> List<Ratio> fails Problem {
  claim if succeeds { result.size > 0 and result[0] == direct }

  // **No drift.** Neither gear of a mesh ever gains on the other.
  claim if succeeds {
    every mesh in meshes { is_in_step(mesh, gears, result) }
  }

  // **Bad input is refused,** and the item that's blamed is at fault.
  claim if succeeds { fit_shafts(gears, result.size) }
  claim if succeeds {
    every shaft in 0..result.size { has_gear(shaft, gears) }
  }

  claim if succeeds {
    every mesh in meshes { is_between_shafts(mesh, gears) }
  }

  claim if fails problem { is_train_at_fault(problem, gears, meshes) }
  claim never panics
  claim terminates

  var known: List<Ratio?> = List.filled(count_shafts(gears), none)
  if meshes.find_where(mesh => not joins_two_shafts(mesh, gears)) is some(index) {
    fail :bad_mesh(index)
  }

  known[0] = direct
  loop {
    // Each round that goes on has given another shaft its ratio.
    decreases known.count(found => found is none)

    if not spread_ratios(edit known, gears, meshes) { break }
  }

  var ratios = List<Ratio>()
  for shaft, found in known { ratios.push(found else fail :shaft_not_driven(shaft)) }

  // Power may take two paths to a shaft, as with twin countershafts, but they have to agree.
  for index, mesh in meshes {
    (from, to) = (gears[mesh.first], gears[mesh.second])
    driven = ratios[from.shaft].through(from.teeth, to.teeth) else fail :ratio_too_large(index)
    if driven != ratios[to.shaft] { fail :conflicting_mesh(index) }
  }

  ratios
}

// Returns the count of each gear on `shaft`.
pub fn tooth_counts(shaft: Int, gears: [Gear]) -> List<Int> {
  claim every gear in gears {
    if gear.shaft == shaft { result.has(gear.teeth) }
  }

  claim every count in result {
    any gear in gears { gear.shaft == shaft and gear.teeth == count }
  }

  gears.filter(gear => gear.shaft == shaft).map(gear => gear.teeth)
}

pub spec fn is_in_step(mesh: Mesh, gears: [Gear], ratios: [Ratio]) -> Bool {
  a = gears.get(mesh.first) else return false
  b = gears.get(mesh.second) else return false
  a_ratio = ratios.get(a.shaft) else return false
  b_ratio = ratios.get(b.shaft) else return false
  keeps_step(a_ratio, a.teeth, b_ratio, b.teeth)
}

// Whether each gear has enough teeth, and is on one of the shafts.
pub spec fn fit_shafts(gears: [Gear], shaft_count: Int) -> Bool {
  every gear in gears { gear.teeth >= 6 and 0 <= gear.shaft < shaft_count }
}

pub spec fn has_gear(shaft: Int, gears: [Gear]) -> Bool {
  any gear in gears { gear.shaft == shaft }
}

pub spec fn is_between_shafts(mesh: Mesh, gears: [Gear]) -> Bool {
  0 <= mesh.first < gears.size
    and 0 <= mesh.second < gears.size
    and gears[mesh.first].shaft != gears[mesh.second].shaft
}

// The three problems that depend on the whole train are only tested to be real.
pub spec fn is_train_at_fault(problem: Problem, gears: [Gear], meshes: [Mesh]) -> Bool {
  match problem {
    :no_gears => gears.size == 0
    :too_few_teeth(at) => gears.get(at) is some(gear) and gear.teeth < 6
    :bad_shaft_number(at) => gears.get(at) is some(gear) and not 0 <= gear.shaft < gears.size
    :bad_mesh(at) => meshes.get(at) is some(mesh) and not is_between_shafts(mesh, gears)
    :conflicting_mesh(at) | :ratio_too_large(at) => at < meshes.size
    :shaft_not_driven(shaft) => 0 < shaft < gears.size
    else => false
  }
}

// Once a ratio has spread from shaft 0, that shaft and the one that it reached both have a gear.
spec fn is_reached_by_gears(known: [Ratio?], gears: [Gear]) -> Bool {
  every shaft in 1..known.size {
    if known[shaft] is not none { has_gear(shaft, gears) and has_gear(0, gears) }
  }
}

fn count_shafts(gears: [Gear]) -> Size fails Problem {
  claim if succeeds { 0 < result <= gears.size and fit_shafts(gears, result) }

  if gears.is_empty() { fail :no_gears }

  var count: Size = 1
  for index, gear in gears {
    if gear.teeth < min_teeth { fail :too_few_teeth(index) }

    // Every shaft has a gear, so a larger number would leave a gap.
    if not 0 <= gear.shaft < gears.size { fail :bad_shaft_number(index) }
    count = max(count, gear.shaft + 1)
  }

  count
}

fn joins_two_shafts(mesh: Mesh, gears: [Gear]) -> Bool {
  gears.get(mesh.first) is some(a) and gears.get(mesh.second) is some(b) and a.shaft != b.shaft
}

// Gives a ratio to each shaft that meshes with a known one, and returns whether there were any.
fn spread_ratios(edit known: [Ratio?], gears: [Gear], meshes: [Mesh]) -> Bool fails Problem {
  proved require fit_shafts(gears, known.size) and is_reached_by_gears(known, gears)
  proved require every mesh in meshes { is_between_shafts(mesh, gears) }
  spec unknown_before = (old known).count(found => found is none)

  claim is_reached_by_gears(known, gears)
  claim every shaft, found in old known { found is none or known[shaft] == found }
  claim if succeeds and result { known.count(found => found is none) < unknown_before }
  claim if fails problem { problem is :ratio_too_large(at) and at < meshes.size }

  var has_spread = false
  for index, mesh in meshes {
    (a, b) = (gears[mesh.first], gears[mesh.second])
    (from, to) = if known[a.shaft] is none { (b, a) } else { (a, b) }
    if known[from.shaft] is some(driver) and known[to.shaft] is none {
      driven = driver.through(from.teeth, to.teeth) else fail :ratio_too_large(index)
      known[to.shaft] = driven
      has_spread = true
    }
  }

  has_spread
}
