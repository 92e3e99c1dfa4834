// Works out how fast each shaft turns from the gears' tooth counts.

import ./problem { Problem }
import ./ratio { Ratio, direct, keeps_step }

// A damaged tooth is found by how it differs from the rest, so there have to be several.
pub const min_teeth = 6

// Shafts are numbered from 0 with no gaps, and shaft 0 is the one that the tachometer watches.
pub data Gear { shaft: Int, teeth: Int }

// Two gears that are engaged, by their positions among the gears, in either order.
pub data Mesh { first: Int, second: Int }

// Returns each shaft's ratio, by its number.
pub fn shaft_ratios(gears: [Gear], meshes: [Mesh]) -> List<Ratio> fails Problem {
  claim if succeeds { result.size > 0 and result[0] == direct }

  // **No drift.** Neither gear of a mesh ever gains on the other.
  claim if succeeds {
    every mesh in meshes { is_in_step(mesh, gears, result) }
  }

  var known: List<Ratio?> = List.filled(count_shafts(gears), none)
  if meshes.find_where(mesh => not joins_two_shafts(mesh, gears)) is some(index) {
    fail :bad_mesh(index)
  }

  known[0] = direct
  while spread_ratios(edit known, gears, meshes) {}

  var ratios = List<Ratio>()
  for shaft, found in known { ratios.push(found else fail :shaft_not_driven(shaft)) }

  // Power may take two paths to a shaft, as with twin countershafts, but they have to agree.
  for index, mesh in meshes {
    (from, to) = (gears[mesh.first], gears[mesh.second])
    driven = ratios[from.shaft].through(from.teeth, to.teeth) else fail :ratio_too_large(index)
    if driven != ratios[to.shaft] { fail :conflicting_mesh(index) }
  }

  ratios
}

pub spec fn is_in_step(mesh: Mesh, gears: [Gear], ratios: [Ratio]) -> Bool {
  a = gears.get(mesh.first) else return false
  b = gears.get(mesh.second) else return false
  a_ratio = ratios.get(a.shaft) else return false
  b_ratio = ratios.get(b.shaft) else return false
  keeps_step(a_ratio, a.teeth, b_ratio, b.teeth)
}

fn count_shafts(gears: [Gear]) -> Size fails Problem {
  if gears.is_empty() { fail :no_gears }

  var count: Size = 1
  for index, gear in gears {
    if gear.teeth < min_teeth { fail :too_few_teeth(index) }

    // Every shaft has a gear, so a larger number would leave a gap.
    if not 0 <= gear.shaft < gears.size { fail :bad_shaft_number(index) }
    count = max(count, gear.shaft + 1)
  }

  count
}

fn joins_two_shafts(mesh: Mesh, gears: [Gear]) -> Bool {
  gears.get(mesh.first) is some(a) and gears.get(mesh.second) is some(b) and a.shaft != b.shaft
}

// Gives a ratio to each shaft that meshes with a known one, and returns whether there were any.
fn spread_ratios(edit known: [Ratio?], gears: [Gear], meshes: [Mesh]) -> Bool fails Problem {
  var has_spread = false
  for index, mesh in meshes {
    (a, b) = (gears[mesh.first], gears[mesh.second])
    (from, to) = if known[a.shaft] is none { (b, a) } else { (a, b) }
    if known[from.shaft] is some(driver) and known[to.shaft] is none {
      driven = driver.through(from.teeth, to.teeth) else fail :ratio_too_large(index)
      known[to.shaft] = driven
      has_spread = true
    }
  }

  has_spread
}
