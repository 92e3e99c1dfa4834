// Measures what knocks leave in an average, once their peaks have been left out.
//
// Their fading tails stay, and so do any peaks beyond the first few at one angle. That's noise, but
// it's at just some of the angles, so the background doesn't show it. How the turns differ does.

import ./arcs { Arc, tooth_at }
import ./background { Spread }
import ./statistics { quantile }

// The turn is measured in this many sectors, each together with its neighbors. That evens out a
// knock's ringing, and thins out a chip that strikes harder on some turns.
const max_sectors = 128

// A sector has had a knock if some turn is this many of the usual standard deviations off the mean.
const min_knock = 4.5

// Some of it is removed as meshing, which spreads about this much of the loudest to every angle.
const spread_share = 0.1

// Returns the standard deviation of what's left at each angle. It's 0 if there was no knock.
// `run` has any teeth that were taken for a run of chips.
pub fn noise(spreads: [Spread], run: Arc?) -> List<F64> {
  proved require spreads.size > 0
  claim result.size == spreads.size

  (points, sectors) = (spreads.size, noise_by_sector(spreads))
  least = spread_share * quantile(sectors, 1.0)
  var found =
    List.filled_by(points, point => max(sectors[tooth_at(point, points, sectors.size)], least))

  // The meshing was carried across the run from the teeth on each side, and their noise with it.
  if run is some(arc) {
    var most = 0.0
    for point in arc.points(points, margin: points / arc.teeth) { most = max(most, found[point]) }
    for point in arc.points(points) { found[point] = most }
  }

  found
}

data Sector { variance: F64 = 0.0, worst_error: F64 = 0.0 }

fn noise_by_sector(spreads: [Spread]) -> List<F64> {
  proved require spreads.size > 0
  claim result.size > 0

  count = min(spreads.size, max_sectors)
  sectors = List.filled_by(count, first => measure(spreads, Arc { first, size: 1, teeth: count }))
  usual = quantile(sectors.map(sector => sector.variance), 0.5)
  sectors.map(sector => {
    had_knock = sector.worst_error > min_knock * usual.sqrt()
    if had_knock and sector.variance > usual { (sector.variance - usual).sqrt() } else { 0.0 }
  })
}

fn measure(spreads: [Spread], arc: Arc) -> Sector {
  proved require spreads.size > 0

  points = arc.points(spreads.size, margin: spreads.size / arc.teeth)
  var sector = Sector {}
  for point in points {
    sector.variance += spreads[point].standard_error.powi(2) / F64(points.size)
    sector.worst_error = max(sector.worst_error, spreads[point].worst_error)
  }

  sector
}
