// Finds a run of chipped teeth in an averaged turn.
//
// Like chips in a row have most of their vibration at the meshing tones and their sidebands. Fitted
// with the rest of the turn, they'd pass for normal meshing, and the sound teeth at each end would
// stand out instead. So the tones are fitted to the other teeth, and carried on across the run.

import ./arcs { Arc, tooth_at }
import ./background { min_background }
import ./cubic { Cubic }
import ./fourier
import ./statistics { noise_level, quantile }
import ./tones { Fit, Search }

// A run has up to this many chips, on under a third of its gear.
const max_chips = 5

// A run's teeth have at least this share of their power in common with their neighbors.
const min_likeness = 0.5

// A pair of teeth adds to a run if what they have in common is over both of these: a share of a
// usual tooth's power, and a share of what any pair has.
const min_share_of_usual = 0.5
const min_share_of_most = 0.1

// A run's own orders reach about three times the level around them, so only tones over
// `first_factor` times that level are removed before it's looked for. Crowded tones hide each
// other, so that may take several searches.
data Attempt { first_factor: F64, searches: Int, min_evidence: F64 }

// A faint run can be lost along with real sidebands, so the second attempt leaves those in. It's
// then more easily fooled by them, and needs more evidence.
const attempts = [
  Attempt { first_factor: 4.0, searches: 3, min_evidence: 15.0 },
  Attempt { first_factor: 8.0, searches: 1, min_evidence: 50.0 },
]

// An order's level is taken as far as the next harmonic each way, or this many orders.
const max_reach = 36

// With the run left out, fainter tones show, and are searched for once the fit has settled.
const later_factor = 2.5
const passes_per_search = 8
const fitting_passes = 30

// Leaving teeth out makes the tones seem weaker, so each pass subtracts more than it measures.
const fitting_gain = 1.5

// Other damage is capped at this many standard deviations.
const cap_level = 3.0

// In weighing the evidence, orders count once they have about this multiple of the noise's power.
const min_order_power = 10.0

// `vibration` has an item for each point of the turn.
pub data Run { arc: Arc, evidence: F64, vibration: List<F64> }

// Returns a run, if one of the gears has one. `teeth` has their counts, and `frequencies` has those
// of the gearbox's tones.
pub fn find(mean: [F64], teeth: [Int], frequencies: [F64]) -> Run? {
  proved require mean.size.is_power_of_two() and every count in teeth { 6 <= count <= mean.size }
  claim if result is some(run) { run.vibration.size == mean.size }

  var best: Run? = none
  for attempt in attempts {
    run = search_for_run(mean, teeth, frequencies, attempt) else continue
    if run.evidence > max(attempt.min_evidence, best?.evidence else 0.0) { best = run }
  }

  best
}

fn search_for_run(mean: [F64], teeth: [Int], frequencies: [F64], attempt: Attempt) -> Run? {
  proved require mean.size.is_power_of_two() and every count in teeth { 6 <= count <= mean.size }
  claim if result is some(run) { run.vibration.size == mean.size }

  // Every order is searched, since the fit would bend to follow a tone that stayed.
  reach = min(try teeth.min(), max_reach)
  search = Search { is_candidate: List.filled(mean.size / 2, true), frequencies, reach }

  // Under a loud run, even the meshing itself may not stand out.
  var fit = Fit(mean, known: teeth)
  for _ in 0..attempt.searches {
    fit.find_tones(fit.residual, search, attempt.first_factor)
    fit.subtract_tones(fit.residual)
  }

  var arc = try loudest_run(fit.residual, teeth)
  for pass in 1..=fitting_passes {
    cap = cap_level * noise_level(fit.residual)
    others = without(fit.residual, arc).map(value => value.clamp(-cap, cap))
    if pass % passes_per_search == 0 { fit.find_tones(others, search, later_factor) }
    fit.subtract_tones(others, fitting_gain)
    arc = try loudest_run(fit.residual, teeth)
  }

  rest = without(fit.residual, arc)
  vibration = List.filled_by(mean.size, point => fit.residual[point] - rest[point])
  Run { arc, evidence: weigh(mean, vibration, rest, arc), vibration }
}

// Returns the teeth in a row that have the most vibration in common, if any have enough.
fn loudest_run(residual: [F64], teeth: [Int]) -> Arc? {
  proved require every count in teeth { 6 <= count <= residual.size }

  var loudest: Arc? = none, most = 0.0
  for count in teeth {
    var powers = List.filled(count, 0.0), with_next = List.filled(count, 0.0)
    for point, value in residual {
      tooth = tooth_at(point, residual.size, count)
      powers[tooth] += value * value
      with_next[tooth] += value * one_tooth_later(residual, point, count)
    }

    // Chips that straddle the teeth's bounds touch one more tooth.
    longest = min(max_chips, (count - 1) / 3) + 1
    needed =
      max(min_share_of_usual * quantile(powers, 0.5), min_share_of_most * quantile(with_next, 1.0))
    for first in 0..count {
      var common = 0.0, power = 0.0
      for pairs in 1..longest {
        tooth = (first + pairs - 1) % count
        common += with_next[tooth]
        power += (powers[tooth] + powers[(tooth + 1) % count]) / 2.0
        excess = common - needed * F64(pairs)
        if excess > most and common > min_likeness * power {
          (loudest, most) = (Arc { first, size: pairs + 1, teeth: count }, excess)
        }
      }
    }
  }

  loudest
}

inline fn one_tooth_later(values: [F64], point: Size, teeth: Int) -> F64 {
  proved require 0 < teeth <= values.size

  (size, at) = (values.size, point + values.size / teeth)
  curve = Cubic.through(
    values[(at - 1) % size],
    values[at % size],
    values[(at + 1) % size],
    values[(at + 2) % size],
  )

  curve.at(F64(size % teeth) / F64(teeth))
}

fn without(values: [F64], arc: Arc) -> List<F64> {
  proved require values.size > 0
  claim result.size == values.size

  var kept = copy values
  for point in arc.points(values.size) { kept[point] = 0.0 }
  kept
}

// Returns the evidence that `run` is in `mean`, whose other teeth have the residual `rest`.
//
// A real run begins and ends sharply, so taking it out empties the orders between the tones. Taking
// out a piece of smoothly modulated meshing would fill them.
fn weigh(mean: [F64], run: [F64], rest: [F64], arc: Arc) -> F64 {
  proved require mean.size.is_power_of_two() and run.size == mean.size

  (points, covered) = (F64(mean.size), F64(arc.size) / F64(arc.teeth))
  variance = rest.sum(value => value * value) / (points * (1.0 - covered))
  noise = 4.0 * max(variance, min_background(mean).powi(2)) / points

  // The run takes its teeth's noise with it, which is no evidence.
  repaired = List.filled_by(mean.size, point => mean[point] - run[point])
  fullness(mean, min_order_power * noise) - fullness(repaired, (min_order_power + covered) * noise)
}

// This grows with the number of orders whose power is over `floor`, and only slowly with how far.
fn fullness(values: [F64], floor: F64) -> F64 {
  proved require values.size.is_power_of_two()

  var total = 0.0
  for order, amplitude in fourier.amplitudes_of(fourier.transform(values)) {
    if order > 0 { total += (amplitude * amplitude + floor).ln() }
  }

  total
}
