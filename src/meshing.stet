// Removes the tones of normal meshing from an averaged turn.
//
// Sound teeth are all alike, so they give tones at multiples of their count. A damaged one gives a
// short burst, which spreads evenly over many orders. An order is removed only if the gearbox
// explains it and it stands out as a tone.

import ./arcs { Arc }
import ./runs
import ./sources { Source, Tone }
import ./statistics { noise_level, trace_has_nan }
import ./tones { Fit, Search, can_resolve, hearing_factor, reach_for }

// Imbalance, misalignment and the engine's firing modulate a meshing tone, which puts sidebands
// this many of the shaft's own orders to each side.
const max_sideband = 6

// The multiples that count as a tone in each search. Above 1.5, an order is more tone than burst.
// Capping makes small tones of its own, so the search is repeated only once, more strictly.
const removal_factors = [1.5, hearing_factor]

// Up to this many teeth, tones are so close that they raise each other's level, and one search
// finds only the loudest. Any that stayed would hide a chip, or add up to a false one.
const max_crowded_teeth = 12
const crowded_removal_factors = [1.5, 1.5, hearing_factor]

// Peaks are capped at this many standard deviations while the tones are fitted.
const cap_level = 1.5
const fitting_passes = 12

// `run` has any teeth that were taken for a run of chips.
pub data Separated { residual: List<F64>, run: Arc? = none }

// Returns `mean` without its tones. `teeth` has the count for each gear on this shaft, and
// `sources` has every gear in the box.
pub fn separate(mean: [F64], teeth: [Int], sources: [Source]) -> Separated {
  proved require can_resolve(mean, teeth)
  claim result.residual.size == mean.size
  claim never panics except [trace_has_nan]
  claim terminates

  fewest_teeth = teeth.min() else never
  expected = sources.flat_map(source => source.tones())

  // Sidebands aren't tried as strays. They're faint, and a stray that isn't there leaves a mark.
  frequencies = expected.filter(tone => tone.kind is not :sideband).map(tone => tone.frequency)
  is_candidate = explained_orders(mean.size / 2, teeth, expected)
  search = Search { is_candidate, frequencies, reach: reach_for(fewest_teeth) }
  is_crowded = fewest_teeth <= max_crowded_teeth
  factors = if is_crowded { crowded_removal_factors[..] } else { removal_factors[..] }
  run = runs.find(mean, teeth, frequencies)
    else return Separated { residual: remove_tones(mean, search, factors) }
  without_run = List.filled_by(mean.size, point => mean[point] - run.vibration[point])
  rest = remove_tones(without_run, search, factors)
  residual = List.filled_by(mean.size, point => rest[point] + run.vibration[point])
  Separated { residual, run: run.arc }
}

// Removes the offset, and any tones that `search` finds. It searches once for each factor.
//
// A burst has a share in those orders too. It hides the weaker tones, and deleting its share leaves
// a ghost of it on every tooth. So each pass after the first fits the tones with the peaks capped.
fn remove_tones(mean: [F64], search: Search, factors: [F64]) -> List<F64> {
  proved require mean.size.is_power_of_two()
  claim result.size == mean.size

  var fit = Fit(mean), cap = F64.infinity()
  for pass in 0..fitting_passes {
    capped = fit.residual.map(value => value.clamp(-cap, cap))
    if factors.get(pass) is some(factor) { fit.find_tones(capped, search, factor) }
    fit.subtract_tones(capped)
    cap = cap_level * noise_level(fit.residual)
  }

  fit.residual
}

// Returns whether the gearbox explains each of that many `orders`, on a shaft whose gears have
// `teeth`. Other shafts' tones count too, since they survive the averaging when the ratio is
// simple.
fn explained_orders(orders: Size, teeth: [Int], expected: [Tone]) -> List<Bool> {
  proved require teeth.size > 0 and every count in teeth { count >= 6 }

  sidebands = ((teeth.min() else never) / 8).clamp(1, max_sideband)
  var is_explained = List.filled_by(orders, order => {
    teeth.any(count => (order + sidebands) % count <= 2 * sidebands)
  })

  // If every harmonic had these sidebands, a slow mesh would explain all the orders to its highest.
  for tone in expected {
    distance = if tone.kind is :main_harmonic { sidebands } else { 0 }
    mark_near(edit is_explained, tone.frequency, distance)
  }

  is_explained
}

// Marks the order that's nearest to `frequency`, and those within `distance` of it.
fn mark_near(edit is_marked: [Bool], frequency: F64, distance: Size) {
  nearest = frequency.round().to_int(0, is_marked.size + distance) else return
  for order in max(nearest - distance, 0)..min(nearest + distance + 1, is_marked.size) {
    is_marked[order] = true
  }
}
