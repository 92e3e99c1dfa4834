// Removes the tones of normal meshing from an averaged turn.
//
// Sound teeth are all alike, so they give tones at multiples of their count. A damaged one gives a
// short burst, which spreads evenly over many orders. An order is removed only if the gearbox
// explains it and it stands out as a tone.

import ./arcs { Arc }
import ./fourier { amplitudes_of }
import ./runs
import ./sources { Source, Tone, main_harmonics }
import ./statistics { noise_level, trace_has_nan }
import ./tones { Fit, Search, stands_out }

// Imbalance, misalignment and the engine's firing modulate a meshing tone, which puts sidebands
// this many of the shaft's own orders to each side.
const max_sideband = 6

// An order is compared with the level of those around it, as far as this each way.
const max_reach = 24

// Noise hardly ever reaches this multiple of that level.
const hearing_factor = 3.0

// The multiples that count as a tone in each search. Above 1.5, an order is more tone than burst.
// Clipping makes small tones of its own, so the search is repeated only once, more strictly.
const removal_factors = [1.5, hearing_factor]

// Up to this many teeth, tones are so close that they raise each other's level, and one search
// finds only the loudest. Any that stayed would hide a chip, or add up to a false one.
const max_crowded_teeth = 12
const crowded_removal_factors = [1.5, 1.5, hearing_factor]

// Peaks are clipped at this many standard deviations while the tones are fitted.
const clipping_level = 1.5
const fitting_passes = 12

// `run` has any teeth that were taken for a run of chips.
pub data Separated { residual: List<F64>, run: Arc? = none }

// Returns `mean` without its tones. `teeth` has the count for each gear on this shaft, and
// `sources` has every gear in the box.
pub fn separate(mean: [F64], teeth: [Int], sources: [Source]) -> Separated {
  proved require can_separate(mean, teeth)
  claim result.residual.size == mean.size
  claim never panics except [trace_has_nan]
  claim terminates

  fewest_teeth = teeth.min() else never
  expected = sources.flat_map(source => source.tones())

  // Sidebands aren't tried as strays. They're faint, and a stray that isn't there leaves a mark.
  frequencies = expected.filter(tone => tone.kind is not :sideband).map(tone => tone.frequency)
  is_candidate = explained_orders(mean.size / 2, teeth, expected)
  search = Search { is_candidate, frequencies, reach: reach_for(fewest_teeth) }
  is_crowded = fewest_teeth <= max_crowded_teeth
  factors = if is_crowded { crowded_removal_factors[..] } else { removal_factors[..] }
  run = runs.find(mean, teeth, frequencies)
    else return Separated { residual: remove_tones(mean, search, factors) }
  without_run = List.filled_by(mean.size, point => mean[point] - run.vibration[point])
  rest = remove_tones(without_run, search, factors)
  residual = List.filled_by(mean.size, point => rest[point] + run.vibration[point])
  Separated { residual, run: run.arc }
}

// Returns the amplitude of the meshing tone of the shaft's quietest gear, or 0 if one has no tone.
pub fn weakest_mesh(mean: [F64], teeth: [Int]) -> F64 {
  proved require can_separate(mean, teeth)

  // No gear is quieter than the weakest, which is one of them.
  claim every count in teeth { result <= mesh_tone(mean, teeth, count) }
  claim any count in teeth { result == mesh_tone(mean, teeth, count) }
  claim never panics except [trace_has_nan]
  claim terminates

  reach = reach_for(teeth.min() else never)
  amplitudes = amplitudes_of(fourier.transform(mean))
  var weakest = F64.infinity()
  for at, count in teeth {
    invariant every i in 0..at { weakest <= mesh_amplitude(amplitudes, teeth[i], reach) }
    invariant if at == 0 {
      weakest == F64.infinity()
    } else {
      any i in 0..at { weakest == mesh_amplitude(amplitudes, teeth[i], reach) }
    }

    weakest = min(weakest, mesh_amplitude(amplitudes, count, reach))
  }

  weakest
}

pub data Order { amplitude: F64, is_tone: Bool }

// The orders at half, once and twice a gear's meshing frequency.
pub data Octaves { lower: Order, expected: Order, higher: Order }

// Measures those in a mean that covers two turns. A tone has to exceed `leakage`.
pub fn find_octaves(two_turns: [F64], teeth: Int, leakage: F64) -> Octaves {
  proved require two_turns.size.is_power_of_two() and 0 < 16 * teeth <= two_turns.size

  amplitudes = amplitudes_of(fourier.transform(two_turns))
  found = [teeth, 2 * teeth, 4 * teeth].map(order => Order {
    amplitude: amplitudes[order],
    is_tone: tone_at(amplitudes, order, reach_for(teeth)) > leakage,
  })

  Octaves { lower: found[0], expected: found[1], higher: found[2] }
}

pub spec fn can_separate(mean: [F64], teeth: [Int]) -> Bool {
  mean.size.is_power_of_two()
    and teeth.size > 0
    and every count in teeth { 6 <= count <= mean.size }
}

// The amplitude of the meshing of the gear that has `count` teeth, or 0 if it has no tone.
pub fn mesh_tone(mean: [F64], teeth: [Int], count: Int) -> F64 {
  proved require can_separate(mean, teeth) and teeth.has(count)

  mesh_amplitude(amplitudes_of(fourier.transform(mean)), count, reach_for(teeth.min() else never))
}

// A burst as wide as a tooth spreads over only as many orders as there are teeth, so everything has
// to be narrower for a small gear, or its burst would be taken for tones.
fn reach_for(fewest_teeth: Size) -> Size { min(fewest_teeth * 2 / 3, max_reach) }

// Removes the offset, and any tones that `search` finds. It searches once for each factor.
//
// A burst has a share in those orders too. It hides the weaker tones, and deleting its share leaves
// a ghost of it on every tooth. So each pass after the first fits the tones with the peaks clipped.
fn remove_tones(mean: [F64], search: Search, factors: [F64]) -> List<F64> {
  proved require mean.size.is_power_of_two()
  claim result.size == mean.size

  var fit = Fit(mean), limit = F64.infinity()
  for pass in 0..fitting_passes {
    clipped = fit.residual.map(value => value.clamp(-limit, limit))
    if factors.get(pass) is some(factor) { fit.find_tones(clipped, search, factor) }
    fit.subtract_tones(clipped)
    limit = clipping_level * noise_level(fit.residual)
  }

  fit.residual
}

// Returns whether the gearbox explains each of that many `orders`, on a shaft whose gears have
// `teeth`. Other shafts' tones count too, since they survive the averaging when the ratio is
// simple.
fn explained_orders(orders: Size, teeth: [Int], expected: [Tone]) -> List<Bool> {
  proved require teeth.size > 0 and every count in teeth { count >= 6 }

  sidebands = ((teeth.min() else never) / 8).clamp(1, max_sideband)
  var is_explained = List.filled_by(orders, order => {
    teeth.any(count => (order + sidebands) % count <= 2 * sidebands)
  })

  // If every harmonic had these sidebands, a slow mesh would explain all the orders to its highest.
  for tone in expected {
    distance = if tone.kind is :main_harmonic { sidebands } else { 0 }
    mark_near(edit is_explained, tone.frequency, distance)
  }

  is_explained
}

// Marks the order that's nearest to `frequency`, and those within `distance` of it.
fn mark_near(edit is_marked: [Bool], frequency: F64, distance: Size) {
  nearest = frequency.round().to_int(0, is_marked.size + distance) else return
  for order in max(nearest - distance, 0)..min(nearest + distance + 1, is_marked.size) {
    is_marked[order] = true
  }
}

// Returns the largest tone among a gear's main harmonics.
fn mesh_amplitude(amplitudes: [F64], teeth: Int, reach: Int) -> F64 {
  proved require 1 <= teeth <= 1 << 56 and 0 <= reach <= max_reach
  claim result >= 0.0

  var largest = 0.0
  for harmonic in 1..=main_harmonics {
    order = harmonic * teeth
    if order >= amplitudes.size { break }
    largest = max(largest, tone_at(amplitudes, order, reach))
  }

  largest
}

// Returns an order's amplitude if it stands out as a tone, and otherwise 0.
fn tone_at(amplitudes: [F64], order: Int, reach: Int) -> F64 {
  proved require 1 <= order < amplitudes.size and 0 <= reach <= max_reach

  if stands_out(amplitudes, order, reach, hearing_factor) { amplitudes[order] } else { 0.0 }
}
