// Removes the tones of normal meshing from an averaged turn.
//
// Sound teeth are all alike, so they give tones at multiples of their count. A damaged one gives a
// short burst, which spreads evenly over many orders. An order is removed only if the gearbox
// explains it and it stands out as a tone.

import ./fourier { Complex }
import ./statistics { noise_level, quantile, trace_has_nan }

// Imbalance, misalignment and the engine's firing give tones up to this order.
pub const max_low_order = 8

// The same causes modulate a meshing tone, which puts sidebands this many orders to each side.
const max_sideband = 6

// Nearly all of a mesh's vibration is in this many harmonics.
const main_harmonics = 3

// An order is compared with those around it, as far as `max_reach` each way. Their level is taken
// above the median, because two or three evenly spaced chips leave most orders empty.
const max_reach = 24
const level_quantile = 0.7

// Noise hardly ever reaches this multiple of that level.
const hearing_factor = 3.0

// The multiples that count as a tone in each search. Above 1.5, an order is more tone than burst.
// Clipping makes small tones of its own, so the search is repeated only once, more strictly.
const removal_factors = [1.5, hearing_factor]

// Up to this many teeth, tones are so close that they raise each other's level, and one search
// finds only the loudest. Any that stayed would hide a chip, or add up to a false one.
const max_crowded_teeth = 12
const crowded_removal_factors = [1.5, 1.5, hearing_factor]

// Peaks are clipped at this many standard deviations while the tones are fitted.
const clipping_level = 1.5
const fitting_passes = 12

// A gear, as one shaft sees it. It makes `speed` turns in each of that shaft's.
pub data Source { speed: F64, teeth: Int }

// Returns `mean` without its tones. `teeth` has the count for each gear on this shaft, and
// `sources` has every gear in the box.
pub fn separate(mean: [F64], teeth: [Int], sources: [Source]) -> List<F64> {
  proved require can_separate(mean, teeth)
  claim result.size == mean.size
  claim never panics except [trace_has_nan]
  claim terminates

  fewest_teeth = teeth.min() else never
  sidebands = (fewest_teeth / 8).clamp(1, max_sideband)

  var explained = List<Int>()
  for order in 1..mean.size / 2 {
    is_own = teeth.any(count => (order + sidebands) % count <= 2 * sidebands)
    if is_own or sources.any(source => source.explains(order, sidebands)) { explained.push(order) }
  }

  is_crowded = fewest_teeth <= max_crowded_teeth
  factors = if is_crowded { crowded_removal_factors[..] } else { removal_factors[..] }
  remove_tones(mean, explained, reach_for(fewest_teeth), factors)
}

// Returns the amplitude of the meshing tone of the shaft's quietest gear, or 0 if one has no tone.
pub fn weakest_mesh(mean: [F64], teeth: [Int]) -> F64 {
  proved require can_separate(mean, teeth)

  // No gear is quieter than the weakest, which is one of them.
  claim every count in teeth { result <= mesh_tone(mean, teeth, count) }
  claim any count in teeth { result == mesh_tone(mean, teeth, count) }
  claim never panics except [trace_has_nan]
  claim terminates

  reach = reach_for(teeth.min() else never)
  amplitudes = amplitudes_of(fourier.transform(mean))
  var weakest = F64.infinity()
  for at, count in teeth {
    invariant every i in 0..at { weakest <= mesh_amplitude(amplitudes, teeth[i], reach) }
    invariant if at == 0 {
      weakest == F64.infinity()
    } else {
      any i in 0..at { weakest == mesh_amplitude(amplitudes, teeth[i], reach) }
    }

    weakest = min(weakest, mesh_amplitude(amplitudes, count, reach))
  }

  weakest
}

pub data Order { amplitude: F64, is_tone: Bool }

// The orders at half, once and twice a gear's meshing frequency.
pub data Octaves { lower: Order, expected: Order, higher: Order }

// Measures those in a mean that covers two turns. A tone has to exceed `leakage`.
pub fn find_octaves(two_turns: [F64], teeth: Int, leakage: F64) -> Octaves {
  proved require two_turns.size.is_power_of_two() and 0 < 16 * teeth <= two_turns.size

  amplitudes = amplitudes_of(fourier.transform(two_turns))
  found = [teeth, 2 * teeth, 4 * teeth].map(order => Order {
    amplitude: amplitudes[order],
    is_tone: tone_at(amplitudes, order, reach_for(teeth)) > leakage,
  })

  Octaves { lower: found[0], expected: found[1], higher: found[2] }
}

pub spec fn can_separate(mean: [F64], teeth: [Int]) -> Bool {
  mean.size.is_power_of_two()
    and teeth.size > 0
    and every count in teeth { 6 <= count <= mean.size }
}

// The amplitude of the meshing of the gear that has `count` teeth, or 0 if it has no tone.
pub fn mesh_tone(mean: [F64], teeth: [Int], count: Int) -> F64 {
  proved require can_separate(mean, teeth) and teeth.has(count)

  mesh_amplitude(amplitudes_of(fourier.transform(mean)), count, reach_for(teeth.min() else never))
}

// A burst as wide as a tooth spreads over only as many orders as there are teeth, so everything has
// to be narrower for a small gear, or its burst would be taken for tones.
fn reach_for(fewest_teeth: Size) -> Size { min(fewest_teeth * 2 / 3, max_reach) }

// Removes the offset, and any tones among the `explained` orders. It searches once for each factor.
//
// A burst has a share in those orders too. It hides the weaker tones, and deleting its share leaves
// a ghost of it on every tooth. So each pass after the first fits the tones with the peaks clipped.
fn remove_tones(mean: [F64], explained: [Int], reach: Int, factors: [F64]) -> List<F64> {
  proved require mean.size.is_power_of_two() and 0 <= reach <= max_reach
  proved require every order in explained { 1 <= order < mean.size / 2 }
  claim result.size == mean.size

  var residual = copy mean, limit = F64.infinity()
  var is_tone = List.filled_by(mean.size / 2 + 1, order => order == 0)
  for pass in 0..fitting_passes {
    var spectrum = fourier.transform(residual.map(value => value.clamp(-limit, limit)))

    if factors.get(pass) is some(factor) {
      amplitudes = amplitudes_of(spectrum)
      for order in explained {
        if amplitudes[order] > factor * level_near(amplitudes, order, reach) {
          is_tone[order] = true
        }
      }
    }

    for at, edit part in spectrum {
      if not is_tone[min(at, mean.size - at)] { part = Complex {} }
    }

    for point, value in fourier.invert(spectrum) { residual[point] -= value }
    limit = clipping_level * noise_level(residual)
  }

  residual
}

fn amplitudes_of(spectrum: [Complex]) -> List<F64> {
  spectrum[..spectrum.size / 2].map(part => 2.0 * part.re.hypot(part.im) / F64(spectrum.size))
}

// Another shaft's tones count too, since they survive the averaging when the ratio is simple.
fn Source.explains(self, order: Int, sidebands: Int) -> Bool {
  is_near_harmonic(order, @speed, max_low_order, 0)
    or is_near_harmonic(order, @speed * F64(@teeth), main_harmonics, sidebands)
}

fn is_near_harmonic(order: Int, fundamental: F64, harmonics: Int, distance: Int) -> Bool {
  any harmonic in 1..=harmonics {
    (F64(order) - (F64(harmonic) * fundamental).round()).abs() <= F64(distance)
  }
}

fn level_near(amplitudes: [F64], order: Int, reach: Int) -> F64 {
  proved require 1 <= order < amplitudes.size and 0 <= reach <= max_reach

  around = amplitudes[max(order - reach, 1)..min(order + reach + 1, amplitudes.size)]
  quantile(around, level_quantile)
}

// Returns the largest tone among a gear's main harmonics.
fn mesh_amplitude(amplitudes: [F64], teeth: Int, reach: Int) -> F64 {
  proved require 1 <= teeth <= 1 << 56 and 0 <= reach <= max_reach
  claim result >= 0.0

  var largest = 0.0
  for harmonic in 1..=main_harmonics {
    order = harmonic * teeth
    if order >= amplitudes.size { break }
    largest = max(largest, tone_at(amplitudes, order, reach))
  }

  largest
}

// Returns an order's amplitude if it stands out as a tone, and otherwise 0.
fn tone_at(amplitudes: [F64], order: Int, reach: Int) -> F64 {
  proved require 1 <= order < amplitudes.size and 0 <= reach <= max_reach

  is_tone = amplitudes[order] > hearing_factor * level_near(amplitudes, order, reach)
  if is_tone { amplitudes[order] } else { 0.0 }
}
