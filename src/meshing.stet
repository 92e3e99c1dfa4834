// Removes the tones of normal meshing from an averaged turn.
//
// Sound teeth are all alike, so they give tones at multiples of their count. A damaged one gives a
// short burst, which spreads evenly over many orders. An order is removed only if the gearbox
// explains it and it stands out as a tone. Removing every multiple would cut into the burst too,
// and leave a ghost of it on each of the other teeth.

import ./statistics { quantile }
import ./fourier

// Imbalance, misalignment and the engine's firing give tones up to this order.
const max_low_order = 8

// The same causes modulate a meshing tone, which puts sidebands this many orders to each side.
const max_sideband = 3

// Nearly all of a mesh's vibration is in this many harmonics.
const main_harmonics = 3

// A tone is this many times as large as the orders around it, as far as `max_reach` each way. Their
// level is taken above the median, as two or three evenly spaced chips leave most orders empty.
const tone_factor = 3.0
const max_reach = 24
const level_quantile = 0.7

pub data Separation {
  residual: List<F64>,

  // The amplitude of the meshing tone of the shaft's quietest gear, or 0 if one has no tone.
  weakest_mesh: F64,
}

// `teeth` has the count for each gear on this shaft. `other_meshes` has the orders, in this shaft's
// turns, at which the other shafts' gears mesh. With simple ratios, those survive the averaging.
pub fn separate(mean: [F64], teeth: [Int], other_meshes: [F64]) -> Separation {
  var spectrum = fourier.transform(mean)
  amplitudes = spectrum[..mean.size / 2].map(part => 2.0 * part.re.hypot(part.im) / F64(mean.size))

  // A burst as wide as a tooth spreads over only as many orders as there are teeth, so everything
  // has to be narrower for a small gear, or its burst would be taken for tones.
  fewest_teeth = teeth.min() else panic("every shaft has a gear")
  reach = min(fewest_teeth * 2 / 3, max_reach)
  sidebands = min(fewest_teeth / 6, max_sideband)
  low_orders = min(fewest_teeth / 3, max_low_order)

  spectrum[0] = fourier.Complex {}
  for order in 1..amplitudes.size {
    is_normal = order <= low_orders or is_meshing(order, teeth, other_meshes, sidebands)
    if is_normal and is_tone(amplitudes, order, reach) {
      spectrum[order] = fourier.Complex {}
      spectrum[mean.size - order] = fourier.Complex {}
    }
  }

  var weakest_mesh = F64.infinity()
  for count in teeth {
    weakest_mesh = min(weakest_mesh, mesh_amplitude(amplitudes, count, reach))
  }

  Separation { residual: fourier.invert(spectrum), weakest_mesh }
}

fn is_meshing(order: Int, teeth: [Int], other_meshes: [F64], sidebands: Int) -> Bool {
  teeth.any(count => (order + sidebands) % count <= 2 * sidebands) or other_meshes.any(mesh => {
    any harmonic in 1..=main_harmonics {
      (F64(order) - (F64(harmonic) * mesh).round()).abs() <= F64(sidebands)
    }
  })
}

fn is_tone(amplitudes: [F64], order: Int, reach: Int) -> Bool {
  around = amplitudes[max(order - reach, 1)..min(order + reach + 1, amplitudes.size)]
  amplitudes[order] > tone_factor * quantile(around, level_quantile)
}

// Returns the largest tone among a gear's main harmonics.
fn mesh_amplitude(amplitudes: [F64], teeth: Int, reach: Int) -> F64 {
  var largest = 0.0
  for harmonic in 1..=main_harmonics {
    order = harmonic * teeth
    if order < amplitudes.size and is_tone(amplitudes, order, reach) {
      largest = max(largest, amplitudes[order])
    }
  }

  largest
}
