// Lists the tones that a sound gear makes, as one shaft sees them.

import ./ratio { Ratio }
import ./train { Gear, fit_shafts }

// Imbalance, misalignment and the engine's firing give tones up to this order.
pub const max_low_order = 8

// A mesh is heard by its main harmonics, but may have this many in all.
pub const main_harmonics = 3
const max_harmonics = 8

// A gear that makes `speed` turns in each of the shaft's.
pub data Source { speed: F64, teeth: Int }

// A gear that's off center gives each harmonic a `sideband` on each side.
pub type ToneKind = low_order | main_harmonic | high_harmonic | sideband

// Its frequency is exact, in cycles for each turn of the shaft.
pub data Tone { frequency: F64, kind: ToneKind }

// Returns every gear in the box, as seen by a shaft that has `ratio`.
pub fn seen_from(ratio: Ratio, gears: [Gear], ratios: [Ratio]) -> List<Source> {
  proved require fit_shafts(gears, ratios.size)

  gears.map(gear => Source {
    speed: ratios[gear.shaft].to_float() / ratio.to_float(),
    teeth: gear.teeth,
  })
}

// This is the only list of a gear's tones. A stage that treats some differently goes by their kind.
pub fn Source.tones(self) -> List<Tone> {
  var tones = List<Tone>()
  for order in 1..=max_low_order {
    tones.push(Tone { frequency: F64(order) * @speed, kind: :low_order })
  }

  for harmonic in 1..=max_harmonics {
    frequency = F64(harmonic) * (@speed * F64(@teeth))
    kind: ToneKind = if harmonic <= main_harmonics { :main_harmonic } else { :high_harmonic }
    tones.extend([
      Tone { frequency: frequency - @speed, kind: :sideband },
      Tone { frequency, kind },
      Tone { frequency: frequency + @speed, kind: :sideband },
    ])
  }

  tones
}
