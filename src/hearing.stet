// Listens for a gear's meshing in an averaged turn.

import ./fourier { amplitudes_of }
import ./sources { main_harmonics }
import ./statistics { trace_has_nan }
import ./tones { can_resolve, hearing_factor, max_reach, reach_for, stands_out }

// Returns the amplitude of the meshing tone of the shaft's quietest gear, or 0 if one has no tone.
pub fn weakest_mesh(mean: [F64], teeth: [Int]) -> F64 {
  proved require can_resolve(mean, teeth)

  // No gear is quieter than the weakest, which is one of them.
  claim every count in teeth { result <= mesh_tone(mean, teeth, count) }
  claim any count in teeth { result == mesh_tone(mean, teeth, count) }
  claim never panics except [trace_has_nan]
  claim terminates

  reach = reach_for(teeth.min() else never)
  amplitudes = amplitudes_of(fourier.transform(mean))
  var weakest = F64.infinity()
  for at, count in teeth {
    invariant every i in 0..at { weakest <= mesh_amplitude(amplitudes, teeth[i], reach) }
    invariant if at == 0 {
      weakest == F64.infinity()
    } else {
      any i in 0..at { weakest == mesh_amplitude(amplitudes, teeth[i], reach) }
    }

    weakest = min(weakest, mesh_amplitude(amplitudes, count, reach))
  }

  weakest
}

// The amplitude of the meshing of the gear that has `count` teeth, or 0 if it has no tone.
pub fn mesh_tone(mean: [F64], teeth: [Int], count: Int) -> F64 {
  proved require can_resolve(mean, teeth) and teeth.has(count)

  mesh_amplitude(amplitudes_of(fourier.transform(mean)), count, reach_for(teeth.min() else never))
}

pub data Order { amplitude: F64, is_tone: Bool }

// The orders at half, once and twice a gear's meshing frequency.
pub data Octaves { lower: Order, expected: Order, higher: Order }

// Measures those in a mean that covers two turns. A tone has to exceed `leakage`.
pub fn find_octaves(two_turns: [F64], teeth: Int, leakage: F64) -> Octaves {
  proved require two_turns.size.is_power_of_two() and 0 < 16 * teeth <= two_turns.size

  amplitudes = amplitudes_of(fourier.transform(two_turns))
  found = [teeth, 2 * teeth, 4 * teeth].map(order => Order {
    amplitude: amplitudes[order],
    is_tone: tone_at(amplitudes, order, reach_for(teeth)) > leakage,
  })

  Octaves { lower: found[0], expected: found[1], higher: found[2] }
}

// Returns the largest tone among a gear's main harmonics.
fn mesh_amplitude(amplitudes: [F64], teeth: Int, reach: Int) -> F64 {
  proved require 1 <= teeth <= 1 << 56 and 0 <= reach <= max_reach
  claim result >= 0.0

  var largest = 0.0
  for harmonic in 1..=main_harmonics {
    order = harmonic * teeth
    if order >= amplitudes.size { break }
    largest = max(largest, tone_at(amplitudes, order, reach))
  }

  largest
}

// Returns an order's amplitude if it stands out as a tone, and otherwise 0.
fn tone_at(amplitudes: [F64], order: Int, reach: Int) -> F64 {
  proved require 1 <= order < amplitudes.size and 0 <= reach <= max_reach

  if stands_out(amplitudes, order, reach, hearing_factor) { amplitudes[order] } else { 0.0 }
}
