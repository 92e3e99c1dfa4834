// What the sensors measured.

import ./beat { is_in_order }
import ./problem { Problem }

// A recording is clipped if the samples at its highest or lowest value exceed this count and share.
const max_extreme_samples = 20
const samples_for_each_extreme = 2000

pub data Recording {
  // Vibration at equal steps of time, in any unit.
  samples: [F32],

  // Samples per second.
  sample_rate: F64,

  // When shaft 0 passed the tachometer, in order, in seconds from the first sample.
  pulse_times: [F64],
}

pub spec fn Recording.is_valid(self) -> Bool {
  0.0 < @sample_rate < F64.infinity()
    and (every sample in @samples { sample.is_finite() })
    and (every time in @pulse_times { time.is_finite() })
    and is_in_order(@pulse_times)
}

// Whether the samples aren't all equal, and those at the highest or lowest value are more than 20,
// and more than 1 in 2,000.
pub spec fn Recording.is_clipped(self) -> Bool {
  highest = @samples.max() else return false
  lowest = @samples.min() else return false
  extreme = @samples.count(sample => sample == highest or sample == lowest)
  (any sample in @samples { sample != @samples[0] })
    and extreme > 20
    and extreme * 2000 > @samples.size
}

pub spec fn Recording.is_at_fault(self, problem: Problem) -> Bool {
  match problem {
    :bad_sample_rate => not 0.0 < @sample_rate < F64.infinity()
    :bad_sample(at) => @samples.get(at) is some(sample) and not sample.is_finite()
    :bad_pulse_time(at) => @pulse_times.get(at) is some(time)
      and (not time.is_finite() or any earlier in @pulse_times[..at] { earlier > time })
    else => false
  }
}

pub fn Recording.validate(self) fails Problem {
  claim succeeds == @is_valid()
  claim if fails problem { @is_at_fault(problem) }

  if not (@sample_rate.is_finite() and @sample_rate > 0.0) { fail :bad_sample_rate }
  if @samples.find_where(sample => not sample.is_finite()) is some(at) { fail :bad_sample(at) }

  for at, time in @pulse_times {
    if not time.is_finite() or (at > 0 and time < @pulse_times[at - 1]) { fail :bad_pulse_time(at) }
  }
}

// Clipping mixes the meshes' tones into new ones, which would be taken for damage.
pub fn Recording.check_for_clipping(self) fails Problem {
  proved require @is_valid()
  claim if @is_clipped() { fails :clipped } else { succeeds }

  highest = @samples.max() else return
  lowest = @samples.min() else never
  if highest == lowest { return }  // The sensor is dead, which each shaft's verdict shows.

  extreme = @samples.count(sample => sample == highest or sample == lowest)
  if extreme > max(max_extreme_samples, @samples.size / samples_for_each_extreme) { fail :clipped }
}

// Returns the pulses that came while vibration was being recorded.
pub fn Recording.covered_pulse_times(self) -> List<F64> {
  claim if is_in_order(@pulse_times) { is_in_order(result) }

  @pulse_times.filter(time => 0.0 <= time * @sample_rate <= F64(@samples.size - 1))
}
