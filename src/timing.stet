// Checks that a shaft's turns line up, by the phase of each gear's meshing tone.
//
// If the pulse times are off, a chip comes at a slightly different angle in each turn. It's much
// sharper than the meshing, so it's averaged away while the meshing can still be heard.

import math { pi, tau }
import ./averaging { can_average }
import ./fourier { Complex }
import ./loudness { loud_threshold }
import ./pulses { Pulse }
import ./ratio { Positive, Ratio }
import ./recording { Recording }
import ./resampling { resample }
import ./sources { Source, main_harmonics }
import ./statistics { noise_level, quantile, standard_deviation }
import ./tones { can_resolve }

// The most that the meshing may wander, as a standard deviation in teeth. That takes about half the
// height off a chip that rings four times in a tooth.
const max_wander = 0.04

// Noise and other tones move a tone's phase, in radians, about as much as the log of its amplitude.
// Timing moves only the phase, so it's blamed only if that moves this many times as much.
const min_phase_excess = 2.0

// This many turns, from all through the recording, are enough to show the spread.
const max_turns = 100

// A slow shaft's turn is read in pieces, or its pulses' errors would cancel. A piece lasts at least
// a turn of the tachometer's shaft, and this many teeth, which keeps other tones apart.
const min_piece_teeth = 12

// A tone gets into a reading if it's within this many cycles of the meshing over a piece. The
// loudest few of those are taken out again.
const max_intruding_cycles = 3.0
const max_intruders = 4

// The meshing tone in one piece, which begins `position` turns after the first pulse. `loudness` is
// that of its whole turn.
data Reading { position: F64, tone: Complex, loudness: F64 }

// Reads the loudest of one gear's main harmonics, which is `usual` in the average.
data Meter {
  order: F64,
  harmonic: Int,
  usual: Complex,
  pieces: Positive,

  // What each point adds to its piece's reading.
  weights: List<Complex>,
  readings: List<Reading> = [],
}

// Whether `turns`, whose average is `mean`, line up for each gear. `teeth` has their counts.
pub fn are_lined_up(
  recording: Recording,
  repaired: [Pulse],
  speed: Ratio,
  turns: [Size],
  mean: [F64],
  teeth: [Int],
  sources: [Source],
) -> Bool {
  require turns.size >= 2
  proved require can_average(recording, repaired, speed, turns, 0)
  proved require can_resolve(mean, teeth)

  var meters = teeth.map(count => Meter(mean, count, speed)), loudnesses = List<F64>()
  for at in 0..turns.size by turns.size.ceil_div(max_turns) {
    values = resample(recording, repaired, speed, turns[at], mean.size)
    loudness = standard_deviation(values)
    loudnesses.push(loudness)
    for edit meter in meters { meter.read_turn(turns[at], values, mean, loudness) }
  }

  // Where the sensor wasn't working, there's no phase to read.
  threshold = loud_threshold(loudnesses, F64(loudnesses.size) * standard_deviation(mean))
  if not loudnesses.any(loudness => loudness > threshold) { return false }

  // A tone of any kind may get into a reading.
  frequencies = sources.flat_map(source => source.tones()).map(tone => tone.frequency)
  for edit meter in meters {
    meter.readings.retain(reading => reading.loudness > threshold)
    meter.remove_intruders(frequencies)
  }

  meters.all(meter => meter.is_steady())
}

fn Meter.new(mean: [F64], teeth: Positive, speed: Ratio) -> Meter {
  proved require mean.size.is_power_of_two() and teeth <= mean.size
  claim result.weights.size == mean.size

  (spectrum, points) = (fourier.transform(mean), F64(mean.size))
  var harmonic = 1, usual = Complex {}
  for multiple in 1..=main_harmonics {
    tone = spectrum[..mean.size / 2].get(multiple * teeth) else break
    if tone.magnitude() > usual.magnitude() { (harmonic, usual) = (multiple, tone) }
  }

  order = F64(harmonic) * F64(teeth)

  // Each piece fades in and out, which shuts out distant tones.
  pieces = max(min(speed.tach_turns / speed.turns, teeth / min_piece_teeth), 1)
  weights = List.filled_by(mean.size, point => {
    angle = F64(point) / points
    fade = 2.0 * (pi * F64(pieces) * angle).sin().powi(2)
    Complex.at(-tau * order * angle).scaled(fade * F64(pieces))
  })

  Meter { order, harmonic, usual, pieces, weights }
}

// It reads how the turn differs from `mean`, so that the shaft's other tones don't get in.
fn Meter.read_turn(edit self, turn: Size, values: [F64], mean: [F64], loudness: F64) {
  proved require values.size == mean.size == @weights.size

  for piece in 0..@pieces {
    var tone = @usual
    start = Int(i128(piece) * values.size / @pieces)
    end = Int(i128(piece + 1) * values.size / @pieces)
    for point in start..end {
      tone = tone.plus(@weights[point].scaled(values[point] - mean[point]))
    }

    @readings.push(Reading { position: F64(turn) + F64(piece) / F64(@pieces), tone, loudness })
  }
}

// A louder mesh at nearly the same frequency would look just like a clock that drifts.
fn Meter.remove_intruders(edit self, frequencies: [F64]) {
  beats = frequencies
    .map(frequency => frequency - @order)
    .filter(beat => beat.abs() < max_intruding_cycles * F64(@pieces))
  for _ in 0..max_intruders {
    beat = beats.max_by(beat => @intruder(beat).magnitude()) else return
    found = @intruder(beat)
    for edit reading in @readings {
      reading.tone = reading.tone.minus(found.times(Complex.at(tau * beat * reading.position)))
    }
  }
}

// Measures a tone that gains `beat` cycles on the meshing in each turn.
fn Meter.intruder(self, beat: F64) -> Complex {
  share = 1.0 / F64(@readings.size)
  var steady = Complex {}, found = Complex {}
  for reading in @readings { steady = steady.plus(reading.tone.scaled(share)) }
  for reading in @readings {
    found = found.plus(reading.tone.minus(steady).times(Complex.at(-tau * beat * reading.position)))
  }

  found.scaled(share)
}

// Both spreads come from medians, so a few knocks can't affect them.
fn Meter.is_steady(self) -> Bool {
  tones = @readings.map(reading => reading.tone).filter(tone => tone.magnitude() > 0.0)
  if tones.is_empty() { return false }

  var middle = Complex {}
  for tone in tones { middle = middle.plus(Complex.at(tone.angle())) }
  phase_spread = noise_level(tones.map(tone => tone.times(middle.conjugate()).angle()))

  levels = tones.map(tone => tone.magnitude().ln())
  usual_level = quantile(levels, 0.5)
  level_spread = noise_level(levels.map(level => level - usual_level))
  phase_spread <= max(tau * F64(@harmonic) * max_wander, min_phase_excess * level_spread)
}
