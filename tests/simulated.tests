// A simulated field test, whose engine wanders between about 21 and 29 turns a second.

import math { tau }
import random
import /gearbox { Options, Report, analyze }
import /src/recording { Recording }
import /src/train { Gear, Mesh }

// At a `scale` of 1, its swing has a height of 1.72. A greater `sharpness` narrows it.
pub data Chip { gear: Int, tooth: Int, scale: F64 = 1.0, sharpness: F64 = 6.0 }

pub fn Chip.shaft(self) -> Int { (@gear + 1) / 2 }

// A cosine, whose phase is in radians.
pub data Harmonic { amplitude: F64, phase: F64 }

pub data Tractor {
  // Stage k has a driver on shaft k, which is gear 2k, and a driven gear on the next shaft.
  stages: List<(Int, Int)> = [(23, 47), (19, 31)],
  chips: List<Chip> = [],

  // The sensor picks up no meshing from this stage.
  silent_stage: Int? = none,

  // How loud each stage's meshing is, and the tractor's rocking, which is at about 2 Hz.
  loudness: List<F64> = [1.0, 1.0, 1.0],
  rocking: F64 = 0.0,

  // The tones of every mesh, from its fundamental up.
  harmonics: List<Harmonic> = [
    Harmonic { amplitude: 1.0, phase: -tau / 4.0 },
    Harmonic { amplitude: 0.3, phase: 0.0 },
  ],

  // How much each mesh's loudness swings as its driver turns.
  eccentricity: F64 = 0.2,

  // A pump's amplitude, and its cycles for each turn of shaft 0.
  pump: F64 = 0.0,
  pump_order: F64 = 13.0,
  noise: F64 = 0.3,
  tach_turns: Int = 120,
  sample_rate: F64 = 6000.0,
  seed: Int = 1,
}

// The turns that `shaft` makes in each of shaft 0's.
pub fn Tractor.speed(self, shaft: Int) -> F64 {
  var speed = 1.0
  for (driver, driven) in @stages[..shaft] { speed *= F64(driver) / F64(driven) }
  speed
}

pub fn Tractor.tooth_count(self, gear: Int) -> Int {
  (driver, driven) = @stages[gear / 2]
  if gear % 2 == 0 { driver } else { driven }
}

// The teeth that `gear` passes in each turn of shaft 0.
pub fn Tractor.mesh_order(self, gear: Int) -> F64 {
  @speed((gear + 1) / 2) * F64(@tooth_count(gear))
}

pub data Capture {
  samples: List<F32> = [],
  sample_rate: F64,
  pulse_times: List<F64> = [],
  gears: List<Gear> = [],
  meshes: List<Mesh> = [],
}

pub fn Capture.report(self, options: Options = Options {}) -> Report {
  recording = Recording { samples: @samples, sample_rate: @sample_rate, pulse_times: @pulse_times }
  analyze(recording, @gears, @meshes, options)
}

// Adds a blow at sample `start`, which rings at `pitch` cycles a sample and fades over `seconds`.
pub fn Capture.knock(edit self, start: Size, height: F64, pitch: F64, seconds: F64) {
  for at, edit sample in @samples[start..] {
    fading = (-F64(at) / (seconds * @sample_rate)).exp()
    if fading < 1e-6 { break }
    sample += F32(height * fading * (tau * pitch * F64(at)).sin())
  }
}

// Puts the first two samples just beyond `loudness`, so that no others count as clipped.
pub fn Capture.add_lone_extremes(edit self, loudness: F32) {
  beyond = loudness.nextafter(F32.infinity())
  (@samples[0], @samples[1]) = (beyond, -beyond)
}

// The sample that's taken when shaft 0 has turned through `angle`.
pub fn Capture.sample_at(self, angle: F64) -> Int {
  (engine_time(angle) * @sample_rate).to_int() else panic("the time is finite")
}

// In turns.
pub fn engine_angle(time: F64) -> F64 {
  25.0 * time + 1.5 * (2.0 * time).sin() + 0.1 * (9.0 * time).sin()
}

pub fn engine_time(angle: F64) -> F64 {
  var time = angle / 25.0
  for _ in 0..30 { time += (angle - engine_angle(time)) / 25.0 }
  time
}

pub fn Tractor.capture(self) -> Capture {
  var capture = Capture { sample_rate: @sample_rate }
  for shaft, (driver, driven) in @stages {
    capture.gears.extend([Gear { shaft, teeth: driver }, Gear { shaft: shaft + 1, teeth: driven }])
    capture.meshes.push(Mesh { first: 2 * shaft, second: 2 * shaft + 1 })
  }

  capture.pulse_times = List.filled_by(@tach_turns + 1, turn => engine_time(F64(turn)))

  speeds = List.filled_by(@stages.size + 1, shaft => @speed(shaft))
  var rng = random.new(@seed)
  while F64(capture.samples.size - 1) < capture.pulse_times[@tach_turns] * @sample_rate {
    now = F64(capture.samples.size) / @sample_rate
    angle = engine_angle(now)
    var value = @noise * rng.normal() + 0.5 * (tau * 2.0 * angle).sin()
    value += @rocking * (13.0 * now).sin() + @pump * (tau * @pump_order * angle).sin()
    for shaft, (driver, _) in @stages {
      if shaft == @silent_stage { continue }

      radians = tau * angle * speeds[shaft]
      var meshing = 0.0
      for below, tone in @harmonics {
        meshing += tone.amplitude * (F64((below + 1) * driver) * radians + tone.phase).cos()
      }

      value += @loudness[shaft] * (1.0 + @eccentricity * radians.sin()) * meshing
    }

    // A chip gives one sharp swing, at the middle of its tooth.
    for chip in @chips {
      gear = capture.gears[chip.gear]
      passed = (angle * speeds[gear.shaft] % 1.0) * F64(gear.teeth)
      offset = chip.sharpness * (passed - F64(chip.tooth) - 0.5)
      if offset.abs() < 4.0 {
        value += chip.scale * 4.0 * offset * (-offset * offset).exp()
      }
    }

    capture.samples.push(F32(value))
  }

  capture
}

// One gear of 16 teeth, at exactly one turn a second.
pub fn steady_gear(samples_per_turn: Int, loudness: F64) -> Capture {
  sample_rate = F64(samples_per_turn)
  samples = List.filled_by(25 * samples_per_turn + 1, at => {
    time = F64(at) / sample_rate
    F32(loudness * (1.0 + 0.01 * time) * (tau * 16.0 * time + 1.0).sin())
  })

  pulse_times = List.filled_by(26, turn => F64(turn))
  Capture { samples, sample_rate, pulse_times, gears: [Gear { shaft: 0, teeth: 16 }] }
}
