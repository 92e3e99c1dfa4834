// Draws gearboxes at random, for the tests that count errors.
//
// The seeds are fixed, because a verdict is statistical: noise alone gets about one sound gearbox
// in a few thousand accused, so fresh seeds would fail now and then with nothing wrong.

import random { Rng }
import ./simulated { Chip, Tractor }

// The range of every gear's tooth count.
pub data Sizes { fewest: Int, most: Int }

pub const ordinary = Sizes { fewest: 13, most: 60 }
pub const small = Sizes { fewest: 6, most: 12 }

// Counts the seeds for which `goes_wrong` is true.
pub fn count_errors(seeds: Size, goes_wrong: fn(edit Rng) -> Bool) -> Int {
  var errors = 0
  for seed in 0..seeds {
    var rng = random.new(seed)
    if goes_wrong(edit rng) { errors += 1 }
  }

  errors
}

// Draws one to three stages. The slowest shaft makes `turns` turns, and the fastest mesh gets 10 to
// 16 samples for each tooth.
pub fn draw_tractor(edit rng: Rng, sizes: Sizes, turns: F64 = 40.0) -> Tractor {
  stages = List.filled_by(rng.between(1, 3), _ => {
    (rng.between(sizes.fewest, sizes.most), rng.between(sizes.fewest, sizes.most))
  })

  var tractor = Tractor { stages }, slowest = 1.0, fastest_mesh = 0.0
  for shaft, (driver, _) in stages {
    fastest_mesh = max(fastest_mesh, tractor.speed(shaft) * F64(driver))
    slowest = min(slowest, tractor.speed(shaft + 1))
  }

  tractor.noise = [0.0, 0.02, 0.3, 1.0][rng.below(4)]
  tractor.tach_turns = (turns / slowest).to_int() else panic("a speed is positive")
  tractor.sample_rate = 25.0 * fastest_mesh * (10.0 + 6.0 * rng.float())
  tractor.seed = rng.below(1_000_000)
  tractor
}

// Chips a tooth, and returns that chip.
pub fn draw_chip(edit tractor: Tractor, edit rng: Rng) -> Chip {
  gear = rng.below(2 * tractor.stages.size)
  chip = Chip { gear, tooth: rng.below(tractor.tooth_count(gear)) }
  tractor.chips.push(chip)
  chip
}

// Makes the rocking, or each stage but `quiet_stage`, up to 6 times as loud as that stage.
pub fn draw_din(edit tractor: Tractor, edit rng: Rng, quiet_stage: Int) {
  if tractor.stages.size == 1 or rng.chance(0.25) {
    tractor.rocking = 6.0 * rng.float()
  } else {
    for stage, edit level in tractor.loudness {
      if stage != quiet_stage { level = 1.0 + 5.0 * rng.float() }
    }
  }
}
