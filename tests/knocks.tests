// Knocks, such as stones', neither hide a chip nor pass for one.

import random { Rng }
import ./drawing { count_errors, draw_chip, draw_din, draw_tractor, ordinary }
import ./reading { blamed_tooth, is_accused, shaft_of, verdicts }
import ./simulated { Capture, Tractor }

test "one hard knock isn't a chipped tooth" {
  var capture = Tractor {}.capture()
  capture.samples[9000] = 200.0
  expect verdicts(capture.report()) == [:healthy, :healthy, :healthy]
}

test "one knock that rings isn't a chipped tooth" {
  var capture = Tractor { noise: 0.05 }.capture()
  capture.knock(9000, 100.0, 0.1, 0.005)
  expect verdicts(capture.report()) == [:healthy, :healthy, :healthy]
}

// ---- Drawn gearboxes ----

// Adds `count` knocks, each up to `height` times as loud as the meshing.
fn Capture.draw_knocks(edit self, edit rng: Rng, count: Int, height: F64) {
  for _ in 0..count {
    (pitch, seconds) = (0.05 + 0.2 * rng.float(), 0.0005 + 0.003 * rng.float())
    @knock(rng.below(@samples.size), height * rng.float(), pitch, seconds)
  }
}

test "knocks don't get a sound gearbox accused" {
  (count, height) = each((1, 300.0), (20, 20.0))
  var rng = random.new(each(4000..4100))
  var capture = draw_tractor(edit rng, ordinary).capture()
  capture.draw_knocks(edit rng, count, height)
  expect not is_accused(capture.report())
}

test "a knock doesn't hide a chip" {
  var rng = random.new(each(4100..4200))
  var tractor = draw_tractor(edit rng, ordinary)
  chip = draw_chip(edit tractor, edit rng)
  var capture = tractor.capture()
  capture.draw_knocks(edit rng, 1, 300.0)
  expect blamed_tooth(chip, capture.report()) == chip.tooth
}

test "a knock doesn't hide a chip that it lands on" {
  set_time_limit(300s)
  hidden = count_errors(200, (edit rng) => {
    var tractor = draw_tractor(edit rng, ordinary)
    chip = draw_chip(edit tractor, edit rng)

    // It begins as the chipped tooth comes into mesh, in one of the shaft's turns.
    var capture = tractor.capture()
    turns = F64(rng.between(15, 30)) + F64(chip.tooth) / F64(tractor.tooth_count(chip.gear))
    start = capture.sample_at(turns / tractor.speed(chip.shaft()))
    (pitch, seconds) = (0.01 + 0.2 * rng.float(), 0.0005 + 0.005 * rng.float())
    capture.knock(start, 300.0.pow(rng.float()), pitch, seconds)
    blamed_tooth(chip, capture.report()) != chip.tooth
  })

  expect hidden == 0
}

test "louder vibration from elsewhere doesn't get a sound gearbox accused, even with a knock" {
  var rng = random.new(each(5000..5200))
  var tractor = draw_tractor(edit rng, ordinary)
  draw_din(edit tractor, edit rng, 0)
  var capture = tractor.capture()
  capture.draw_knocks(edit rng, 1, 30.0)
  expect not is_accused(capture.report())
}

// Adds knocks that all ring alike, for several of `gear`'s teeth and near the pitch of its meshing.
// Either up to 40 come at any time, or 4 to 7 meet at one angle of its shaft.
fn Tractor.capture_among_stones(self, edit rng: Rng, gear: Int) -> Capture {
  (speed, meshing) = (@speed((gear + 1) / 2), 25.0 * @mesh_order(gear))
  (height, seconds) = (5.0 + 25.0 * rng.float(), (1.0 + 2.0 * rng.float()) / meshing)
  pitch = (0.7 + 0.8 * rng.float()) * meshing / @sample_rate

  angles = if rng.chance(0.5) {
    List.filled_by(rng.between(4, 40), _ => F64(@tach_turns) * rng.float())
  } else {
    first = 2.0 + rng.float()
    List.filled_by(rng.between(4, 7), earlier => (first + 5.0 * F64(earlier)) / speed)
  }

  var capture = @capture()
  for angle in angles {
    capture.knock(capture.sample_at(angle), height, pitch, seconds)
  }

  capture
}

test "knocks that ring for long, or meet at one angle, don't get a sound gearbox accused" {
  set_time_limit(300s)
  accused = count_errors(600, (edit rng) => {
    tractor = draw_tractor(edit rng, ordinary)
    gear = rng.below(2 * tractor.stages.size)
    not tractor.capture_among_stones(edit rng, gear).report().findings.is_empty()
  })

  expect accused == 0
}

test "knocks that ring for long, or meet at one angle, don't let a chip pass as healthy" {
  set_time_limit(300s)
  passed = count_errors(300, (edit rng) => {
    var tractor = draw_tractor(edit rng, ordinary)
    chip = draw_chip(edit tractor, edit rng)
    shaft_of(chip, tractor.capture_among_stones(edit rng, chip.gear).report()).verdict is :healthy
  })

  expect passed == 0
}
