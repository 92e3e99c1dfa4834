// Finds the turns during which the vibration sensor wasn't working.

import ./averaging { Average }
import ./hearing
import ./pulses { Pulse, is_trust_earned }
import ./ratio { Ratio, direct }
import ./recording { Recording }
import ./resampling { count_points }
import ./train { Gear, tooth_counts }
import ./turns { are_usable, usable_turns }

// A turn is loud if it's more than this fraction as loud as the turns that the average came from.
const min_loudness = 0.25

// Hearing the meshing takes far fewer points than seeing a chip does.
const enough_points = 256
const enough_points_per_tooth = 8

// The turns of shaft 0 in which the sensor was dead, in order.
pub data Dropouts { dead: List<Size> = [] }

// A turn of shaft 0 is dead if it's quiet, and no meshing can be heard in the quiet turns.
pub fn find(recording: Recording, repaired: [Pulse], gears: [Gear]) -> Dropouts {
  proved require is_trust_earned(repaired) and every gear in gears { gear.teeth >= 6 }

  usable = usable_turns(direct, repaired)
  if usable.size < 2 or recording.samples.is_empty() { return Dropouts {} }

  teeth = tooth_counts(0, gears)
  var points = count_points(recording, repaired, direct, usable, 0)
  while points > enough_points
      and teeth.all(count => count <= points / 2 / enough_points_per_tooth) {
    invariant points.is_power_of_two()

    points /= 2
  }

  // Beside a violent knock or a loud chip, ordinary turns are quiet too. They still have the
  // meshing, so the search goes on among them.
  var quiet = usable
  while quiet.size >= 2 {
    invariant are_usable(quiet, direct, repaired)
    decreases quiet.size

    average = averaging.average_at(recording, repaired, direct, quiet, points)
    if quiet.size < usable.size and not has_meshing(average, teeth) { break }

    quieter = quiet_turns(quiet, average)
    if quieter.size == quiet.size { break }  // They're all flat.
    quiet = quieter
  }

  Dropouts { dead: quiet }
}

// Whether any of the gears that have those `teeth` is heard.
fn has_meshing(average: Average, teeth: [Int]) -> Bool {
  proved require average.mean.size.is_power_of_two() and every count in teeth { count >= 6 }

  // `Average.leakage` would also count a change in the sensor's offset, as when it's unplugged.
  power = average.loudnesses.sum(loudness => loudness * loudness)
  leakage = power.sqrt() / F64(average.loudnesses.size)
  teeth.any(count => {
    count <= average.mean.size and hearing.weakest_mesh(average.mean, [count]) > leakage
  })
}

// Returns those of `turns` that aren't loud in their `average`.
fn quiet_turns(turns: [Size], average: Average) -> List<Size> {
  proved require average.loudnesses.size == turns.size

  needed = average.loudnesses.sorted().last_items(average.loud_turns).first() else return turns
  var quiet = List<Size>()
  for at, turn in turns {
    if average.loudnesses[at] < needed { quiet.push(turn) }
  }

  quiet
}

// Takes the standard deviation of each turn, and that of their sum.
//
// The loudest turn may just have a knock, and most turns may be dead. So the one to compare with is
// found by going down from the loudest, until there are enough to make half of the sum.
pub fn count_loud_turns(loudnesses: [F64], loudness_of_sum: F64) -> Size {
  var total = 0.0
  for typical in reverse loudnesses.sorted() {
    total += typical
    if total >= loudness_of_sum / 2.0 {
      return loudnesses.count(loudness => loudness > min_loudness * typical)
    }
  }

  0  // Every turn is flat, and their sum is only uneven by rounding.
}

// Whether the sensor worked throughout a shaft's `turn`. It may have stopped or started at any time
// in a turn that's next to a dead one, so this looks one turn of shaft 0 further each way.
pub fn Dropouts.is_live(self, turn: Size, speed: Ratio) -> Bool {
  first = i128(turn) * speed.tach_turns / speed.turns
  last = ((i128(turn) + 1) * speed.tach_turns - 1) / speed.turns
  next = @dead.get(@dead.partition_point(dead => dead < first - 1)) else return true
  next > last + 1
}
