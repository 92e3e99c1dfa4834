// Finds the turns during which the vibration sensor wasn't working.

import ./averaging { Sums }
import ./hearing
import ./loudness { loud_threshold }
import ./pulses { Pulse, is_trust_earned }
import ./ratio { Ratio, direct }
import ./recording { Recording }
import ./resampling { count_points, resample }
import ./statistics { standard_deviation }
import ./train { Gear, tooth_counts }
import ./turns { are_usable, usable_turns }

// Hearing the meshing takes far fewer points than seeing a chip does.
const enough_points = 256
const enough_points_per_tooth = 8

// The turns of shaft 0 in which the sensor was dead, in order.
pub data Dropouts { dead: List<Size> = [] }

// A turn of shaft 0 is dead if it's quiet, and no meshing can be heard in the quiet turns.
pub fn find(recording: Recording, repaired: [Pulse], gears: [Gear]) -> Dropouts {
  proved require is_trust_earned(repaired) and every gear in gears { gear.teeth >= 6 }

  usable = usable_turns(direct, repaired)
  if usable.size < 2 or recording.samples.is_empty() { return Dropouts {} }

  teeth = tooth_counts(0, gears)
  var points = count_points(recording, repaired, direct, usable, 0)
  while points > enough_points
      and teeth.all(count => count <= points / 2 / enough_points_per_tooth) {
    invariant points.is_power_of_two()

    points /= 2
  }

  // Beside a violent knock or a loud chip, ordinary turns are quiet too. They still have the
  // meshing, so the search goes on among them.
  var quiet = usable
  while quiet.size >= 2 {
    invariant are_usable(quiet, direct, repaired)
    decreases quiet.size

    var sums = Sums(points), loudnesses = List<F64>()
    for done, turn in quiet {
      invariant sums.has_points(points) and sums.count == loudnesses.size == done

      values = resample(recording, repaired, direct, turn, points)
      sums.add(values)
      loudnesses.push(standard_deviation(values))
    }

    if quiet.size < usable.size and not has_meshing(sums.average().mean, loudnesses, teeth) {
      break
    }

    threshold = loud_threshold(loudnesses, standard_deviation(sums.values))
    quieter = quiet_turns(quiet, loudnesses, threshold)
    if quieter.size == quiet.size { break }  // They're all flat.
    quiet = quieter
  }

  Dropouts { dead: quiet }
}

// Whether any of the gears that have those `teeth` is heard, in turns that have that `mean`.
fn has_meshing(mean: [F64], loudnesses: [F64], teeth: [Int]) -> Bool {
  proved require mean.size.is_power_of_two() and every count in teeth { count >= 6 }

  // `Average.leakage` would also count a change in the sensor's offset, as when it's unplugged.
  power = loudnesses.sum(loudness => loudness * loudness)
  leakage = power.sqrt() / F64(loudnesses.size)
  teeth.any(count => count <= mean.size and hearing.weakest_mesh(mean, [count]) > leakage)
}

// Returns those of `turns` that are no louder than `threshold`.
fn quiet_turns(turns: [Size], loudnesses: [F64], threshold: F64) -> List<Size> {
  proved require loudnesses.size == turns.size

  var quiet = List<Size>()
  for at, turn in turns {
    if loudnesses[at] <= threshold { quiet.push(turn) }
  }

  quiet
}

// Whether the sensor worked throughout a shaft's `turn`. It may have stopped or started at any time
// in a turn that's next to a dead one, so this looks one turn of shaft 0 further each way.
pub fn Dropouts.is_live(self, turn: Size, speed: Ratio) -> Bool {
  first = i128(turn) * speed.tach_turns / speed.turns
  last = ((i128(turn) + 1) * speed.tach_turns - 1) / speed.turns
  next = @dead.get(@dead.partition_point(dead => dead < first - 1)) else return true
  next > last + 1
}
