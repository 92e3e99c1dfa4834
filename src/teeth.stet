// Scores each tooth by the vibration that's left at its angles, and ranks them.

import ./averaging { Average }
import ./statistics { noise_level, quantile }
import ./train { Gear }

// Resampling is only accurate to about this fraction of the average's range, so in a very clean
// recording the background is taken to be no lower.
const resampling_error = 0.002

// A single knock, such as a stone, leaves a peak of one standard error. This makes that score 2,
// however hard it was, while a chip that strikes harder on some turns than others still scores
// well.
const standard_error_weight = 0.5

pub data Tooth {
  // The gear's position among those that were given.
  gear: Size,

  // Counted from 0, in the order of meshing. Tooth k of n covers k/n to (k + 1)/n of a turn.
  number: Size,

  // The tooth's highest peak, in standard deviations of the background.
  score: F64,
  is_suspicious: Bool,
}

// Returns how far the residual rises above the background at each angle.
pub fn score_angles(residual: [F64], average: Average) -> List<F64> {
  proved require average.mean.size == average.standard_error.size == residual.size
    and residual.size > 0
  claim result.size == residual.size

  range = quantile(average.mean, 1.0) - quantile(average.mean, 0.0)
  background = max(noise_level(residual), resampling_error * range)
  if background == 0.0 { return List.filled(residual.size, 0.0) }  // The average is flat.

  List.filled_by(residual.size, i => {
    residual[i].abs() / max(background, standard_error_weight * average.standard_error[i])
  })
}

// Returns every tooth on `shaft`, highest score first. Ties keep the order of gears and teeth.
pub fn rank(scores: [F64], shaft: Int, gears: [Gear], suspicious_score: F64) -> List<Tooth> {
  var ranked = List<Tooth>()
  for index, gear in gears {
    if gear.shaft != shaft { continue }

    var peaks = List.filled(gear.teeth, 0.0)
    for point, score in scores {
      number = Int(i128(point) * gear.teeth / scores.size)
      peaks[number] = max(peaks[number], score)
    }

    for number, score in peaks {
      ranked.push(Tooth { gear: index, number, score, is_suspicious: score >= suspicious_score })
    }
  }

  ranked.sort_by(tooth => -tooth.score)
  ranked
}
