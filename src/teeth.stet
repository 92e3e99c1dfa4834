// Scores each tooth by the vibration that's left at its angles, and ranks them.

import ./averaging { Average }
import ./statistics { noise_level, quantile }
import ./train { Gear }

// Resampling is only accurate to about this fraction of the average's range, so in a very clean
// recording the background is taken to be no lower.
const resampling_error = 0.002

// A peak is also measured against the mean's error at its angle. With this weight, knocks would
// have to meet on about nine turns to score 6, while a chip that strikes harder on some turns still
// scores well.
const error_weight = 0.5

// Tones that don't follow the shaft make its turns differ, but cancel far better than noise does.
// So the standard error is scaled down if its median is over this multiple of the background.
const max_usual_error = 3.0

// Where a knock was left out, the tails of others may remain. They're noise that the background
// doesn't show, so there any standard error beyond this multiple of the median counts in full.
const max_quiet_error = 1.5

pub data Tooth {
  // The gear's position among those that were given.
  gear: Size,

  // Counted from 0, in the order of meshing. Tooth k of n covers k/n to (k + 1)/n of a turn.
  number: Size,

  // The tooth's highest peak, in standard deviations of the background, or less where the turns
  // disagree.
  score: F64,
  is_suspicious: Bool,

  // If it's suspicious, the position among the report's findings of the one that it belongs to.
  finding: Size? = none,
}

// Returns, for each angle, the height of a peak in the residual that would score 1.
pub fn unit_heights(residual: [F64], average: Average) -> List<F64> {
  proved require average.without_knocks.size == average.spreads.size == residual.size
    and residual.size > 0
  claim result.size == residual.size

  background = max(noise_level(residual), min_background(average.without_knocks))
  if background == 0.0 { return List.filled(residual.size, 0.0) }  // The average is flat.

  usual_error = quantile(average.spreads.map(spread => spread.standard_error), 0.5)
  scale = min(max_usual_error * background / usual_error, 1.0)
  average.spreads.map(spread => {
    error = max(scale * spread.standard_error, spread.one_turn_error)
    excess = spread.standard_error.powi(2) - (max_quiet_error * usual_error).powi(2)
    knock_noise = if spread.had_knock and excess > 0.0 { excess.sqrt() } else { 0.0 }
    max(max(background, knock_noise), error_weight * error)
  })
}

// The lowest that an average's background is taken to be.
pub fn min_background(mean: [F64]) -> F64 {
  proved require mean.size > 0

  resampling_error * (quantile(mean, 1.0) - quantile(mean, 0.0))
}

// Returns how far the residual rises above the background at each angle. A flat average, whose
// units are 0, has no peaks.
pub fn score_angles(residual: [F64], units: [F64]) -> List<F64> {
  proved require units.size == residual.size
  claim result.size == residual.size

  List.filled_by(residual.size, i => if units[i] == 0.0 {
    0.0
  } else {
    residual[i].abs() / units[i]
  })
}

// Returns the median, over the angles, of the height that a peak needs to be suspicious.
pub fn detection_limit(units: [F64], suspicious_score: F64) -> F64 {
  proved require units.size > 0

  suspicious_score * quantile(units, 0.5)
}

// Whether `teeth` has every tooth of every gear on `shaft`, once each, and nothing else.
pub spec fn lists_each_once(teeth: [Tooth], shaft: Int, gears: [Gear]) -> Bool {
  (every tooth in teeth { is_on_shaft(tooth.gear, tooth.number, shaft, gears) })
    and every gear: Size {
      every number: Size {
        if is_on_shaft(gear, number, shaft, gears) { times_listed(teeth, gear, number) == 1 }
      }
    }
}

spec fn is_on_shaft(gear: Int, number: Int, shaft: Int, gears: [Gear]) -> Bool {
  gears.get(gear) is some(found) and found.shaft == shaft and number < found.teeth
}

spec fn times_listed(teeth: [Tooth], gear: Int, number: Int) -> Int {
  teeth.count(tooth => tooth.gear == gear and tooth.number == number)
}

// Whether each tooth has the highest of the `scores` at its angles.
pub spec fn have_peak_scores(teeth: [Tooth], scores: [F64], gears: [Gear]) -> Bool {
  every tooth in teeth {
    gears.get(tooth.gear) is some(gear)
      and tooth.number < gear.teeth <= scores.size
      and identical(tooth.score, peak_scores(scores, gear.teeth)[tooth.number])
  }
}

// Whether no tooth comes after one with a lower score.
pub spec fn are_ranked(teeth: [Tooth]) -> Bool {
  every j in 0..teeth.size {
    every i in 0..j { not teeth[i].score < teeth[j].score }
  }
}

// Whether a tooth is suspicious exactly when there's a score to reach, and it does.
pub spec fn are_marked_from(teeth: [Tooth], suspicious_score: F64?) -> Bool {
  every tooth in teeth {
    tooth.is_suspicious == (suspicious_score is some(needed) and tooth.score >= needed)
  }
}

// Returns every tooth on `shaft`, highest score first. Ties keep the order of gears and teeth.
// With no `suspicious_score`, none is suspicious.
pub fn rank(scores: [F64], shaft: Int, gears: [Gear], suspicious_score: F64?) -> List<Tooth> {
  proved require every gear in gears {
    if gear.shaft == shaft { 0 < gear.teeth <= scores.size }
  }

  claim lists_each_once(result, shaft, gears)
  claim have_peak_scores(result, scores, gears)
  claim are_ranked(result)
  claim are_marked_from(result, suspicious_score)
  claim every tooth in result { tooth.finding is none }

  var ranked = List<Tooth>()
  for index, gear in gears {
    if gear.shaft != shaft { continue }

    for number, score in peak_scores(scores, gear.teeth) {
      invariant are_marked_from(ranked, suspicious_score)
      invariant every g: Size {
        every n: Size {
          is_done = g < index or (g == index and n < number)
          times_listed(ranked, g, n)
            == if is_done and is_on_shaft(g, n, shaft, gears) { 1 } else { 0 }
        }
      }

      is_suspicious = suspicious_score is some(needed) and score >= needed
      ranked.push(Tooth { gear: index, number, score, is_suspicious })
    }
  }

  ranked.sort_by(tooth => -tooth.score)
  ranked
}

// Returns the highest score at each tooth's angles.
fn peak_scores(scores: [F64], teeth: Int) -> List<F64> {
  proved require 0 < teeth <= scores.size
  claim result.size == teeth

  // No peak is lost.
  claim every point, score in scores { not score > result[point * teeth / scores.size] }

  var peaks = List.filled(teeth, 0.0)
  for point, score in scores {
    number = Int(i128(point) * teeth / scores.size)
    peaks[number] = max(peaks[number], score)
  }

  peaks
}
