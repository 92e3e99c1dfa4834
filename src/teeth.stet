// Scores each tooth by the vibration that's left at its angles, and ranks them.

import ./arcs { tooth_at }
import ./statistics { quantile }
import ./train { Gear }

pub data Tooth {
  // The gear's position among those that were given.
  gear: Size,

  // Counted from 0, in the order of meshing. Tooth k of n covers k/n to (k + 1)/n of a turn.
  number: Size,

  // The tooth's highest peak, in standard deviations of the background, or less where the turns
  // disagree.
  score: F64,
  is_suspicious: Bool,

  // If it's suspicious, the position among the report's findings of the one that it belongs to.
  finding: Size? = none,
}

// Returns how far the residual rises above the background at each angle. A flat average, whose
// units are 0, has no peaks.
pub fn score_angles(residual: [F64], units: [F64]) -> List<F64> {
  proved require units.size == residual.size
  claim result.size == residual.size

  List.filled_by(residual.size, i => if units[i] == 0.0 {
    0.0
  } else {
    residual[i].abs() / units[i]
  })
}

// Returns the median, over the angles, of the height that a peak needs to be suspicious.
pub fn detection_limit(units: [F64], suspicious_score: F64) -> F64 {
  proved require units.size > 0

  suspicious_score * quantile(units, 0.5)
}

// Whether `teeth` has every tooth of every gear on `shaft`, once each, and nothing else.
pub spec fn lists_each_once(teeth: [Tooth], shaft: Int, gears: [Gear]) -> Bool {
  (every tooth in teeth { is_on_shaft(tooth.gear, tooth.number, shaft, gears) })
    and every gear: Size {
      every number: Size {
        if is_on_shaft(gear, number, shaft, gears) { times_listed(teeth, gear, number) == 1 }
      }
    }
}

spec fn is_on_shaft(gear: Int, number: Int, shaft: Int, gears: [Gear]) -> Bool {
  gears.get(gear) is some(found) and found.shaft == shaft and number < found.teeth
}

spec fn times_listed(teeth: [Tooth], gear: Int, number: Int) -> Int {
  teeth.count(tooth => tooth.gear == gear and tooth.number == number)
}

// Whether each tooth has the highest of the `scores` at its angles.
pub spec fn have_peak_scores(teeth: [Tooth], scores: [F64], gears: [Gear]) -> Bool {
  every tooth in teeth {
    gears.get(tooth.gear) is some(gear)
      and tooth.number < gear.teeth <= scores.size
      and identical(tooth.score, peak_scores(scores, gear.teeth)[tooth.number])
  }
}

// Whether no tooth comes after one with a lower score.
pub spec fn are_ranked(teeth: [Tooth]) -> Bool {
  every j in 0..teeth.size {
    every i in 0..j { not teeth[i].score < teeth[j].score }
  }
}

// Whether a tooth is suspicious exactly when it reaches the score.
pub spec fn are_marked_from(teeth: [Tooth], suspicious_score: F64) -> Bool {
  every tooth in teeth { tooth.is_suspicious == (tooth.score >= suspicious_score) }
}

pub spec fn differ_only_in_marks(teeth: [Tooth], others: [Tooth]) -> Bool {
  teeth.size == others.size and every at, tooth in teeth {
    identical(tooth, Tooth { ..others[at], is_suspicious: tooth.is_suspicious })
  }
}

// Returns every tooth on `shaft`, highest score first, with none marked as suspicious. Ties keep
// the order of gears and teeth.
pub fn rank(scores: [F64], shaft: Int, gears: [Gear]) -> List<Tooth> {
  proved require every gear in gears {
    if gear.shaft == shaft { 0 < gear.teeth <= scores.size }
  }

  claim lists_each_once(result, shaft, gears)
  claim have_peak_scores(result, scores, gears)
  claim are_ranked(result)
  claim every tooth in result { not tooth.is_suspicious and tooth.finding is none }

  var ranked = List<Tooth>()
  for index, gear in gears {
    if gear.shaft != shaft { continue }

    for number, score in peak_scores(scores, gear.teeth) {
      invariant every g: Size {
        every n: Size {
          is_done = g < index or (g == index and n < number)
          times_listed(ranked, g, n)
            == if is_done and is_on_shaft(g, n, shaft, gears) { 1 } else { 0 }
        }
      }

      ranked.push(Tooth { gear: index, number, score, is_suspicious: false })
    }
  }

  ranked.sort_by(tooth => -tooth.score)
  ranked
}

pub fn mark(edit teeth: [Tooth], suspicious_score: F64) {
  claim are_marked_from(teeth, suspicious_score) and differ_only_in_marks(teeth, old teeth)

  for edit tooth in teeth { tooth.is_suspicious = tooth.score >= suspicious_score }
}

// Returns the highest score at each tooth's angles.
fn peak_scores(scores: [F64], teeth: Int) -> List<F64> {
  proved require 0 < teeth <= scores.size
  claim result.size == teeth

  // No peak is lost.
  claim every point, score in scores { not score > result[point * teeth / scores.size] }

  var peaks = List.filled(teeth, 0.0)
  for point, score in scores {
    number = tooth_at(point, scores.size, teeth)
    peaks[number] = max(peaks[number], score)
  }

  peaks
}
