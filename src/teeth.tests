import ./background { Spread }
import ./knocks { Cleaned }

test "a shaft's teeth are ranked by their highest peak, and ties keep their order" {
  gears = [Gear { shaft: 1, teeth: 2 }, Gear { shaft: 0, teeth: 6 }, Gear { shaft: 1, teeth: 3 }]
  var ranked = rank([1.0, 6.0, 2.0, 5.9, 9.0, 0.0], 1, gears)
  mark(edit ranked, 6.0)
  expect ranked.map(tooth => (tooth.gear, tooth.number, tooth.score, tooth.is_suspicious)) == [
    (0, 1, 9.0, true),
    (2, 2, 9.0, true),
    (0, 0, 6.0, true),
    (2, 0, 6.0, true),
    (2, 1, 5.9, false),
  ]
}

fn average_of(mean: [F64], standard_error: [F64]) -> Cleaned {
  spreads = standard_error.map(error => Spread { standard_error: error })
  Cleaned { without_knocks: mean, left_out: mean.map(_ => 0.0), spreads }
}

fn scores_of(residual: [F64], average: Cleaned) -> List<F64> {
  score_angles(residual, average.find_units(residual).heights)
}

// Scores a peak in a background whose standard deviation is 1.
fn peak_score(peak: F64, standard_error: F64) -> F64 {
  residual = [peak, 0.6745, -0.6745, 0.6745]
  average = average_of(residual, [standard_error, 1.0, 1.0, 1.0])
  scores_of(residual, average)[0]
}

test "a peak of either sign is measured against the background" {
  expect peak_score(each(-20.0, 20.0), 1.0) == 20.0
}

test "a peak that came from one turn scores low" { expect peak_score(100.0, 100.0) == 2.0 }

test "turns that differ everywhere and still cancel only lower a score by one turn's worth" {
  var average = average_of([15.0, 0.6745, -0.6745, 0.6745], [48.0; 4])
  expect scores_of(average.without_knocks, average)[0] == 10.0

  average.spreads[0].one_turn_error = 6.0
  expect scores_of(average.without_knocks, average)[0] == 5.0
}

test "in a very clean recording, the background is 0.2% of the average's range" {
  average = average_of([-250.0, 0.0, 0.0, 250.0], [0.0, 0.0, 0.0, 0.0])
  expect scores_of([3.0, 1e-9, -1e-9, 1e-9], average)[0] == 3.0
}

expect scores_of([0.0], average_of([3.0], [0.0])) == [0.0]

test "the limit is the median height that's suspicious, with the turns' disagreement counted" {
  var average = average_of([0.6745, -0.6745, 0.6745, -0.6745], [1.0; 4])
  for at, error in [100.0, 0.0, 8.0, 4.0] { average.spreads[at].one_turn_error = error }

  // A score of 6 takes heights of 300, 6, 24 and 12.
  units = average.find_units(average.without_knocks).heights
  expect score_angles([300.0, 6.0, 24.0, 12.0], units) == [6.0; 4]
  expect detection_limit(units, 6.0) == 18.0 and detection_limit(units, 3.0) == 9.0
}

expect detection_limit(average_of([3.0], [0.0]).find_units([0.0]).heights, 6.0) == 0.0
