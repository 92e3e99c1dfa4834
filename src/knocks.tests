import ./teeth { score_angles }

fn extremes_of(values: [F64]) -> Extremes {
  var extremes = Extremes {}
  for value in values { extremes.add(value) }
  extremes
}

test "a lone value of either sign overhangs, in any turn" {
  var values = List.filled(5, 2.0)
  knock = each(-30.0, 30.0)
  values[each(0..5)] += knock
  expect extremes_of(values).overhang() == knock
}

test "what happens twice doesn't overhang" {
  expect extremes_of([0.0, 9.0, 0.0, 9.0, 0.0]).overhang() == 0.0
}

test "of two turns, neither is the odd one out" { expect extremes_of([1.0, 9.0]).overhang() == 0.0 }

// Returns how many of `values` aren't knocks, and their sum.
fn kept_of(values: [F64]) -> (F64, F64) {
  var extremes = extremes_of(values)
  var totals = Totals { count: F64(values.size), sum: values.sum(), squares: 0.0 }
  extremes.remove_knocks(find_fence([extremes], values.size), edit totals)
  (totals.count, totals.sum)
}

test "up to three knocks of each sign are left out at one angle" {
  ordinary = List.filled_by(20, turn => F64(turn % 2))
  (high, low) = ([30.0, 9.0, 20.0][..each(0..=3)], [-8.0, -50.0, -8.0][..each(0..=3)])
  expect kept_of(high + ordinary + low) == (20.0, 10.0)
}

test "what happens four times, or in over a fifth of the turns, is kept" {
  (quiet, loud) = each((96, 4), (7, 2), (3, 1))
  expect kept_of(List.filled(quiet, 0.0) + List.filled(loud, 9.0)).0 == F64(quiet + loud)
}

// A turn of 128 points, whose standard error is 3, but for 5 at points 39 to 41.
fn spreads_with(worst_error: F64) -> List<Spread> {
  var spreads = List.filled(128, Spread { standard_error: 3.0 })
  for edit spread in spreads[39..=41] { spread = Spread { standard_error: 5.0, worst_error } }
  spreads
}

fn rounded(noise: [F64], points: [Int]) -> List<Text> { points.map(at => noise[at].to_fixed(1)) }

test "turns that just differ more at some angles leave no tails" {
  expect tail_noise(spreads_with(13.0), none).all(found => found == 0.0)
}

test "a knock's extra error counts in full where it was, and a tenth of it everywhere" {
  expect rounded(tail_noise(spreads_with(14.0), none), [40, 50, 100]) == ["4.0", "0.4", "0.4"]
}

test "a run has the noise of the teeth beside it" {
  found = tail_noise(spreads_with(14.0), Arc { first: 6, size: 2, teeth: 16 })
  expect rounded(found, [48, 63, 64]) == ["4.0", "4.0", "0.4"]
}

test "where there was a knock, the turns' extra disagreement counts in full" {
  mean = List.filled_by(128, point => if point == 1 { 10.0 } else { 0.6745 })
  errors = List.filled_by(128, point => if point < 3 { 2.5 } else { 1.0 })
  spreads = errors.map(error => Spread { standard_error: error })
  var cleaned = Cleaned { without_knocks: mean, left_out: mean.map(_ => 0.0), spreads }
  plain = cleaned.find_units(mean)
  expect score_angles(mean, plain.heights)[1] == 8.0
  expect not plain.has_obscured_peak(6.0)

  cleaned.spreads[1].worst_error = 10.0
  raised = cleaned.find_units(mean)
  expect score_angles(mean, raised.heights)[1].to_fixed(6) == "4.000000"
  expect raised.has_obscured_peak(8.8) and not raised.has_obscured_peak(9.0)
}
