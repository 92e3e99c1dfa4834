fn extremes_of(values: [F64]) -> Extremes {
  var extremes = Extremes {}
  for value in values { extremes.add(value) }
  extremes
}

test "a lone value of either sign overhangs, in any turn" {
  var values = List.filled(5, 2.0)
  knock = each(-30.0, 30.0)
  values[each(0..5)] += knock
  expect extremes_of(values).overhang() == knock
}

test "what happens twice doesn't overhang" {
  expect extremes_of([0.0, 9.0, 0.0, 9.0, 0.0]).overhang() == 0.0
}

test "of two turns, neither is the odd one out" { expect extremes_of([1.0, 9.0]).overhang() == 0.0 }

// Returns how many of `values` aren't knocks, and their sum.
fn kept_of(values: [F64]) -> (F64, F64) {
  var extremes = extremes_of(values)
  var totals = Totals { count: F64(values.size), sum: values.sum(), squares: 0.0 }
  extremes.remove_knocks(find_fence([extremes], values.size), edit totals)
  (totals.count, totals.sum)
}

test "up to three knocks of each sign are left out at one angle" {
  ordinary = List.filled_by(20, turn => F64(turn % 2))
  (high, low) = ([30.0, 9.0, 20.0][..each(0..=3)], [-8.0, -50.0, -8.0][..each(0..=3)])
  expect kept_of(high + ordinary + low) == (20.0, 10.0)
}

test "what happens four times, or in over a fifth of the turns, is kept" {
  (quiet, loud) = each((96, 4), (7, 2), (3, 1))
  expect kept_of(List.filled(quiet, 0.0) + List.filled(loud, 9.0)).0 == F64(quiet + loud)
}
