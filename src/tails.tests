// A turn of 128 points, whose standard error is 3, but for 5 at points 39 to 41.
fn spreads_with(worst_error: F64) -> List<Spread> {
  var spreads = List.filled(128, Spread { standard_error: 3.0 })
  for edit spread in spreads[39..=41] { spread = Spread { standard_error: 5.0, worst_error } }
  spreads
}

fn rounded(noise: [F64], points: [Int]) -> List<Text> { points.map(at => noise[at].to_fixed(1)) }

test "turns that just differ more at some angles leave no tails" {
  expect noise(spreads_with(13.0), none).all(found => found == 0.0)
}

test "a knock's extra error counts in full where it was, and a tenth of it everywhere" {
  expect rounded(noise(spreads_with(14.0), none), [40, 50, 100]) == ["4.0", "0.4", "0.4"]
}

test "a run has the noise of the teeth beside it" {
  found = noise(spreads_with(14.0), Arc { first: 6, size: 2, teeth: 16 })
  expect rounded(found, [48, 63, 64]) == ["4.0", "4.0", "0.4"]
}
