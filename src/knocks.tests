fn extremes_of(values: [F64]) -> Extremes {
  var extremes = Extremes {}
  for value in values { extremes.add(value) }
  extremes
}

test "a knock of either sign is found in any turn" {
  var values = List.filled(5, 2.0)
  knock = each(-30.0, 30.0)
  values[each(0..5)] += knock
  expect extremes_of(values).knock() == knock
}

test "what happens twice isn't a knock" {
  expect extremes_of([0.0, 9.0, 0.0, 9.0, 0.0]).knock() == 0.0
}

test "of two turns, neither is the odd one out" { expect extremes_of([1.0, 9.0]).knock() == 0.0 }
