fn followed(times: [F64]) -> List<F64> { follow(times, 0, 1, times.size).map(at => times[at]) }

test "an extra pulse is passed over wherever it falls" {
  extra = each(2.0, 2.001, 2.1, 2.5, 2.95)
  expect followed([0.0, 1.0, 2.0, extra, 3.0, 4.0]) == [0.0, 1.0, 2.0, 3.0, 4.0]
}

test "a beat stops at a pulse that's missing or out of place" {
  expect followed([0.0, 1.0, 2.0, each(2.97, 3.03, 4.0), 5.0]) == [0.0, 1.0, 2.0]
}

test "a beat is followed through a hard change of speed" {
  factor = each(0.92, 1.08)
  var times: List<F64> = [0.0]
  for turn in 0..20 { times.push(times[turn] + factor.powi(turn)) }
  expect followed(times) == times
}

test "a beat stops where the speed changes by more than 10% in a turn" {
  expect followed([0.0, 1.0, each(1.89, 2.11)]) == [0.0, 1.0]
}

test "a beat is picked up from a real pulse, and not from its bounce" {
  times = [0.0, 0.1, 1.0, 1.1, 2.0, 2.1, 3.0, 3.1, 4.0]
  expect pick_up(times, 0, 3) == 2
  expect pick_up(times, 1, 3) is none
}

test "every second pulse isn't mistaken for the beat" {
  expect pick_up([0.0, 2.0, 3.0, 4.0, 5.0, 6.0, 7.0, 8.0], 0, 3) is none
}

expect pick_up([1.0; 20], 0, 3) is none
