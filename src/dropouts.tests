test "hiss isn't live, even if there's so much that the average is fainter still" {
  hiss = each(0.0, 0.01, 0.2)
  loudnesses = List.filled(10, 1.0) + List.filled(2500, hiss)
  expect count_live_turns(loudnesses, 10.0.hypot(50.0 * hiss)) == 10
}

test "neither a knock nor a quiet spell makes other turns dead" {
  expect count_live_turns([15.0] + List.filled(30, 1.0) + List.filled(30, 0.3), 42.0) == 61
}

expect count_live_turns([0.0; 20], 0.0) == 0
