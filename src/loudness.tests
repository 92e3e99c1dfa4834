fn count_loud(loudnesses: [F64], loudness_of_sum: F64) -> Size {
  threshold = loud_threshold(loudnesses, loudness_of_sum)
  loudnesses.count(loudness => loudness > threshold)
}

test "hiss isn't loud, even if there's so much that the average is fainter still" {
  hiss = each(0.0, 0.01, 0.2)
  loudnesses = List.filled(10, 1.0) + List.filled(2500, hiss)
  expect count_loud(loudnesses, 10.0.hypot(50.0 * hiss)) == 10
}

test "neither a knock nor a quiet spell keeps other turns from being loud" {
  expect count_loud([15.0] + List.filled(30, 1.0) + List.filled(30, 0.3), 42.0) == 61
}

expect count_loud([0.0; 20], 0.0) == 0
