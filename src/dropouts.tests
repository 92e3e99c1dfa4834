test "hiss isn't loud, even if there's so much that the average is fainter still" {
  hiss = each(0.0, 0.01, 0.2)
  loudnesses = List.filled(10, 1.0) + List.filled(2500, hiss)
  expect count_loud_turns(loudnesses, 10.0.hypot(50.0 * hiss)) == 10
}

test "neither a knock nor a quiet spell keeps other turns from being loud" {
  expect count_loud_turns([15.0] + List.filled(30, 1.0) + List.filled(30, 0.3), 42.0) == 61
}

expect count_loud_turns([0.0; 20], 0.0) == 0

fn Dropouts.live_turns(self, turns: [Size], speed: Ratio) -> List<Size> {
  turns.filter(turn => @is_live(turn, speed))
}

test "a turn is live unless it overlaps a dead turn of shaft 0, or one next to that" {
  (dropouts, turns) = (Dropouts { dead: [4] }, List.filled_by(14, turn => Size(turn)))
  expect dropouts.live_turns(turns[..8], direct) == [0, 1, 2, 6, 7]
  expect dropouts.live_turns(turns[..4], Ratio { turns: 1, tach_turns: 3 }) == [0, 2, 3]
  expect dropouts.live_turns(turns[..4], Ratio { turns: 2, tach_turns: 7 }) == [2, 3]
  expect dropouts.live_turns(turns, Ratio { turns: 2, tach_turns: 1 }) == [0, 1, 2, 3, 4, 5, 12, 13]
}
