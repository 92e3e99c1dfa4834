fn Dropouts.live_turns(self, turns: [Size], speed: Ratio) -> List<Size> {
  turns.filter(turn => @is_live(turn, speed))
}

test "a turn is live unless it overlaps a dead turn of shaft 0, or one next to that" {
  (dropouts, turns) = (Dropouts { dead: [4] }, List.filled_by(14, turn => Size(turn)))
  expect dropouts.live_turns(turns[..8], direct) == [0, 1, 2, 6, 7]
  expect dropouts.live_turns(turns[..4], Ratio { turns: 1, tach_turns: 3 }) == [0, 2, 3]
  expect dropouts.live_turns(turns[..4], Ratio { turns: 2, tach_turns: 7 }) == [2, 3]
  expect dropouts.live_turns(turns, Ratio { turns: 2, tach_turns: 1 }) == [0, 1, 2, 3, 4, 5, 12, 13]
}
