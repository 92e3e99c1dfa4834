// Each mark is a pulse: | if it's trusted, ? if it's doubtful and . if it's filled in.
fn usable(turns: Int, tach_turns: Int, marks: Str) -> List<Size> {
  repaired = List.filled_by(marks.size, i => Pulse {
    time: F64(i),
    kind: if marks[i] == '|' { :trusted } else if marks[i] == '?' { :doubtful } else { :filled_in },
  })

  usable_turns(Ratio { turns, tach_turns }, repaired)
}

test "a turn that isn't complete is left out" {
  expect usable(1, 1, each("", "|")) == []
  expect usable(1, 3, "||||||") == [0]
  expect usable(1, 3, "|||||||") == [0, 1]
  expect usable(1, Int.max_value(), "|||||||") == []
}

test "a turn that touches an untrusted pulse is left out" {
  expect usable(1, 1, "||.|||?") == [0, 3, 4]
  expect usable(2, 5, "|||?||||||||") == [2, 3]
  expect usable(5, 2, "||.||") == [0, 1, 8, 9]
}
