const direct = Ratio { turns: 1, tach_turns: 1 }

type Teeth = Int where 1 <= it <= 500

expect direct.through(20, 45) == Ratio { turns: 4, tach_turns: 9 }
expect Ratio { turns: Int.max_value(), tach_turns: 1 }.through(2, 3) is none

test "an idler doesn't change the ratio" (driver: Teeth, idler: Teeth, driven: Teeth) {
  middle = direct.through(driver, idler) else panic("small terms fit")
  expect middle.through(idler, driven) == direct.through(driver, driven)
}
