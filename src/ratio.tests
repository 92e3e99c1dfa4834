type Teeth = Int where 1 <= it <= 500

expect direct.through(20, 45) == Ratio { turns: 4, tach_turns: 9 }
expect Ratio { turns: Int.max_value(), tach_turns: 1 }.through(2, 3) is none

test "an idler doesn't change the ratio" (driver: Teeth, idler: Teeth, driven: Teeth) {
  middle = direct.through(driver, idler) else panic("small terms fit")
  expect middle.through(idler, driven) == direct.through(driver, driven)
}

test "a shaft is back on a pulse exactly, after any number of turns" {
  output = Ratio { turns: 437, tach_turns: 2491 }
  cycles = each(0, 1, 100_000_000_000_000)
  expect output.start_of(437 * cycles) == TachAngle { pulse: 2491 * cycles, remainder: 0 }
  expect output.start_of(437 * cycles + 1) == TachAngle { pulse: 2491 * cycles + 5, remainder: 306 }
}
