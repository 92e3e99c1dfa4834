// A shaft's speed as an exact fraction of the tachometer shaft's.

pub type Positive = Int where it >= 1

// The shaft makes exactly `turns` turns while the tachometer's shaft makes `tach_turns`.
pub data Ratio { turns: Positive, tach_turns: Positive }

pub const direct = Ratio { turns: 1, tach_turns: 1 }

// This rounds, so it's never used to say where a turn begins.
pub fn Ratio.to_float(self) -> F64 { F64(@turns) / F64(@tach_turns) }

// Returns, in lowest terms, the ratio of a shaft whose gear of `driven` teeth meshes with a gear of
// `driver` teeth on this one. Returns none, and never rounds, if a term would overflow.
pub fn Ratio.through(self, driver: Positive, driven: Positive) -> Ratio? {
  // It's only refused if no common factor could bring both terms into range.
  claim if result is none {
    every factor: Positive {
      if divides_both(factor, @turns * driver, @tach_turns * driven) {
        max(@turns * driver, @tach_turns * driven) / factor > Int.max_value()
      }
    }
  }

  claim if result is some(other) { keeps_step(self, driver, other, driven) }

  (turns, tach_turns) = (i128(@turns) * driver, i128(@tach_turns) * driven)
  common = gcd(turns, tach_turns)
  if max(turns, tach_turns) / common > Int.max_value() { return none }
  Ratio { turns: Int(turns / common), tach_turns: Int(tach_turns / common) }
}

// The prelude only has this for an Int.
fn gcd(first: i128, second: i128) -> i128 {
  proved require first > 0 and second > 0
  claim divides_both(result, first, second)
  claim every factor: Positive {
    if divides_both(factor, first, second) { factor <= result }
  }

  var divisor = first, remainder = second
  while remainder > 0 {
    invariant every factor: i128 {
      divides_both(factor, divisor, remainder) == divides_both(factor, first, second)
    }

    decreases remainder

    (divisor, remainder) = (remainder, divisor % remainder)
  }

  divisor
}

spec fn divides_both(factor: Int, first: Int, second: Int) -> Bool {
  factor > 0 and first % factor == 0 and second % factor == 0
}

// Whether two gears pass exactly as many teeth as each other in any time.
pub spec fn keeps_step(a: Ratio, a_teeth: Int, b: Ratio, b_teeth: Int) -> Bool {
  a.turns * a_teeth * b.tach_turns == b.turns * b_teeth * a.tach_turns
}

// An exact angle of the tachometer's shaft: `remainder / ratio.turns` of a turn after `pulse`.
pub data TachAngle { pulse: Int, remainder: Int }

// Returns where the tachometer's shaft is when this one begins `turn`. Each turn is placed from its
// own number, so no rounding carries over from the turns before it.
pub fn Ratio.start_of(self, turn: Size) -> TachAngle {
  proved require turn * @tach_turns <= (1 << 56) * @turns

  // **No drift.**
  claim result.pulse * @turns + result.remainder == turn * @tach_turns
  claim 0 <= result.remainder < @turns

  parts = i128(turn) * @tach_turns
  TachAngle { pulse: Int(parts / @turns), remainder: Int(parts % @turns) }
}
