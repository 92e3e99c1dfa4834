// A shaft's speed as an exact fraction of the tachometer shaft's.

pub type Positive = Int where it >= 1

// The shaft makes exactly `turns` turns while the tachometer's shaft makes `tach_turns`.
pub data Ratio { turns: Positive, tach_turns: Positive }

pub const direct = Ratio { turns: 1, tach_turns: 1 }

// This rounds, so it's never used to say where a turn begins.
pub fn Ratio.to_float(self) -> F64 { F64(@turns) / F64(@tach_turns) }

// Returns, in lowest terms, the ratio of a shaft whose gear of `driven` teeth meshes with a gear of
// `driver` teeth on this one. Returns none, and never rounds, if a term would overflow.
pub fn Ratio.through(self, driver: Positive, driven: Positive) -> Ratio? {
  // It's only refused if no common factor could bring both terms into range.
  claim if result is none {
    every factor: Positive {
      if @turns * driver % factor == 0 and @tach_turns * driven % factor == 0 {
        max(@turns * driver, @tach_turns * driven) / factor > Int.max_value()
      }
    }
  }

  claim if result is some(other) { keeps_step(self, driver, other, driven) }

  turns = try @turns.checked_mul(driver)
  tach_turns = try @tach_turns.checked_mul(driven)
  common = turns.gcd(tach_turns)
  Ratio { turns: turns / common, tach_turns: tach_turns / common }
}

// Whether two gears pass exactly as many teeth as each other in any time.
pub spec fn keeps_step(a: Ratio, a_teeth: Int, b: Ratio, b_teeth: Int) -> Bool {
  a.turns * a_teeth * b.tach_turns == b.turns * b_teeth * a.tach_turns
}

// An exact angle of the tachometer's shaft: `remainder / ratio.turns` of a turn after `pulse`.
pub data TachAngle { pulse: Int, remainder: Int }

// Returns where the tachometer's shaft is when this one begins `turn`. Each turn is placed from its
// own number, so no rounding carries over from the turns before it.
pub fn Ratio.start_of(self, turn: Size) -> TachAngle {
  proved require turn * @tach_turns <= (1 << 56) * @turns

  // **No drift.**
  claim result.pulse * @turns + result.remainder == turn * @tach_turns
  claim 0 <= result.remainder < @turns

  parts = i128(turn) * @tach_turns
  TachAngle { pulse: Int(parts / @turns), remainder: Int(parts % @turns) }
}
