// Works out what a fault on one shaft adds to another shaft's average.
//
// A fault strikes once in each of its own turns. If it makes p of those while another shaft makes
// q, that shaft's average gets p evenly spaced copies of it, each 1/q as high. Going through the
// turns that were really averaged also covers gaps, and ratios that never come round.

import ./averaging { Cubic }
import ./ratio { Ratio }

// A value affects the curve for this many points to each side.
const reach = 2.0

// The vibration that a shaft has in every turn, from point `start` of its `points` on.
pub data Burst { ratio: Ratio, start: Size, points: Size, values: List<F64> }

// Adds the burst's share to `echo`, which is an average over `turns` of a shaft that has `ratio`.
pub fn Burst.add_echo(self, edit echo: [F64], ratio: Ratio, turns: [Size]) {
  speed = @ratio.to_float() / ratio.to_float()
  strikes = speed.ceil().to_int_clamped()

  // These are counted in the burst's points.
  step = speed * F64(@points) / F64(echo.size)
  length = F64(@values.size) + 2.0 * reach

  for turn in turns {
    passed = F64(turn) * speed - (F64(@start) - reach) / F64(@points)

    // Strike 0 begins before the turn does, and only the part of a strike that's inside it counts.
    for strike in 0..=strikes {
      begins = (F64(strike) - (passed - passed.floor())) * F64(@points) / step
      first = begins.ceil().to_int_clamped(0, echo.size)
      end = (begins + length / step).ceil().to_int_clamped(0, echo.size)
      for point in first..end {
        echo[point] += @value_at((F64(point) - begins) * step - reach) / F64(turns.size)
      }
    }
  }
}

// The burst is silent outside its values.
inline fn Burst.value_at(self, position: F64) -> F64 {
  at = position.floor().to_int(-2, @values.size) else return 0.0
  curve = Cubic.through(
    @values.get(at - 1) else 0.0,
    @values.get(at) else 0.0,
    @values.get(at + 1) else 0.0,
    @values.get(at + 2) else 0.0,
  )

  curve.at(position - F64(at))
}
