// Works out what a fault on one shaft adds to another shaft's average.
//
// A fault strikes once in each of its own turns. If it makes p of those while another shaft makes
// q, that shaft's average gets p evenly spaced copies of it, each 1/q as high. Going through the
// turns that were really averaged also covers gaps, and ratios that never come round.

import ./cubic { Cubic }
import ./ratio { Ratio }

// A value affects the curve for this many points to each side.
const reach = 2.0

// Vibration at one point, and how far that may be off.
pub data Estimate { value: F64 = 0.0, error: F64 = 0.0 }

// The vibration that a shaft has in every turn, from point `start` of its `points` on.
pub data Burst { ratio: Ratio, start: Size, points: Size, values: List<Estimate> }

// Adds the burst's share to `echo`, which is an average over `turns` of a shaft that has `ratio`,
// times `scale`.
pub fn Burst.add_echo(self, edit echo: [Estimate], ratio: Ratio, turns: [Size], scale: F64 = 1.0) {
  speed = @ratio.to_float() / ratio.to_float()
  strikes = speed.ceil().to_int_clamped()

  // These are counted in the burst's points.
  step = speed * F64(@points) / F64(echo.size)
  length = F64(@values.size) + 2.0 * reach

  for turn in turns {
    share = scale / F64(turns.size)
    passed = F64(turn) * speed - (F64(@start) - reach) / F64(@points)

    // Strike 0 begins before the turn does, and only the part of a strike that's inside it counts.
    for strike in 0..=strikes {
      begins = (F64(strike) - (passed - passed.floor())) * F64(@points) / step
      first = begins.ceil().to_int_clamped(0, echo.size)
      end = (begins + length / step).ceil().to_int_clamped(0, echo.size)
      for point in first..end {
        Estimate { value, error } = @at((F64(point) - begins) * step - reach)
        echo[point].value += share * value
        echo[point].error += share * error
      }
    }
  }
}

inline fn Burst.at(self, position: F64) -> Estimate {
  point = position.floor().to_int(-2, @values.size) else return Estimate {}
  (start, end) = (@get(point), @get(point + 1))
  curve = Cubic.through(@get(point - 1).value, start.value, end.value, @get(point + 2).value)
  Estimate { value: curve.at(position - F64(point)), error: max(start.error, end.error) }
}

// The burst is silent outside its values.
inline fn Burst.get(self, point: Int) -> Estimate { @values.get(point) else Estimate {} }
