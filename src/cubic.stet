// A smooth curve between the middle two of four equally spaced values (a Catmull-Rom spline).
pub data Cubic { constant: F64, linear: F64, square: F64, cube: F64 }

pub inline fn Cubic.through(before: F64, start: F64, end: F64, after: F64) -> Cubic {
  (rise, start_slope, end_slope) = (end - start, 0.5 * (end - before), 0.5 * (after - start))
  Cubic {
    constant: start,
    linear: start_slope,
    square: 3.0 * rise - 2.0 * start_slope - end_slope,
    cube: start_slope + end_slope - 2.0 * rise,
  }
}

pub inline fn Cubic.at(self, fraction: F64) -> F64 {
  @constant + fraction * (@linear + fraction * (@square + fraction * @cube))
}
