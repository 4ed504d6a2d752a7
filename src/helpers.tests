// Builds envelopes on chosen places, for the tests of the modules that read them.

import ./bounds { Bounds }
import ./curve { Curve }
import ./hull { Hull }
import ./point { Point, Rounding }

pub fn hull_at(
  xs: [F64],
  log_density: fn(F64) -> F64,
  bounds: Bounds = Bounds {},
  rounding: Rounding = Rounding {},
) -> Hull {
  var curve = Curve.new(bounds, rounding, Point { x: xs[0], value: log_density(xs[0]) })
  for x in xs[1..] {
    if curve.known_value(x) is none { expect curve.add(Point { x, value: log_density(x) }) is none }
  }

  Hull.of(curve)
}
