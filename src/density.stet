// The one place where the caller's log density is called.

import ./line { infinity }
import ./point { Point }
import ./problem { Problem }

// Any two places within this distance of zero can be subtracted without overflow.
const farthest = F64.max_value() / 2.0

// Returns a point whose value is finite, or negative infinity where the density is zero.
pub fn evaluate<E>(log_density: fn(F64) -> F64 fails E, x: F64) -> Point fails Problem | E {
  if x.abs() > farthest { fail Problem.too_wide }
  point = Point { x, value: log_density(x) }
  if point.value.is_nan() or point.value == infinity { fail Problem.invalid_value(point) }
  point
}
