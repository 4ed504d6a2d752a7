// The one place where the caller's log density is called.

import ./floats { infinity }
import ./point { Point }
import ./problem { Problem }

// Any two places that are within reach can be subtracted without overflow.
pub fn is_within_reach(x: F64) -> Bool { x.abs() <= F64.max_value() / 2.0 }

// Returns a point whose value is finite, or negative infinity where the density is zero.
pub fn evaluate<E>(log_density: fn(F64) -> F64 fails E, x: F64) -> Point fails Problem | E {
  if not is_within_reach(x) { fail Problem.too_wide }
  point = Point { x, value: log_density(x) }
  if point.value.is_nan() or point.value == infinity { fail Problem.invalid_value(point) }

  // Some code uses the lowest float for the log of zero, and no rounding can be taken off that.
  if point.value == -F64.max_value() { Point { x, value: -infinity } } else { point }
}

// Whether one of the evaluations so far gave this point.
pub spec fn was_evaluated(point: Point) -> Bool {
  any call in evaluate.calls { identical(call.result, some(point)) }
}
