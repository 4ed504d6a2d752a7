// Whether a density is too narrow for floats. Its width is its area over its peak's height, which
// is 1 to 3.5 standard deviations for any curve that bends only downward.

import ./curve { Curve }
import ./floats { infinity }
import ./hull { Hull }

// The least width that's drawn. When the search ends, its envelopes overstate a width less than 49
// times, so a deviation of two floats is always seen to be under this.
const fewest_floats = 400.0

// Across a peak that's wider than this, the slopes that matter fit in a float.
const tiny = 1e-307

// This never understates the width, so it can be asked at any stage of the search.
pub fn has_too_few_floats(curve: Curve, hull: Hull) -> Bool {
  peak = curve.highest()
  by_area = (hull.log_upper_area - curve.rounding.bottom(peak)).exp()
  one_float = peak.x.abs().nextafter(infinity) - peak.x.abs()
  min(by_area, curve.support.high - curve.support.low) < fewest_floats * one_float
}

// Near 0 there are plenty of floats, but a slope across a tiny width overflows. Returns whether
// that's sure to keep the lower envelope under a tenth of the upper one's area.
pub fn is_too_steep(curve: Curve) -> Bool {
  if not is_tiny(curve) { return false }
  top = top_length(curve, F64.max_value())

  // Even the room for rounding is too steep here, so nothing can limit the upper envelope.
  if top * F64.max_value() < curve.rounding.absolute { return true }

  // The lower envelope has no area outside the top. This is 12 and not 10, since the peak may be
  // up to a fifth higher than the highest knot.
  12.0 * top < width_under_knots(curve)
}

// Whether the width is known to be about `tiny` or less.
pub fn is_tiny(curve: Curve) -> Bool { top_length(curve, 1.0 / tiny) < tiny }

// The length of the stretch around the peak where the curve may be less steep than this.
fn top_length(curve: Curve, slope: F64) -> F64 {
  left = curve.knots.last_where(knot => knot.rise_left <= -slope)
  right = curve.knots.first_where(knot => knot.rise_right <= -slope)
  (right?.point.x else curve.support.high) - (left?.point.x else curve.support.low)
}

// The area of steps that are under the curve, over the highest knot's height. It needs no slopes.
fn width_under_knots(curve: Curve) -> F64 {
  highest = curve.rounding.top(curve.highest())
  var total = 0.0
  for at in 1..curve.knots.size {
    (left, right) = (curve.knots[at - 1].point, curve.knots[at].point)
    step = min(curve.rounding.bottom(left), curve.rounding.bottom(right))
    total += (right.x - left.x) * (step - highest).exp()
  }

  total
}
