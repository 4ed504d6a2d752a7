// Whether a density is too narrow for floats. Its width is its area over its peak's height, which
// is 1 to 3.5 standard deviations for any curve that bends only downward.

import ./curve { Curve }
import ./hull { Hull }
import ./line { infinity }

// The least width that's drawn. When the search ends, its envelopes overstate a width less than 49
// times, so a deviation of two floats is always seen to be under this.
const fewest_floats = 400.0

// This never understates the width, so it can be asked at any stage of the search.
pub fn has_too_few_floats(curve: Curve, hull: Hull) -> Bool {
  peak = curve.highest()
  by_area = (hull.log_upper_area - curve.rounding.bottom(peak)).exp()
  one_float = peak.x.abs().nextafter(infinity) - peak.x.abs()
  min(by_area, curve.support.high - curve.support.low) < fewest_floats * one_float
}
