// Where a curve's peak is and how wide, for the search of the next curve to start from.
//
// They're read from the lower envelope, which is only above zero between evaluated points. The
// upper one can have most of its area in a loose tail. The highest point would be a poor guess too:
// it's arbitrary on a flat curve, and at a peak on a bound it creeps closer with every move.

import ./floats { infinity }
import ./hull { Hull }

pub data Hints { guess: F64, scale: F64 } where guess.is_finite() and 0.0 < scale < infinity

// The median, and the distance between the quartiles. There are none if overflow has hidden them.
pub fn Hints.of(hull: Hull) -> Hints? {
  guess = try quantile(hull, 0.5)
  scale = (try quantile(hull, 0.75)) - (try quantile(hull, 0.25))
  if guess.is_finite() and 0.0 < scale < infinity { Hints { guess, scale } } else { none }
}

// The place that has this share of the lower envelope's area to its left.
fn quantile(hull: Hull, share: F64) -> F64? {
  var rest = share
  for piece in hull.pieces {
    segment = piece.lower_segment()
    own_share = (segment.log_area() - hull.log_lower_area).exp()
    if rest < own_share {
      from_left = rest / own_share
      return segment.place(if segment.line.slope > 0.0 { 1.0 - from_left } else { from_left })
    }

    rest -= own_share
  }

  none
}
