// The straight-line envelopes that a curve's knots give, without needing a derivative.
//
// A curve that bends only downward is above the chord between two of its points, and below that
// chord's extension on either side. Both envelopes leave room for rounding.

import ./bounds { Bounds }
import ./curve { Curve }
import ./floats { infinity }
import ./line { Line, Segment, log_sum }

// A stretch where both envelopes are straight. Its gap runs between the nearest knots, or from an
// outer knot to the end of the support.
pub data Piece { upper: Segment, lower: Line, gap: Bounds }

pub fn Piece.lower_segment(self) -> Segment { Segment { ..@upper, line: @lower } }

// A place that was drawn from the upper envelope, and both envelopes' values there. It's judged by
// its height, which is a share of the upper envelope's.
pub data Proposal { x: F64, upper: F64, lower: F64, height: F64 }

pub type Hull {
  // These cover the support from left to right.
  pub readonly pieces: List<Piece>,
  pub readonly log_upper_area: F64,
  pub readonly log_lower_area: F64,
  // For each piece but the first, the share of the upper area that's to its left.
  shares_before: List<F64>,
} where pieces.size == shares_before.size + 1

// Nothing holds the curve up beyond its outer knots.
const no_floor = Line { x: 0.0, y: -infinity, slope: 0.0 }

// The gap between 1 and the float below it, which is 2^-53.
const least_share = F64.epsilon() / 2.0

pub fn Hull.of(curve: Curve) -> Hull {
  claim every piece in result.pieces { curve.is_unexplored(piece.gap) }

  pieces = pieces_of(curve)
  log_areas = pieces.map(piece => piece.upper.log_area())
  log_upper_area = log_sum(log_areas)
  log_lower_area = log_sum(pieces.map(piece => piece.lower_segment().log_area()))

  // A large log is rounded coarsely, so these areas don't quite add up to 1. They're divided by
  // their own total, or the last piece would get what's missing, however little area it has.
  var areas_before = List<F64>(), total = 0.0
  for log_area in log_areas {
    areas_before.push(total)
    total += (log_area - log_upper_area).exp()
  }

  shares_before = areas_before[1..].map(area => area / total)
  Hull { pieces, log_upper_area, log_lower_area, shares_before }
}

// Turns three random numbers into a proposal from the upper envelope, whose area has to be finite.
//
// This is the one place that limits them, so that 0 or 1 reaches no further into a tail than a
// number that's 2^-53 from that end. tests/ends.tests has the cases.
pub fn Hull.propose(self, which_piece: F64, how_far: F64, how_high: F64) -> Proposal {
  // Exactly 0 or 1 would choose an outermost piece, which may be far beyond all of the area.
  chosen = which_piece.clamp(least_share, 1.0 - least_share)
  piece = @pieces[@shares_before.partition_point(share => share <= chosen)]

  // Exactly 1 would give the piece's lower end, however far the envelope has fallen by then.
  x = piece.upper.place(min(how_far, 1.0 - least_share))

  // Exactly 0 would accept any place, however little density it has.
  height = max(how_high, least_share)
  Proposal { x, upper: piece.upper.line.at(x), lower: piece.lower.at(x), height }
}

pub fn Hull.upper(self, x: F64) -> F64 {
  @pieces_at(x).map(piece => piece.upper.line.at(x)).min() else -infinity
}

pub fn Hull.lower(self, x: F64) -> F64 {
  @pieces_at(x).map(piece => piece.lower.at(x)).max() else -infinity
}

// There are two where pieces meet, and none outside the support.
fn Hull.pieces_at(self, x: F64) -> [Piece] {
  start = @pieces.partition_point(piece => piece.upper.high < x)
  rest = @pieces[start..]
  rest[..rest.partition_point(piece => piece.upper.low <= x)]
}

fn pieces_of(curve: Curve) -> List<Piece> {
  claim every piece in result { curve.is_unexplored(piece.gap) }

  (leftward, rightward) = ceilings(curve)
  last = curve.knots.size - 1
  var pieces: List<Piece> = [tail(leftward[0], curve.support.low, leftward[0].x)]
  for at in 0..last {
    (from_left, from_right) = (rightward[at], leftward[at + 1])
    gap = Bounds { low: from_left.x, high: from_right.x }
    lower = chord(curve, at)
    corner = crossing(from_left, from_right)
    if gap.low < corner {
      pieces.push(Piece {
        upper: Segment { line: from_left, low: gap.low, high: corner },
        lower,
        gap,
      })
    }

    if corner < gap.high {
      pieces.push(Piece {
        upper: Segment { line: from_right, low: corner, high: gap.high },
        lower,
        gap,
      })
    }
  }

  pieces.push(tail(rightward[last], rightward[last].x, curve.support.high))
  pieces
}

fn tail(line: Line, low: F64, high: F64) -> Piece {
  Piece { upper: Segment { line, low, high }, lower: no_floor, gap: Bounds { low, high } }
}

// Returns, for each knot, the lines that the curve stays below to its left and to its right.
//
// A limit on the rise also holds for the knots further on. Passing it along keeps a new knot's
// rounding from tilting a tail upward.
fn ceilings(curve: Curve) -> (List<Line>, List<Line>) {
  claim result.0.size == curve.knots.size and result.1.size == curve.knots.size
  claim every at, knot in curve.knots { result.0[at].x == knot.point.x }
  claim every at, knot in curve.knots { result.1[at].x == knot.point.x }

  var leftward = List<Line>(), rise = infinity
  for _, knot in reverse curve.knots {
    rise = min(rise, knot.rise_left)
    leftward.push(Line { x: knot.point.x, y: curve.rounding.top(knot.point), slope: -rise })
  }

  leftward.reverse()

  var rightward = List<Line>()
  rise = infinity
  for knot in curve.knots {
    rise = min(rise, knot.rise_right)
    rightward.push(Line { x: knot.point.x, y: curve.rounding.top(knot.point), slope: rise })
  }

  (leftward, rightward)
}

// The line that the curve stays above between this knot and the next. It's measured from its higher
// end, since an end at -1e30 would swamp the values that matter.
fn chord(curve: Curve, at: Int) -> Line {
  require 0 <= at < curve.knots.size - 1

  (left, right) = (curve.knots[at].point, curve.knots[at + 1].point)
  slope = (curve.rounding.bottom(right) - curve.rounding.bottom(left)) / (right.x - left.x)
  higher = if slope > 0.0 { right } else { left }
  Line { x: higher.x, y: curve.rounding.bottom(higher), slope }
}

// Returns where the upper envelope changes from one line to the other. Both are above the curve
// all across their gap, so any place in it is right, and the crossing is just the tightest.
//
// The answer errs toward the steeper line's knot. Beside a cliff, that line can be far above the
// other only one float past the crossing.
fn crossing(from_left: Line, from_right: Line) -> F64 {
  is_left_steeper = from_left.slope >= -from_right.slope
  (steep, other) = if is_left_steeper { (from_left, from_right) } else { (from_right, from_left) }
  reach = (other.at(steep.x) - steep.y) / (steep.slope - other.slope)
  if reach.is_nan() { return steep.x }  // The lines are the same, or neither limits anything.

  short_of_it = (steep.x + reach * (1.0 - 8.0 * F64.epsilon())).nextafter(steep.x)
  short_of_it.clamp(from_left.x, from_right.x)
}
