// Finds starting points, using no random numbers.
//
// Three points around the peak would give an envelope, but perhaps one so loose that proposals pile
// up on a single float and never improve it. So the search goes on until the envelopes are close.

import ./bounds { Bounds }
import ./curve { Curve, is_unbent }
import ./density { evaluate, is_within_reach }
import ./floats { infinity }
import ./foothold { Foothold }
import ./hull { Hull }
import ./point { Point, Rounding }
import ./problem { Problem }
import ./width

pub data Options {
  // Roughly where the peak is, and how wide. Good hints save evaluations, and bad ones don't bias
  // the draws. A guess outside the bounds stands for the nearer end.
  guess: F64 = 0.0,
  scale: F64 = 1.0,
  rounding: Rounding = Rounding {},
  max_start_evaluations: Int = 2000,
}

pub data Start { curve: Curve, evaluations: Int }

// The search ends once the lower envelope has a tenth of the upper one's area, so that about one
// proposal in ten is accepted at worst.
const widest_log_ratio = 10.0.ln()

// With more rounding than this at the peak, the envelopes might never come that close.
const coarsest_allowance = 0.25

pub fn find<E>(log_density: fn(F64) -> F64 fails E, bounds: Bounds, options: Options) -> Start
    fails Problem | E {
  claim if succeeds { identical(result.curve.bounds, bounds) }
  claim if succeeds { identical(result.curve.rounding, options.rounding) }
  claim if succeeds { not result.curve.is_bent() }
  claim if succeeds { result.evaluations == evaluate.calls.size }
  claim if fails Problem(:bends_upward(bend)) {
    last Curve.add returned found and identical(found, some(bend))
  }

  claim every evaluate returned point { fails or result.curve.knows(point) }
  claim every Curve.add returned found {
    if found is some(bend) {
      fails Problem(reported) and identical(reported, :bends_upward(bend))
    }
  }

  if not (bounds.low < bounds.high) { fail Problem.invalid_bounds(bounds) }
  if options.broken_rule() is some(rule) { fail Problem.invalid_option(rule) }

  limit = options.max_start_evaluations
  center = first_place(bounds, options)
  if not is_within_reach(center) { fail Problem.too_wide }
  first = foothold.find(log_density, bounds, center, options.scale, limit)
  var curve = first_curve(first, bounds, options.rounding)
  for evaluations in first.zeros.size + 1..=limit {
    invariant is_unbent()
    invariant not curve.is_bent()
    invariant evaluate.calls.size == evaluations
    invariant every evaluate returned seen { curve.knows(seen) }

    hull = Hull.of(curve)
    if width.has_too_few_floats(curve, hull) or width.is_too_steep(curve) {
      fail Problem.too_narrow(curve.highest().x)
    }

    if hull.log_upper_area - hull.log_lower_area <= widest_log_ratio {
      return Start { curve, evaluations }
    }

    if is_too_coarse(curve, hull) { fail Problem.too_coarse(curve.highest()) }
    if evaluations == limit { break }
    point = evaluate(log_density, split(curve, gap_to_split(hull), options.scale))
    if curve.add(point) is some(bend) { fail Problem.bends_upward(bend) }
  }

  // Overflow can also hold the envelopes apart where that wasn't certain.
  if width.is_tiny(curve) { fail Problem.too_narrow(curve.highest().x) }
  fail Problem.no_start(limit)
}

fn first_curve(first: Foothold, bounds: Bounds, rounding: Rounding) -> Curve {
  proved require first.is_within(bounds)
  claim identical(result.bounds, bounds) and identical(result.rounding, rounding)
  claim result.knots.size == 1
  claim result.knows(first.found) and every zero in first.zeros { result.knows(zero) }

  // With one knot, there can't be a bend.
  claim is_unbent()

  var curve = Curve.new(bounds, rounding, first.found)
  for at, zero in first.zeros {
    invariant is_unbent()
    invariant curve.knots.size == 1 and identical(curve.knots[0].point, first.found)
    invariant every done in first.zeros[..at] { curve.knows(done) }

    _ = curve.add(zero)
  }

  curve
}

fn Options.broken_rule(self) -> Text? {
  if not @guess.is_finite() { return "guess must be finite" }
  if not (0.0 < @scale < infinity) { return "scale must be positive and finite" }
  if not (0.0 <= @rounding.absolute < infinity and 0.0 <= @rounding.relative < infinity) {
    return "rounding must be finite and not negative"
  }

  if @max_start_evaluations < 3 { return "max_start_evaluations must be at least 3" }
  none
}

fn first_place(bounds: Bounds, options: Options) -> F64 fails Problem {
  if bounds.contains(options.guess) { return options.guess }
  if options.guess <= bounds.low {
    inside(bounds, step(bounds.low, bounds.high, options.scale))
  } else {
    inside(bounds, step(bounds.high, bounds.low, options.scale))
  }
}

// Whether every value that the peak could have is too coarse. A huge value far from the peak is
// no obstacle.
fn is_too_coarse(curve: Curve, hull: Hull) -> Bool {
  if hull.log_upper_area == infinity { return false }
  ceiling = hull.pieces.map(piece => piece.upper.peak()).max() else panic("a hull has pieces")
  curve.rounding.allowance(0.0.clamp(curve.highest().value, ceiling)) > coarsest_allowance
}

// The gap with the largest piece of the upper envelope, or the widest of those that are unlimited.
// If no float lies in it, a point in the next gap can still lower the lines that reach across it.
fn gap_to_split(hull: Hull) -> Bounds fails Problem {
  loosest = hull.pieces.max_by(piece => (piece.upper.log_area(), piece.gap.high - piece.gap.low))
    else panic("a hull has pieces")
  if has_room(loosest.gap) { return loosest.gap }

  neighbor = hull.pieces.first_where(piece => {
    has_room(piece.gap) and (piece.gap.high == loosest.gap.low or piece.gap.low == loosest.gap.high)
  }) else fail :too_narrow(loosest.gap.low)

  neighbor.gap
}

fn has_room(gap: Bounds) -> Bool { gap.low.nextafter(gap.high) < gap.high }

// Halves a gap between two knots. Beyond the outer knots, it triples the stretch that they cover.
fn split(curve: Curve, gap: Bounds, scale: F64) -> F64 fails Problem {
  (first, last) = (curve.knots[0].point.x, curve.knots[curve.knots.size - 1].point.x)
  reach = if first == last { scale } else { 2.0 * (last - first) }
  if gap.high == first { return inside(gap, step(first, gap.low, reach)) }
  if gap.low == last { return inside(gap, step(last, gap.high, reach)) }
  inside(gap, gap.low / 2.0 + gap.high / 2.0)
}

// Moves `reach` toward a limit, but at least to another float, and no more than halfway.
fn step(from: F64, toward: F64, reach: F64) -> F64 {
  least = (from.nextafter(toward) - from).abs()
  half = toward / 2.0 - from / 2.0
  from + max(min(reach, half.abs()), least).copysign(toward - from)
}

// A place only misses its gap when the floats have run out.
fn inside(gap: Bounds, x: F64) -> F64 fails Problem {
  if gap.contains(x) { return x }
  fail if x.is_finite() { Problem.too_narrow(x) } else { Problem.too_wide }
}
