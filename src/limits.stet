// For the proofs: why two limits on each knot are enough to find a bend among any three knots.

part of curve

// Whether each of a knot's limits is the tightest that any of these knots gives it.
spec fn Knot.is_limited_by(self, knots: [Knot], rounding: Rounding) -> Bool {
  opaque

  is_least_rise(@rise_right, @point, knots, rounding, true)
    and is_least_rise(@rise_left, @point, knots, rounding, false)
}

spec fn is_least_rise(
  limit: F64,
  point: Point,
  knots: [Knot],
  rounding: Rounding,
  is_rightward: Bool,
) -> Bool {
  (every knot in knots {
    not (is_behind(knot.point, point, is_rightward) and rounding.rise(knot.point, point) < limit)
  })
    and (limit == infinity or any knot in knots {
      is_behind(knot.point, point, is_rightward) and rounding.rise(knot.point, point) == limit
    })
}

spec fn is_behind(other: Point, point: Point, is_rightward: Bool) -> Bool {
  if is_rightward { other.x < point.x } else { point.x < other.x }
}

// The knot as it is once another point has been added.
spec fn Knot.limited_by(self, other: Point, rounding: Rounding) -> Knot {
  rise = rounding.rise(other, @point)
  if @point.x < other.x {
    Knot { ..self, rise_left: @rise_left.min_ignoring_nan(rise) }
  } else if other.x < @point.x {
    Knot { ..self, rise_right: @rise_right.min_ignoring_nan(rise) }
  } else {
    self
  }
}

// Whether the later knots are at the earlier ones' points and this one, and no others.
spec fn is_extended(earlier: [Knot], point: Point, later: [Knot]) -> Bool {
  has_point(later, point)
    and (every knot in earlier { has_point(later, knot.point) })
    and every knot in later {
      identical(knot.point, point) or has_point(earlier, knot.point)
    }
}

proof fn stays_limited(
  knot: Knot,
  earlier: [Knot],
  point: Point,
  later: [Knot],
  rounding: Rounding,
) {
  require knot.is_limited_by(earlier, rounding), is_extended(earlier, point, later)
  claim knot.limited_by(point, rounding).is_limited_by(later, rounding)
}
