// All that the evaluations so far have shown about a log density.

part limits

import ./bounds { Bounds }
import ./floats { infinity }
import ./point { Bend, Point, Rounding }

// A point with a finite value, and the fastest that the curve can climb on leaving it either way.
//
// Each limit is the best that any point on the other side gives. The nearest one would do in exact
// arithmetic, but the slope between two points that almost touch is mostly rounding.
pub data Knot { point: Point, rise_left: F64 = infinity, rise_right: F64 = infinity }

pub type Curve {
  pub readonly bounds: Bounds,
  pub readonly rounding: Rounding,
  // The bounds, less any outer part where the density has turned out to be zero.
  pub readonly support: Bounds,
  pub readonly knots: List<Knot>,
} where knots.size >= 1
  claim @bounds.covers(@support)
  claim every knot in @knots {
    @support.contains(knot.point.x) and knot.point.value != -infinity
  }
  claim every i in 0..@knots.size {
    every j in i + 1..@knots.size { @knots[i].point.x < @knots[j].point.x }
  }
  claim every knot in @knots { knot.is_limited_by(@knots, @rounding) }

pub fn Curve.new(bounds: Bounds, rounding: Rounding, first: Point) -> Curve {
  proved require bounds.contains(first.x) and first.value != -infinity

  Curve { bounds, rounding, support: bounds, knots: [Knot { point: first }] }
}

// Whether the curve takes account of a point: as a knot, or as a zero that's outside the support.
pub spec fn Curve.knows(self, point: Point) -> Bool {
  if point.value == -infinity { not @support.contains(point.x) } else { has_point(@knots, point) }
}

spec fn has_point(knots: [Knot], point: Point) -> Bool {
  any knot in knots { identical(knot.point, point) }
}

pub spec fn Curve.has_knot_at(self, x: F64) -> Bool {
  any knot in @knots { knot.point.x == x }
}

// Whether any place in this gap is a new one, where the density may be above zero.
pub spec fn Curve.is_unexplored(self, gap: Bounds) -> Bool {
  @support.covers(gap) and every knot in @knots { not gap.contains(knot.point.x) }
}

// Whether some three knots bend upward, however far apart they are.
pub spec fn Curve.is_bent(self) -> Bool {
  opaque

  any left in @knots {
    any middle in @knots {
      any right in @knots { @rounding.shows_bend(left.point, middle.point, right.point) }
    }
  }
}

// Whether none of the calls of `Curve.add` so far has found a bend.
pub spec fn is_unbent() -> Bool {
  every Curve.add returned found { found is none }
}

// Whether this is a bend by the curve's rounding, from one of its knots to another.
pub spec fn Curve.confirms(self, bend: Bend) -> Bool {
  opaque

  @rounding.shows_bend(bend.left, bend.middle, bend.right)
    and has_point(@knots, bend.left)
    and has_point(@knots, bend.right)
}

// Returns the value at x, if it's one of the knots.
pub fn Curve.known_value(self, x: F64) -> F64? {
  claim (result is not none) == @has_knot_at(x)
  claim every knot in @knots {
    if knot.point.x == x { identical(result, some(knot.point.value)) }
  }

  knot = try @knots.get(@knots_before(x))
  if knot.point.x == x { knot.point.value } else { none }
}

pub fn Curve.highest(self) -> Point {
  knot = @knots.max_by(each => each.point.value) else panic("a curve has a knot")
  knot.point
}

// Adds a point that isn't yet known, whose value is finite or negative infinity. If the curve then
// bends upward, this returns the points that show it, and the curve is of no further use.
pub fn Curve.add(edit self, point: Point) -> Bend? {
  proved require @bounds.contains(point.x) and not @has_knot_at(point.x)
  proved require point.value == -infinity or @support.contains(point.x)
  claim identical(@bounds, old @bounds)
  claim identical(@rounding, old @rounding)

  // No bend is missed, and one that's reported is shown by points that were really added.
  claim if result is none and not (old self).is_bent() { not @is_bent() }
  claim if result is some(bend) { @confirms(bend) }
  claim if result is some(bend) { @knows(bend.middle) or identical(bend.middle, point) }

  // The point is kept, nothing is forgotten, and nothing is made up.
  claim if result is none { @knows(point) }
  claim every known: Point {
    if (old self).knows(known) { @knows(known) }
  }

  claim every knot in @knots {
    identical(knot.point, point)
      or any earlier in old @knots { identical(earlier.point, knot.point) }
  }

  claim every (now, before) in [
    (@support.low, old @support.low),
    (@support.high, old @support.high),
  ] {
    now == before or (point.value == -infinity and now == point.x)
  }

  if point.value == -infinity { @add_zero(point) } else { @add_knot(point) }
}

// A density whose log bends only downward is positive on one unbroken stretch.
fn Curve.add_zero(edit self, point: Point) -> Bend? {
  proved require not @has_knot_at(point.x)

  at = @knots_before(point.x)
  if 0 < at < @knots.size {
    return Bend { left: @knots[at - 1].point, middle: point, right: @knots[at].point }
  }

  if @support.contains(point.x) {
    if at == 0 { @support.low = point.x } else { @support.high = point.x }
  }

  none
}

fn Curve.add_knot(edit self, point: Point) -> Bend? {
  proved require @support.contains(point.x) and not @has_knot_at(point.x)
  proved require point.value != -infinity

  rounding = @rounding
  place = @knots_before(point.x)
  spec earlier = @knots
  var added = Knot { point }
  for at, edit knot in @knots {
    invariant added.is_limited_by(earlier[..at], rounding)
    invariant every i in at..earlier.size { identical(@knots[i], earlier[i]) }
    invariant every i in 0..at { identical(@knots[i], earlier[i].limited_by(point, rounding)) }

    if knot.point.x < point.x {
      added.rise_right = added.rise_right.min_ignoring_nan(rounding.rise(knot.point, point))
      knot.rise_left = knot.rise_left.min_ignoring_nan(rounding.rise(point, knot.point))
    } else {
      added.rise_left = added.rise_left.min_ignoring_nan(rounding.rise(knot.point, point))
      knot.rise_right = knot.rise_right.min_ignoring_nan(rounding.rise(point, knot.point))
    }
  }

  @knots.insert(place, added)

  // Each earlier knot has taken the new point into account, and the new knot has taken them all.
  prove every knot in earlier {
    knot.limited_by(point, rounding).is_limited_by(@knots, rounding)
  } by {
    stays_limited(knot, earlier, point, @knots, rounding)
  }

  proof stays_limited(added, earlier, point, @knots, rounding)
  @find_bend()
}

// Finds a knot that the curve has to leave on a steeper climb than it can have arrived on. That
// covers every three knots, so it catches a bend that's too gradual for neighbors to show.
fn Curve.find_bend(self) -> Bend? {
  claim if result is none { not @is_bent() }
  claim if result is some(bend) { @confirms(bend) and has_point(@knots, bend.middle) }

  at = try @knots.find_where(knot => knot.rise_right < -knot.rise_left)
  middle = @knots[at].point
  prove any knot in @knots[..at] { @rounding.rise(knot.point, middle) == @knots[at].rise_right }
  prove any knot in @knots[at + 1..] { @rounding.rise(knot.point, middle) == @knots[at].rise_left }
  Bend { left: @witness(@knots[..at], middle), middle, right: @witness(@knots[at + 1..], middle) }
}

// Returns the point on one side of `middle` that limits its rise on the other.
fn Curve.witness(self, side: [Knot], middle: Point) -> Point {
  proved require side.size >= 1
  claim has_point(side, result)
  claim every knot in side {
    rise = @rounding.rise(knot.point, middle)
    rise.is_nan() or @rounding.rise(result, middle) <= rise
  }

  knot = side.min_by(each => @rounding.rise(each.point, middle))
    else panic("a knot's rise is only limited by another knot")
  knot.point
}

fn Curve.knots_before(self, x: F64) -> Int { @knots.partition_point(knot => knot.point.x < x) }
