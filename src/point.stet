// Evaluated points, and how far their values can be trusted.

// The log density's value at x. Negative infinity means that the density is zero there.
pub data Point { x: F64, value: F64 }

// Three points from left to right. The middle one is below the straight line between the others,
// by more than rounding can explain.
pub data Bend { left: Point, middle: Point, right: Point }

// A computed value may be off by `absolute + relative * value.abs()`. For terms of one sign, tied
// or not, the defaults cover a sum of about ten thousand, and `relative: 1e-10` about a million.
// The defaults also cover a few terms that cancel, of sizes up to about ten million.
pub data Rounding { absolute: F64 = 1e-8, relative: F64 = 1e-12 }

// Working out a slope or a point on a line rounds too, even if the caller's values are exact.
const own_rounding = 4.0 * F64.epsilon()

internal fn Rounding.allowance(self, value: F64) -> F64 {
  @absolute + (@relative + own_rounding) * value.abs()
}

// The most and the least that a finite point's true value can be.
internal fn Rounding.top(self, point: Point) -> F64 { point.value + @allowance(point.value) }
internal fn Rounding.bottom(self, point: Point) -> F64 { point.value - @allowance(point.value) }

// Whether three points are a bend: the curve has to leave the middle one on a steeper climb than it
// can have arrived on, or the density is zero there. The outer points have finite values.
//
// This has two jobs. It's what the claims mean by a bend, and it decides whether a bend's sentence
// advises more rounding. `Curve.add` finds bends without it, so that the claims can check that.
internal fn Rounding.shows_bend(self, left: Point, middle: Point, right: Point) -> Bool {
  left.x < middle.x < right.x
    and (middle.value == -F64.infinity() or @rise(left, middle) < -@rise(right, middle))
}

// The fastest that a curve which bends only downward can climb, once it has passed `from` and then
// `to`. It's negative if the curve has to fall.
internal fn Rounding.rise(self, from: Point, to: Point) -> F64 {
  // A fall that overflows would say that nothing lies beyond. A gentler one is still a true limit.
  max((@top(to) - @bottom(from)) / (to.x - from.x).abs(), -F64.max_value())
}
