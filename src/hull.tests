import ./point { Point, Rounding }

fn hull_at(xs: [F64], log_density: fn(F64) -> F64, bounds: Bounds = Bounds {}) -> Hull {
  var curve = Curve.new(bounds, Rounding {}, Point { x: xs[0], value: log_density(xs[0]) })
  for x in xs[1..] {
    if curve.known_value(x) is none { expect curve.add(Point { x, value: log_density(x) }) is none }
  }

  Hull.of(curve)
}

fn bell(x: F64) -> F64 { -x * x / 2.0 }

test "three points of a bell give the envelopes that were worked out by hand" {
  hull = hull_at([-1.0, 0.0, 1.0], bell)
  side = each(-1.0, 1.0)
  expect hull.upper(side * 0.5).is_near(0.25, 1e-6) and hull.lower(side * 0.5).is_near(-0.25, 1e-6)
  expect hull.upper(side * 3.0).is_near(-1.5, 1e-6) and hull.lower(side * 3.0) == -infinity
  expect hull.upper(side).is_near(-0.5, 1e-6) and hull.lower(side).is_near(-0.5, 1e-6)
  expect hull.log_upper_area.exp().is_near(4.0 * (0.5.exp() - 1.0) + 4.0 * (-0.5).exp(), 1e-6)
  expect hull.log_lower_area.exp().is_near(4.0 * (1.0 - (-0.5).exp()), 1e-6)
}

test "the upper area is infinite until three points enclose the peak" {
  xs: List<F64> = each([0.0], [-1.0, 1.0], [1.0, 2.0, 3.0])
  expect hull_at(xs, bell).log_upper_area == infinity
}

test "both envelopes are zero outside the bounds" {
  hull = hull_at([1.0, 2.0, 3.0], bell, Bounds { low: 0.0, high: 4.0 })
  x = each(-0.1, 4.1, F64.nan())
  expect hull.upper(x) == -infinity and hull.lower(x) == -infinity
}

test "a point on a cliff, or one that almost touches another, doesn't loosen the envelope" {
  before = hull_at([-2.0, -1.0, 0.1, 0.7], x => x - x.exp())
  after = hull_at([-2.0, -1.0, 0.1, 0.7, each(80.0, 700.0, 0.7 + 1e-15)], x => x - x.exp())
  expect after.log_upper_area <= before.log_upper_area + 1e-7
}

test "evenly spread numbers give proposals that follow the upper envelope" {
  hull = hull_at([-1.0, 0.2, 0.5, 2.0], bell, Bounds { low: -3.0 })
  limit = each(-2.0, -0.5, 0.3, 1.0, 3.0)
  var area = 0.0, below = 0
  for i in 0..4000 {
    step = (limit + 3.0) / 4000.0
    area += (hull.upper(-3.0 + (F64(i) + 0.5) * step) - hull.log_upper_area).exp() * step
  }

  for i in 0..300 {
    for j in 0..100 {
      proposal = hull.propose((F64(i) + 0.5) / 300.0, (F64(j) + 0.5) / 100.0)
      if proposal.x < limit { below += 1 }
    }
  }

  expect (F64(below) / 30_000.0).is_near(area, 0.005)
}

// The least of several lines and a parabola bends only downward, and has corners and straight
// parts.
data Shape { lines: List<(i8, i8)>, curvature: u8 }

fn Shape.at(self, x: F64) -> F64 {
  var value = -F64(@curvature) * x * x / 7.0
  for (height, slope) in @lines { value = min(value, F64(height) / 3.0 + F64(slope) * x / 7.0) }
  value
}

test "the envelopes enclose the curve, and each point tightens them" (
  shape: Shape,
  drawn: List<i8>,
) {
  var xs: List<F64> = [0.05], before = hull_at(xs, x => shape.at(x))
  for place in drawn.first_items(12) {
    added = F64(place) / 10.0
    xs.push(added)
    hull = hull_at(xs, x => shape.at(x))
    expect hull.upper(added) - hull.lower(added) < 1e-7
    for i in -40..=40 {
      x = F64(i) / 3.0
      expect hull.lower(x) <= shape.at(x) <= hull.upper(x)
      expect hull.upper(x) <= before.upper(x) + 1e-7 and hull.lower(x) >= before.lower(x) - 1e-7
    }

    before = hull
  }
}
