import ./helpers { hull_at }
import ./point { Rounding }
import /tests/basics { bell }

test "three points of a bell give the envelopes that were worked out by hand" {
  hull = hull_at([-1.0, 0.0, 1.0], bell)
  side = each(-1.0, 1.0)
  expect hull.upper(side * 0.5).is_near(0.25, 1e-6) and hull.lower(side * 0.5).is_near(-0.25, 1e-6)
  expect hull.upper(side * 3.0).is_near(-1.5, 1e-6) and hull.lower(side * 3.0) == -infinity
  expect hull.upper(side).is_near(-0.5, 1e-6) and hull.lower(side).is_near(-0.5, 1e-6)
  expect hull.log_upper_area.exp().is_near(4.0 * (0.5.exp() - 1.0) + 4.0 * (-0.5).exp(), 1e-6)
  expect hull.log_lower_area.exp().is_near(4.0 * (1.0 - (-0.5).exp()), 1e-6)
}

test "the upper area is infinite until three points enclose the peak" {
  xs: List<F64> = each([0.0], [-1.0, 1.0], [1.0, 2.0, 3.0])
  expect hull_at(xs, bell).log_upper_area == infinity
}

test "both envelopes are zero outside the bounds" {
  hull = hull_at([1.0, 2.0, 3.0], bell, Bounds { low: 0.0, high: 4.0 })
  x = each(-0.1, 4.1, F64.nan())
  expect hull.upper(x) == -infinity and hull.lower(x) == -infinity
}

test "a point on a cliff, or one that almost touches another, doesn't loosen the envelope" {
  before = hull_at([-2.0, -1.0, 0.1, 0.7], x => x - x.exp())
  after = hull_at([-2.0, -1.0, 0.1, 0.7, each(80.0, 700.0, 0.7 + 1e-15)], x => x - x.exp())
  expect after.log_upper_area <= before.log_upper_area + 1e-7
}

test "evenly spread numbers give proposals that follow the upper envelope" {
  hull = hull_at([-1.0, 0.2, 0.5, 2.0], bell, Bounds { low: -3.0 })
  limit = each(-2.0, -0.5, 0.3, 1.0, 3.0)
  var area = 0.0, below = 0
  for i in 0..4000 {
    step = (limit + 3.0) / 4000.0
    area += (hull.upper(-3.0 + (F64(i) + 0.5) * step) - hull.log_upper_area).exp() * step
  }

  for i in 0..300 {
    for j in 0..100 {
      proposal = hull.propose((F64(i) + 0.5) / 300.0, (F64(j) + 0.5) / 100.0, 0.5)
      if proposal.x < limit { below += 1 }
    }
  }

  expect (F64(below) / 30_000.0).is_near(area, 0.005)
}

// The least of several lines and a parabola bends only downward, and has corners and straight
// parts.
data Shape { lines: List<(i8, i8)>, curvature: u8 }

fn Shape.at(self, x: F64) -> F64 {
  var value = -F64(@curvature) * x * x / 7.0
  for (height, slope) in @lines { value = min(value, F64(height) / 3.0 + F64(slope) * x / 7.0) }
  value
}

test "the envelopes enclose the curve, and each point tightens them" (
  shape: Shape,
  drawn: List<i8>,
) {
  var xs: List<F64> = [0.05], before = hull_at(xs, x => shape.at(x))
  for place in drawn.first_items(12) {
    added = F64(place) / 10.0
    xs.push(added)
    hull = hull_at(xs, x => shape.at(x))
    expect hull.upper(added) - hull.lower(added) < 1e-7
    for i in -40..=40 {
      x = F64(i) / 3.0
      expect hull.lower(x) <= shape.at(x) <= hull.upper(x)
      expect hull.upper(x) <= before.upper(x) + 1e-7 and hull.lower(x) >= before.lower(x) - 1e-7
    }

    before = hull
  }
}

// The area under the upper envelope, as a share of the whole, by Simpson's rule.
fn plain_share(hull: Hull, low: F64, high: F64) -> F64 {
  step = (high - low) / 200.0
  var sum = 0.0
  for i in 0..=200 {
    weight = if i == 0 or i == 200 { 1.0 } else if i % 2 == 1 { 4.0 } else { 2.0 }

    // The envelope jumps at a knot, so the ends are read from just inside.
    x = (low + F64(i) * step).clamp(low + step * 1e-7, high - step * 1e-7)
    sum += weight * (hull.upper(x) - hull.log_upper_area).exp()
  }

  sum * step / 3.0
}

// A test of many draws would need about 1e14 of them to see what this does.
test "each random number gives the place that has that share of the upper area" (
  drawn: List<i8>,
  far: u8,
) {
  xs: List<F64> = [-1.0, 0.05, 1.0] + drawn.first_items(6).map(place => F64(place) / 100.0)
  hull = hull_at(xs, bell, Bounds { low: -3.0, high: 2.0 })
  how_far = (F64(far) + 0.5) / 256.0

  var before = 0.0, edge = -3.0
  for piece in hull.pieces {
    Segment { low, high, line } = piece.upper
    expect low == edge
    edge = high

    share = plain_share(hull, low, high)
    for which_piece in [before + 1e-7, before + share - 1e-7] {
      if share < 1e-6 { break }
      Proposal { x, upper, lower, .. } = hull.propose(which_piece, how_far, 0.5)
      expect low < x < high and upper == hull.upper(x) and lower == hull.lower(x)
      part = if line.slope > 0.0 { plain_share(hull, x, high) } else { plain_share(hull, low, x) }
      expect (part / share).is_near(how_far, 1e-7)
    }

    before += share
  }

  expect edge == 2.0 and before.is_near(1.0, 1e-7)
}

// Rounding that's harmless in the middle can be all there is in a tail, so each tail is judged by
// its own size. The points reach hundreds of deviations out, as a search leaves them.
test "a proposal is no further into either tail than its random number says" (drawn: List<i8>) {
  offset = each(0.0, -3e7, 7e9, -1e11)
  xs: List<F64> = [-1.0, 0.05, 1.0] + drawn.first_items(12).map(place => F64(place).powi(3) / 2e3)
  hull = hull_at(xs, x => offset + bell(x))
  for which_piece in [0.0, 1e-15, 1e-9, 1e-6, 0.3, 1.0 - 1e-6, 1.0 - 1e-9, 1.0 - 1e-15, 1.0] {
    x = hull.propose(which_piece, 0.5, 0.5).x
    var leftward = 0.0, rightward = 0.0
    for piece in hull.pieces {
      share = (piece.upper.log_area() - hull.log_upper_area).exp()
      if piece.upper.low <= x { leftward += share }
      if x <= piece.upper.high { rightward += share }
    }

    // Floats near 1 are 1e-16 apart, so no number stands for a tail that's much thinner than that.
    expect leftward > max(0.999 * which_piece - 2e-15, 1e-17)
    expect rightward > max(0.999 * (1.0 - which_piece) - 2e-15, 1e-17)
  }
}

test "the envelopes enclose the true curve when its values are as far off as they may be" (
  shape: Shape,
  drawn: List<(i8, Bool)>,
) {
  xs: List<F64> = [0.05] + drawn.first_items(12).map(((place, _)) => F64(place) / 10.0)
  raised =
    drawn.filter_map(((place, is_raised)) => if is_raised { F64(place) / 10.0 } else { none })
  (absolute, relative) = each((0.1, 0.0), (0.0, 0.0099))
  hull = hull_at(
    xs,
    x => {
      error = absolute + relative * shape.at(x).abs()
      shape.at(x) + if raised.has(x) { error } else { -error }
    },
    rounding: Rounding { absolute: absolute + 1e-9, relative: relative / 0.99 },
  )

  for i in -390..=390 {
    x = F64(i) / 30.0
    expect hull.lower(x) <= shape.at(x) <= hull.upper(x)
  }
}

test "a point whose value is rounded up doesn't tilt a tail upward" {
  side = each(-1.0, 1.0)
  rounding = Rounding { absolute: 0.1 }
  before = hull_at([-1.0, 0.0, 1.0], x => -x.abs(), rounding: rounding)
  after = hull_at(
    [-1.0, 0.0, 1.0, side * 1.01],
    x => if x.abs() > 1.0 { -0.9 } else { -x.abs() },
    rounding: rounding,
  )

  expect after.upper(side * 1000.0) <= before.upper(side * 1000.0) + 0.2
}

test "the upper envelope doesn't spike where a cliff's line meets a gentle one" (step: u8) {
  side = each(-1.0, 1.0)
  near = 50.0 + F64(step) / 7.0
  far = near + each(1.0, 40.0)
  xs: List<F64> = [-2.0, -1.0, 0.1, 0.7, near, far]
  hull = hull_at(xs.map(x => side * x), x => side * x - (side * x).exp())
  expect hull.pieces.all(piece => piece.upper.peak() < 0.0)
}

test "a fall that's too steep for a float still leaves an envelope beyond it" {
  hull = hull_at([-1.0, 0.0, 1e-10], x => if x > 0.0 { -1e305 } else { x })
  expect hull.upper(2e-10) > -infinity
}
