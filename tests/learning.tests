// Compares the envelopes with a plain model, which is built from every call that the density got.

import ars { Bounds, Envelope, Options, Point, Rounding }
import random
import ./basics { bell, infinity }

// The textbook envelopes, which leave no room for rounding. The points are in order of x.
data Model { points: List<Point>, zeros: List<F64> }

fn Model.of(calls: [Point]) -> Model {
  Model {
    points: calls.filter(call => call.value > -infinity).sorted_by(call => call.x),
    zeros: calls.filter(call => call.value == -infinity).map(call => call.x),
  }
}

// The line through this point and the next, at x, if there are two such points.
fn Model.chord(self, at: Int, x: F64) -> F64? {
  (left, right) = (try @points.get(at), try @points.get(at + 1))
  left.value + (right.value - left.value) * (x - left.x) / (right.x - left.x)
}

fn Model.lower(self, x: F64) -> F64 {
  @chord(@points.count(point => point.x < x) - 1, x) else -infinity
}

fn Model.upper(self, x: F64) -> F64 {
  inside = @points[0].x
  if @zeros.any(zero => x < zero < inside or inside < zero < x) { return -infinity }
  after = @points.count(point => point.x < x)
  min(@chord(after - 2, x) else infinity, @chord(after, x) else infinity)
}

fn expect_model(envelope: Envelope, calls: [Point]) {
  model = Model.of(calls)
  expect envelope.points() == model.points and envelope.figures.evaluations == calls.size

  // An evaluation does most to the envelopes just beside it.
  for call in calls {
    for x in [call.x - 0.0007, call.x + 0.0007] {
      expect envelope.upper(x) == model.upper(x) or envelope.upper(x).is_near(model.upper(x), 1e-6)
      expect envelope.lower(x) == model.lower(x) or envelope.lower(x).is_near(model.lower(x), 1e-6)
    }
  }
}

// The last two are zero at the guess, and on both sides of a stretch that's well away from it.
type Target = bell | arch | ramp

fn Target.at(self, x: F64) -> F64 {
  match self {
    :bell => bell(x)
    :arch => max(1.0 - (x - 5.3).powi(2), 0.0).ln()
    :ramp => if -9.1 < x < -4.3 { x / 3.0 } else { -infinity }
  }
}

test "every evaluation, from the first on, is in the envelopes before the next draw" (seed: u32) {
  target = each(Target.all)
  var rng = random.new(seed), calls = List<Point>()
  options = Options { rounding: Rounding { absolute: 0.0, relative: 0.0 } }
  var envelope = Envelope.new(x => logged(target, x, edit calls), Bounds {}, options)
  expect_model(envelope, calls)

  for _ in 0..2000 {
    known = calls.size
    _ = envelope.draw_one(x => logged(target, x, edit calls), () => rng.float())
    if calls.size > known { expect_model(envelope, calls) }
  }
}

test "an envelope still learns once it has hundreds of points" {
  var rng = random.new(1), calls = List<Point>(), taken = 0
  options = Options { rounding: Rounding { absolute: 0.0, relative: 0.0 } }
  var envelope = Envelope.new(x => logged(:bell, x, edit calls), Bounds {}, options)

  // Heights this near the top get past the lower envelope, however tight it is.
  while calls.size < 400 {
    _ = envelope.draw_one(
      x => logged(:bell, x, edit calls),
      () => {
        taken += 1
        if taken % 3 == 0 { 1.0 - 1e-3 * rng.float().powi(8) } else { rng.float() }
      },
    )
  }

  expect_model(envelope, calls)
}

fn logged(target: Target, x: F64, edit calls: List<Point>) -> F64 {
  calls.push(Point { x, value: target.at(x) })
  target.at(x)
}
