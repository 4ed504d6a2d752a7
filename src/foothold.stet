// Looks for any place where the density isn't zero. A zero says nothing about which way to go, so
// this tries both sides in turn, ever more finely and ever further out.

import ./bounds { Bounds }
import ./density { evaluate, is_within_reach }
import ./floats { infinity }
import ./point { Point }
import ./problem { Problem }

pub data Foothold { found: Point, zeros: List<Point> }

// Whether it has one place above zero, and zeros at other places, all inside the bounds.
pub spec fn Foothold.is_within(self, bounds: Bounds) -> Bool {
  bounds.contains(@found.x) and @found.value > -infinity and every zero in @zeros {
    bounds.contains(zero.x) and zero.value == -infinity and zero.x != @found.x
  }
}

// Starts at `center`, and tries at most `limit` places.
pub fn find<E>(
  log_density: fn(F64) -> F64 fails E,
  bounds: Bounds,
  center: F64,
  scale: F64,
  limit: Int,
) -> Foothold fails Problem | E {
  claim if succeeds { result.is_within(bounds) }
  claim if succeeds { are_the_evaluations(result.zeros + [result.found]) }
  claim every evaluate returned point {
    fails or identical(point, result.found) or any zero in result.zeros { identical(zero, point) }
  }

  var zeros = List<Point>(), tried = Set<u64>()
  for turn in 1..=limit {
    invariant every zero in zeros { bounds.contains(zero.x) and zero.value == -infinity }
    invariant every zero in zeros { tried.has(key(zero.x)) }
    invariant are_the_evaluations(zeros)
    invariant every evaluate returned seen {
      any zero in zeros { identical(zero, seen) }
    }

    bound = if turn % 2 == 0 { bounds.high } else { bounds.low }
    x = place(center, bound, scale, turn / 2)
    if not bounds.contains(x) or not is_within_reach(x) or tried.has(key(x)) { continue }

    point = evaluate(log_density, x)
    if point.value > -infinity { return Foothold { found: point, zeros } }
    zeros.push(point)
    tried.add(key(x))
  }

  fail Problem.no_density(zeros.size)
}

// Whether these are the points of all the evaluations so far, in order.
spec fn are_the_evaluations(points: [Point]) -> Bool {
  evaluate.calls.size == points.size
    and every at, point in points { identical(evaluate.calls[at].result, some(point)) }
}

// A float can't be a key itself. Its two zeros are one place.
fn key(x: F64) -> u64 {
  if x == 0.0 { 0 } else { x.bits() }
}

// The place to try at this index on one side. Where the bound is more than a scale away, either
// could be the better hint, so they take turns.
fn place(center: F64, bound: F64, scale: F64, index: Int) -> F64 {
  if index == 0 { return center }
  if not is_within_reach(bound) { return by_scale(center, bound, scale, index) }
  if (bound - center).abs() <= scale { return by_bound(center, bound, index) }
  if index % 2 == 1 {
    by_scale(center, bound, scale, index / 2 + 1)
  } else {
    by_bound(center, bound, index / 2)
  }
}

fn by_scale(center: F64, bound: F64, scale: F64, index: Int) -> F64 {
  center + (scale * (stretch(index) - 1.0)).copysign(bound - center)
}

// This closes in on a bound as fast as `by_scale` moves out, since a narrow density often hugs one.
fn by_bound(center: F64, bound: F64, index: Int) -> F64 {
  bound - (bound - center) / stretch(index)
}

// Spreads the indexes over all the factors from 1 up. Indexes 1, 3, 7 and 15 give 2, 8, 128 and
// 32,768, and the others fill in between them.
fn stretch(index: Int) -> F64 {
  share = scattered(index)
  (share / (1.0 - share)).exp2()
}

// The van der Corput sequence: 0, 1/2, 1/4, 3/4, 1/8, 5/8 and so on.
fn scattered(index: Int) -> F64 {
  var share = 0.0, weight = 0.5, bits = index
  while bits > 0 {
    if bits % 2 == 1 { share += weight }
    weight /= 2.0
    bits /= 2
  }

  share
}
