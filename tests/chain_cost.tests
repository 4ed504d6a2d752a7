// What a move and one draw cost, where each curve is close to the last.

import ars { Bounds, Chain, Options }
import random
import ./basics { bell }
import ./helpers { present }
import ./shapes { Shape }

const most_evaluations = 5.5

// Moves to each curve from 1 to `count`, and draws once from it.
fn average_cost(
  count: Int,
  options: Options,
  log_density: fn(F64, F64) -> F64,
  bounds_of: fn(F64) -> Bounds,
) -> F64 {
  var chain = Chain.new(options), rng = random.new(1), calls = 0
  for turn in 1..=count {
    k = F64(turn)
    bounds = bounds_of(k)
    chain.move(x => counted(x, log_density(x, k), bounds, edit calls), bounds)
    _ = chain.draw_one(x => counted(x, log_density(x, k), bounds, edit calls), () => rng.float())
  }

  expect chain.totals().evaluations == calls
  F64(calls) / F64(count)
}

fn counted(x: F64, value: F64, bounds: Bounds, edit calls: Int) -> F64 {
  expect bounds.low < x < bounds.high
  calls += 1
  value
}

type Series = drifting | shrinking | gamma | sharp | on_a_bound | flat

fn Series.at(self, x: F64, k: F64) -> F64 {
  match self {
    :drifting => bell((x - 1000.0 - 0.05 * k.sin()) / 0.05)
    :shrinking => bell(x / 0.99.pow(k))
    :gamma => 2.0 * x.ln() - 10_000.0 * (2.0 + k.sin()) * x
    :sharp => -(x - 10_000.0 - 100.0 * k.sin()).abs() / 100.0
    :on_a_bound => -1000.0 * x
    :flat => 0.0
  }
}

fn Series.bounds(self, k: F64) -> Bounds {
  match self {
    :drifting | :shrinking | :sharp => Bounds {}
    :gamma => Bounds { low: 0.0 }
    :on_a_bound => Bounds { low: 5.0 + 0.001 * k.sin() }
    :flat => Bounds { low: 0.0, high: 1e6 }
  }
}

test "a series of close curves costs at most 5.5 evaluations each" {
  series = each(Series.all)
  expect average_cost(2000, Options {}, (x, k) => series.at(x, k), k => series.bounds(k))
    <= most_evaluations
}

const tried_shapes = [
  Shape.normal,
  :laplace,
  :gumbel,
  :gamma,
  :exponential,
  :half_normal,
  :unit_uniform,
]

// A curve that stays still shows whether the hints themselves wander off.
type Motion = still | sliding | stretching

// Where a shape's origin is on curve k, and its unit. A negative unit mirrors it.
fn Motion.frame(self, shape: Shape, place: F64, unit: F64, k: F64) -> (F64, F64) {
  match self {
    :still => (place, unit)
    :sliding => (place + unit * shape.deviation * k.sin(), unit)
    :stretching => (place, unit / (2.0 + k.sin()))
  }
}

test "close curves cost at most 5.5 evaluations each, at any place and scale, either way round" {
  set_time_limit(120s)
  (shape, motion, side) = (each(tried_shapes), each(Motion.all), each(-1.0, 1.0))
  (place, size) = each((0.0, 1e-200), (1e9, 1e-2), (-3e200, 1e199))

  // From the usual guess, the first search alone could take hundreds of evaluations.
  options = Options { guess: place, scale: 10.0 * size }
  cost = average_cost(
    400,
    options,
    (x, k) => {
      (origin, unit) = motion.frame(shape, place, side * size, k)
      shape.at((x - origin) / unit)
    },
    k => {
      (origin, unit) = motion.frame(shape, place, side * size, k)
      shape.bounds(origin, unit)
    },
  )

  expect cost <= most_evaluations
}

test "a curve that slides by a deviation beside a wall costs about 7 evaluations" {
  cost = average_cost(
    2000,
    Options {},
    (x, k) => (x - 99.0 * k) / 99.0 - (x - 99.0 * k).exp(),
    _ => Bounds {},
  )

  expect cost.round() == 7.0
}

test "a far jump costs about six more evaluations for each factor of ten" {
  (distance, cost) = each((1000.0, 20), (1e6, 39))
  var chain = Chain.new()
  chain.move(bell, Bounds {})
  chain.move(x => bell(x - distance), Bounds {})
  expect present(chain).figures.evaluations == cost and chain.totals().evaluations == 3 + cost
}
