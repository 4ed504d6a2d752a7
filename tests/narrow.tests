// Densities that are too narrow for floats, and those that are only just wide enough.

import ars { Bounds, Chain, Envelope, Options, Rounding, Sample }
import random
import ./basics { bell }
import ./shapes { Shape }

fn expect_too_narrow(log_density: fn(F64) -> F64, bounds: Bounds, options: Options) {
  expect Envelope.new(log_density, bounds, options) fails :too_narrow(_)
  expect ars.sample(1, log_density, bounds, () => panic("proposed"), options) fails :too_narrow(_)
}

// Floats near 1e16 are 2 apart.
test "a normal whose deviation is two floats or fewer is refused" {
  deviation = each(1.0, 2.0, 4.0)
  options = each(Options {}, Options { guess: 1e16, scale: deviation })
  expect_too_narrow(x => bell((x - 1e16) / deviation), Bounds {}, options)
}

test "a chain's curve is refused when it's that narrow, however close the last one was" {
  var chain = Chain.new(), deviation = each(1.0, 2.0, 4.0)
  chain.move(x => bell((x - 1e16) / 2000.0), Bounds {})
  expect chain.move(x => bell((x - 1e16) / deviation), Bounds {}) fails :too_narrow(_)
}

test "bounds that are four floats apart are refused" {
  expect_too_narrow(bell, Bounds { low: 1.5, high: 1.5 + 4.0 * F64.epsilon() }, Options {})

  // The values are too coarse here as well, but less rounding wouldn't help.
  expect_too_narrow(bell, Bounds { low: 1e16, high: 1e16 + 8.0 }, Options {})
}

fn sample_normal(mean: F64, deviation: F64, options: Options) -> Sample {
  var rng = random.new(1)
  ars.sample(1000, x => bell((x - mean) / deviation), Bounds {}, () => rng.float(), options)
}

test "a normal whose deviation is a thousand floats keeps its recorded draws and cost" {
  (options, total, evaluations) =
    each((Options {}, 70764.0, 113), (Options { guess: 1e16, scale: 2000.0 }, 52492.0, 34))
  found = sample_normal(1e16, 2000.0, options)
  expect found.draws.sum(x => x - 1e16) == total
  expect found.envelope.figures.evaluations == evaluations
}

test "a tiny width is too narrow, and that's seen long before the search's limit" {
  (deviation, bounds) = each((1e-310, Bounds {}), (1.0, Bounds { low: 0.0, high: 1e-320 }))
  options = Options { guess: 0.0, scale: deviation }
  var calls = 0
  expect_too_narrow(x => {
    calls += 1
    bell(x / deviation)
  }, bounds, options)

  expect calls < 200
}

test "a tiny width is also too narrow when it's coarse rounding that overflows" {
  deviation = 2.15e-309
  options = Options {
    scale: deviation,
    rounding: Rounding { absolute: 0.14 },
    max_start_evaluations: 200,
  }

  expect_too_narrow(x => bell(x / deviation), Bounds {}, options)
}

test "a tiny scale doesn't make a wide density too narrow" {
  options = Options { scale: 1e-310 }
  expect Envelope.new(bell, Bounds {}, options) succeeds
  expect Envelope.new(
    bell,
    Bounds {},
    Options { ..options, max_start_evaluations: 5 },
  ) fails :no_start(5)
}

test "a tiny normal that can still be drawn keeps its recorded draws and cost" {
  found = sample_normal(0.0, 1e-309, Options { scale: 1e-309 })
  expect found.draws.sum() == 1.2826279003879153e-308 and found.envelope.figures.evaluations == 871
}

// Each has its peak at or beside 0.
const tried_shapes = [Shape.normal, :laplace, :exponential, :bounded_slab, :cliff, :slab]

// Starts on the shape once it's been moved to `place` and stretched by `unit`, with rough hints.
fn start(shape: Shape, place: F64, unit: F64, edit rng: random.Rng) -> Envelope {
  options = Options {
    guess: place - 0.5 * unit * rng.float(),
    scale: max(unit * 10.0.pow(8.0 * rng.float() - 4.0), 0.0.nextafter(1.0)),
  }

  Envelope.new(x => shape.at((x - place) / unit), shape.bounds(place, unit), options)
}

// Half of these are powers of two, where the floats are twice as far apart on the outer side.
fn any_place(edit rng: random.Rng) -> F64 {
  digits = if rng.chance(0.5) { 1.0 } else { 1.0 + rng.float() }
  digits.ldexp(rng.below(1800) - 900).copysign(rng.float() - 0.5)
}

fn outer_float(place: F64) -> F64 { (place.nextafter(2.0 * place) - place).abs() }
fn inner_float(place: F64) -> F64 { (place.nextafter(0.0) - place).abs() }

test "any density with a deviation of two floats or fewer is refused" (seed: u32) {
  var rng = random.new(seed)
  (shape, place) = (each(tried_shapes), any_place(edit rng))
  unit = each(2.0, 0.5 + 1.5 * rng.float()) * outer_float(place) / shape.deviation
  expect start(shape, place, unit, edit rng) fails :too_narrow(_)
}

test "no density is refused with a deviation of a thousand floats, or a width of over 400" (
  seed: u32,
) {
  var rng = random.new(seed)
  (shape, place) = (each(tried_shapes), any_place(edit rng))
  expect start(shape, place, 1000.0 * inner_float(place) / shape.deviation, edit rng) succeeds
  expect start(shape, place, 402.0 * outer_float(place) / shape.width, edit rng) succeeds
}

test "a narrow normal is refused, or else each float gets its own weight" {
  floats = each(0.5, 1.0, 2.0, 3.0, 5.0, 10.0, 20.0, 40.0, 80.0, 160.0)
  deviation = 2.0 * floats
  options = Options { guess: 1e16, scale: deviation * each(0.1, 1.0, 3.0) }
  var rng = random.new(1)
  found = ars.sample(
    50_000,
    x => bell((x - 1e16) / deviation),
    Bounds {},
    () => rng.float(),
    options,
  ) catch :too_narrow(_) {
    return
  }

  for step in -5..=5 {
    below = [F64(step) - 0.5, F64(step) + 0.5].map(edge => (edge / floats / 2.0.sqrt()).erf() / 2.0)
    expected = 50_000.0 * (below[1] - below[0])
    count = found.draws.count(x => x == 1e16 + 2.0 * F64(step))
    expect (F64(count) - expected).abs() <= 4.5 * expected.sqrt()
  }
}

test "any tiny density with rough hints either starts or is too narrow" (seed: u32) {
  set_time_limit(120s)
  var rng = random.new(seed)
  shape = each(tried_shapes)
  unit = 1e-306 * 10.0.pow(-17.0 * rng.float())
  _ = start(shape, 0.0, unit, edit rng) catch problem { expect problem is :too_narrow(_) }
}
