// Compares draws with distributions whose cumulative probabilities are known in closed form.

import ars { Bounds, Chain, Envelope, Options, Rounding }
import random
import ./basics { bell }
import ./shapes { Shape }

const families = [
  Shape.normal,
  :normal_tail,
  :exponential,
  :gamma,
  :beta,
  :uniform,
  :laplace,
  :logistic,
  :gumbel,
  :triangle,
]

fn probability_below(family: Shape, x: F64) -> F64 {
  match family {
    :normal => (-x / 2.0.sqrt()).erfc() / 2.0
    :normal_tail => 1.0 - (x / 2.0.sqrt()).erfc() / (6.0 / 2.0.sqrt()).erfc()
    :exponential => 1.0 - (-x).exp()
    :gamma => 1.0 - (-x).exp() * (1.0 + x + x * x / 2.0)
    :beta => x * x * (6.0 - 8.0 * x + 3.0 * x * x)
    :uniform => (x + 2.0) / 7.0
    :laplace => if x < 0.0 { x.exp() / 2.0 } else { 1.0 - (-x).exp() / 2.0 }
    :logistic => 1.0 / (1.0 + (-x).exp())
    :gumbel => (-(-x).exp()).exp()
    :triangle => if x < 0.0 { (1.0 + x).powi(2) / 2.0 } else { 1.0 - (1.0 - x).powi(2) / 2.0 }
    else => panic("{family} isn't one of the families")
  }
}

// The Kolmogorov-Smirnov test, which true draws fail about once in 100,000 tries.
fn expect_fit(family: Shape, draws: [F64]) {
  count = F64(draws.size)
  var widest = 0.0
  for rank, x in draws.sorted() {
    share = probability_below(family, x)
    widest = max(widest, max(share - F64(rank) / count, F64(rank + 1) / count - share))
  }

  expect widest * count.sqrt() < 2.47
}

test "many draws from one envelope follow the density" {
  family = each(families)
  var rng = random.new(Int(family))
  found = ars.sample(40_000, x => family.at(x), family.bounds(), () => rng.float())
  expect_fit(family, found.draws)
  expect found.envelope.figures.evaluations < 250
  expect found.envelope.figures.rejected < 200
}

// A tight envelope would hide a mistake in the test for acceptance, so each draw gets a loose one.
test "first draws follow the density" {
  family = each(families)
  var rng = random.new(100 + Int(family)), draws = List<F64>()
  loose = Envelope.new(x => family.at(x), family.bounds())
  for _ in 0..10_000 {
    var envelope = copy loose
    draws.push(envelope.draw_one(x => family.at(x), () => rng.float()))
  }

  expect_fit(family, draws)
}

test "draws follow a density that's moved, stretched and far too small for a float" {
  family = each(families)
  (origin, width) = each((0.0, 1e-12), (0.0, 1e12), (-3e5, 1e6), (1e-7, 1e-6))
  var rng = random.new(200 + Int(family))
  bounds = family.bounds(origin, width)
  found = ars.sample(3000, x => family.at((x - origin) / width) - 1e7, bounds, () => rng.float())

  expect_fit(family, found.draws.map(x => (x - origin) / width))
}

test "a chain's draws follow each density, whichever came before it" {
  var chain = Chain.new(), rng = random.new(300)
  var draws = Shape.all.map(_ => List<F64>())
  for _ in 0..50_000 {
    family = try rng.choice(families)
    height = 1000.0 * rng.normal()
    origin = rng.normal()
    chain.move(x => family.at(x - origin) + height, family.bounds(origin))
    draw = chain.draw_one(x => family.at(x - origin) + height, () => rng.float())
    draws[Int(family)].push(draw - origin)
  }

  for family in families { expect_fit(family, draws[Int(family)]) }
}

test "a chain that takes turns between far curves finds each, and its draws follow them" {
  normals = [(1000.0, 0.05), (-5.0, 20.0)]
  var chain = Chain.new(), rng = random.new(400), scores = [List<F64>(), List<F64>()]
  for _ in 0..10_000 {
    for at, (mean, deviation) in normals {
      chain.move(x => bell((x - mean) / deviation), Bounds {})
      draw = chain.draw_one(x => bell((x - mean) / deviation), () => rng.float())
      scores[at].push((draw - mean) / deviation)
    }
  }

  for own in scores {
    mean = own.sum() / F64(own.size)
    deviation = (own.sum(z => (z - mean).powi(2)) / F64(own.size)).sqrt()
    expect mean.abs() <= 0.04 and (deviation - 1.0).abs() <= 0.03
    expect_fit(:normal, own)
  }
}

// A repeatable error of up to 1 in either direction.
fn noise(x: F64) -> F64 {
  var rng = random.new(x.bits())
  2.0 * rng.float() - 1.0
}

test "errors within the allowance for rounding are never taken for a bend" (seed: u32) {
  family = each(Shape.exponential, :uniform, :laplace, :normal)
  error = each(1e-8, 0.2)
  var rng = random.new(seed)
  options = Options { rounding: Rounding { absolute: error } }
  expect ars.sample(
    40,
    x => family.at(x) + error * noise(x),
    family.bounds(),
    () => { rng.float() },
    options,
  ) succeeds
}

test "a single peak with heavy tails is reported as bending upward" {
  freedom = each(1.0, 3.0, 10.0)
  var rng = random.new(5)
  expect ars.sample(
    50_000,
    x => -(freedom + 1.0) / 2.0 * (x * x / freedom).log1p(),
    Bounds {},
    () => { rng.float() },
  ) fails :bends_upward(_)
}

test "a straight line isn't taken for a bend, even with no allowance for rounding" (seed: u32) {
  var rng = random.new(seed)
  rate = 0.1 + rng.float()
  options = Options { rounding: Rounding { absolute: 0.0, relative: 0.0 } }
  expect ars.sample(2000, x => -rate * x, Bounds { low: 0.0 }, () => rng.float(), options) succeeds
}
