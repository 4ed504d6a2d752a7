// Chains of hundreds of thousands of curves. A move's time mustn't grow with their number.

import ars { Bounds, Chain }
import random
import /tests/basics { bell, check_time }

// They take a few seconds.
const longest = 60s

fn check_near(name: Str, value: F64, expected: F64, tolerance: F64) {
  if not ((value - expected).abs() <= tolerance) { panic("{name} is {value}, and not {expected}") }
}

fn draw_from(edit chain: Chain, log_density: fn(F64) -> F64, edit rng: random.Rng) -> F64 {
  chain.move(log_density, Bounds {})
  chain.draw_one(log_density, () => rng.float())
}

// Neither the first curve's zeros nor the second one's low values may count for the other.
fn take_turns(began: MonotonicTime) {
  turns = 100_000
  var chain = Chain.new(), rng = random.new(1), above = 0
  for _ in 0..turns {
    check_time(began, longest)
    cut_off = draw_from(edit chain, x => if x <= 1.0 { bell(x) } else { -F64.infinity() }, edit rng)
    if cut_off > 1.0 { panic("{cut_off} was drawn, where the density is zero") }
    if draw_from(edit chain, x => bell(x) - 5000.0, edit rng) > 1.0 { above += 1 }
  }

  check_near("the share above 1", F64(above) / F64(turns), 0.159, 0.005)
}

// A Gibbs sampler for two standard normals with a correlation of 0.9.
fn sweep(began: MonotonicTime) {
  sweeps = 200_000
  var x_chain = Chain.new(), y_chain = Chain.new(), rng = random.new(2)
  var y = 0.0, squares = 0.0, products = 0.0
  for _ in 0..sweeps {
    check_time(began, longest)
    x = draw_from(edit x_chain, place => bell(place - 0.9 * y) / 0.19, edit rng)
    y = draw_from(edit y_chain, place => bell(place - 0.9 * x) / 0.19, edit rng)
    squares += x * x
    products += x * y
  }

  check_near("the average of x squared", squares / F64(sweeps), 1.0, 0.03)
  check_near("the average of x y", products / F64(sweeps), 0.9, 0.03)
  Console.print("{x_chain.moves} moves and draws took {x_chain.totals().evaluations} evaluations")
}

fn main() {
  began = Clock.monotonic()
  take_turns(began)
  sweep(began)
}
