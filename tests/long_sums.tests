// Log densities that add up many terms, whose rounding can look like a bend.

import ars { Bounds, Options, Problem, Rounding }
import random

const advice =
  "; rounding in a long sum may explain it: try Rounding \{ relative: 1e-10 } in the options"

const advised = Options { rounding: Rounding { relative: 1e-10 } }

fn thousand_draws(
  log_density: fn(F64) -> F64,
  bounds: Bounds,
  options: Options,
  seed: u32 = 0,
) -> List<F64> {
  var rng = random.new(seed)
  ars.sample(1000, log_density, bounds, () => rng.float(), options).draws
}

// Why the default options give no draws, if they don't.
fn refusal(log_density: fn(F64) -> F64, bounds: Bounds, seed: u32 = 0) -> Problem? {
  _ = thousand_draws(log_density, bounds, Options {}, seed) catch problem { return problem }
  none
}

// The likelihood of a median, over ratings that repeat 1 to 5.
fn median(x: F64, terms: Int) -> F64 {
  var total = 0.0
  for i in 0..terms { total -= (F64(i % 5 + 1) - x).abs() }
  total
}

test "a million tied ratings are refused with advice" {
  some(:bends_upward(bend)) = refusal(x => median(x, 1_000_000), Bounds {}) else panic("no bend")
  expect "{Problem.bends_upward(bend)}"
    == "the log density bends upward: (2.9999940076632803, -1200001.1984712034) is below the line "
      + "from (2.9999847412109375, -1200003.0517578125) to (2.9999976574145353, -1200000.4685180534)"
      + advice
}

test "a million tied ratings are drawn with the advised rounding" {
  draws = thousand_draws(x => median(x, 1_000_000), Bounds {}, advised)
  expect draws.size == 1000 and draws.all(x => (x - 3.0).abs() < 0.001)
}

test "ten thousand tied ratings are drawn with the default rounding" {
  expect refusal(x => median(x, 10_000), Bounds {}) is none
}

fn million_squares(x: F64) -> F64 {
  var total = 0.0
  for i in 0..1_000_000 { total -= (F64(i % 2) + x).powi(2) / 2.0 }
  total
}

test "a million squares with their peak on a bound are refused with advice that works" {
  problem = refusal(million_squares, Bounds { low: 0.0 }) else panic("no refusal")
  expect problem is :bends_upward(_) and "{problem}".ends_with(advice)
  expect thousand_draws(million_squares, Bounds { low: 0.0 }, advised) succeeds
}

test "a curve that plainly bends upward gets no advice" {
  problem = refusal(x => x * x / 2.0, Bounds {}) else panic("no refusal")
  expect "{problem}"
    == "the log density bends upward: (-1, 0.5) is below the line from (-3, 4.5) to (0, 0)"
}
