// Log densities that add up many terms, whose rounding can look like a bend.

import ars { Bounds, Options, Problem, Rounding }
import random
import ./helpers { advice }

const advised = Options { rounding: Rounding { relative: 1e-10 } }

fn thousand_draws(log_density: fn(F64) -> F64, bounds: Bounds, options: Options) -> List<F64> {
  var rng = random.new(0)
  ars.sample(1000, log_density, bounds, () => rng.float(), options).draws
}

// Why the default options give no draws, if they don't.
fn refusal(log_density: fn(F64) -> F64, bounds: Bounds) -> Problem? {
  _ = thousand_draws(log_density, bounds, Options {}) catch problem { return problem }
  none
}

// The likelihood of a median, over ratings that repeat 1 to 5.
fn median(x: F64, terms: Int) -> F64 {
  var total = 0.0
  for i in 0..terms { total -= (F64(i % 5 + 1) - x).abs() }
  total
}

test "a million tied ratings are refused with advice" {
  some(:bends_upward(bend)) = refusal(x => median(x, 1_000_000), Bounds {}) else panic("no bend")
  expect "{Problem.bends_upward(bend)}"
    == "the log density bends upward: (2.9999940076632803, -1200001.1984712034) is below the line "
      + "from (2.9999847412109375, -1200003.0517578125) to (2.9999976574145353, -1200000.4685180534)"
      + advice
}

test "a million tied ratings are drawn with the advised rounding" {
  draws = thousand_draws(x => median(x, 1_000_000), Bounds {}, advised)
  expect draws.size == 1000 and draws.all(x => (x - 3.0).abs() < 0.001)
}

test "ten thousand tied ratings are drawn with the default rounding" {
  expect refusal(x => median(x, 10_000), Bounds {}) is none
}

fn million_squares(x: F64) -> F64 {
  var total = 0.0
  for i in 0..1_000_000 { total -= (F64(i % 2) + x).powi(2) / 2.0 }
  total
}

test "a million squares with their peak on a bound are refused with advice that works" {
  problem = refusal(million_squares, Bounds { low: 0.0 }) else panic("no refusal")
  expect problem is :bends_upward(_) and "{problem}".ends_with(advice)
  expect thousand_draws(million_squares, Bounds { low: 0.0 }, advised) succeeds
}

test "a curve that plainly bends upward gets no advice" {
  problem = refusal(x => x * x / 2.0, Bounds {}) else panic("no refusal")
  expect "{problem}"
    == "the log density bends upward: (-1, 0.5) is below the line from (-3, 4.5) to (0, 0)"
}

// One constant term, and then distances or their squares from data that has only a few values.
data TiedSum { terms: Int, constant: F64, values: List<F64>, is_squared: Bool, bounds: Bounds }

fn TiedSum.at(self, x: F64) -> F64 {
  var total = -@constant
  for i in 1..@terms {
    distance = (@values[i % @values.size] - x).abs()
    total -= if @is_squared { distance * distance } else { distance }
  }

  total
}

// Errors add up most after a large power of two, where every addition can be off by 2^-53 of it.
fn any_sum(seed: u32, terms: Int) -> TiedSum {
  var rng = random.new(seed)
  TiedSum {
    terms,
    constant: if rng.chance(0.5) { 0.0 } else { 2.0.powi(rng.below(31)) },
    values: List.filled_by(1 + rng.below(5), _ => F64(rng.below(50)) / 10.0),
    is_squared: rng.chance(0.5),
    bounds: if rng.chance(0.5) { Bounds {} } else { Bounds { low: 3.0 } },
  }
}

test "a sum of nine thousand tied terms is drawn with the default rounding" {
  sum = any_sum(u32(each(0..300)), 9000)
  expect refusal(x => sum.at(x), sum.bounds) is none
}

test "a longer sum of tied terms is only refused with advice, which then works" {
  set_time_limit(120s)
  sum = any_sum(u32(each(0..16)), each(30_000, 200_000, 1_000_000))
  problem = refusal(x => sum.at(x), sum.bounds) else return
  expect problem is :bends_upward(_) and "{problem}".ends_with(advice)
  expect thousand_draws(x => sum.at(x), sum.bounds, advised) succeeds
}

// This is why the advice is only promised for up to 900,000 terms, and README.md says to try 2e-10.
test "a million additions that all round the same way can need more than the advised rounding" {
  sum = TiedSum {
    terms: 1_000_000,
    constant: 2.0.powi(30),
    values: [0.3],
    is_squared: false,
    bounds: Bounds {},
  }

  expect refusal(x => sum.at(x), sum.bounds) is some(problem) and "{problem}".ends_with(advice)
  expect thousand_draws(x => sum.at(x), sum.bounds, advised) fails :bends_upward(_)
  doubled = Options { rounding: Rounding { relative: 2e-10 } }
  expect thousand_draws(x => sum.at(x), sum.bounds, doubled) succeeds
}
