// The densities that the tests draw from.

import ars { Bounds }
import random
import ./basics { bell, infinity }

// A shape's width is its area over its peak's height.
pub table Shape | low: F64  | high: F64 | deviation: F64 | width: F64 {
  normal        | -infinity | infinity  | 1.0            | 2.506628
  normal_tail   | 6.0       | infinity  | 0.154879       | 0.162378
  exponential   | 0.0       | infinity  | 1.0            | 1.0
  gamma         | 0.0       | infinity  | 1.732051       | 3.694528
  beta          | 0.0       | 1.0       | 0.2            | 0.5625
  uniform       | -2.0      | 5.0       | 2.020726       | 7.0
  laplace       | -infinity | infinity  | 1.414214       | 2.0
  logistic      | -infinity | infinity  | 1.813799       | 4.0
  gumbel        | -infinity | infinity  | 1.28255        | 2.718282
  triangle      | -infinity | infinity  | 0.408248       | 1.0
  half_normal   | 0.0       | infinity  | 0.60281        | 1.253314
  unit_uniform  | 0.0       | 1.0       | 0.288675       | 1.0
  cliff         | -infinity | infinity  | 1.0            | 1.0
  slab          | -infinity | infinity  | 0.57735        | 2.0
  bounded_slab  | -1.0      | 1.0       | 0.57735        | 2.0
}

// The log density. The triangle, the cliff and the slab end in zeros, and not in bounds.
pub fn Shape.at(self, x: F64) -> F64 {
  match self {
    :normal | :normal_tail | :half_normal => bell(x)
    :exponential | :laplace => -x.abs()
    :gamma => 2.0 * x.ln() - x
    :beta => x.ln() + 2.0 * (1.0 - x).ln()
    :uniform | :unit_uniform => 0.0
    :logistic => -x.abs() - 2.0 * (-x.abs()).exp().log1p()
    :gumbel => -x - (-x).exp()
    :triangle => max(1.0 - x.abs(), 0.0).ln()
    :cliff => if x <= 0.0 { x } else { -infinity }
    :slab | :bounded_slab => if x.abs() <= 1.0 { 0.0 } else { -infinity }
  }
}

// Its bounds once it's been moved to `origin` and stretched by `unit`. A negative unit mirrors it.
pub fn Shape.bounds(self, origin: F64 = 0.0, unit: F64 = 1.0) -> Bounds {
  (first, second) = (origin + unit * @low, origin + unit * @high)
  Bounds { low: min(first, second), high: max(first, second) }
}

// Each side of the peak falls by its own power of the distance, over its own width.
pub data Peak {
  x: F64,
  height: F64 = 0.0,
  widths: [F64; 2],
  powers: [F64; 2],
  bounds: Bounds = Bounds {},
}

pub fn Peak.at(self, x: F64) -> F64 {
  side = if x < @x { 0 } else { 1 }
  @height - ((x - @x).abs() / @widths[side]).pow(@powers[side])
}

// It has a height of 0 and is within 30 of the usual guess, but may have a bound.
pub fn any_even_peak(edit rng: random.Rng) -> Peak {
  width = 10.0.pow(9.0 * rng.float() - 6.0)
  x = if rng.chance(0.5) { 0.0 } else { 60.0 * rng.float() - 30.0 }
  ranges = [Bounds {}, Bounds { low: x }, Bounds { high: x + 500.0 * width }]
  power = 1.0 + F64(rng.below(3)) / 2.0
  Peak { x, widths: [width, width], powers: [power, power], bounds: ranges[rng.below(3)] }
}

// It has no bounds, and its widths may be anything from 10^-digits to 10^digits.
pub fn any_lopsided_peak(edit rng: random.Rng, digits: F64) -> Peak {
  widths = [any_size(edit rng, digits).abs(), any_size(edit rng, digits).abs()]
  powers = [1.0 + F64(rng.below(3)).powi(5), 1.0 + F64(rng.below(3)).powi(5)]
  x = min(widths[0], widths[1]) * any_size(edit rng, 9.0)
  Peak { x, height: any_size(edit rng, 11.0), widths, powers }
}

// A number of either sign, whose size may be anything up to 10^digits.
pub fn any_size(edit rng: random.Rng, digits: F64) -> F64 {
  10.0.pow(digits * (2.0 * rng.float() - 1.0)).copysign(rng.float() - 0.5)
}
