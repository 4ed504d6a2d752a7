// Densities that are too narrow for floats, and those that are only just wide enough.

import ars { Bounds, Envelope, Options, Sample }
import random

fn bell(x: F64) -> F64 { -x * x / 2.0 }

fn expect_too_narrow(log_density: fn(F64) -> F64, bounds: Bounds, options: Options) {
  expect Envelope.new(log_density, bounds, options) fails :too_narrow(_)
  expect ars.sample(1, log_density, bounds, () => panic("proposed"), options) fails :too_narrow(_)
}

// Floats near 1e16 are 2 apart.
test "a normal whose deviation is two floats or fewer is refused" {
  deviation = each(1.0, 2.0, 4.0)
  options = each(Options {}, Options { guess: 1e16, scale: deviation })
  expect_too_narrow(x => bell((x - 1e16) / deviation), Bounds {}, options)
}

test "bounds that are four floats apart are refused" {
  expect_too_narrow(bell, Bounds { low: 1.5, high: 1.5 + 4.0 * F64.epsilon() }, Options {})

  // The values are too coarse here as well, but less rounding wouldn't help.
  expect_too_narrow(bell, Bounds { low: 1e16, high: 1e16 + 8.0 }, Options {})
}

fn sample_normal(mean: F64, deviation: F64, options: Options) -> Sample {
  var rng = random.new(1)
  ars.sample(1000, x => bell((x - mean) / deviation), Bounds {}, () => rng.float(), options)
}

test "a normal whose deviation is a thousand floats keeps its recorded draws and cost" {
  (options, total, evaluations) =
    each((Options {}, 70764.0, 113), (Options { guess: 1e16, scale: 2000.0 }, 52492.0, 34))
  found = sample_normal(1e16, 2000.0, options)
  expect found.draws.sum(x => x - 1e16) == total
  expect found.envelope.figures.evaluations == evaluations
}
