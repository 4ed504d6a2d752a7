// What a caller is told when an envelope can't be made.

import ars { Bounds, Envelope, Options }
import ./basics { bell }

fn sentence(log_density: fn(F64) -> F64, bounds: Bounds, options: Options = Options {}) -> Text {
  _ = Envelope.new(log_density, bounds, options) catch problem { return "{problem}" }
  panic("it wasn't refused")
}

test "a bad argument is named" {
  expect sentence(bell, Bounds { low: 2.0, high: 1.0 })
    == "the low bound, 2, isn't below the high one, 1"
  expect sentence(bell, Bounds {}, Options { scale: 0.0 })
    == "an option is invalid: scale must be positive and finite"
}

test "a search that finds no start says why" {
  few = Options { max_start_evaluations: 5 }
  expect sentence(_ => F64.nan(), Bounds {}, Options { guess: 3.0 })
    == "the log density is NaN at 3"
  expect sentence(_ => -F64.infinity(), Bounds {}, few)
    == "the density was zero at all 5 places that were tried: give a guess or closer bounds"
  expect sentence(x => x, Bounds {}, few)
    == "no starting points were found in 5 evaluations: give a guess and a scale, or raise "
      + "max_start_evaluations"
}

test "a density that floats can't describe is told how" {
  expect sentence(x => x, Bounds {}) == "the density doesn't fall away within the range of a float"
  expect sentence(x => bell((x - 1e16) / 4.0), Bounds {}, Options { guess: 1e16, scale: 4.0 })
    == "the density is too narrow for the floats near 10000000000000000"
  expect sentence(x => bell(x) - 1e12, Bounds { low: -1.0, high: 1.0 })
    == "rounding hides the shape of the log density, which is -1000000000000 at 0: leave out its "
      + "constant terms, or allow less rounding"
}
