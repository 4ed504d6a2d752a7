import /tests/basics { bell }

// Expects that the search ends with envelopes whose areas are on either side of the true one.
fn expect_start(log_density: fn(F64) -> F64, bounds: Bounds, log_area: F64) {
  var calls = 0
  start = find(x => {
    expect bounds.low < x < bounds.high
    calls += 1
    log_density(x)
  }, bounds, Options {})

  hull = Hull.of(start.curve)
  expect start.evaluations == calls
  expect hull.log_lower_area <= log_area <= hull.log_upper_area
  expect hull.log_upper_area - hull.log_lower_area <= 10.0.ln()
}

const log_root_tau = 0.9189385332046727

test "a bell is found wherever it is, and however wide" {
  deviation = each(1e-30, 1e-9, 0.01, 1.0, 1e4, 1e30)
  mean = deviation * each(0.0, 0.3, -40.0, 1e6, -1e12)
  expect_start(x => bell((x - mean) / deviation), Bounds {}, log_root_tau + deviation.ln())
}

test "a peak on a bound is found" {
  rate = each(1e-12, 1.0, 1e12)
  expect_start(x => -rate * x, Bounds { low: 0.0 }, -rate.ln())
  expect_start(x => rate * x, Bounds { high: 0.0 }, -rate.ln())
}

test "a level density needs bounds" {
  expect_start(_ => 0.0, Bounds { low: -3.0, high: 1e6 }, (1e6 + 3.0).ln())
  slope = each(0.0, 1.0)
  expect find(x => slope * x, Bounds { low: 0.0 }, Options {}) fails :too_wide
}

test "the largest floats do as bounds" {
  bounds = Bounds { low: -F64.max_value(), high: F64.max_value() }
  expect_start(x => bell(x - 5.0), bounds, log_root_tau)
}

test "bounds may be wider than the density" {
  expect_start(x => if -0.001 < x < 0.002 { 0.0 } else { -infinity }, Bounds {}, 0.003.ln())
}

test "a density that's zero at the guess is found" {
  (low, high) = each((5.0, 6.0), (-0.31, -0.3), (-1e5, -1e3))
  bounds = each(Bounds {}, Bounds { low: 10.0 * min(low, 0.0), high: 10.0 })
  expect_start(x => if low < x < high { 0.0 } else { -infinity }, bounds, (high - low).ln())
}

test "a narrow density that hugs a bound is found" {
  expect_start(x => if x < 1e-30 { 0.0 } else { -infinity }, Bounds { low: 0.0 }, 1e-30.ln())
}

test "the lowest float stands for zero density" {
  expect_start(x => if 2.0 < x < 5.0 { 0.0 } else { -F64.max_value() }, Bounds {}, 3.0.ln())
}

test "a density that overflows at the guess is found" {
  expect_start(x => 1e6 - x - (1e6 - x).exp(), Bounds {}, 0.0)
}

test "a density that's zero everywhere is tried once at each place, up to the limit" {
  // Floats near 1e17 are 16 apart, so most of the 50 places are the same there.
  (guess, places) = each((0.0, 50), (1e17, 9))
  var tried = List<F64>()
  options = Options { guess, max_start_evaluations: 50 }
  _ = find(x => {
    expect not tried.has(x)
    tried.push(x)
    -infinity
  }, Bounds {}, options) catch problem {
    expect problem == :no_density(places) and tried.size == places
    return
  }

  panic("a start was found")
}

test "a first step of only one float doesn't end the search" {
  options = Options { guess: 1e20 }
  expect find(x => -(x - 1e20).abs() / 1e10, Bounds { low: 0.99e20 }, options) succeeds
}

test "good hints leave only three evaluations" {
  start = find(x => bell((x - 1e9) / 1e-3), Bounds {}, Options { guess: 1e9, scale: 1e-3 })
  expect start.evaluations == 3
}

test "a bowl is reported with its points" {
  expect find(x => x * x, Bounds {}, Options {}) fails :bends_upward(_)
}

test "a value that isn't a log density is refused" {
  value = each(F64.nan(), infinity)
  expect find(_ => value, Bounds {}, Options {}) fails :invalid_value(_)
}

test "a density that floats can't describe is refused" {
  expect find(x => bell((x - 1.0) / 1e-20), Bounds {}, Options {}) fails :too_narrow(_)
  expect find(
    _ => 0.0,
    Bounds { low: 1.0, high: 1.0.nextafter(2.0) },
    Options {},
  ) fails :too_narrow(_)

  offset = each(-1e13, 1e13)
  expect find(x => offset + bell(x - 3.0), Bounds {}, Options {}) fails :too_coarse(_)
  exact = Options { rounding: Rounding { relative: 0.0 } }
  expect find(x => offset + bell(x - 3.0), Bounds {}, exact) succeeds
}

test "the search stops at its limit" {
  var calls = 0
  expect find(
    x => {
      calls += 1
      x
    },
    Bounds {},
    Options { max_start_evaluations: 7 },
  ) fails :no_start(7)
  expect calls == 7
}

test "bad bounds and options are refused before any evaluation" {
  (low, high) = each((1.0, 1.0), (2.0, 1.0), (F64.nan(), 1.0), (infinity, infinity))
  expect find(_ => panic("evaluated"), Bounds { low, high }, Options {}) fails :invalid_bounds(_)

  options = each(
    Options { guess: F64.nan() },
    Options { scale: 0.0 },
    Options { scale: infinity },
    Options { rounding: Rounding { absolute: -1.0 } },
    Options { rounding: Rounding { relative: F64.nan() } },
    Options { max_start_evaluations: 2 },
  )
  expect find(_ => panic("evaluated"), Bounds {}, options) fails :invalid_option(_)
}

test "a guess on or outside the bounds stands for the nearer end" {
  (guess, expected) = each((-50.0, 10.5), (10.0, 10.5), (20.0, 19.5), (99.0, 19.5))
  var tried = List<F64>()
  _ = find(
    x => {
      tried.push(x)
      0.0
    },
    Bounds { low: 10.0, high: 20.0 },
    Options { guess, scale: 0.5 },
  )
  expect tried[0] == expected
}

test "the density is never evaluated beyond half of the largest float" {
  side = each(-1.0, 1.0)
  guess = side * each(0.0, 1e307, 1e308)
  expect find(x => {
    expect x.abs() <= F64.max_value() / 2.0
    side * x / 1e300
  }, Bounds {}, Options { guess }) fails :too_wide
}

test "rounding at the peak is only too coarse when it's over a quarter" {
  fine = Options { scale: 0.001, rounding: Rounding { absolute: 0.25, relative: 0.0 } }
  expect find(bell, Bounds {}, fine) succeeds
  coarse = Options { ..fine, rounding: Rounding { absolute: 0.26, relative: 0.0 } }
  expect find(bell, Bounds {}, coarse) fails :too_coarse(_)
}

test "a bend stops the search at once, however late it comes" {
  // The peak is so far off that the search would take many more steps.
  spiked_call = each(3..20)
  var calls = 0
  expect find(x => {
    calls += 1
    if calls == spiked_call { 1e30 } else { bell(x - 1e12) }
  }, Bounds {}, Options {}) fails :bends_upward(_)

  expect calls == spiked_call
}

test "wide bounds don't hide a density that's beside the guess" {
  options = Options { guess: 4.9 }
  bounds = Bounds { low: 0.0, high: 1e4 }
  expect find(x => if 5.0 < x < 6.0 { 0.0 } else { -infinity }, bounds, options) succeeds
}
