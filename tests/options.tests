// Each option has to reach the search through both of the calls that take one.

import ars { Bounds, Envelope, Options, Rounding }
import random
import ./basics { bell }

type Way = by_sample | by_new

fn Way.start(self, log_density: fn(F64) -> F64, options: Options) -> Envelope {
  var rng = random.new(1)
  match self {
    :by_sample => ars.sample(0, log_density, Bounds {}, () => rng.float(), options).envelope
    :by_new => Envelope.new(log_density, Bounds {}, options)
  }
}

test "the search starts at the guess, and its first step is one scale" {
  options = Options { guess: 700.0, scale: 0.25 }
  envelope = each(Way.all).start(x => bell((x - 700.0) * 4.0), options)
  expect envelope.points().map(point => point.x) == [699.75, 700.0, 700.5]
  expect envelope.figures.evaluations == 3
}

test "the search for a density that's zero at the guess goes by the scale too" {
  options = Options { guess: 700.0, scale: 0.25, max_start_evaluations: 3 }
  var tried = List<F64>()
  expect each(Way.all).start(x => {
    tried.push(x)
    -F64.infinity()
  }, options) fails :no_density(3)

  expect tried == [700.0, 700.25, 699.75]
}

test "the search uses all of the evaluations that it's allowed, and no more" {
  limit = each(3, 7, 50)
  var calls = 0
  expect each(Way.all)
    .start(
      x => {
        calls += 1
        x
      },
      Options { max_start_evaluations: limit },
    ) fails :no_start(limit)
  expect calls == limit
}

test "the last evaluation that's allowed can still end the search" {
  expect each(Way.all).start(bell, Options { max_start_evaluations: 3 }) succeeds
}

test "the envelopes leave the room for rounding that the caller asks for" {
  options = Options { rounding: Rounding { absolute: 0.01, relative: 0.001 } }
  envelope = each(Way.all).start(x => bell(x) - 20.0, options)
  expect envelope.upper(0.0).is_near(-19.97, 1e-12) and envelope.lower(0.0).is_near(-20.03, 1e-12)
}
