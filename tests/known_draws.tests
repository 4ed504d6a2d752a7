// The same random numbers have to give the same draws and figures in every version.

import ars { Bounds, Envelope }
import random
import ./basics { bell }
import ./numbers { Numbers }

test "the first envelope of a normal" {
  envelope = Envelope.new(bell, Bounds {})
  expect envelope.points().map(point => point.x) == [-1.0, 0.0, 2.0]
  expect envelope.upper(0.5).round_to(4) == 0.25 and envelope.lower(0.5).round_to(4) == -0.5
  expect envelope.figures.acceptance_rate() is none
}

test "one draw from a normal" {
  var envelope = Envelope.new(bell, Bounds {}), numbers = Numbers.of([0.5, 0.5, 0.2])
  draw = envelope.draw_one(bell, () => numbers.next())
  expect draw.round_to(4) == 1.2402 and envelope.figures.evaluations == 4
}

fn log_gamma(x: F64) -> F64 { 2.0 * x.ln() - x }

test "the draws of README.md's first example" {
  var rng = random.new(7)
  var gamma = ars.sample(5, log_gamma, Bounds { low: 0.0 }, () => rng.float())
  expect gamma.draws.map(x => x.round_to(4)) == [0.9119, 1.2507, 2.6328, 1.4273, 3.1032]
  expect gamma.envelope.draw(1000, log_gamma, () => rng.float()).size == 1000
  expect gamma.envelope.figures.evaluations == 33
}
