// Random numbers at the ends of their range, which are 0 and 1.

import ars { Bounds, Chain, Envelope, Options }

data TimedOut {}

fn bell(x: F64) -> F64 { -x * x / 2.0 }
fn spike(x: F64) -> F64 { -1000.0 * x.abs() }

// A draw to four decimals, and the proposals and evaluations so far.
fn summary(draw: F64, figures: ars.Figures) -> (F64, Int, Int) {
  (draw.round_to(4), figures.proposals, figures.evaluations)
}

test "a second number of 1 gives a draw near a sharp peak" {
  (bounds, guess, expected) =
    each((Bounds {}, 0.0, (0.0367, 1, 5)), (Bounds { low: 0.0 }, 0.001, (0.0377, 1, 3)))
  var numbers = Deque.of([0.75, 1.0, 0.5])
  found = ars.sample(1, spike, bounds, () => numbers.pop_front() else panic("proposed"), Options {
    guess,
  })

  expect summary(found.draws[0], found.envelope.figures) == expected
}

test "a second number of 1 gives a chain a draw near a sharp peak" {
  var chain = Chain.new(), numbers = Deque.of([0.75, 1.0, 0.5])
  chain.move(spike, Bounds {})
  draw = chain.draw_one(spike, () => numbers.pop_front() else panic("proposed"))
  expect summary(draw, chain.totals()) == (0.0367, 1, 5)
}

test "a third number of 0, or nearly, doesn't accept a far-off proposal" {
  var numbers = Deque.of([0.01, 0.999, each(0.0, 1e-300), 0.5, 0.5, 0.2])
  found = ars.sample(1, bell, Bounds {}, () => numbers.pop_front() else panic("proposed"))
  expect summary(found.draws[0], found.envelope.figures) == (1.2402, 2, 5)
  expect found.envelope.points()[0].x.round_to(4) == -14.8155
}

test "a third number of 0, or nearly, doesn't accept a far-off proposal that has waited" {
  var numbers = Deque.of([0.01, 0.999, each(0.0, 1e-300), 0.5, 0.5, 0.2])
  var envelope = Envelope.new(bell, Bounds {})
  expect envelope.draw_one(
    x => {
      expect x.round_to(4) == -14.8155
      fail TimedOut {}
    },
    () => numbers.pop_front() else panic("proposed"),
  ) fails TimedOut {}

  draw = envelope.draw_one(bell, () => numbers.pop_front() else panic("proposed"))
  expect summary(draw, envelope.figures) == (1.2402, 2, 6)
}

test "a third number of 0 is still under the lower envelope" {
  var numbers = Deque.of([0.5, 0.5, 0.0])
  found = ars.sample(1, bell, Bounds {}, () => numbers.pop_front() else panic("proposed"))
  expect summary(found.draws[0], found.envelope.figures) == (1.2402, 1, 3)
  expect found.envelope.figures.squeezed == 1
}
