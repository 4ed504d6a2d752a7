// Moving a chain from one curve to the next, and drawing from it.

import ars { Bounds, Chain, Envelope, Options, Problem }
import random

data TimedOut {}

fn bell(x: F64) -> F64 { -x * x / 2.0 }

fn present(chain: Chain) -> Envelope { chain.envelope else panic("there's no curve") }

fn places(chain: Chain) -> List<F64> { present(chain).points().map(point => point.x) }

fn expect_no_curve(edit chain: Chain) {
  expect chain.envelope is none
  expect chain.draw_one(_ => panic("evaluated"), () => panic("proposed")) fails :no_curve
  for count in [0, 3] {
    expect chain.draw(count, _ => panic("evaluated"), () => panic("proposed")) fails :no_curve
  }
}

test "a chain has no curve until it moves, and then draws as an envelope does" {
  var chain = Chain.new(), numbers = Deque.of([0.5, 0.5, 0.2])
  expect_no_curve(edit chain)
  expect "{Problem.no_curve}".starts_with("there's no curve")

  chain.move(bell, Bounds {})
  expect places(chain) == [-1.0, 0.0, 2.0]
  draw = chain.draw_one(bell, () => numbers.pop_front() else panic("proposed"))
  expect draw.round_to(4) == 1.2402
}

test "a chain's first curve has the draws and figures that sample gives" (seed: u32, count: u8) {
  options = each(Options {}, Options { guess: -40.0, scale: 0.01 })
  bounds = each(Bounds {}, Bounds { low: 0.5, high: 9.0 })
  var rng = random.new(seed), again = random.new(seed), chain = Chain.new(options)
  chain.move(bell, bounds)
  expected = ars.sample(count, bell, bounds, () => again.float(), options)
  expect chain.draw(count, bell, () => rng.float()) == expected.draws
  expect present(chain).points() == expected.envelope.points()
  expect present(chain).figures == expected.envelope.figures
}

// A chain whose call for three draws made two, and then failed at 1.2402.
fn interrupted() -> Chain {
  var chain = Chain.new(), numbers = Deque.of([0.5, 0.75, 0.1, 0.5, 0.25, 0.01, 0.5, 0.5, 0.2])
  chain.move(bell, Bounds {})
  expect chain.draw(
    3,
    x => {
      expect x.round_to(4) == 1.2402
      fail TimedOut {}
    },
    () => numbers.pop_front() else panic("proposed"),
  ) fails TimedOut {}
  chain
}

test "a chain's failed draw is retried by drawing again" {
  var chain = interrupted()
  expect chain.draw_one(_ => panic("evaluated"), () => panic("proposed")).round_to(4) == 0.7147
  expect chain.draw(2, bell, () => panic("proposed")).map(x => x.round_to(4)) == [1.656, 1.2402]
}

test "a chain's move drops the kept draws and the waiting proposal" (seed: u32) {
  var chain = interrupted(), rng = random.new(seed), taken = 0
  chain.move(x => bell(x - 100.0), Bounds { low: 50.0, high: 150.0 })
  draw = chain.draw_one(
    x => bell(x - 100.0),
    () => {
      taken += 1
      rng.float()
    },
  )

  own = present(chain).figures
  expect 50.0 < draw < 150.0 and own.accepted == 1 and taken == 3 * own.proposals
}

test "a chain's move ends the old curve, even if it fails" {
  var chain = interrupted()
  match each(0..3) {
    0 => expect chain.move(_ => fail TimedOut {}, Bounds {}) fails TimedOut {}
    1 => expect chain.move(x => x * x, Bounds {}) fails :bends_upward(_)
    else => expect chain.move(bell, Bounds { low: 1.0, high: 1.0 }) fails :invalid_bounds(_)
  }

  expect_no_curve(edit chain)
}

test "a chain's curve that stops for good gives its problem until the next move" {
  var chain = interrupted(), rng = random.new(1)
  expect chain.draw(3, _ => -9.0, () => panic("proposed")) fails :bends_upward(_)
  expect chain.draw_one(_ => panic("evaluated"), () => panic("proposed")) fails :bends_upward(_)
  expect present(chain).problem is some(:bends_upward(_))

  chain.move(bell, Bounds {})
  expect chain.draw(5, bell, () => rng.float()).size == 5
}

test "a chain with bad options refuses every move" {
  var chain = Chain.new(Options { scale: 0.0 })
  for _ in 0..2 {
    expect chain.move(_ => panic("evaluated"), Bounds {}) fails :invalid_option(_)
  }
}
