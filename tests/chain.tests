// Moving a chain from one curve to the next, and drawing from it.

import ars { Bounds, Chain, Options, Problem, Rounding }
import random
import ./basics { TimedOut, bell }
import ./helpers { counts, interrupted_chain, present }
import ./numbers { Numbers }
import ./watched { Curves, Step, Watched }

fn places(chain: Chain) -> List<F64> { present(chain).points().map(point => point.x) }

fn expect_no_curve(edit chain: Chain) {
  expect chain.envelope is none
  expect chain.draw_one(_ => panic("evaluated"), () => panic("proposed")) fails :no_curve
  for count in [0, 3] {
    expect chain.draw(count, _ => panic("evaluated"), () => panic("proposed")) fails :no_curve
  }
}

test "a chain has no curve until it moves, and then draws as an envelope does" {
  var chain = Chain.new(), numbers = Numbers.of([0.5, 0.5, 0.2])
  expect_no_curve(edit chain)
  expect "{Problem.no_curve}".starts_with("there's no curve")
  expect chain.moves == 0 and counts(chain.totals()) == [0; 6]

  chain.move(bell, Bounds {})
  expect places(chain) == [-1.0, 0.0, 2.0]
  draw = chain.draw_one(bell, () => numbers.next())
  expect draw.round_to(4) == 1.2402
  expect chain.moves == 1 and counts(chain.totals()) == [1, 1, 0, 0, 4, 3]
}

test "a chain's first curve has the draws and figures that sample gives" (seed: u32, count: u8) {
  options = each(Options {}, Options { guess: -40.0, scale: 0.01 })
  bounds = each(Bounds {}, Bounds { low: 0.5, high: 9.0 })
  var rng = random.new(seed), again = random.new(seed), chain = Chain.new(options)
  chain.move(bell, bounds)
  expected = ars.sample(count, bell, bounds, () => again.float(), options)
  expect chain.draw(count, bell, () => rng.float()) == expected.draws
  expect present(chain).points() == expected.envelope.points()
  expect present(chain).figures == expected.envelope.figures
}

test "a chain's failed draw is retried by drawing again" {
  var chain = interrupted_chain()
  expect chain.draw_one(_ => panic("evaluated"), () => panic("proposed")).round_to(4) == 0.7147
  expect chain.draw(2, bell, () => panic("proposed")).map(x => x.round_to(4)) == [1.656, 1.2402]
}

test "a chain's move drops the kept draws and the waiting proposal" (seed: u32) {
  var chain = interrupted_chain(), rng = random.new(seed), taken = 0
  expect counts(chain.totals()) == [3, 2, 1, 2, 4, 3]
  chain.move(x => bell(x - 100.0), Bounds { low: 50.0, high: 150.0 })
  draw = chain.draw_one(
    x => bell(x - 100.0),
    () => {
      taken += 1
      rng.float()
    },
  )

  own = present(chain).figures
  expect 50.0 < draw < 150.0 and own.accepted == 1 and taken == 3 * own.proposals
  expect chain.moves == 2 and chain.totals().accepted == 3
  expect chain.totals().rejected == own.rejected + 1
}

test "a chain's move ends the old curve, even if it fails" {
  var chain = interrupted_chain()
  match each(0..3) {
    0 => expect chain.move(_ => fail TimedOut {}, Bounds {}) fails TimedOut {}
    1 => expect chain.move(x => x * x, Bounds {}) fails :bends_upward(_)
    else => expect chain.move(bell, Bounds { low: 1.0, high: 1.0 }) fails :invalid_bounds(_)
  }

  expect_no_curve(edit chain)
}

test "a chain's curve that stops for good gives its problem until the next move" {
  var chain = interrupted_chain(), rng = random.new(1)
  expect chain.draw(3, _ => -9.0, () => panic("proposed")) fails :bends_upward(_)
  expect chain.draw_one(_ => panic("evaluated"), () => panic("proposed")) fails :bends_upward(_)
  expect present(chain).problem is some(:bends_upward(_))

  chain.move(bell, Bounds {})
  expect chain.draw(5, bell, () => rng.float()).size == 5
}

test "a chain with bad options refuses every move" {
  var chain = Chain.new(Options { scale: 0.0 })
  for _ in 0..2 {
    expect chain.move(_ => panic("evaluated"), Bounds {}) fails :invalid_option(_)
  }
}

fn normal(x: F64, mean: F64) -> F64 { bell((x - mean) / 0.05) }

fn chain_at_1000(options: Options = Options {}) -> Chain {
  var chain = Chain.new(options)
  chain.move(x => normal(x, 1000.0), Bounds {})
  chain
}

// Moves a chain, and returns where it looked, in order.
fn places_tried(edit chain: Chain, log_density: fn(F64) -> F64) -> List<F64> {
  var tried = List<F64>()
  chain.move(x => {
    tried.push(x)
    log_density(x)
  }, Bounds {})

  tried
}

test "a chain's later move looks first at the last peak, at about its width" (
  seed: u32,
  count: u8,
) {
  var chain = chain_at_1000(), rng = random.new(seed)
  _ = chain.draw(count, x => normal(x, 1000.0), () => rng.float())
  tried = places_tried(edit chain, x => normal(x, 1000.05) - 5000.0)
  expect (tried[0] - 1000.0).abs() < 0.05 and 0.02 < (tried[1] - tried[0]).abs() < 0.1

  // Only places carry over: these are the new curve's own values, and its only ones.
  expect places(chain) == tried.sorted()
  expect present(chain).points().all(point => point.value == normal(point.x, 1000.05) - 5000.0)
}

// Makes a move to the normal at 1000.05, whose density fails at this call.
fn fail_move<E>(edit chain: Chain, failing_call: Int, failure: fn() -> F64 fails E) {
  var calls = 0
  expect chain.move(x => {
    calls += 1
    if calls == failing_call { failure() } else { normal(x, 1000.05) }
  }, Bounds {}) fails _
}

test "repeating a chain's failed move gives just what it would have without the failure" {
  (failing_call, failures) = each((2, 1), (1, 1), (3, 1), (2, 3))

  // A density that itself draws can fail with a Problem, and that isn't a refusal.
  is_problem = each(false, true)
  var steady = chain_at_1000(), flaky = chain_at_1000()
  for _ in 0..failures {
    fail_move(edit flaky, failing_call, () => {
      if is_problem { fail Problem.too_wide } else { fail TimedOut {} }
    })

    expect_no_curve(edit flaky)
  }

  steady.move(x => normal(x, 1000.05), Bounds {})
  flaky.move(x => normal(x, 1000.05), Bounds {})
  expect present(flaky).points() == present(steady).points()

  var rng = random.new(1), again = random.new(1)
  expect flaky.draw(50, x => normal(x, 1000.05), () => rng.float())
    == steady.draw(50, x => normal(x, 1000.05), () => again.float())
  expect flaky.moves == 2 and steady.moves == 2
  for at, extra in [0, 0, 0, 0, failing_call * failures, failing_call * failures] {
    expect counts(flaky.totals())[at] == counts(steady.totals())[at] + extra
  }
}

test "after a failed move, a chain looks in the same place even for another curve" {
  failures = each(0, 1)
  var chain = Chain.new()
  chain.move(x => bell(x - 1000.0), Bounds {})
  for _ in 0..failures { fail_move(edit chain, 1, () => fail TimedOut {}) }
  chain.move(x => -(x - 1001.0).abs(), Bounds { low: 990.0 })
  expect places(chain).map(x => x.round_to(4)) == [999.9462, 1001.1546, 1003.5715]
  expect chain.moves == 2 and chain.totals().evaluations == 25 + failures
}

test "after a bend in a move, a chain's next move is like a first one" {
  var chain = chain_at_1000()
  {
    chain.move(x => x * x / 2.0, Bounds {})
    panic("the bend was missed")
  } catch :bends_upward(bend) {
    expect [bend.left, bend.middle, bend.right].all(point => point.value == point.x * point.x / 2.0)
    expect bend.left.x < bend.middle.x < bend.right.x
  }

  expect_no_curve(edit chain)
  expect places_tried(edit chain, bell) == [0.0, -1.0, 2.0] and chain.moves == 2
}

test "after any refusal or stop, a chain goes back to its own guess and scale" {
  options = Options { guess: 0.5, scale: 0.75 }
  var chain = chain_at_1000(options), fresh = Chain.new(options), rng = random.new(1)
  match each(0..5) {
    0 => expect chain.move(bell, Bounds { low: 1.0, high: 1.0 }) fails :invalid_bounds(_)
    1 => expect chain.move(_ => -F64.infinity(), Bounds {}) fails :no_density(_)
    2 => expect chain.move(_ => F64.nan(), Bounds {}) fails :invalid_value(_)
    3 => expect chain.move(x => bell((x - 1000.0) / 1e-13), Bounds {}) fails :too_narrow(_)
    else => expect chain.draw(1000, _ => F64.nan(), () => rng.float()) fails :invalid_value(_)
  }

  // A failure of the density in between doesn't bring the old place back.
  if each(false, true) { fail_move(edit chain, 1, () => fail TimedOut {}) }
  tried = places_tried(edit chain, bell)
  expect tried[0] == 0.5 and tried == places_tried(edit fresh, bell)
}

test "a chain keeps its place after a draw fails without stopping the curve" {
  var chain = chain_at_1000(), rng = random.new(1)
  match each(0..3) {
    0 => expect chain.draw(1000, _ => fail TimedOut {}, () => rng.float()) fails TimedOut {}
    1 => expect chain.draw(1, x => normal(x, 1000.0), () => 1.0) fails :stuck(_)
    else => expect chain.draw(1, x => normal(x, 1000.0), () => 2.0) fails :invalid_random(_)
  }

  expect (places_tried(edit chain, x => normal(x, 1000.0))[0] - 1000.0).abs() < 0.05
}

test "a chain's later moves keep to its limit and its rounding" {
  options = Options {
    guess: 1000.0,
    scale: 0.05,
    rounding: Rounding { relative: 0.0 },
    max_start_evaluations: 7,
  }

  // This would be too coarse with the usual rounding.
  var chain = chain_at_1000(options)
  chain.move(x => normal(x, 1000.0) + 1e13, Bounds {})

  before = chain.totals().evaluations
  expect chain.move(bell, Bounds {}) fails :no_start(7)
  expect chain.totals().evaluations == before + 7
}

test "a chain's totals match the calls that were really made, whatever fails" (
  seed: u32,
  steps: List<Step>,
) {
  curves = Curves { origin: 0.0, deviation: 1.0, reach_below: 1.0 }
  var watched = Watched { curves, rng: random.new(seed) }
  var moves = 0, start_calls = 0, ended = [0; 6]
  for step in steps {
    before = watched
    watched.make(step)
    Watched { chain, peak, seen, .. } = watched
    failure = seen.failures.get(before.seen.failures.size)
    if step is :move(_, :works) { expect failure is none }
    if step is :move_to_empty_bounds {
      expect failure == "{Problem.invalid_bounds(Bounds { low: 0.0, high: 0.0 })}"
    }

    if step is :move(_, _) | :move_to_empty_bounds {
      ended = counts(before.chain.totals())
      start_calls += seen.asked.size - before.seen.asked.size
      if failure is none { moves += 1 }
    }

    expect seen.draws[before.seen.draws.size..].all(x => peak - 1.0 < x < peak + 10.0)

    totals = chain.totals()
    expect chain.moves == moves and 3 * totals.proposals == seen.numbers
    expect totals.evaluations == seen.asked.size and totals.start_evaluations == start_calls
    expect totals.accepted + totals.rejected == totals.proposals
    own = if chain.envelope is some(envelope) { counts(envelope.figures) } else { [0; 6] }
    for at in 0..4 { expect counts(totals)[at] == ended[at] + own[at] }
  }
}
