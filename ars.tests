import random
import /tests/basics { TimedOut, bell }
import /tests/numbers { OutOfNumbers, accepted_place, draw_starting_with, propose_once }

test "the figures count what happened" (seed: u32, count: u8) {
  var rng = random.new(seed), calls = 0, numbers = 0
  found = sample(
    count,
    x => {
      calls += 1
      bell(x)
    },
    Bounds { low: -0.5, high: 30.0 },
    () => {
      numbers += 1
      rng.float()
    },
  )

  figures = found.envelope.figures
  expect found.draws.size == count and found.draws.all(x => -0.5 < x < 30.0)
  expect figures.accepted == count and figures.accepted + figures.rejected == figures.proposals
  expect numbers == 3 * figures.proposals
  expect calls == figures.evaluations and calls == found.envelope.points().size
  expect calls == figures.start_evaluations + figures.proposals - figures.squeezed
  expect figures.acceptance_rate()
    == if count == 0 { none } else { F64(count) / F64(figures.proposals) }
}

test "a proposal under the lower envelope costs no evaluation" {
  var learned = Envelope.new(bell, Bounds {})
  x = propose_once(edit learned, _ => panic("evaluated"), [0.5, 0.5, 0.01])
  expect 0.01.ln() + learned.upper(x) < learned.lower(x)
  expect learned.figures.squeezed == 1 and learned.figures.accepted == 1
}

test "a rejected proposal tightens both envelopes" {
  before = Envelope.new(bell, Bounds {})
  var learned = copy before
  expect propose_once(edit learned, bell, [0.5, 0.5, 0.999]) fails OutOfNumbers {}
  added = learned.points().first_where(each => not before.points().has(each)) else panic("none")
  expect learned.upper(added.x) < before.upper(added.x) - 0.1
  expect learned.lower(added.x) > before.lower(added.x) + 0.1
  expect learned.figures.proposals == 1 and learned.figures.rejected == 1
}

test "a reused envelope carries on where it left off, and gets cheaper" {
  var rng = random.new(3), again = random.new(3)
  var first = sample(1000, bell, Bounds {}, () => rng.float())
  cost = first.envelope.figures.evaluations
  more = first.envelope.draw(1000, bell, () => rng.float())
  expect first.draws + more == sample(2000, bell, Bounds {}, () => again.float()).draws
  expect cost < 60 and first.envelope.figures.evaluations - cost < cost / 2
}

test "the same numbers give the same draws, in order, however they're split among calls" (
  seed: u32,
  counts: List<u8>,
) {
  var rng = random.new(seed), again = random.new(seed), draws = List<F64>()
  var learned = Envelope.new(bell, Bounds {})
  for count in counts.first_items(8) {
    draws += learned.draw(count, bell, () => rng.float())
    draws.push(learned.draw_one(bell, () => rng.float()))
  }

  whole = sample(draws.size, bell, Bounds {}, () => again.float())
  expect whole.draws == draws and whole.envelope.figures == learned.figures
}

// The starting points miss the second bump.
fn two_bumps(x: F64) -> F64 { (bell(x).exp() + bell((x - 4.0) * 2.0).exp()).ln() }

test "a bend stops the sampling for good, and its points are returned" (seed: u32) {
  var rng = random.new(seed), learned = Envelope.new(two_bumps, Bounds {})
  expect learned.draw(100_000, two_bumps, () => rng.float()) fails :bends_upward(_)
  some(:bends_upward(bend)) = learned.problem else panic("the bend is kept")
  Bend { left, middle, right } = bend
  expect [left, middle, right].all(each => each.value == two_bumps(each.x))
  expect left.x < middle.x < right.x
  expect (middle.value - left.value) / (middle.x - left.x)
    < (right.value - middle.value) / (right.x - middle.x)

  figures = learned.figures
  expect figures.rejected >= 1 and figures.accepted + figures.rejected == figures.proposals
  expect learned.draw(
    each(0, 1),
    _ => panic("evaluated"),
    () => panic("proposed"),
  ) fails :bends_upward(bend)
  expect learned.draw_one(_ => panic("evaluated"), () => panic("proposed")) fails :bends_upward(
    bend
  )
}

test "sample stops at the first value that shows a bend, and returns that point" {
  // The start takes three evaluations here, so the later spikes are met among the draws.
  spiked_call = each(3, 4, 5, 30, 100)
  var rng = random.new(2), calls = List<Point>()
  _ = sample(
    1_000_000,
    x => {
      calls.push(Point { x, value: if calls.size + 1 == spiked_call { 9.0 } else { bell(x) } })
      calls[calls.size - 1].value
    },
    Bounds {},
    () => rng.float(),
  ) catch :bends_upward(Bend { left, middle, right }) {
    expect calls.size == spiked_call
    expect calls.has(left) and calls.has(middle) and calls.has(right)
    expect left.x < middle.x < right.x and max(left.value, right.value) == 9.0
    return
  }

  panic("the spike was missed")
}

test "a hole in the density stops the sampling for good, wherever it's met" (seed: u32) {
  var rng = random.new(seed), learned = sample(300, bell, Bounds {}, () => rng.float()).envelope
  which_piece = 0.1 + 0.8 * rng.float()
  hole = -F64.infinity()
  expect propose_once(edit learned, _ => hole, [which_piece, 0.5, 1.0]) fails :bends_upward(_)
  some(:bends_upward(Bend { left, middle, right })) = learned.problem else panic("it's kept")
  expect left.x < middle.x < right.x and middle.value == hole
  expect learned.points().has(left) and learned.points().has(right)
}

test "a proposal that's too far out to evaluate stops the sampling for good" {
  scale = 1e307
  var learned = Envelope.new(x => -x.abs() / scale, Bounds {}, Options { scale })

  // This is about twelve scales out, in one tail or the other.
  numbers = [each(0.0, 1.0), 0.99998, 0.0]
  expect propose_once(edit learned, _ => panic("evaluated"), numbers) fails :too_wide
  expect learned.problem == :too_wide
  expect learned.draw(1, _ => panic("evaluated"), () => panic("proposed")) fails :too_wide
}

test "a value that isn't a number stops the sampling for good" {
  var learned = Envelope.new(bell, Bounds {})
  expect propose_once(edit learned, _ => F64.nan(), [0.5, 0.5, 0.999]) fails :invalid_value(_)
  expect propose_once(edit learned, bell, [0.5, 0.5, 0.01]) fails :invalid_value(_)
}

test "the caller's own failure passes through, and the envelope can still be used" {
  var rng = random.new(1), learned = Envelope.new(bell, Bounds {})
  expect learned.draw(1000, _ => fail TimedOut {}, () => rng.float()) fails TimedOut {}
  expect learned.figures.rejected == 1
  expect learned.figures.evaluations == learned.figures.start_evaluations + 1
  expect learned.draw(10, bell, () => rng.float()).size == 10
}

test "a Problem from a density that itself draws is the caller's own, and stops nothing" {
  var rng = random.new(1), learned = Envelope.new(bell, Bounds {})
  expect learned.draw(1000, _ => fail Problem.too_wide, () => rng.float()) fails :too_wide
  expect learned.problem is none
}

test "an envelope can still be used after bad random numbers" {
  var rng = random.new(1), learned = Envelope.new(bell, Bounds {})
  number = each(1.0, 2.0)
  expect learned.draw(1, bell, () => number) fails :stuck(_) | :invalid_random(_)
  expect learned.draw(10, bell, () => rng.float()).size == 10
}

test "numbers that aren't random end in a failure" {
  expect sample(1, bell, Bounds {}, () => 1.0) fails :stuck(1000)
  number = each(-0.1, 1.5, F64.nan())
  expect sample(1, bell, Bounds {}, () => number) fails :invalid_random(_)
}

test "a proposal is accepted exactly when its height is under the density" (
  seed: u32,
  earlier_draws: u8,
) {
  var rng = random.new(seed)
  start = sample(earlier_draws, bell, Bounds {}, () => rng.float()).envelope
  (which_piece, how_far) = (rng.float(), rng.float())
  var probe = copy start
  x = propose_once(edit probe, bell, [which_piece, how_far, 0.0])
  share = (bell(x) - start.upper(x)).exp()
  expect accepted_place(start, bell, [which_piece, how_far, share * (1.0 - 1e-12)]) is not none
  expect accepted_place(start, bell, [which_piece, how_far, share * (1.0 + 1e-12)]) is none
}

test "a proposal on a known point is judged by that point's value, with no evaluation" {
  // The room for rounding keeps the envelopes apart there. A tail's first place is its knot.
  start = Envelope.new(bell, Bounds {}, Options { rounding: Rounding { absolute: 0.1 } })
  share = (-0.1).exp()
  expect accepted_place(start, _ => panic("evaluated"), [0.0, 0.0, share - 1e-9]) is not none
  expect accepted_place(start, _ => panic("evaluated"), [0.0, 0.0, share + 1e-9]) is none
}

// The search leaves pieces of the envelope all the way from the guess to the peak, and beyond it.
test "a density with large values is never drawn far from its peak" {
  mean = each(1e9, 3e9, 1e10)
  draw = draw_starting_with([0.999999, 0.5, 0.1], x => mean * x.ln() - x, Bounds { low: 0.0 })
  expect (draw - mean).abs() < 12.0 * mean.sqrt()
}
