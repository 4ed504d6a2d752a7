// Random numbers at the ends of their range, which are 0 and 1.

import ars { Bounds, Chain, Envelope, Figures, Options }
import random
import ./basics { TimedOut, bell }
import ./numbers { Numbers, OutOfNumbers, accepted_place, draw_starting_with, propose_once }
import ./shapes { Peak, any_even_peak, any_lopsided_peak, any_size }

fn spike(x: F64) -> F64 { -1000.0 * x.abs() }

// A draw to four decimals, and the proposals and evaluations so far.
fn summary(draw: F64, figures: Figures) -> (F64, Int, Int) {
  (draw.round_to(4), figures.proposals, figures.evaluations)
}

test "a second number of 1 gives a draw near a sharp peak" {
  (bounds, guess, expected) =
    each((Bounds {}, 0.0, (0.0367, 1, 5)), (Bounds { low: 0.0 }, 0.001, (0.0377, 1, 3)))
  var numbers = Numbers.of([0.75, 1.0, 0.5])
  found = ars.sample(1, spike, bounds, () => numbers.next(), Options { guess })

  expect summary(found.draws[0], found.envelope.figures) == expected
}

test "a second number of 1 gives a chain a draw near a sharp peak" {
  var chain = Chain.new(), numbers = Numbers.of([0.75, 1.0, 0.5])
  chain.move(spike, Bounds {})
  draw = chain.draw_one(spike, () => numbers.next())
  expect summary(draw, chain.totals()) == (0.0367, 1, 5)
}

test "several extreme numbers together reach further than one" {
  (which_piece, expected) = each((0.75, 29.9986), (1.0, 59.9986))
  var envelope = Envelope.new(x => -x.abs(), Bounds {}, Options { scale: 30.0 })
  draw = propose_once(edit envelope, x => -x.abs(), [which_piece, 1.0, 0.5])
  expect summary(draw, envelope.figures) == (expected, 1, 5)
}

test "a third number of 0, or nearly, doesn't accept a far-off proposal" {
  var numbers = Numbers.of([0.01, 0.999, each(0.0, 1e-300), 0.5, 0.5, 0.2])
  found = ars.sample(1, bell, Bounds {}, () => numbers.next())
  expect summary(found.draws[0], found.envelope.figures) == (1.2402, 2, 5)
  expect found.envelope.points()[0].x.round_to(4) == -14.8155
}

test "a third number of 0, or nearly, doesn't accept a far-off proposal that has waited" {
  var numbers = Numbers.of([0.01, 0.999, each(0.0, 1e-300), 0.5, 0.5, 0.2])
  var envelope = Envelope.new(bell, Bounds {})
  expect envelope.draw_one(
    x => {
      expect x.round_to(4) == -14.8155
      fail TimedOut {}
    },
    () => numbers.next(),
  ) fails TimedOut {}

  draw = envelope.draw_one(bell, () => numbers.next())
  expect summary(draw, envelope.figures) == (1.2402, 2, 6)
}

test "a third number of 0 is still under the lower envelope" {
  var numbers = Numbers.of([0.5, 0.5, 0.0])
  found = ars.sample(1, bell, Bounds {}, () => numbers.next())
  expect summary(found.draws[0], found.envelope.figures) == (1.2402, 1, 3)
  expect found.envelope.figures.squeezed == 1
}

test "a place where the density is zero is never drawn, even with a third number of 0" {
  start = Envelope.new(bell, Bounds {})
  expect accepted_place(start, _ => -F64.infinity(), [0.0, 0.5, 0.0]) is none
}

test "random numbers at the ends of their range never give a draw on a bound" {
  var learned = Envelope.new(x => x.ln() + (1.0 - x).ln(), Bounds { low: 0.0, high: 1.0 })
  numbers = [each(0.0, 0.5, 1.0), each(0.0, 1.0), each(0.0, 1.0)]
  x = propose_once(edit learned, place => {
    if not (0.0 < place < 1.0) { panic("evaluated on a bound") }
    place.ln() + (1.0 - place).ln()
  }, numbers) catch OutOfNumbers(_) {
    return
  }

  expect 0.0 < x < 1.0
}

test "a random number of 0 or 1 doesn't give a draw far from the peak" {
  mean = each(-30.0, 30.0)
  draw = draw_starting_with([each(0.0, 1.0), 0.5, 0.5], x => bell(x - mean), Bounds {})
  expect (draw - mean).abs() < 12.0
}

test "whichever part of the envelope is chosen, a draw is where the density has weight" (
  seed: u32,
) {
  var rng = random.new(seed)
  peak = any_lopsided_peak(edit rng, each(1.0, 8.0))
  options = Options { guess: peak.x + peak.widths[0] * any_size(edit rng, 3.0) }
  start = Envelope.new(x => peak.at(x), Bounds {}, options)
  for which_piece in [0.0, 1e-300, 1e-12, 1e-6, 1.0 - 1e-6, 1.0 - 1e-12, 1.0] {
    var envelope = copy start, numbers = Numbers.of([which_piece, 0.5, 0.1])
    draw = envelope.draw_one(x => peak.at(x), () => numbers.next_or(edit rng))
    expect peak.at(draw) > peak.height - 60.0
  }
}

const margin = 2.0.powi(-53)

// The log density at the place that these numbers propose, if they also accept it.
fn accepted_value(peak: Peak, start: Envelope, three: [F64]) -> F64? {
  peak.at(try accepted_place(start, x => peak.at(x), three))
}

// The search is given no hints, so it leaves pieces of the envelope that reach far from the peak.
test "wherever 0 or 1 comes, it reaches no further than a number 2^-53 from that end" (seed: u32) {
  var rng = random.new(seed)
  peak = any_even_peak(edit rng)
  start = Envelope.new(x => peak.at(x), peak.bounds)
  for which_piece in [0.0, rng.float(), 1.0] {
    for how_far in [0.0, rng.float(), 1.0] {
      for height in [0.0, rng.float(), 1.0] {
        numbers = [which_piece, how_far, height]
        value = accepted_value(peak, start, numbers) else continue
        inner = accepted_value(peak, start, numbers.map(each => each.clamp(margin, 1.0 - margin)))

        // Second numbers of 0 and 2^-53 give places that may round to neighboring floats.
        expect inner is some(limit) and value > limit - 1e-6
      }
    }
  }
}

test "one 0 or 1 among ordinary numbers only gives a draw where the density has weight" (
  seed: u32,
) {
  var rng = random.new(seed)
  peak = any_even_peak(edit rng)
  var numbers = List.filled_by(3, _ => 0.001 + 0.998 * rng.float())
  numbers[each(0..3)] = each(0.0, 1.0)
  start = Envelope.new(x => peak.at(x), peak.bounds)
  if accepted_value(peak, start, numbers) is some(value) { expect value > -60.0 }
}

type Way = envelope_draw | envelope_draw_one | chain_draw | chain_draw_one

// Makes ten draws from numbers that begin with these. The density fails on every second call.
fn Way.draw_with_retries(self, peak: Peak, first_numbers: [F64]) -> (List<F64>, Figures) {
  var envelope = Envelope.new(x => peak.at(x), peak.bounds), chain = Chain.new()
  chain.move(x => peak.at(x), peak.bounds)

  var density = Flaky { peak }, draws = List<F64>()
  var numbers = Numbers.of(first_numbers), rng = random.new(1)
  while draws.size < 10 {
    made: List<F64> = {
      match self {
        :envelope_draw => envelope.draw(10, x => density.at(x), () => numbers.next_or(edit rng))
        :envelope_draw_one => [
          envelope.draw_one(x => density.at(x), () => numbers.next_or(edit rng)),
        ]
        :chain_draw => chain.draw(10, x => density.at(x), () => numbers.next_or(edit rng))
        :chain_draw_one => [chain.draw_one(x => density.at(x), () => numbers.next_or(edit rng))]
      }
    } catch TimedOut(_) {
      continue
    }

    draws += made
  }

  (draws, if self is :chain_draw | :chain_draw_one { chain.totals() } else { envelope.figures })
}

data Flaky { peak: Peak, calls: Int = 0 }

fn Flaky.at(edit self, x: F64) -> F64 {
  @calls += 1
  if @calls % 2 == 1 { fail TimedOut {} }
  @peak.at(x)
}

test "every way of drawing takes a second 1 as the float below it, and a tiny third as 2^-53" (
  seed: u32,
) {
  var rng = random.new(seed), given = List<F64>(), meant = List<F64>()
  peak = any_even_peak(edit rng)
  for _ in 0..10 {
    var three = List.filled_by(3, _ => rng.float())
    if rng.chance(0.4) { three[1] = 1.0 }
    if rng.chance(0.4) { three[2] = [0.0, 1e-300, margin * rng.float()][rng.below(3)] }
    given += three
    meant += [three[0], min(three[1], 1.0.nextafter(0.0)), max(three[2], margin)]
  }

  var numbers = Numbers.of(given), rest = random.new(1)
  sampled = ars.sample(10, x => peak.at(x), peak.bounds, () => numbers.next_or(edit rest))
  way = each(Way.all)
  expected = way.draw_with_retries(peak, meant)
  expect way.draw_with_retries(peak, given) == expected and sampled.draws == expected.0
}
