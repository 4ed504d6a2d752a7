// Inputs at the edges of what floats can hold.

import ars { Bounds, Chain, Envelope, Options, Problem }
import random
import ./basics { infinity }
import ./shapes { Peak, any_lopsided_peak, any_size }

test "a lopsided peak of any size is sampled, between envelopes that enclose it" (seed: u32) {
  var rng = random.new(seed)
  peak = any_lopsided_peak(edit rng, each(1.0, 8.0, 40.0))
  low = if rng.chance(0.5) { -infinity } else { peak.x + peak.widths[1] * (rng.float() - 0.5) }
  options = Options { guess: peak.x }

  found = ars.sample(100, place => peak.at(place), Bounds { low }, () => rng.float(), options)
  expect found.envelope.figures.rejected < 100
  for draw in found.draws {
    expect low < draw and peak.at(draw) > peak.height - 40.0
    expect found.envelope.lower(draw) <= peak.at(draw) <= found.envelope.upper(draw)
  }
}

// Returns how many of five jumps between random peaks succeeded.
fn jump_around(seed: u32, digits: F64) -> Int {
  var rng = random.new(seed), chain = Chain.new()
  for _ in 0..5 {
    peak = any_lopsided_peak(edit rng, digits)
    var values = List<F64>()
    chain.move(x => {
      values.push(peak.at(x))
      peak.at(x)
    }, Bounds {}) catch problem {
      // A steep peak's formula overflows far from it. A jump that lands there can spend its whole
      // limit on zeros, or nearly all of it, as poor hints do.
      zeros = values.count(value => value == -infinity)
      expect values[0] == -infinity and zeros > values.size / 2
      expect problem
        == if zeros == values.size { Problem.no_density(zeros) } else { :no_start(2000) }
      continue
    }

    draws = chain.draw(10, x => peak.at(x), () => rng.float())
    envelope = chain.envelope else panic("the move succeeded")
    expect envelope.points().all(point => point.value == peak.at(point.x))
    for draw in draws {
      expect peak.at(draw) > peak.height - 40.0
      expect envelope.lower(draw) <= peak.at(draw) <= envelope.upper(draw)
    }
  }

  chain.moves
}

test "a chain that jumps between peaks of any size has envelopes that enclose each" (seed: u32) {
  _ = jump_around(seed, each(1.0, 4.0))
}

test "a chain's jump that lands among zeros may find no density, or run out of evaluations" {
  expect jump_around(each(1815378602, 3484613219), 4.0) == 4
}

test "a chain's jump that only meets zeros is refused, and the next move starts afresh" {
  var chain = Chain.new()
  chain.move(x => -(x - 3e11).abs() / 500.0, Bounds {})
  steep = Peak { x: 0.0, widths: [0.1, 0.02], powers: [33.0, 33.0] }
  expect chain.move(x => steep.at(x), Bounds {}) fails :no_density(_)
  expect chain.move(x => steep.at(x), Bounds {}) succeeds
}

test "whatever the density returns, draws are in bounds and the figures add up" (
  bounds: Bounds,
  guess: F64,
  honest_calls: u8,
  values: List<F64>,
) {
  var rng = random.new(honest_calls), calls = 0
  var envelope = Envelope.new(x => -x.abs(), bounds, Options { guess }) catch _ { return }
  draws = envelope.draw(
    200,
    x => {
      expect bounds.low < x < bounds.high
      calls += 1
      values.get(calls - 1 - honest_calls % 4) else -x.abs()
    },
    () => rng.float(),
  ) catch problem {
    expect problem is :bends_upward(_) | :invalid_value(_)
    List<F64>()
  }

  figures = envelope.figures
  expect draws.all(x => bounds.low < x < bounds.high)
  expect figures.accepted + figures.rejected == figures.proposals
  expect figures.evaluations == figures.start_evaluations + calls
}
