// Resetting the figures of an envelope or a chain.

import ars { Bounds, Chain, Envelope }
import random
import ./basics { TimedOut, bell }
import ./helpers { counts, interrupted_envelope, present }
import ./numbers { Numbers, rejections }
import ./watched { Behavior, Curves, Step, Watched }

// Draws from the bell with exactly these random numbers, and rounds the draws.
fn draw_with(edit envelope: Envelope, count: Size, given: [F64]) -> List<F64> {
  var numbers = Numbers.of(given)
  draws = envelope.draw(count, bell, () => numbers.next())
  expect numbers.is_empty()
  draws.map(x => x.round_to(4))
}

// Draws with these random numbers until the density is needed, which then fails.
fn interrupt(edit envelope: Envelope, given: [F64]) {
  var numbers = Numbers.of(given)
  expect envelope.draw(9, _ => fail TimedOut {}, () => numbers.next()) fails TimedOut {}
}

test "a reset clears an envelope's figures, and keeps what it has learned" {
  var envelope = Envelope.new(bell, Bounds {})
  expect draw_with(edit envelope, 1, [0.5, 0.5, 0.2]) == [1.2402]
  expect envelope.figures.evaluations == 4
  before = envelope
  for _ in 0..2 {
    envelope.reset_figures()
    expect counts(envelope.figures) == [0; 6] and envelope.figures.acceptance_rate() is none
    expect envelope.points().map(point => point.x.round_to(4)) == [-1.0, 0.0, 1.2402, 2.0]
    expect envelope.upper(0.5) == before.upper(0.5) and envelope.lower(0.5) == before.lower(0.5)
  }
}

test "the figures count only what happens after a reset" {
  var envelope = Envelope.new(bell, Bounds {})
  expect draw_with(edit envelope, 1, [0.5, 0.75, 0.1]) == [0.7147]
  envelope.reset_figures()
  numbers = [0.5, 0.25, 0.01, 0.5, 0.5, 0.9, 0.5, 0.5, 0.1]
  expect draw_with(edit envelope, 2, numbers) == [1.656, -0.5763]
  expect counts(envelope.figures) == [3, 2, 1, 2, 1, 0]
  expect envelope.figures.acceptance_rate() == 2.0 / 3.0
}

// Returns a thousand draws, and the places where the density was called for them.
fn draw_thousand(edit envelope: Envelope, edit rng: random.Rng) -> (List<F64>, List<F64>) {
  var asked = List<F64>()
  draws = envelope.draw(
    1000,
    x => {
      asked.push(x)
      bell(x)
    },
    () => rng.float(),
  )

  (draws, asked)
}

test "after a reset, each figure is what it would have grown by" (seed: u32) {
  var rng = random.new(seed), again = random.new(seed)
  var reset = Envelope.new(bell, Bounds {}), plain = Envelope.new(bell, Bounds {})
  expect draw_thousand(edit reset, edit rng) == draw_thousand(edit plain, edit again)
  warm_up = counts(plain.figures)
  reset.reset_figures()
  expect draw_thousand(edit reset, edit rng) == draw_thousand(edit plain, edit again)
  expect reset.figures.accepted == 1000 and rng.float() == again.float()
  for at, count in counts(reset.figures) { expect count == counts(plain.figures)[at] - warm_up[at] }
}

test "an envelope that has stopped for good stays stopped after a reset" {
  var envelope = Envelope.new(bell, Bounds {}), numbers = Numbers.of([0.5, 0.5, 0.2])
  expect envelope.draw_one(
    x => if 1.0 < x < 1.5 { F64.nan() } else { bell(x) },
    () => numbers.next(),
  ) fails :invalid_value(_)
  some(:invalid_value(first)) = envelope.problem else panic("the problem is kept")
  expect first.x.round_to(4) == 1.2402

  envelope.reset_figures()
  expect counts(envelope.figures) == [0; 6]
  _ = envelope.draw(
    each(0, 1),
    _ => panic("evaluated"),
    () => panic("proposed"),
  ) catch :invalid_value(point) {
    expect point.x == first.x and point.value.is_nan() and counts(envelope.figures) == [0; 6]
    return
  }

  panic("it didn't stay stopped")
}

test "kept draws and a waiting proposal outlast a reset, and aren't counted again" {
  var envelope = interrupted_envelope()
  for _ in 0..each(1, 2) { envelope.reset_figures() }
  expect counts(envelope.figures) == [0; 6]

  failures = each(0..3)
  for _ in 0..failures { interrupt(edit envelope, []) }
  expect draw_with(edit envelope, 3, []) == [0.7147, 1.656, 1.2402]
  expect counts(envelope.figures) == [0, 0, 0, 0, failures + 1, 0]
  expect envelope.figures.acceptance_rate() is none
}

test "a proposal from before a reset isn't counted as rejected, and the next to wait is counted" {
  var envelope = Envelope.new(bell, Bounds {})
  interrupt(edit envelope, [0.5, 0.5, 0.9])
  envelope.reset_figures()
  expect draw_with(edit envelope, 1, [0.5, 0.5, 0.1]) == [-0.5763]
  expect counts(envelope.figures) == [1, 1, 0, 1, 1, 0]

  // This one is in a tail, where there's no lower envelope.
  interrupt(edit envelope, [0.0, 0.5, 0.0])
  expect counts(envelope.figures) == [2, 1, 1, 1, 2, 0]
  _ = draw_with(edit envelope, 1, [])
  expect counts(envelope.figures) == [2, 2, 0, 1, 3, 0]
}

test "a reset doesn't hide a run of rejections" {
  // A height of 1 is never accepted. Only the 500th proposal needs an evaluation.
  var envelope = Envelope.new(bell, Bounds {})
  interrupt(edit envelope, rejections(499) + [0.5, 0.5, 1.0])
  envelope.reset_figures()
  expect envelope.draw_one(bell, () => 1.0) fails :stuck(1000)
  expect counts(envelope.figures)[..4] == [500, 0, 500, 0]
}

// These are far from the usual guess and scale, so a search that lost its place would show.
const curves = Curves { origin: 1000.0, deviation: 0.05 }

test "a chain that's reset keeps its curve, and moves just as it would have" (seed: u32) {
  var reset = Watched { curves, rng: random.new(seed) }
  reset.make(:move(0, :works))
  reset.make(:draw_one(:works))
  var plain = copy reset
  reset.chain.reset_figures()
  expect reset.chain.moves == 0 and counts(reset.chain.totals()) == [0; 6]
  expect counts(present(reset.chain).figures) == [0; 6]

  var move_calls = 0
  for step in [Step.draw_one(:works), :move(1, :works), :draw_one(:works)] {
    before = reset.seen.asked.size
    reset.make(step)
    plain.make(step)
    if step is :move(_, _) { move_calls = reset.seen.asked.size - before }
  }

  expect reset.seen == plain.seen and reset.seen.draws.size == 3
  expect reset.chain.moves == 1 and reset.chain.totals().accepted == 2
  expect reset.chain.totals().start_evaluations == move_calls
  expect plain.chain.moves == 2 and plain.chain.totals().accepted == 3
}

test "a chain with no curve can be reset, and forgets its failed move's calls" {
  var chain = Chain.new()
  expect chain.move(x => x * x / 2.0, Bounds {}) fails :bends_upward(_)
  chain.reset_figures()
  expect chain.moves == 0 and counts(chain.totals()) == [0; 6]
  expect chain.draw_one(_ => panic("evaluated"), () => panic("proposed")) fails :no_curve

  chain.move(bell, Bounds {})
  expect chain.moves == 1 and counts(chain.totals()) == [0, 0, 0, 0, 3, 3]
}

// How many proposals this step would accept before it took a random number.
fn accepted_with_no_numbers(watched: Watched, step: Step) -> Int {
  (count, behavior): (Size, Behavior) = match step {
    :draw(asked, behavior) => (asked, behavior)
    :draw_one(behavior) => (1, behavior)
    :draw_with_bad_number => (1, :works)
    :move(_, _) | :move_to_empty_bounds => return 0
  }

  // Only a waiting proposal can be decided with no numbers, and it gets the step's first call.
  if behavior is :times_out(1) | :is_invalid(1) { return 0 }
  var probe = copy watched.chain
  _ = probe.draw(
    count,
    x => bell((x - watched.peak) / curves.deviation),
    () => fail TimedOut {},
  ) catch _ {}
  probe.totals().accepted - watched.chain.totals().accepted
}

test "whatever fails, resets change no draw or call, and the totals cover the time since the last" (
  seed: u32,
  steps: List<(Bool, Step)>,
) {
  var reset = Watched { curves, rng: random.new(seed) }
  reset.make(:move(0, :works))
  var plain = copy reset, accepted_late = 0
  var at_reset = Watched { curves, rng: random.new(seed) }
  for (is_reset_first, step) in steps {
    if is_reset_first {
      reset.chain.reset_figures()
      expect reset.chain.moves == 0 and counts(reset.chain.totals()) == [0; 6]
      at_reset = plain
      accepted_late = 0
    }

    // Until another random number is taken, only a proposal from before the reset can be accepted.
    if plain.seen.numbers == at_reset.seen.numbers {
      accepted_late += accepted_with_no_numbers(plain, step)
    }

    reset.make(step)
    plain.make(step)
    expect reset.seen == plain.seen

    totals = reset.chain.totals()
    expect reset.chain.moves == plain.chain.moves - at_reset.chain.moves
    expect 3 * totals.proposals == reset.seen.numbers - at_reset.seen.numbers
    expect totals.evaluations == reset.seen.asked.size - at_reset.seen.asked.size
    expect totals.accepted + totals.rejected == totals.proposals

    (now, then) = (plain.chain.totals(), at_reset.chain.totals())
    expect totals.squeezed == now.squeezed - then.squeezed
    expect totals.start_evaluations == now.start_evaluations - then.start_evaluations
    expect totals.accepted == now.accepted - then.accepted - accepted_late
  }
}
