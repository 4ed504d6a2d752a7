// Resetting the figures of an envelope or a chain.

import ars { Bounds, Envelope, Figures }
import random

data TimedOut {}

fn bell(x: F64) -> F64 { -x * x / 2.0 }

fn counts(figures: Figures) -> [Int; 6] {
  [
    figures.proposals,
    figures.accepted,
    figures.rejected,
    figures.squeezed,
    figures.evaluations,
    figures.start_evaluations,
  ]
}

// Draws from the bell with exactly these random numbers, and rounds the draws.
fn draw_with(edit envelope: Envelope, count: Size, numbers: [F64]) -> List<F64> {
  var left = numbers.reversed()
  draws = envelope.draw(count, bell, () => left.pop() else panic("proposed"))
  expect left.is_empty()
  draws.map(x => x.round_to(4))
}

// Draws with these random numbers until the density is needed, which then fails.
fn interrupt(edit envelope: Envelope, numbers: [F64]) {
  var left = numbers.reversed()
  expect envelope.draw(
    9,
    _ => fail TimedOut {},
    () => left.pop() else panic("proposed"),
  ) fails TimedOut {}
}

test "a reset clears an envelope's figures, and keeps what it has learned" {
  var envelope = Envelope.new(bell, Bounds {})
  expect draw_with(edit envelope, 1, [0.5, 0.5, 0.2]) == [1.2402]
  expect envelope.figures.evaluations == 4
  before = envelope
  for _ in 0..2 {
    envelope.reset_figures()
    expect counts(envelope.figures) == [0; 6] and envelope.figures.acceptance_rate() is none
    expect envelope.points().map(point => point.x.round_to(4)) == [-1.0, 0.0, 1.2402, 2.0]
    expect envelope.upper(0.5) == before.upper(0.5) and envelope.lower(0.5) == before.lower(0.5)
  }
}

test "the figures count only what happens after a reset" {
  var envelope = Envelope.new(bell, Bounds {})
  expect draw_with(edit envelope, 1, [0.5, 0.75, 0.1]) == [0.7147]
  envelope.reset_figures()
  numbers = [0.5, 0.25, 0.01, 0.5, 0.5, 0.9, 0.5, 0.5, 0.1]
  expect draw_with(edit envelope, 2, numbers) == [1.656, -0.5763]
  expect counts(envelope.figures) == [3, 2, 1, 2, 1, 0]
  expect envelope.figures.acceptance_rate() == 2.0 / 3.0
}

// Returns a thousand draws, and the places where the density was called for them.
fn draw_thousand(edit envelope: Envelope, edit rng: random.Rng) -> (List<F64>, List<F64>) {
  var asked = List<F64>()
  draws = envelope.draw(
    1000,
    x => {
      asked.push(x)
      bell(x)
    },
    () => rng.float(),
  )

  (draws, asked)
}

test "after a reset, each figure is what it would have grown by" (seed: u32) {
  var rng = random.new(seed), again = random.new(seed)
  var reset = Envelope.new(bell, Bounds {}), plain = Envelope.new(bell, Bounds {})
  expect draw_thousand(edit reset, edit rng) == draw_thousand(edit plain, edit again)
  warm_up = counts(plain.figures)
  reset.reset_figures()
  expect draw_thousand(edit reset, edit rng) == draw_thousand(edit plain, edit again)
  expect reset.figures.accepted == 1000 and rng.float() == again.float()
  for at, count in counts(reset.figures) { expect count == counts(plain.figures)[at] - warm_up[at] }
}

test "an envelope that has stopped for good stays stopped after a reset" {
  var envelope = Envelope.new(bell, Bounds {}), numbers = Deque.of([0.5, 0.5, 0.2])
  expect envelope.draw_one(
    x => if 1.0 < x < 1.5 { F64.nan() } else { bell(x) },
    () => numbers.pop_front() else panic("proposed"),
  ) fails :invalid_value(_)
  some(:invalid_value(first)) = envelope.problem else panic("the problem is kept")
  expect first.x.round_to(4) == 1.2402

  envelope.reset_figures()
  expect counts(envelope.figures) == [0; 6]
  _ = envelope.draw(
    each(0, 1),
    _ => panic("evaluated"),
    () => panic("proposed"),
  ) catch :invalid_value(point) {
    expect point.x == first.x and point.value.is_nan() and counts(envelope.figures) == [0; 6]
    return
  }

  panic("it didn't stay stopped")
}

test "kept draws and a waiting proposal outlast a reset, and aren't counted again" {
  var envelope = Envelope.new(bell, Bounds {})
  interrupt(edit envelope, [0.5, 0.75, 0.1, 0.5, 0.25, 0.01, 0.5, 0.5, 0.2])
  for _ in 0..each(1, 2) { envelope.reset_figures() }
  expect counts(envelope.figures) == [0; 6]

  failures = each(0..3)
  for _ in 0..failures { interrupt(edit envelope, []) }
  expect draw_with(edit envelope, 3, []) == [0.7147, 1.656, 1.2402]
  expect counts(envelope.figures) == [0, 0, 0, 0, failures + 1, 0]
  expect envelope.figures.acceptance_rate() is none
}

test "a proposal from before a reset isn't counted as rejected, and the next to wait is counted" {
  var envelope = Envelope.new(bell, Bounds {})
  interrupt(edit envelope, [0.5, 0.5, 0.9])
  envelope.reset_figures()
  expect draw_with(edit envelope, 1, [0.5, 0.5, 0.1]) == [-0.5763]
  expect counts(envelope.figures) == [1, 1, 0, 1, 1, 0]

  // This one is in a tail, where there's no lower envelope.
  interrupt(edit envelope, [0.0, 0.5, 0.0])
  expect counts(envelope.figures) == [2, 1, 1, 1, 2, 0]
  _ = draw_with(edit envelope, 1, [])
  expect counts(envelope.figures) == [2, 2, 0, 1, 3, 0]
}

test "a reset doesn't hide a run of rejections" {
  // A height of 1 is never accepted. Only the 500th proposal needs an evaluation.
  var envelope = Envelope.new(bell, Bounds {})
  interrupt(edit envelope, List.filled(3 * 499, 1.0) + [0.5, 0.5, 1.0])
  envelope.reset_figures()
  expect envelope.draw_one(bell, () => 1.0) fails :stuck(1000)
  expect counts(envelope.figures)[..4] == [500, 0, 500, 0]
}
