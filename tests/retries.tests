// Drawing again after a failure.

import ars { Bounds, Envelope, Point }
import random

data TimedOut {}

fn bell(x: F64) -> F64 { -x * x / 2.0 }

// The proposals, and how many of them were accepted, rejected and squeezed.
fn counts(envelope: Envelope) -> [Int; 4] {
  figures = envelope.figures
  [figures.proposals, figures.accepted, figures.rejected, figures.squeezed]
}

test "a proposal waits until the density answers, and is counted once" {
  var envelope = Envelope.new(bell, Bounds {}), asked = List<F64>()
  var numbers = Deque.of([0.5, 0.5, 0.2])
  for _ in 0..2 {
    expect envelope.draw_one(
      x => {
        asked.push(x)
        fail TimedOut {}
      },
      () => numbers.pop_front() else panic("proposed"),
    ) fails TimedOut {}
    expect counts(envelope) == [1, 0, 1, 0]
  }

  draw = envelope.draw_one(
    x => {
      asked.push(x)
      bell(x)
    },
    () => panic("proposed"),
  )

  expect draw.round_to(4) == 1.2402 and asked == [draw, draw, draw]
  expect counts(envelope) == [1, 1, 0, 0] and envelope.figures.evaluations == 6
}

// An envelope whose call for three draws made two, and then failed at 1.2402.
fn interrupted() -> Envelope {
  var envelope = Envelope.new(bell, Bounds {})
  var numbers = Deque.of([0.5, 0.75, 0.1, 0.5, 0.25, 0.01, 0.5, 0.5, 0.2])
  expect envelope.draw(
    3,
    x => {
      expect x.round_to(4) == 1.2402
      fail TimedOut {}
    },
    () => numbers.pop_front() else panic("proposed"),
  ) fails TimedOut {}
  envelope
}

test "the draws from before a failure are handed out first" {
  var envelope = interrupted()
  expect envelope.draw(0, _ => panic("evaluated"), () => panic("proposed")).is_empty()
  expect envelope.draw_one(_ => panic("evaluated"), () => panic("proposed")).round_to(4) == 0.7147
  expect envelope.draw(2, bell, () => panic("proposed")).map(x => x.round_to(4)) == [1.656, 1.2402]
  expect counts(envelope) == [3, 3, 0, 2] and envelope.figures.evaluations == 5
}

test "an envelope that has stopped for good doesn't hand out its kept draws" {
  var envelope = interrupted()
  expect envelope.draw(3, _ => -9.0, () => panic("proposed")) fails :bends_upward(_)
  some(:bends_upward(bend)) = envelope.problem else panic("the bend is kept")
  expect bend.left == Point { x: 0.0, value: 0.0 } and bend.right == Point { x: 2.0, value: -2.0 }
  expect bend.middle.x.round_to(4) == 1.2402 and bend.middle.value == -9.0
  expect envelope.draw_one(bell, () => panic("proposed")) fails :bends_upward(bend)
  expect envelope.draw(each(0..4), bell, () => panic("proposed")) fails :bends_upward(bend)
}

test "a density that fails on every second call gives the same thousand draws" (seed: u32) {
  var rng = random.new(seed), again = random.new(seed), calls = 0
  var envelope = Envelope.new(bell, Bounds {}), draws = List<F64>()
  while draws.is_empty() {
    draws = envelope.draw(
      1000,
      x => {
        calls += 1
        if calls % 2 == 0 { fail TimedOut {} }
        bell(x)
      },
      () => rng.float(),
    ) catch TimedOut(_) {
      continue
    }
  }

  steady = ars.sample(1000, bell, Bounds {}, () => again.float())
  expect counts(envelope) == counts(steady.envelope)
  expect draws == steady.draws and envelope.points() == steady.envelope.points()
  expect envelope.figures.evaluations == steady.envelope.figures.evaluations + calls / 2
}
