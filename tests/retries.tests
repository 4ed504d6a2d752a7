// Drawing again after a failure.

import ars { Bounds, Envelope, Point, Problem }
import random
import ./basics { TimedOut, bell }
import ./helpers { counts, interrupted_envelope }
import ./numbers { Numbers, OutOfNumbers, propose_once, rejections }

test "a proposal waits until the density answers, and is counted once" {
  var envelope = Envelope.new(bell, Bounds {}), asked = List<F64>()
  var numbers = Numbers.of([0.5, 0.5, 0.2])
  for _ in 0..2 {
    expect envelope.draw_one(
      x => {
        asked.push(x)
        fail TimedOut {}
      },
      () => numbers.next(),
    ) fails TimedOut {}
    expect counts(envelope.figures)[..4] == [1, 0, 1, 0]
  }

  draw = envelope.draw_one(
    x => {
      asked.push(x)
      bell(x)
    },
    () => panic("proposed"),
  )

  expect draw.round_to(4) == 1.2402 and asked == [draw, draw, draw]
  expect counts(envelope.figures) == [1, 1, 0, 0, 6, 3]
}

test "the draws from before a failure are handed out first" {
  var envelope = interrupted_envelope()
  expect envelope.draw(0, _ => panic("evaluated"), () => panic("proposed")).is_empty()
  expect envelope.draw_one(_ => panic("evaluated"), () => panic("proposed")).round_to(4) == 0.7147
  expect envelope.draw(2, bell, () => panic("proposed")).map(x => x.round_to(4)) == [1.656, 1.2402]
  expect counts(envelope.figures) == [3, 3, 0, 2, 5, 3]
}

test "kept draws come out one at a time while the density still fails" {
  var envelope = interrupted_envelope()
  for kept in [0.7147, 1.656] {
    expect envelope.draw_one(_ => fail TimedOut {}, () => panic("proposed")).round_to(4) == kept
  }

  expect envelope.draw_one(bell, () => panic("proposed")).round_to(4) == 1.2402
  expect counts(envelope.figures) == [3, 3, 0, 2, 5, 3]
}

test "an envelope that has stopped for good doesn't hand out its kept draws" {
  var envelope = interrupted_envelope()
  expect envelope.draw(3, _ => -9.0, () => panic("proposed")) fails :bends_upward(_)
  some(:bends_upward(bend)) = envelope.problem else panic("the bend is kept")
  expect bend.left == Point { x: 0.0, value: 0.0 } and bend.right == Point { x: 2.0, value: -2.0 }
  expect bend.middle.x.round_to(4) == 1.2402 and bend.middle.value == -9.0
  expect envelope.draw_one(bell, () => panic("proposed")) fails :bends_upward(bend)
  expect envelope.draw(each(0..4), bell, () => panic("proposed")) fails :bends_upward(bend)
}

test "a density that fails on every second call gives the same thousand draws" (seed: u32) {
  var rng = random.new(seed), again = random.new(seed), calls = 0
  var envelope = Envelope.new(bell, Bounds {}), draws = List<F64>()
  while draws.is_empty() {
    draws = envelope.draw(
      1000,
      x => {
        calls += 1
        if calls % 2 == 0 { fail TimedOut {} }
        bell(x)
      },
      () => rng.float(),
    ) catch TimedOut(_) {
      continue
    }
  }

  steady = ars.sample(1000, bell, Bounds {}, () => again.float())
  expect counts(envelope.figures)[..4] == counts(steady.envelope.figures)[..4]
  expect draws == steady.draws and envelope.points() == steady.envelope.points()
  expect envelope.figures.evaluations == steady.envelope.figures.evaluations + calls / 2
}

// A density that expects to be asked again wherever it fails.
data Density {
  // Its coming calls fail wherever this is true.
  outages: Deque<Bool>,
  failed_at: F64? = none,
  failures: Int = 0,
}

fn Density.at(edit self, x: F64) -> F64 {
  if @failed_at.take() is some(place) { expect x == place }
  if @outages.pop_front() == true {
    @failed_at = x
    @failures += 1
    fail TimedOut {}
  }

  // The start doesn't find this edge, so some retries are answered with a zero.
  if x < -1.5 { -F64.infinity() } else { bell(x) }
}

type Call = draw_one | draw(u8)

fn Call.count(self) -> Int {
  if self is :draw(count) { count } else { 1 }
}

fn Call.make<E>(
  self,
  edit envelope: Envelope,
  log_density: fn(F64) -> F64 fails E,
  uniform: fn() -> F64 fails E,
) -> List<F64> fails Problem | E {
  match self {
    :draw_one => [envelope.draw_one(log_density, uniform)]
    :draw(count) => envelope.draw(count, log_density, uniform)
  }
}

test "however the density fails, any calls give the draws of one that never does" (
  seed: u32,
  calls: List<Call>,
) {
  var rng = random.new(seed)
  rate = each(0.1, 0.5, 0.9)
  var flaky = Density { outages: Deque.of(List.filled_by(100, _ => rng.chance(rate))) }
  var working = Density { outages: Deque() }, again = copy rng, draws = List<F64>()
  var envelope = Envelope.new(bell, Bounds {}), steady = copy envelope
  for call in calls {
    is_covered = draws.size + call.count() <= envelope.figures.accepted
    made = call.make(
      edit envelope,
      x => if is_covered { panic("evaluated") } else { flaky.at(x) },
      () => if is_covered { panic("proposed") } else { rng.float() },
    ) catch TimedOut(_) {
      continue
    }

    expect made.size == call.count()
    draws += made
  }

  // This takes all that's kept, and settles any proposal that's waiting.
  flaky.outages.clear()
  rest = envelope.figures.accepted - draws.size + 1
  draws += envelope.draw(rest, x => flaky.at(x), () => rng.float())

  expect draws == steady.draw(draws.size, x => working.at(x), () => again.float())
  expect envelope.points() == steady.points()
    and counts(envelope.figures)[..4] == counts(steady.figures)[..4]
  expect envelope.figures.evaluations == steady.figures.evaluations + flaky.failures
  expect rng.float() == again.float()
}

test "draws are also kept when the random numbers fail, are invalid or get stuck" (
  seed: u32,
  good_proposals: u8,
) {
  bad_number: F64? = each(none, 2.0, 1.0)
  var rng = random.new(seed), again = random.new(seed), taken = 0
  var envelope = Envelope.new(bell, Bounds {})
  expect envelope.draw(1000, bell, () => {
    taken += 1
    if taken <= 3 * Int(good_proposals) { rng.float() } else { bad_number else fail TimedOut {} }
  }) fails _

  count = envelope.figures.accepted
  expect envelope.draw(count, _ => panic("evaluated"), () => panic("proposed"))
    == ars.sample(count, bell, Bounds {}, () => again.float()).draws
}

test "a failure of the density doesn't hide a run of rejections" {
  // A height of 1 is never accepted. Only the 500th proposal needs an evaluation.
  var numbers = Numbers.of(rejections(499) + [0.5, 0.5, 1.0])
  var envelope = Envelope.new(bell, Bounds {})
  expect envelope.draw_one(_ => fail TimedOut {}, () => numbers.next()) fails TimedOut {}
  expect counts(envelope.figures)[..4] == [500, 0, 500, 0]
  expect envelope.draw_one(bell, () => 1.0) fails :stuck(1000)
  expect counts(envelope.figures)[..4] == [1000, 0, 1000, 0]
}

// Draws from the bell with these numbers, and returns the sentence that it fails with.
fn failure_with(edit envelope: Envelope, given: [F64]) -> Text {
  var numbers = Numbers.of(given)
  _ = envelope.draw_one(bell, () => numbers.next()) catch failure { return "{failure}" }
  panic("there was a draw")
}

test "a proposal's first numbers are dropped if its third is invalid or doesn't come" {
  var envelope = Envelope.new(bell, Bounds {})
  if each(true, false) {
    expect failure_with(edit envelope, [0.01, 0.9, 1.5])
      == "the random number 1.5 isn't from 0 to 1"
  } else {
    expect propose_once(edit envelope, bell, [0.01, 0.9]) fails OutOfNumbers {}
  }

  expect counts(envelope.figures) == [0, 0, 0, 0, 3, 3]
  expect propose_once(edit envelope, bell, [0.5, 0.5, 0.2]).round_to(4) == 1.2402
  expect counts(envelope.figures) == [1, 1, 0, 0, 4, 3]
}

test "a run of rejections starts again after a bad number, and after it gets stuck" {
  var envelope = Envelope.new(bell, Bounds {})
  expect failure_with(edit envelope, rejections(600) + [2.0])
    == "the random number 2 isn't from 0 to 1"
  expect failure_with(edit envelope, rejections(5000))
    == "1000 proposals in a row were rejected, so the numbers can't be random"
  expect envelope.figures.proposals == 1600

  var numbers = Numbers.of(rejections(999) + [0.5, 0.5, 0.2])
  expect envelope.draw_one(bell, () => numbers.next()).round_to(4) == 1.2402
  expect counts(envelope.figures) == [2600, 1, 2599, 0, 4, 3]
}
