// Random numbers that a test chooses for itself.

import ars { Bounds, Envelope }
import random

pub type Numbers { left: Deque<F64> }

pub data OutOfNumbers {}

pub fn Numbers.of(given: [F64]) -> Numbers { Numbers { left: Deque.of(copy given) } }

pub fn Numbers.next(edit self) -> F64 { @left.pop_front() else fail OutOfNumbers {} }

// Goes on with really random numbers once the given ones have been used.
pub fn Numbers.next_or(edit self, edit rng: random.Rng) -> F64 {
  @left.pop_front() else rng.float()
}

pub fn Numbers.is_empty(self) -> Bool { @left.is_empty() }

// Makes one proposal from these three numbers, and fails if another is needed.
pub fn propose_once(edit envelope: Envelope, log_density: fn(F64) -> F64, three: [F64]) -> F64 {
  var numbers = Numbers.of(three)
  envelope.draw_one(log_density, () => numbers.next())
}

// Tries one proposal on a copy of the envelope, and returns its place if it's accepted.
pub fn accepted_place(start: Envelope, log_density: fn(F64) -> F64, three: [F64]) -> F64? {
  var envelope = copy start
  propose_once(edit envelope, log_density, three) catch OutOfNumbers(_) { return none }
}

// Makes a draw whose first proposal comes from these three numbers.
pub fn draw_starting_with(three: [F64], log_density: fn(F64) -> F64, bounds: Bounds) -> F64 {
  var numbers = Numbers.of(three), rng = random.new(1)
  ars.sample(1, log_density, bounds, () => numbers.next_or(edit rng)).draws[0]
}

// The numbers for this many proposals that a new bell rejects for no evaluation. Each lands on a
// known point, with a height of 1.
pub fn rejections(count: Size) -> List<F64> {
  List.filled_by(3 * count, at => [1.0, 0.0, 1.0][at % 3])
}
