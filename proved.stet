// This file is only here for its proofs. A claim can't see the calls of a closure, so these laws
// give the package a density and random numbers that come from ports, and may be anything or
// fail.

import ./ars { Bounds, Chain, Envelope, Options, Point, Sample }
import ./src/curve { is_unbent }
import ./src/density
import ./src/hull { Hull }
import ./src/line { Segment }

pub data Unavailable {}

pub port Density {
  log_at(x: F64) -> F64 fails Unavailable
}

pub port Uniform {
  next() -> F64 fails Unavailable
}

pub fn sample(count: Size, bounds: Bounds, options: Options) -> Sample {
  claim before Density.log_at(x) { bounds.low < x < bounds.high }
  claim before Density.log_at(_) { is_unbent() }
  claim before Uniform.next() { is_unbent() }
  claim terminates

  ars.sample(count, x => Density.log_at(x), bounds, () => Uniform.next(), options)
}

pub fn start(bounds: Bounds, options: Options) -> Envelope {
  claim before Density.log_at(x) { bounds.low < x < bounds.high }
  claim before Density.log_at(_) { is_unbent() }
  claim terminates

  // Each evaluation is a single call, and none is made once the limit has been reached.
  claim before Density.log_at(_) {
    Density.log_at.calls.size == density.evaluate.calls.size
      and Density.log_at.calls.size < options.max_start_evaluations
  }

  Envelope.new(x => Density.log_at(x), bounds, options)
}

pub fn draw(edit envelope: Envelope, count: Size) -> List<F64> {
  claim before Density.log_at(x) { (old envelope).bounds.low < x < (old envelope).bounds.high }
  claim before Density.log_at(_) { is_unbent() }
  claim before Uniform.next() { is_unbent() }
  claim terminates

  envelope.draw(count, x => Density.log_at(x), () => Uniform.next())
}

pub fn draw_one(edit envelope: Envelope) -> F64 {
  claim before Density.log_at(x) { (old envelope).bounds.low < x < (old envelope).bounds.high }
  claim before Density.log_at(_) { is_unbent() }
  claim before Uniform.next() { is_unbent() }
  claim terminates

  // A new proposal gets the latest three numbers: two to place it, and its height.
  claim before Hull.propose(_, which_piece, how_far, how_high) {
    is_recent(which_piece, 3) and is_recent(how_far, 2) and is_recent(how_high, 1)
  }

  // The height is never under 2^-53, which would accept a place where there's almost no density.
  claim before Envelope.decide(_, trial, _) {
    Hull.propose never called
      or (last Uniform.next() returned third
        and trial.proposal.height == max(third, F64.epsilon() / 2.0))
  }

  // No place is asked for with all of a piece's area behind it, which could be far down a tail.
  claim before Segment.place(_, share) { 0.0 <= share < 1.0 }

  envelope.draw_one(x => Density.log_at(x), () => Uniform.next())
}

pub fn move(edit chain: Chain, bounds: Bounds) {
  claim before Density.log_at(x) { bounds.low < x < bounds.high }
  claim before Density.log_at(_) { is_unbent() }
  claim before Density.log_at(_) {
    Density.log_at.calls.size == density.evaluate.calls.size
      and Density.log_at.calls.size < (old chain).next_search().max_start_evaluations
  }

  claim terminates

  chain.move(x => Density.log_at(x), bounds)
}

pub fn draw_from_chain(edit chain: Chain, count: Size) -> List<F64> {
  claim before Density.log_at(x) { is_inside_curve(x, old chain) }
  claim before Density.log_at(_) { is_unbent() }
  claim before Uniform.next() { (old chain).envelope is not none and is_unbent() }
  claim if succeeds {
    result.size == count and every x in result { is_inside_curve(x, old chain) }
  }

  claim terminates

  chain.draw(count, x => Density.log_at(x), () => Uniform.next())
}

pub fn draw_one_from_chain(edit chain: Chain) -> F64 {
  claim before Density.log_at(x) { is_inside_curve(x, old chain) }
  claim before Density.log_at(_) { is_unbent() }
  claim before Uniform.next() { (old chain).envelope is not none and is_unbent() }
  claim if succeeds { is_inside_curve(result, old chain) }
  claim terminates

  chain.draw_one(x => Density.log_at(x), () => Uniform.next())
}

// Whether a chain has a curve, and x is strictly inside that curve's bounds.
spec fn is_inside_curve(x: F64, chain: Chain) -> Bool {
  chain.envelope is some(present) and present.bounds.low < x < present.bounds.high
}

// Whether this is the random number that was taken `back` numbers ago, where the latest is 1.
spec fn is_recent(number: F64, back: Int) -> Bool {
  calls = Uniform.next.calls
  1 <= back <= calls.size and identical(calls[calls.size - back].result, some(number))
}

// An evaluation is one call of the density, and gives its value. The lowest float stands for zero.
pub fn evaluate(x: F64) -> Point {
  claim if succeeds {
    Density.log_at.calls.size == 1
      and identical(result.x, x)
      and last Density.log_at(x) returned value
      and result.value == if value == -F64.max_value() { -F64.infinity() } else { value }
  }

  density.evaluate(place => Density.log_at(place), x)
}
