// Adaptive rejection: propose from the upper envelope, and learn from each evaluation.

import ./bounds { Bounds }
import ./curve { Curve }
import ./density { evaluate, is_within_reach, was_evaluated }
import ./figures { Figures }
import ./hull { Hull, Proposal }
import ./point { Point }
import ./problem { Problem }
import ./start { Options }

// What's been learned about one log density. It can't hold a closure, so each call has to be given
// that same density again.
pub type Envelope {
  pub readonly bounds: Bounds,
  pub readonly figures: Figures,
  // What the density did that stopped the sampling for good.
  pub readonly problem: Problem? = none,
  curve: Curve,
  hull: Hull,
}
  claim identical(@bounds, @curve.bounds)
  // The envelopes are never out of date. After a bend, they stay as they were before it.
  claim if @problem is none { identical(@hull, Hull.of(@curve)) }
  claim if @problem is some(kept) { is_final(kept) }
  // It has stopped if any three of its points bend upward, and a bend that it keeps is a real one.
  claim if @problem is none { not @curve.is_bent() }
  claim if @problem is some(:bends_upward(bend)) { @curve.confirms(bend) }
  // After the start, only a proposal that wasn't squeezed can cost an evaluation.
  claim @figures.spare_evaluations() >= 0

// About one proposal in ten is accepted at worst, so chance gives a run of this many rejections
// less than once in 1e45 draws. A source that repeats one number could give an endless one.
const longest_run = 1000

// Finds starting points and builds the first envelopes, without drawing anything.
pub fn Envelope.new<E>(
  log_density: fn(F64) -> F64 fails E,
  bounds: Bounds,
  options: Options = Options {},
) -> Envelope fails Problem | E {
  claim if succeeds { identical(result.bounds, bounds) and result.problem is none }
  claim if succeeds { result.figures.proposals == 0 }
  claim every evaluate returned point { fails or result.knows(point) }
  claim before Curve.new(_, _, point) { was_evaluated(point) }
  claim before Curve.add(_, point) { was_evaluated(point) }
  claim every Curve.add returned found {
    if found is some(bend) {
      fails Problem(reported) and identical(reported, :bends_upward(bend))
    }
  }

  found = start.find(log_density, bounds, options)
  hull = Hull.of(found.curve)
  evaluations = Size.of(found.evaluations) else panic("no search makes 2^56 evaluations")
  Envelope { bounds, figures: Figures.new(evaluations), curve: found.curve, hull }
}

// Returns `count` independent draws. `uniform` has to return random numbers from 0 to 1.
pub fn Envelope.draw<E>(
  edit self,
  count: Size,
  log_density: fn(F64) -> F64 fails E,
  uniform: fn() -> F64 fails E,
) -> List<F64> fails Problem | E {
  claim if succeeds {
    result.size == count and @figures.accepted == old @figures.accepted + count
  }

  // The draws are those of `draw_one`, just as they were made.
  claim if succeeds { are_the_draws_made(result) }
  claim if succeeds {
    every x in result { @bounds.low < x < @bounds.high }
  }

  claim identical(@bounds, old @bounds)
  claim if @problem is some(kept) { fails Problem(reported) and identical(reported, kept) }
  claim if old @problem is not none { identical(self, old self) }
  claim evaluate.calls.size == @figures.evaluations - old @figures.evaluations
  claim has_learned(self, old self)
  claim every Curve.add returned found {
    if found is some(bend) { identical(@problem, some(:bends_upward(bend))) }
  }

  claim if fails Problem(reported) and is_final(reported) { identical(@problem, some(reported)) }

  if @problem is some(problem) { fail problem }
  var draws = List<F64>()
  for _ in 0..count {
    invariant has_learned(self, old self)
    invariant are_the_draws_made(draws)

    draws.push(@draw_one(log_density, uniform))
  }

  draws
}

pub fn Envelope.draw_one<E>(
  edit self,
  log_density: fn(F64) -> F64 fails E,
  uniform: fn() -> F64 fails E,
) -> F64 fails Problem | E {
  claim if succeeds { @bounds.low < result < @bounds.high }
  claim @figures.accepted == old @figures.accepted + if succeeds { 1 } else { 0 }
  claim identical(@bounds, old @bounds)
  claim evaluate.calls.size == @figures.evaluations - old @figures.evaluations

  claim has_learned(self, old self)
  claim before Curve.add(_, point) { was_evaluated(point) }

  // Each proposal comes from the latest upper envelope, and the first that's accepted is the draw.
  claim before Envelope.decide(learned, proposal, _, _) {
    last Hull.propose(learned.hull, _, _) returned made and identical(made, proposal)
  }

  claim succeeds == (Envelope.decide returned true)
  claim if succeeds {
    last Envelope.decide(_, proposal, _, _) returned true and identical(result, proposal.x)
  }

  claim before Hull.propose(_, _, _) { not Envelope.decide returned true }

  // No random number serves two proposals.
  claim before Envelope.decide(_, _, _, _) {
    next_random.calls.size == 3 * (Envelope.decide.calls.size + 1)
  }

  // A bend stops this call and every later one, and its points are what they fail with.
  claim every Curve.add returned found {
    if found is some(bend) { fails and identical(@problem, some(:bends_upward(bend))) }
  }

  claim if @problem is some(kept) { fails Problem(reported) and identical(reported, kept) }
  claim if old @problem is not none { identical(self, old self) }
  claim if fails Problem(reported) and is_final(reported) { identical(@problem, some(reported)) }

  if @problem is some(problem) { fail problem }
  for _ in 0..longest_run {
    invariant evaluate.calls.size == @figures.evaluations - old @figures.evaluations
    invariant has_learned(self, old self)
    invariant every Curve.add returned found { found is none }
    invariant @figures.accepted == old @figures.accepted
    invariant next_random.calls.size == 3 * Envelope.decide.calls.size

    which_piece = next_random(uniform)
    how_far = next_random(uniform)
    height = next_random(uniform)
    proposal = @hull.propose(which_piece, how_far)
    if @decide(proposal, height, log_density) { return proposal.x }
  }

  fail Problem.stuck(longest_run)
}

// The envelopes' values at x, on the log density's own scale.
pub fn Envelope.upper(self, x: F64) -> F64 { @hull.upper(x) }
pub fn Envelope.lower(self, x: F64) -> F64 { @hull.lower(x) }

// The evaluated points where the density isn't zero, from left to right.
pub fn Envelope.points(self) -> List<Point> { @curve.knots.map(knot => knot.point) }

// The problems that are the density's fault, and so would come back however long it was sampled.
spec fn is_final(problem: Problem) -> Bool {
  problem is :bends_upward(_) | :invalid_value(_) | :too_wide
}

// Whether the envelopes rest on this evaluated point.
pub spec fn Envelope.knows(self, point: Point) -> Bool { @curve.knows(point) }

spec fn are_the_draws_made(draws: [F64]) -> Bool {
  calls = Envelope.draw_one.calls
  calls.size == draws.size and every at, x in draws { identical(calls[at].result, some(x)) }
}

// Whether an envelope knows all that it did before, and all the evaluations since, unless one of
// them stopped it.
spec fn has_learned(now: Envelope, earlier: Envelope) -> Bool {
  (every point: Point { not earlier.knows(point) or now.knows(point) })
    and every evaluate returned point { now.knows(point) or now.problem is not none }
}

// Counts a proposal, and returns whether it's accepted.
fn Envelope.decide<E>(
  edit self,
  proposal: Proposal,
  height: F64,
  log_density: fn(F64) -> F64 fails E,
) -> Bool fails Problem | E {
  spec is_possible = old @curve.support.contains(proposal.x)
  spec is_squeezed = is_possible and reaches(proposal.lower, proposal, height)
  spec known = (old @curve).known_value(proposal.x)

  claim @figures.proposals == old @figures.proposals + 1
  claim @figures.accepted == old @figures.accepted + if succeeds and result { 1 } else { 0 }
  claim every Curve.add returned found { found is none or fails }
  claim if not is_possible { succeeds and not result }

  // The lower envelope accepts whatever is under it, and that costs no evaluation.
  claim if is_squeezed { succeeds and result and evaluate never called }
  claim @figures.squeezed == old @figures.squeezed + if is_squeezed { 1 } else { 0 }

  // Anything else is accepted exactly when it's under the density, whether that's known or new.
  claim if is_possible and not is_squeezed and known is some(value) {
    succeeds and result == reaches(value, proposal, height) and evaluate never called
  }

  claim if is_possible and not is_squeezed and known is none and succeeds {
    last evaluate returned point
      and identical(point.x, proposal.x)
      and result == reaches(point.value, proposal, height)
  }

  @figures.count_proposal()

  // Rounding can put a proposal right on a bound.
  if not @curve.support.contains(proposal.x) { return false }
  if is_under(proposal, height, proposal.lower) {
    @figures.count_squeeze()
    return true
  }

  value = @curve.known_value(proposal.x) else { @learn(proposal.x, log_density) }
  if not is_under(proposal, height, value) { return false }
  @figures.count_acceptance()
  true
}

// Whether the spot at this share of the upper envelope's height is under a log density's value.
fn is_under(proposal: Proposal, height: F64, value: F64) -> Bool {
  height < (value - proposal.upper).exp()
}

// The claims' own statement of that test, so that a slip in `is_under` can't change them too.
spec fn reaches(log_value: F64, proposal: Proposal, height: F64) -> Bool {
  (log_value - proposal.upper).exp() > height
}

// Evaluates the density at a new place, and tightens the envelopes.
fn Envelope.learn<E>(edit self, x: F64, log_density: fn(F64) -> F64 fails E) -> F64
    fails Problem | E {
  proved require @curve.support.contains(x) and not @curve.has_knot_at(x)
  proved require @figures.spare_evaluations() >= 1

  // No value is used until it has been checked for a bend.
  claim if succeeds { Curve.add returned none }

  if not is_within_reach(x) { fail stop(edit @problem, :too_wide) }
  @figures.count_evaluation()
  point = evaluate(log_density, x) catch Problem(problem) { fail stop(edit @problem, problem) }
  if @curve.add(point) is some(bend) { fail stop(edit @problem, :bends_upward(bend)) }
  @hull = Hull.of(@curve)
  point.value
}

// This can't be a method, since after a bend the envelope's claims only hold once it has stopped.
fn stop(edit kept: Problem?, problem: Problem) -> Problem {
  kept = problem
  problem
}

fn next_random<E>(uniform: fn() -> F64 fails E) -> F64 fails Problem | E {
  random = uniform()
  if 0.0 <= random <= 1.0 { random } else { fail Problem.invalid_random(random) }
}
