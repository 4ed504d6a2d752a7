// Adaptive rejection: propose from the upper envelope, and learn from each evaluation.

import ./bounds { Bounds }
import ./curve { Curve, is_unbent }
import ./density { evaluate, is_within_reach, was_evaluated }
import ./figures { Figure, Figures }
import ./hints { Hints }
import ./hull { Hull, Proposal }
import ./point { Point }
import ./problem { Problem }
import ./queue { Queue }
import ./start { Options }

// What's been learned about one log density. It can't hold a closure, so each call has to be given
// that same density again.
pub type Envelope {
  pub readonly bounds: Bounds,
  pub readonly figures: Figures,
  // What the density did that stopped the sampling for good.
  pub readonly problem: Problem? = none,
  curve: Curve,
  hull: Hull,
  // Draws that have been accepted but not handed out.
  kept: Queue = Queue.new(),
  // The trial whose evaluation failed. Dropping it would favor the places that need none.
  waiting: Trial? = none,
  // How often a waiting trial has been tried again since the last reset. Only the claims read it,
  // to allow for the evaluations that retries cost.
  retries: ProofOnly<Tally> = proof_only(Tally { count: 0 }),
}
  claim identical(@bounds, @curve.bounds)
  // The envelopes are never out of date. After a bend, they stay as they were before it.
  claim if @problem is none { identical(@hull, Hull.of(@curve)) }
  claim if @problem is some(final) { is_final(final) }
  // It has stopped if any three of its points bend upward, and a bend that it keeps is a real one.
  claim if @problem is none { not @curve.is_bent() }
  claim if @problem is some(:bends_upward(bend)) { @curve.confirms(bend) }
  // After the start, only a proposal that wasn't squeezed, or a retry, can cost an evaluation.
  claim @figures.spare_evaluations() + @retries.count >= 0
  claim are_inside(@kept, @bounds)
  // Only the density can decide a waiting proposal.
  claim if @problem is none and @waiting is some(trial) { needs_evaluation(trial, @curve) }
  claim if @waiting is some(trial) { agrees_with(trial, @figures) }
  // The rest hold for every method that draws, so those only claim what's special to each.
  //
  // Nothing is forgotten. This is apart from the next, since some proofs can't use a claim that
  // mentions calls.
  claim every method except [reset_figures] {
    identical(@bounds, old @bounds) and remembers(self, old self)
  }
  // Each evaluation is counted and kept.
  claim every method except [reset_figures] {
    has_counted_evaluations(self, old self) and has_learned(self)
  }
  // A bend stops the envelope, which keeps its points.
  claim every method except [reset_figures] {
    every Curve.add returned found {
      if found is some(bend) { fails and identical(@problem, some(:bends_upward(bend))) }
    }
  }
  // A stopped envelope fails with its problem, and any final problem stops it.
  claim every method except [reset_figures] {
    if @problem is some(final) { fails Problem(reported) and identical(reported, final) }
  }
  claim every method except [reset_figures] {
    if fails Problem(reported) and is_final(reported) { identical(@problem, some(reported)) }
  }
  // After that, drawing changes nothing.
  claim every pub method except [reset_figures] {
    if old @problem is not none { identical(self, old self) }
  }

// A proposal that hasn't been decided yet.
data Trial {
  proposal: Proposal,
  // How many in a row were rejected before it.
  run: Int,
  // Whether it waited through a reset. If so, it's left out of the figures, however it's decided.
  predates_reset: Bool = false,
} where 0 <= run < longest_run

// A count for the claims. As a spec type it has no limit, so adding to it can't overflow.
spec data Tally { count: Int }

// About one proposal in ten is accepted at worst, so chance gives a run of this many rejections
// less than once in 1e45 draws. A source that repeats one number could give an endless one.
const longest_run = 1000

// Finds starting points and builds the first envelopes, without drawing anything.
pub fn Envelope.new<E>(
  log_density: fn(F64) -> F64 fails E,
  bounds: Bounds,
  options: Options = Options {},
) -> Envelope fails Problem | E {
  claim if succeeds { identical(result.bounds, bounds) and result.problem is none }
  claim if succeeds { result.figures.proposals == 0 }
  claim if succeeds { result.kept.size() == 0 and result.waiting is none }
  claim every evaluate returned point { fails or result.knows(point) }
  claim before Curve.new(_, _, point) { was_evaluated(point) }
  claim before Curve.add(_, point) { was_evaluated(point) }
  claim every Curve.add returned found {
    if found is some(bend) {
      fails Problem(reported) and identical(reported, :bends_upward(bend))
    }
  }

  found = start.find(log_density, bounds, options)
  hull = Hull.of(found.curve)
  evaluations = Size.of(found.evaluations) else panic("no search makes 2^56 evaluations")
  Envelope { bounds, figures: Figures.new(evaluations), curve: found.curve, hull }
}

// Returns `count` independent draws. `uniform` has to return random numbers from 0 to 1.
//
// If the density fails, the next call carries on from there, so no draw is lost or changed.
pub fn Envelope.draw<E>(
  edit self,
  count: Size,
  log_density: fn(F64) -> F64 fails E,
  uniform: fn() -> F64 fails E,
) -> List<F64> fails Problem | E {
  claim if succeeds {
    result.size == count and has_counted_draws(self, old self, max(count - old @kept.size(), 0))
  }

  // Each draw is handed out or kept, once and in order, just as it was made.
  claim if succeeds { are_the_draws(result + @kept.items(), old self) }
  claim if fails { are_the_draws(@kept.items(), old self) }
  claim if old @problem is none and count <= old @kept.size() {
    succeeds and identical(self, Envelope { ..old self, kept: @kept })
  }

  claim if succeeds {
    every x in result { @bounds.low < x < @bounds.high }
  }

  if @problem is some(problem) { fail problem }
  for _ in @kept.size()..count {
    // No point or draw is lost from one turn to the next. A loop has to repeat such claims, since
    // they're only about a whole call.
    invariant remembers(self, old self)
    invariant has_learned(self)
    invariant not Envelope.draw_new failed
    invariant are_the_draws(@kept.items(), old self)

    // The laws in proved.stet rest on these. Their proofs look inside both loops, and don't always
    // guess even what Envelope claims, so `draw_new` repeats some of them too.
    invariant are_inside(@kept, @bounds)
    invariant @waiting is none or identical(self, old self)
    invariant is_unbent()
    invariant identical(@bounds, old @bounds) and @bounds.covers(@curve.support)

    x = @draw_new(log_density, uniform)

    // The new draw is the latest call's, and goes right after those of the calls before it.
    prove @kept.items().size == old @kept.items().size + Envelope.draw_new.calls.size - 1
    @kept.push(x)
  }

  @kept.take_oldest(count)
}

pub fn Envelope.draw_one<E>(
  edit self,
  log_density: fn(F64) -> F64 fails E,
  uniform: fn() -> F64 fails E,
) -> F64 fails Problem | E {
  claim if succeeds { @bounds.low < result < @bounds.high }
  claim if succeeds { are_the_draws([result] + @kept.items(), old self) }
  claim if fails { are_the_draws(@kept.items(), old self) }
  claim if old @problem is none and old @kept.size() >= 1 {
    succeeds and identical(self, Envelope { ..old self, kept: @kept })
  }

  claim has_counted_draws(self, old self, if succeeds and old @kept.size() == 0 { 1 } else { 0 })

  if @problem is some(problem) { fail problem }
  @kept.take_one() else @draw_new(log_density, uniform)
}

// Sets all six figures to 0, and changes no later draw. A kept draw or a waiting proposal was made
// before the reset, so it isn't counted again, though each later call of the density is.
pub fn Envelope.reset_figures(edit self) {
  claim every figure: Figure { @figures.count(figure) == 0 }
  claim @is_reset_of(old self)
  claim never panics

  // An earlier retry can't excuse a later evaluation.
  claim @retries.count == 0

  if edit @waiting is some(trial) { trial.predates_reset = true }
  @figures = Figures.new(0)
  @retries = proof_only(Tally { count: 0 })
}

// The envelopes' values at x, on the log density's own scale.
pub fn Envelope.upper(self, x: F64) -> F64 { @hull.upper(x) }
pub fn Envelope.lower(self, x: F64) -> F64 { @hull.lower(x) }

// The evaluated points where the density isn't zero, from left to right.
pub fn Envelope.points(self) -> List<Point> { @curve.knots.map(knot => knot.point) }

// Where to look for a curve that's close to this one. One that has stopped can't be trusted.
internal fn Envelope.hints(self) -> Hints? {
  if @problem is none { Hints.of(@hull) } else { none }
}

// Tries proposals until one is accepted, starting with any that's waiting.
fn Envelope.draw_new<E>(
  edit self,
  log_density: fn(F64) -> F64 fails E,
  uniform: fn() -> F64 fails E,
) -> F64 fails Problem | E {
  proved require @problem is none
  claim if succeeds { @bounds.low < result < @bounds.high }
  claim has_counted_draws(self, old self, if succeeds { 1 } else { 0 })
  claim identical(@kept, old @kept)
  claim if succeeds { @waiting is none }
  claim before Curve.add(_, point) { was_evaluated(point) }

  // Each proposal comes from the latest upper envelope, and the first that's accepted is the draw.
  claim before Envelope.decide(learned, trial, _) {
    learned.waiting is not none
      or (last Hull.propose(learned.hull, _, _, _) returned made
        and identical(made, trial.proposal))
  }

  claim succeeds == (Envelope.decide returned true)
  claim if succeeds {
    last Envelope.decide(_, trial, _) returned true and identical(result, trial.proposal.x)
  }

  claim before Hull.propose(_, _, _, _) { not Envelope.decide returned true }

  // A waiting trial comes first, and takes no random numbers. No number serves two proposals.
  claim before Envelope.decide(learned, _, _) {
    identical(learned.waiting, if Envelope.decide called { none } else { (old self).waiting })
  }

  claim before Envelope.decide(_, _, _) {
    next_random.calls.size == 3 * (Envelope.decide.calls.size + 1 - (old self).waiting_count())
  }

  claim @retries.count == old @retries.count + (old self).waiting_count()

  for run in (@waiting?.run else 0)..longest_run {
    // A rejected proposal can only add to what's known, and its evaluation is counted.
    invariant has_counted_evaluations(self, old self)
    invariant remembers(self, old self)
    invariant has_learned(self)
    invariant has_counted_draws(self, old self, 0) and @problem is none

    // The laws in proved.stet rest on these, as in `draw`.
    invariant is_unbent()
    invariant identical(@bounds, old @bounds) and @bounds.covers(@curve.support)
    invariant if @waiting is some(waited) {
      agrees_with(waited, @figures) and needs_evaluation(waited, @curve)
    }

    // Only the first trial can be one that was waiting.
    invariant Envelope.decide.calls.size == run - ((old self).waiting?.run else 0)
    invariant if Envelope.decide called {
      @waiting is none
        and @retries.count == old @retries.count + (old self).waiting_count()
        and next_random.calls.size == 3 * (Envelope.decide.calls.size - (old self).waiting_count())
    } else {
      identical(self, old self) and next_random.calls.size == 0 and Hull.propose never called
    }

    trial = @waiting else {
      which_piece = next_random(uniform)
      how_far = next_random(uniform)
      how_high = next_random(uniform)
      Trial { proposal: @hull.propose(which_piece, how_far, how_high), run }
    }

    if @decide(trial, log_density) { return trial.proposal.x }
  }

  fail Problem.stuck(longest_run)
}

// Counts a proposal unless it's the one that was waiting, and returns whether it's accepted.
fn Envelope.decide<E>(edit self, trial: Trial, log_density: fn(F64) -> F64 fails E) -> Bool
    fails Problem | E {
  proved require @problem is none
  proved require if @waiting is none {
    not trial.predates_reset
  } else {
    identical(@waiting, some(trial))
  }

  spec is_possible = old @curve.support.contains(trial.proposal.x)
  spec is_squeezed = is_possible and reaches(trial.proposal.lower, trial)
  spec known = (old @curve).known_value(trial.proposal.x)

  claim @figures.proposals == old @figures.proposals + 1 - (old self).waiting_count()
  claim @retries.count == old @retries.count + (old self).waiting_count()
  claim @figures.accepted
    == old @figures.accepted + if succeeds and result and not trial.predates_reset { 1 } else { 0 }
  claim has_counted_draws(self, old self, if succeeds and result { 1 } else { 0 })
  claim identical(@kept, old @kept)

  // Any problem here is the density's fault, and stops the envelope.
  claim if fails Problem(reported) { identical(@problem, some(reported)) }
  claim if not is_possible { succeeds and not result }

  // The lower envelope accepts whatever is under it, and that costs no evaluation.
  claim if is_squeezed { succeeds and result and evaluate never called }
  claim @figures.squeezed == old @figures.squeezed + if is_squeezed { 1 } else { 0 }

  // Anything else is accepted exactly when it's under the density, whether that's known or new.
  claim if is_possible and not is_squeezed and known is some(value) {
    succeeds and result == reaches(value, trial) and evaluate never called
  }

  claim if is_possible and not is_squeezed and known is none and succeeds {
    last evaluate returned point
      and identical(point.x, trial.proposal.x)
      and result == reaches(point.value, trial)
  }

  // A failure that doesn't stop the envelope leaves the trial waiting, and the curve as it was.
  claim identical(@waiting, if fails { some(trial) } else { none })
  claim if fails and @problem is none { identical(@curve, old @curve) }

  if @waiting is none {
    @figures.count_proposal()
  } else {
    @retries = proof_only(Tally { count: @retries.count + 1 })
  }

  // Rounding can put a proposal right on a bound.
  if not @curve.support.contains(trial.proposal.x) { return false }
  if is_under(trial, trial.proposal.lower) {
    // A trial only waits if it needs an evaluation, so this one has just been counted.
    @figures.count_squeeze()
    return true
  }

  value = @curve.known_value(trial.proposal.x) else { @learn(trial, log_density) }
  if not is_under(trial, value) { return false }
  if not trial.predates_reset { @figures.count_acceptance() }
  true
}

// Whether the spot at this share of the upper envelope's height is under a log density's value.
fn is_under(trial: Trial, value: F64) -> Bool {
  trial.proposal.height < (value - trial.proposal.upper).exp()
}

// Evaluates the density at a new place, and tightens the envelopes. The trial waits until then.
fn Envelope.learn<E>(edit self, trial: Trial, log_density: fn(F64) -> F64 fails E) -> F64
    fails Problem | E {
  proved require @problem is none and needs_evaluation(trial, @curve)
  proved require agrees_with(trial, @figures)
  proved require @figures.spare_evaluations() + @retries.count >= 1

  claim if succeeds {
    last evaluate returned point
      and identical(point.x, trial.proposal.x)
      and identical(point.value, result)
  }

  // No value is used until it has been checked for a bend.
  claim if succeeds { Curve.add returned none }

  // `decide` claims these too, and its proof is too long if it has to look in here for them.
  claim identical(@kept, old @kept)
  claim if fails Problem(reported) { identical(@problem, some(reported)) }
  claim identical(@waiting, if fails { some(trial) } else { none })
  claim if fails and @problem is none { identical(@curve, old @curve) }

  x = trial.proposal.x
  @waiting = trial
  if not is_within_reach(x) { fail stop(edit @problem, :too_wide) }
  @figures.count_evaluation()
  point = evaluate(log_density, x) catch Problem(problem) { fail stop(edit @problem, problem) }
  if @curve.add(point) is some(bend) { fail stop(edit @problem, :bends_upward(bend)) }
  @hull = Hull.of(@curve)
  @waiting = none
  point.value
}

// This can't be a method, since after a bend the envelope's claims only hold once it has stopped.
fn stop(edit final: Problem?, problem: Problem) -> Problem {
  final = problem
  problem
}

fn next_random<E>(uniform: fn() -> F64 fails E) -> F64 fails Problem | E {
  claim if fails Problem(reported) { reported is :invalid_random(_) }

  random = uniform()
  if 0.0 <= random <= 1.0 { random } else { fail Problem.invalid_random(random) }
}

// The rest of this file defines the words that its claims use.

// The problems that are the density's fault, and so would come back however long it was sampled.
spec fn is_final(problem: Problem) -> Bool {
  problem is :bends_upward(_) | :invalid_value(_) | :too_wide
}

// Whether the envelopes rest on this evaluated point.
pub spec fn Envelope.knows(self, point: Point) -> Bool { @curve.knows(point) }

// Whether this is the earlier envelope, apart from its counts and a mark on any waiting trial.
internal spec fn Envelope.is_reset_of(self, earlier: Envelope) -> Bool {
  waiting = match earlier.waiting {
    some(trial) => some(Trial { ..trial, predates_reset: true })
    none => none
  }

  identical(self, Envelope { ..earlier, figures: @figures, retries: @retries, waiting })
}

// Whether these are the draws that an envelope had kept, and then all that it has made since.
spec fn are_the_draws(draws: [F64], earlier: Envelope) -> Bool {
  kept = earlier.kept.items()
  calls = Envelope.draw_new.calls
  made = if Envelope.draw_new failed { calls.size - 1 } else { calls.size }
  draws.size == kept.size + made and every at, x in draws {
    identical(some(x), if at < kept.size { some(kept[at]) } else { calls[at - kept.size].result })
  }
}

spec fn are_inside(kept: Queue, bounds: Bounds) -> Bool {
  opaque

  every x in kept.items() { bounds.low < x < bounds.high }
}

spec fn Envelope.waiting_count(self) -> Int {
  if @waiting is none { 0 } else { 1 }
}

// Whether a proposal from before a reset is still waiting.
spec fn Envelope.has_uncounted(self) -> Bool { @waiting is some(trial) and trial.predates_reset }

// Whether the figures show this many new draws as accepted. They can only leave one out if a
// proposal from before a reset has been decided, and drawing never makes another of those.
spec fn has_counted_draws(now: Envelope, earlier: Envelope, draws: Int) -> Bool {
  growth = now.figures.accepted - earlier.figures.accepted
  if now.has_uncounted() {
    earlier.has_uncounted() and growth == draws
  } else {
    growth == draws or (earlier.has_uncounted() and draws >= 1 and growth == draws - 1)
  }
}

// A trial counts as rejected until it's decided, unless a reset has cleared it from the figures.
// They then stay empty, since no new proposal is made while one waits.
spec fn agrees_with(trial: Trial, figures: Figures) -> Bool {
  if trial.predates_reset { figures.proposals == 0 } else { figures.rejected >= 1 }
}

spec fn needs_evaluation(trial: Trial, curve: Curve) -> Bool {
  curve.support.contains(trial.proposal.x)
    and not reaches(trial.proposal.lower, trial)
    and not curve.has_knot_at(trial.proposal.x)
}

// The claims' own statement of that test, so that a slip in `is_under` can't change them too.
spec fn reaches(log_value: F64, trial: Trial) -> Bool {
  (log_value - trial.proposal.upper).exp() > trial.proposal.height
}

// Whether the figures have grown by just the evaluations so far.
spec fn has_counted_evaluations(now: Envelope, earlier: Envelope) -> Bool {
  evaluate.calls.size == now.figures.evaluations - earlier.figures.evaluations
}

// Whether an envelope knows all that it did before.
spec fn remembers(now: Envelope, earlier: Envelope) -> Bool {
  every point: Point { not earlier.knows(point) or now.knows(point) }
}

// Whether an envelope knows all the evaluations so far, unless one of them stopped it.
spec fn has_learned(now: Envelope) -> Bool {
  every evaluate returned point { now.knows(point) or now.problem is not none }
}
