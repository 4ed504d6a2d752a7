// One parameter's curves, taken one after another, as in a Gibbs sampler.

import ./bounds { Bounds }
import ./density { evaluate }
import ./envelope { Envelope }
import ./figures { Figure, Figures }
import ./hints { Hints }
import ./problem { Problem }
import ./start { Options }

pub type Chain {
  // The present curve's envelope. There's none at first, or after a move has failed.
  pub readonly envelope: Envelope? = none,
  // How many moves have succeeded since the figures were last reset.
  pub readonly moves: Size = 0,
  options: Options,
  // What the last curve left for the search. It's kept so that a failed move can be repeated.
  hints: Hints? = none,
  // The figures of the curves that have ended, and of the moves that failed.
  past: Figures = Figures.new(0),
}

// Makes a chain that has no curve yet. Its options are checked when it moves.
pub fn Chain.new(options: Options = Options {}) -> Chain {
  claim result.envelope is none and result.moves == 0
  claim every figure: Figure { result.total(figure) == 0 }
  claim identical(result.next_search(), options)

  Chain { options }
}

// Ends the present curve, even if this then fails, and finds starting points for a new one. The
// search starts where the last curve's peak was, and no value of that curve is used.
//
// If the density fails, this is safe to repeat. After a `Problem`, the next move is like a first.
pub fn Chain.move<E>(edit self, log_density: fn(F64) -> F64 fails E, bounds: Bounds)
    fails Problem | E {
  // The curve is just what one new search found, so nothing of the old one is left in it.
  claim succeeds == (@envelope is not none)
  claim Envelope.new.calls.size == 1
  claim if @envelope is some(present) {
    last Envelope.new returned found and identical(found, present)
  }

  claim before Envelope.new(_, searched, used) {
    identical(searched, bounds) and identical(used, (old self).next_search())
  }

  // A refusal goes back to the caller's options, and the density's own failure changes no search.
  claim identical(@options, old @options)
  claim if fails Problem(_) { identical(@next_search(), @options) }
  claim if fails and not fails Problem(_) { identical(@next_search(), (old self).next_search()) }

  claim @moves == old @moves + if succeeds { 1 } else { 0 }

  // A move only adds starting evaluations, so what the old curve drops stays as it was counted.
  claim every figure in [Figure.proposals, :accepted, :rejected, :squeezed] {
    growth(self, old self, figure) == 0
  }

  claim growth(self, old self, :start_evaluations) == growth(self, old self, :evaluations)
  claim if succeeds { growth(self, old self, :evaluations) == evaluate.calls.size }

  @end_curve()

  // A start that fails gives no figures, so its calls are counted here.
  var calls: Size = 0
  @envelope = Envelope.new(x => {
    calls += 1
    log_density(x)
  }, bounds, @search_options()) catch failure {
    if failure is Problem(_) { @hints = none }
    @past = @past.plus(Figures.new(calls))
    fail failure
  }

  @moves += 1
}

fn Chain.end_curve(edit self) {
  if @envelope is some(present) { @hints = present.hints() }
  @past = @totals()
  @envelope = none
}

fn Chain.search_options(self) -> Options {
  hints = @hints else return @options
  Options { ..@options, guess: hints.guess, scale: hints.scale }
}

// The options for the next move's search. The past can only change their guess and scale.
pub spec fn Chain.next_search(self) -> Options {
  hints = match @envelope {
    some(present) if present.problem is not none => none
    some(present) => present.hints()
    none => @hints
  }

  match hints {
    some(found) => Options { ..@options, guess: found.guess, scale: found.scale }
    none => @options
  }
}

// Draws from the present curve, as `Envelope.draw` does. Pass the density that the move was given.
//
// If this fails, retry by drawing again. Moving again would drop the proposal that's waiting.
pub fn Chain.draw<E>(
  edit self,
  count: Size,
  log_density: fn(F64) -> F64 fails E,
  uniform: fn() -> F64 fails E,
) -> List<F64> fails Problem | E {
  claim if old @envelope is none {
    fails Problem(:no_curve) and identical(self, old self) and Envelope.draw never called
  }

  claim identical(self, Chain { ..old self, envelope: @envelope })
  claim growth(self, old self, :evaluations) == evaluate.calls.size

  // The draws are passed on just as the present envelope made them.
  claim succeeds == (Envelope.draw returned _)
  claim before Envelope.draw(used, asked, _, _) {
    identical(some(used), old @envelope) and asked == count
  }

  claim if succeeds {
    last Envelope.draw(learned, _, _, _) returned made
      and identical(result, made)
      and identical(@envelope, some(learned))
  }

  edit present = @envelope else fail Problem.no_curve
  present.draw(count, log_density, uniform)
}

pub fn Chain.draw_one<E>(
  edit self,
  log_density: fn(F64) -> F64 fails E,
  uniform: fn() -> F64 fails E,
) -> F64 fails Problem | E {
  claim if old @envelope is none {
    fails Problem(:no_curve) and identical(self, old self) and Envelope.draw_one never called
  }

  claim identical(self, Chain { ..old self, envelope: @envelope })
  claim growth(self, old self, :evaluations) == evaluate.calls.size

  claim succeeds == (Envelope.draw_one returned _)
  claim before Envelope.draw_one(used, _, _) { identical(some(used), old @envelope) }
  claim if succeeds {
    last Envelope.draw_one(learned, _, _) returned made
      and identical(result, made)
      and identical(@envelope, some(learned))
  }

  edit present = @envelope else fail Problem.no_curve
  present.draw_one(log_density, uniform)
}

// The figures of all the curves since the last reset, including the present one. The calls that a
// failed move made count as starting evaluations.
pub fn Chain.totals(self) -> Figures {
  claim every figure: Figure { result.count(figure) == @total(figure) }

  if @envelope is some(present) { @past.plus(present.figures) } else { @past }
}

// Sets the totals, the moves and the present curve's own figures to 0, as an envelope's
// `reset_figures` does. It changes no later draw or search.
pub fn Chain.reset_figures(edit self) {
  claim @moves == 0 and every figure: Figure { @total(figure) == 0 }
  claim never panics

  // It keeps its curve, and its next move looks just where it would have.
  claim match old @envelope {
    some(earlier) => @envelope is some(now) and now.is_reset_of(earlier)
    none => @envelope is none
  }

  claim identical(@next_search(), (old self).next_search())
  claim identical(self, Chain { ..old self, envelope: @envelope, moves: @moves, past: @past })

  if edit @envelope is some(present) { present.reset_figures() }
  @past = Figures.new(0)
  @moves = 0
}

spec fn Chain.total(self, figure: Figure) -> Int {
  @past.count(figure) + if @envelope is some(present) { present.figures.count(figure) } else { 0 }
}

spec fn growth(now: Chain, earlier: Chain, figure: Figure) -> Int {
  now.total(figure) - earlier.total(figure)
}
