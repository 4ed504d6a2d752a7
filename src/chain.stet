// One parameter's curves, taken one after another, as in a Gibbs sampler.

import ./bounds { Bounds }
import ./envelope { Envelope }
import ./figures { Figures }
import ./hints { Hints }
import ./problem { Problem }
import ./start { Options }

pub type Chain {
  // The present curve's envelope. There's none at first, or after a move has failed.
  pub readonly envelope: Envelope? = none,
  // How many moves have succeeded.
  pub readonly moves: Size = 0,
  options: Options,
  // What the last curve left for the search. It's kept so that a failed move can be repeated.
  hints: Hints? = none,
  // The figures of the curves that have ended, and of the moves that failed.
  past: Figures = Figures.new(0),
}

// Makes a chain that has no curve yet. Its options are checked when it moves.
pub fn Chain.new(options: Options = Options {}) -> Chain { Chain { options } }

// Ends the present curve, even if this then fails, and finds starting points for a new one. The
// search starts where the last curve's peak was, and no value of that curve is used.
//
// If the density fails, this is safe to repeat. After a `Problem`, the next move is like a first.
pub fn Chain.move<E>(edit self, log_density: fn(F64) -> F64 fails E, bounds: Bounds)
    fails Problem | E {
  @end_curve()

  // A start that fails gives no figures, so its calls are counted here.
  var calls: Size = 0
  @envelope = Envelope.new(x => {
    calls += 1
    log_density(x)
  }, bounds, @search_options()) catch failure {
    if failure is Problem(_) { @hints = none }
    @past = @past.plus(Figures.new(calls))
    fail failure
  }

  @moves += 1
}

fn Chain.end_curve(edit self) {
  if @envelope is some(present) { @hints = present.hints() }
  @past = @totals()
  @envelope = none
}

fn Chain.search_options(self) -> Options {
  hints = @hints else return @options
  Options { ..@options, guess: hints.guess, scale: hints.scale }
}

// Draws from the present curve, as `Envelope.draw` does. Pass the density that the move was given.
//
// If this fails, retry by drawing again. Moving again would drop the proposal that's waiting.
pub fn Chain.draw<E>(
  edit self,
  count: Size,
  log_density: fn(F64) -> F64 fails E,
  uniform: fn() -> F64 fails E,
) -> List<F64> fails Problem | E {
  edit present = @envelope else fail Problem.no_curve
  present.draw(count, log_density, uniform)
}

pub fn Chain.draw_one<E>(
  edit self,
  log_density: fn(F64) -> F64 fails E,
  uniform: fn() -> F64 fails E,
) -> F64 fails Problem | E {
  edit present = @envelope else fail Problem.no_curve
  present.draw_one(log_density, uniform)
}

// The figures of all the curves, including the present one. The calls that a failed move made count
// as starting evaluations.
pub fn Chain.totals(self) -> Figures {
  if @envelope is some(present) { @past.plus(present.figures) } else { @past }
}
