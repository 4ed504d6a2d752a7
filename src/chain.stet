// One parameter's curves, taken one after another, as in a Gibbs sampler.

import ./bounds { Bounds }
import ./envelope { Envelope }
import ./problem { Problem }
import ./start { Options }

pub type Chain {
  // The present curve's envelope. There's none at first, or after a move has failed.
  pub readonly envelope: Envelope? = none,
  options: Options,
}

// Makes a chain that has no curve yet. Its options are checked when it moves.
pub fn Chain.new(options: Options = Options {}) -> Chain { Chain { options } }

// Ends the present curve, even if this then fails, and finds starting points for a new one.
pub fn Chain.move<E>(edit self, log_density: fn(F64) -> F64 fails E, bounds: Bounds)
    fails Problem | E {
  @envelope = none
  @envelope = Envelope.new(log_density, bounds, @options)
}

// Draws from the present curve, as `Envelope.draw` does. Pass the density that the move was given.
//
// If this fails, retry by drawing again. Moving again would drop the proposal that's waiting.
pub fn Chain.draw<E>(
  edit self,
  count: Size,
  log_density: fn(F64) -> F64 fails E,
  uniform: fn() -> F64 fails E,
) -> List<F64> fails Problem | E {
  edit present = @envelope else fail Problem.no_curve
  present.draw(count, log_density, uniform)
}

pub fn Chain.draw_one<E>(
  edit self,
  log_density: fn(F64) -> F64 fails E,
  uniform: fn() -> F64 fails E,
) -> F64 fails Problem | E {
  edit present = @envelope else fail Problem.no_curve
  present.draw_one(log_density, uniform)
}
