// Exact draws from a density whose log bends only downward, by adaptive rejection sampling.
//
//     var rng = random.new(7)
//     gamma = ars.sample(5, x => 2.0 * x.ln() - x, ars.Bounds { low: 0.0 }, () => rng.float())
//
// The density needs no derivative, and needn't have an area of 1.

pub module

must only panic explicitly

import ./src/bounds
import ./src/chain
import ./src/curve { Curve }
import ./src/envelope
import ./src/figures
import ./src/point
import ./src/problem
import ./src/start

pub type Bend = point.Bend
pub type Bounds = bounds.Bounds
pub type Chain = chain.Chain
pub type Envelope = envelope.Envelope
pub type Figures = figures.Figures
pub type Options = start.Options
pub type Point = point.Point
pub type Problem = problem.Problem
pub type Rounding = point.Rounding

// The envelope has the acceptance figures, and can make more draws from the same density.
pub data Sample { draws: List<F64>, envelope: Envelope }

// Returns `count` independent draws from the density exp(log_density(x)) between the bounds.
//
// `log_density` may return negative infinity where the density is zero. `uniform` has to return
// random numbers from 0 to 1. If either of them fails, so does this call.
pub fn sample<E>(
  count: Size,
  log_density: fn(F64) -> F64 fails E,
  range: Bounds,
  uniform: fn() -> F64 fails E,
  options: Options = Options {},
) -> Sample fails Problem | E {
  claim if succeeds {
    result.draws.size == count and result.envelope.figures.accepted == count
  }

  claim if succeeds {
    every x in result.draws { range.low < x < range.high }
  }

  // The draws are passed on just as they were made, with the envelope that made them.
  claim if succeeds {
    any Envelope.draw(learned_then, _, _, _) returned made {
      identical(result.draws, made) and identical(result.envelope, learned_then)
    }
  }

  // There's one search for starting points, and it gets the caller's own bounds and options.
  claim start.find.calls.size == 1
  claim before start.find(_, searched, used) {
    identical(searched, range) and identical(used, options)
  }

  // A bend is what the call fails with, whether it's found during the start or among the draws.
  claim every Curve.add returned found {
    if found is some(bend) {
      fails Problem(reported) and identical(reported, :bends_upward(bend))
    }
  }

  var learned = Envelope.new(log_density, range, options)
  draws = learned.draw(count, log_density, uniform)
  Sample { draws, envelope: learned }
}
