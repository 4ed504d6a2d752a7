// How strongly does a dose raise the odds of a response? This draws the slope of a logistic
// regression from its posterior, where each evaluation is a pass over all the trials.

import ars { Bounds, Envelope }
import random

data Trial { dose: F64, has_responded: Bool }

const true_slope = 1.5

fn simulate_trials(count: Size, edit rng: random.Rng) -> List<Trial> {
  List.filled_by(count, _ => {
    dose = rng.normal()
    Trial { dose, has_responded: rng.chance(1.0 / (1.0 + (-true_slope * dose).exp())) }
  })
}

// A wide normal prior, times each trial's likelihood. Constant terms can be left out.
fn log_posterior(slope: F64, trials: [Trial]) -> F64 {
  var total = -slope * slope / 200.0
  for trial in trials {
    log_odds = if trial.has_responded { slope * trial.dose } else { -slope * trial.dose }
    total += min(log_odds, 0.0) - (-log_odds.abs()).exp().log1p()
  }

  total
}

fn print_figures(envelope: Envelope) {
  figures = envelope.figures
  Console.print(
    "{figures.accepted} accepted + {figures.rejected} rejected = {figures.proposals} proposals, "
      + "for {figures.evaluations} evaluations"
  )
}

fn print_histogram(draws: [F64]) {
  for bin in 0..12 {
    low = 1.2 + F64(bin) * 0.05
    count = draws.count(x => low <= x < low + 0.05)
    Console.print("{low.to_fixed(2)} |{"#".repeat(count.ceil_div(50))}")
  }
}

fn main() {
  var rng = random.new(1)
  trials = simulate_trials(2000, edit rng)

  var posterior = ars.sample(5, slope => log_posterior(slope, trials), Bounds {}, () => rng.float())
  Console.print("Five slopes: {posterior.draws.map(slope => slope.to_fixed(3)).join(" ")}")
  print_figures(posterior.envelope)

  Console.print("\nTen thousand more, from the same envelope:")
  more = posterior.envelope.draw(10_000, slope => log_posterior(slope, trials), () => rng.float())
  print_histogram(more)
  print_figures(posterior.envelope)

  Console.print("\nThe Cauchy density has one peak, but its tails are too heavy:")
  _ = ars.sample(1000, x => -(x * x).log1p(), Bounds {}, () => rng.float()) catch problem {
    Console.print("{problem}")
    return
  }
}
