// Ten million draws from one envelope, which is enough to check the far tails.

import ars { Bounds }
import random

const count = 10_000_000

fn main() {
  var rng = random.new(1)
  found = ars.sample(count, x => -x * x / 2.0, Bounds {}, () => rng.float())
  evaluations = found.envelope.figures.evaluations
  if evaluations > 1000 { panic("{evaluations} evaluations are too many") }

  for limit in [0.0, 1.0, 2.0, 3.0, 4.0] {
    share = (limit / 2.0.sqrt()).erfc() / 2.0
    expected = F64(count) * share
    for side in [-1.0, 1.0] {
      beyond = found.draws.count(x => side * x > limit)
      if (F64(beyond) - expected).abs() > 4.0 * (expected * (1.0 - share)).sqrt() {
        panic("{beyond} draws are beyond {side * limit}, where {expected} were expected")
      }
    }
  }

  Console.print("{count} draws took {evaluations} evaluations")
}
