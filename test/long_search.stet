// A search of a million tries, whose time has to grow no faster than their number.

import ars { Bounds, Options }
import random
import /tests/basics { check_time }

// It takes well under a second.
const longest = 20s

fn main() {
  began = Clock.monotonic()
  var rng = random.new(1)
  found = ars.sample(
    100,
    x => {
      check_time(began, longest)
      if 0.7 < x < 0.700001 { 0.0 } else { -F64.infinity() }
    },
    Bounds { low: 0.0, high: 1.0 },
    () => rng.float(),
    Options { max_start_evaluations: 2_000_000 },
  )

  if not found.draws.all(x => 0.7 < x < 0.700001) { panic("a draw has no density") }
  Console.print("the start took {found.envelope.figures.start_evaluations} evaluations")
}
