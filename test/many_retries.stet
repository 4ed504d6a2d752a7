// Millions of draws are kept through thousands of failures, and then handed out one at a time.
// Neither a failure nor a kept draw may take time in step with how many are kept.

import ars { Bounds, Envelope }
import random
import /tests/basics { TimedOut, bell, check_time }

const count = 5_000_000

// It takes a second or so.
const longest = 40s

fn main() {
  began = Clock.monotonic()
  var rng = random.new(1), again = random.new(1), calls = 0
  var envelope = Envelope.new(bell, Bounds {})
  while envelope.figures.accepted < count {
    check_time(began, longest)
    _ = envelope.draw(
      2 * count,
      x => {
        calls += 1
        if calls % 100 != 0 { fail TimedOut {} }
        bell(x)
      },
      () => rng.float(),
    ) catch TimedOut(_) {}
  }

  for at, expected in ars.sample(count, bell, Bounds {}, () => again.float()).draws {
    if at % 1000 == 0 { check_time(began, longest) }
    draw = envelope.draw_one(_ => panic("evaluated"), () => panic("proposed"))
    if draw != expected {
      panic("draw {at} is {draw}, and is {expected} with no failures")
    }
  }

  Console.print("{count} draws were kept through {calls} calls of the density")
}
