// Three million draws from 32-bit random numbers, which are coarse enough to reach exactly 1.

import ars { Bounds }
import random

const count = 3_000_000

fn main() {
  var rng = random.new(2)
  draws = ars.sample(count, x => -1000.0 * x.abs(), Bounds {}, () => F64(F32(rng.float()))).draws

  var sum = 0.0, squares = 0.0
  for x in draws {
    if x.abs() > 0.037 { panic("{x} is far from the peak") }
    sum += x
    squares += x * x
  }

  deviation = (squares / F64(count) - (sum / F64(count)).powi(2)).sqrt().to_fixed(5)
  if deviation != "0.00141" { panic("the deviation is {deviation}") }
  Console.print("{count} draws have a deviation of {deviation}")
}
