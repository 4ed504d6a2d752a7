# A program for each call
slow/ship.sh releases each of these with every `log_density` and `uniform` in functions.md, and checks that it prints the text below it. Each call in README.md's table has to be made here.

## sample
```stet
import random
import stats/ars { Bounds }

fn main() {
  var rng = random.new(7)
  options = ars.Options { scale: 2.0 }
  found = ars.sample(2, x => log_density(x), Bounds {}, () => uniform(edit rng), options)
  Console.print("{found.draws.map(x => x.round_to(4))} {found.envelope.figures.evaluations}")
}
```
```text
[-0.654, -0.899] 7
```

## draw
```stet
import random
import stats/ars { Bounds }

fn main() {
  var rng = random.new(7)
  var envelope = ars.Envelope.new(x => log_density(x), Bounds {})
  draws = envelope.draw(2, x => log_density(x), () => uniform(edit rng))
  Console.print("{draws.map(x => x.round_to(4))} {envelope.figures.evaluations}")
}
```
```text
[-1.2206, -1.1164] 6
```

## draw_one
```stet
import random
import stats/ars { Bounds }

fn main() {
  var rng = random.new(7)
  var envelope = ars.Envelope.new(x => log_density(x), Bounds {})
  draw = envelope.draw_one(x => log_density(x), () => uniform(edit rng))
  Console.print("{draw.round_to(4)} {envelope.figures.evaluations}")
}
```
```text
-1.2206 6
```

## no draws
```stet
import random
import stats/ars { Bounds }

fn main() {
  var rng = random.new(7)
  envelope = ars.Envelope.new(x => log_density(x), Bounds {})
  x = uniform(edit rng)
  is_apart = envelope.lower(x) < envelope.upper(x)
  Console.print("{is_apart} {envelope.points().size} {envelope.figures.acceptance_rate() is none}")
}
```
```text
true 3 true
```

## chain
```stet
import random
import stats/ars { Bounds }

fn main() {
  var rng = random.new(7)
  var chain = ars.Chain.new()
  chain.move(x => log_density(x), Bounds {})
  var draws = chain.draw(2, x => log_density(x), () => uniform(edit rng))
  chain.move(x => log_density(x - 0.5), Bounds { low: 0.0 })
  draws.push(chain.draw_one(x => log_density(x - 0.5), () => uniform(edit rng)))
  own = chain.envelope?.figures.evaluations else 0
  Console.print("{draws.map(x => x.round_to(4))} {chain.moves} {own} {chain.totals().evaluations}")
}
```
```text
[-1.2206, -1.1164, 1.8304] 2 5 11
```

## reset
```stet
import random
import stats/ars { Bounds }

fn main() {
  var rng = random.new(7)
  var warmed = ars.Envelope.new(x => log_density(x), Bounds {}), again = copy rng
  _ = warmed.draw_one(x => log_density(x), () => uniform(edit rng))
  warmed.reset_figures()
  later = warmed.draw_one(x => log_density(x), () => uniform(edit rng))
  Console.print("{later.round_to(4)} {warmed.figures.accepted} {warmed.figures.start_evaluations}")

  var settled = ars.Chain.new()
  settled.move(x => log_density(x), Bounds {})
  _ = settled.draw(1, x => log_density(x), () => uniform(edit again))
  settled.reset_figures()
  next = settled.draw_one(x => log_density(x), () => uniform(edit again))
  Console.print("{next.round_to(4)} {settled.moves} {settled.totals().accepted}")
}
```
```text
-1.1164 1 0
-1.1164 0 1
```
