# Whole programs
slow/ship.sh releases each of these, and checks that it prints the text below it.

## One draw
```stet
import stats/ars { Bounds, Envelope }

fn bell(x: F64) -> F64 { -x * x / 2.0 }

fn main() {
  var envelope = Envelope.new(bell, Bounds {}), numbers = Deque.of([0.5, 0.5, 0.2])
  draw = envelope.draw_one(bell, () => numbers.pop_front() else panic("proposed"))
  Console.print("{draw.to_fixed(4)} after {envelope.figures.evaluations} evaluations")
}
```
```text
1.2402 after 4 evaluations
```

## Kept draws
```stet
import stats/ars { Bounds, Envelope }

fn bell(x: F64) -> F64 { -x * x / 2.0 }

data TimedOut { x: F64 }

fn flaky(x: F64, is_working: Bool) -> F64 {
  if not is_working { fail TimedOut { x } }
  bell(x)
}

fn main() {
  var envelope = Envelope.new(bell, Bounds {})
  var numbers = Deque.of([0.5, 0.75, 0.1, 0.5, 0.25, 0.01, 0.5, 0.5, 0.2])
  _ = envelope.draw(3, x => flaky(x, false), () => numbers.pop_front() else panic("proposed"))
    catch TimedOut(failure) { Console.print("failed at {failure.x.to_fixed(4)}") }

  for is_working in [false, false, true] {
    Console.print(envelope.draw_one(x => flaky(x, is_working), () => panic("proposed")).to_fixed(4))
  }

  figures = envelope.figures
  Console.print(
    "{figures.proposals} proposals, {figures.accepted} accepted, {figures.rejected} rejected, "
      + "{figures.squeezed} squeezed\n{figures.evaluations} evaluations"
  )
}
```
```text
failed at 1.2402
0.7147
1.6560
1.2402
3 proposals, 3 accepted, 0 rejected, 2 squeezed
5 evaluations
```

## All the calls together
```stet
import random
import stats/ars { Bounds, Envelope }

fn bell(x: F64) -> F64 { -x * x / 2.0 }

fn main() {
  var rng = random.new(7), envelope = Envelope.new(bell, Bounds {})
  Console.print("points at {envelope.points().map(point => "{point.x}").join(" ")}")
  Console.print("from {envelope.lower(0.5).to_fixed(4)} to {envelope.upper(0.5).to_fixed(4)}")
  Console.print("has a rate: {envelope.figures.acceptance_rate() is not none}")

  var draws = ars.sample(3, bell, Bounds {}, () => rng.float()).draws
  draws += envelope.draw(2, bell, () => rng.float())
  draws.push(envelope.draw_one(bell, () => rng.float()))
  Console.print("{draws.size} draws")
}
```
```text
points at -1 0 2
from -0.5000 to 0.2500
has a rate: false
6 draws
```

## Retrying a density that is passed by name
```stet
import random
import stats/ars { Bounds }

data TimedOut {}
fn log_density(x: F64) -> F64 { if x > 99.0 { fail TimedOut {} } else { -x * x / 2.0 } }
fn uniform(edit rng: random.Rng) -> F64 { rng.float() }

fn draw_all(edit rng: random.Rng) -> List<F64> {
  var envelope = ars.Envelope.new(log_density, Bounds {})
  loop {
    return envelope.draw(1000, log_density, () => rng.float()) catch TimedOut(_) { continue }
  }
}

fn main() {
  var rng = random.new(7)
  Console.print("{draw_all(edit rng).size}")
}
```
```text
1000
```
