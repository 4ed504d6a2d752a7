# The kinds of function that a user can give
The package's calls are generic, so a release checks each again for the functions that it's given. These all return the same numbers.

## Neither can fail
```stet
fn log_density(x: F64) -> F64 { -x * x / 2.0 }
fn uniform(edit rng: random.Rng) -> F64 { rng.float() }
```

## The density can fail
```stet
data TimedOut {}
fn log_density(x: F64) -> F64 { if x > 99.0 { fail TimedOut {} } else { -x * x / 2.0 } }
fn uniform(edit rng: random.Rng) -> F64 { rng.float() }
```

## Both use ports and can fail
```stet
data TimedOut {}
data RanOut {}

fn log_density(x: F64) -> F64 {
  if Clock.now() < Moment.epoch() { fail TimedOut {} }
  -x * x / 2.0
}

fn uniform(edit rng: random.Rng) -> F64 {
  if Clock.now() < Moment.epoch() { fail RanOut {} }
  rng.float()
}
```
